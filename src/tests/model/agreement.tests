// Compares the library with the model, and tries what must hold of any sheet.
import random
import time
import /src/report
import /src/sheet
import /src/standing { Standing }
import ./model {
  Sale, expected, expected_statement, expected_warning, holdings, is_same_person,
  registrations_first, rows_around, walk,
}
import ./readers { day_in, described, described_statement, read_back }
import ./sheets {
  busy_sheet, crowded_sheet, ledger_of, policy_of, sheet_of, without_idle_cancellations,
}
import ./world { Merge, Step, StoryDay, Terms, plain_terms, project_name, time_on }

// If nothing else happens, a reservation on the last day that the report names pays that broker.
fn expect_promises_kept(summary: Str, steps: [Step], terms: Terms, today: Int) {
  past = steps.filter(step => step.day <= today)
  for line in summary.lines().filter(line => line.starts_with("  Former:")) {
    words = line.replace(",", "").words().map(word => "{word}")
    (broker, last_day) = (words[1], day_in(words[words.size - 1]))
    expect expected(past, terms, last_day)
      .any(fact => fact.starts_with("former {broker} ") or fact.starts_with("protected {broker} "))
  }
}

// Just the sales that added days say so in the history, each with its broker and their new date.
fn expect_days_explained(history: Str, sales: [Sale]) {
  lines = history.lines().filter(line => line.contains("% to "))
  expect lines.size == sales.size
  for i, sale in sales {
    ending = lines[i].cut_text("; ").1
    if sale.seller is some(broker) and sale.extended_through is some(day) {
      expect ending == "broker{broker} is protected through {time.Date.from_day_number(day)}"
    } else {
      expect ending is none
    }
  }
}

fn expect_statements_agree(steps: [Step], merges: [Merge], terms: Terms, today: Int) {
  filled = ledger_of(steps, merges, terms)
  everyone = holdings(steps, merges, terms, today)
  choices: [Int?; 4] = [none, 0, 1, 2]
  for chosen in choices {
    for only_hills in [false, true] {
      shown = everyone.filter(each => {
        (chosen is none or each.records.any(record => record == chosen))
          and (each.in_hills or not only_hills)
      })

      buyer = chosen.map(record => "buyer{record}")
      project: Str? = if only_hills { "HILLS" } else { none }
      drawn = filled.statement(time_on(today, true), buyer, project)
      lines = expected_statement(shown, everyone, terms)
      expect described_statement(drawn) == lines
      expect drawn.accounts.map(report.account).join("") + report.totals(drawn)
        == "{lines.join("\n")}\n"
    }
  }
}

// Just the right rows get a warning, one each and in order, which names the unit and the concern.
fn expect_warnings_agree(steps: [Step], merges: [Merge], terms: Terms) {
  first_line = 2 + merges.size
  for has_prices in [true, false] {
    var wanted = List<(Int, Text)>()
    for i, step in steps {
      (before, after) = rows_around(i, steps, merges)
      if expected_warning(step, before, after, has_prices) is some(words) {
        wanted.push((first_line + i, words))
      }
    }

    var office = policy_of(terms)
    if not has_prices { office.commission_percent = none }
    given = sheet.read(sheet_of(steps, merges), office).warnings
      .filter(warning => warning.line >= first_line)
    expect given.map(warning => warning.line) == wanted.map(((line, _)) => line)
    for i, (line, words) in wanted {
      message = "{given[i]}"
      expect message.contains(words)
        and message.contains("unit \"{steps[line - first_line].unit}\"")
    }
  }
}

fn expect_agreement(steps: [Step], merges: [Merge], terms: Terms, today: Int) {
  filled = ledger_of(steps, merges, terms)
  at = time_on(today, true)
  all = filled.standings(at)
  loaded = sheet.read(sheet_of(steps, merges), policy_of(terms))
  expect loaded.ledger.standings(at) == all
  expect all.map(each => (each.buyers[0], each.project)).is_sorted()
  for buyer in 0..3 {
    for in_hills in [false, true] {
      own = steps.filter(
        step => step.in_hills == in_hills and is_same_person(step.buyer, buyer, merges, today)
      )
      found = filled.standing("buyer{buyer}", project_name(in_hills), at)
      lines = expected(own, terms, today)
      expect described(found) == lines
      expect read_back(report.summary(found)) == lines
      expect_promises_kept(report.summary(found), own, terms, today)
      expect_days_explained(report.history(found), walk(own, terms, today).1)

      // The full list has this person once in this project, or not at all before their first event.
      expect all.filter(each => each.project == found.project and each.buyers.has("buyer{buyer}"))
        == if own.any(step => step.day <= today) { [found] } else { List<Standing>() }
    }
  }
}

test "the ledger agrees with the model" (
  steps: List<Step>,
  merges: List<Merge>,
  terms: Terms,
  today: StoryDay,
) {
  expect_agreement(steps, merges, terms, today)
  expect_statements_agree(steps, merges, terms, today)
  expect_warnings_agree(steps, merges, terms)
}

// Generated lists are mostly short, so these are longer.
test "the ledger agrees with the model on busy histories" {
  var rng = random.new(each(0..300))
  (steps, merges, terms) = busy_sheet(edit rng, has_sale_days: each(false, true))
  expect_warnings_agree(steps, merges, terms)
  for today in [rng.below(21), 20, 21 + rng.below(13)] {
    expect_agreement(steps, merges, terms, today)
    expect_statements_agree(steps, merges, terms, today)
  }
}

test "the warnings and the statements agree with the model on crowded sheets" {
  var rng = random.new(each(0..1000))
  (steps, merges) = crowded_sheet(edit rng)
  expect_warnings_agree(steps, merges, plain_terms)
  expect_statements_agree(steps, merges, plain_terms, rng.below(4))
}

test "if each record cancels only its own sales, no merge ends a sale without a warning" {
  var rng = random.new(each(0..1000))
  (drawn, merges) = crowded_sheet(edit rng)
  steps = without_idle_cancellations(drawn)
  loaded = sheet.read(sheet_of(steps, merges), policy_of(plain_terms))
  at = time_on(20, true)
  for apart in ledger_of(steps, [], plain_terms).standings(at) {
    merged = loaded.ledger.standing(apart.buyers[0], apart.project, at)
    for sale in apart.reservations.filter(each => each.cancelled_at is none) {
      expect merged.reservations.any(each => each.unit == sale.unit and each.cancelled_at is none)
        or loaded.warnings.any(warning => {
          "{warning}".contains("unit \"{sale.unit}\"")
            and steps[warning.line - 2 - merges.size].kind is :cancellation
        })
    }
  }
}

test "a row of any kind that's pasted below itself changes no figure, or gets a warning" {
  var rng = random.new(each(0..200))
  (steps, merges) = crowded_sheet(edit rng)
  at = time_on(20, true)
  once = ledger_of(steps, merges, plain_terms).statement(at)
  for i in 0..steps.size {
    twice = sheet.read(sheet_of(steps[..i + 1] + steps[i..], merges), policy_of(plain_terms))
    expect twice.ledger.statement(at) == once
      or twice.warnings.any(warning => warning.line == 3 + merges.size + i)
  }
}

test "a broker gains nothing by registering every day, under any of the buyer's records" (
  steps: List<Step>,
  terms: Terms,
  first: StoryDay,
  today: StoryDay,
) {
  merges = [Merge { day: 0, buyer: 0, same_as: 1 }, Merge { day: 0, buyer: 1, same_as: 2 }]
  registration = Step {
    day: first,
    is_late: false,
    buyer: 0,
    in_hills: false,
    broker: 0,
    unit: 0,
    kind: :registration,
  }

  once = steps + [registration]
  var daily = copy once
  for day in first..=20 { daily.push(Step { ..registration, day, buyer: day % 3 }) }

  at = time_on(today, true)
  expect described(ledger_of(daily, merges, terms).standing("buyer0", "Marina", at))
    == described(ledger_of(once, merges, terms).standing("buyer0", "Marina", at))
}

test "moving the registrations above the other rows changes no answer and no history" (
  steps: List<Step>,
  merges: List<Merge>,
  terms: Terms,
) {
  at = time_on(20, true)
  expect ledger_of(steps, merges, terms).standings(at)
    == ledger_of(registrations_first(steps), merges, terms).standings(at)
}
