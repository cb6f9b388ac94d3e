// Compares the ledger with a slow model, which walks the calendar a day at a time and keeps a row
// for each broker. It's written from the rules in README.md and NOTES.md, and calls none of the
// library's.
import random
import time
import ./dubai { Time }
import ./events { Action, Event, Name, Payout }
import ./ledger { Ledger }
import ./money { Dirhams }
import ./policy { FormerShare, Policy }
import ./printed { hundredths_in, payments_in }
import ./report
import ./shares { Percent }
import ./sheet
import ./standing { Standing }
import ./statement { Balance, Statement }

// The world is small, so that events often meet, tie and fall on a period's last day.
type Few = Int where 0 <= it <= 2
type Short = Int where 0 <= it <= 6
type StoryDay = Int where 0 <= it <= 20
type Unit = Int where 0 <= it <= 15
type Cost = Int where 1 <= it <= 99_999_999_999_999                    // in fils
type Rate = Int where 1 <= it <= 10_000                                // in hundredths of a percent
type Paid = Int where -99_999_999_999_999 <= it <= 99_999_999_999_999  // in fils

type Kind = registration | viewing | meeting | call | switch | reservation | cancellation | payout

data Step {
  day: StoryDay,
  is_late: Bool,
  buyer: Few,
  in_hills: Bool,
  broker: Few,
  unit: Unit,
  kind: Kind,
  price: Cost = 1,
  paid: Paid = 0,
}

data Merge { day: StoryDay, buyer: Few, same_as: Few }

data Terms {
  registration: Short,
  viewing: Short,
  meeting: Short,
  after_switch: Short,
  after_lapse: Short,
  commission: Rate,
  sale: Short?,
}

const pool = 2501  // in hundredths of a percent, and odd so that it doesn't divide evenly

data Row {
  is_registered: Bool = false,
  ticket: Int? = none,  // the lowest ticket is protected
  last_day: Int = -1,
  was_active: Bool = false,
  owed_through: Int = -1,
}

data Model { terms: Terms, rows: List<Row>, tickets: Int = 0 }

fn Model.line(self) -> List<Int> {
  [0, 1, 2]
    .filter(broker => @rows[broker].ticket is not none)
    .sorted_by(broker => @rows[broker].ticket else 0)
}

fn Model.owe(edit self, broker: Int, through: Int) {
  @rows[broker].owed_through = max(@rows[broker].owed_through, through)
}

fn Model.take_step(edit self, step: Step) {
  holder = @line().first()
  var row = @rows[step.broker]
  @tickets += 1
  match step.kind {
    :registration => if not row.is_registered {
      row = Row { is_registered: true, ticket: @tickets, last_day: step.day + @terms.registration }
    }
    :viewing | :meeting => if row.is_registered {
      days = if step.kind is :viewing { @terms.viewing } else { @terms.meeting }
      row = Row {
        ..row,
        ticket: row.ticket else @tickets,
        last_day: max(row.last_day, step.day + days),
        was_active: true,
      }
    }
    :switch => {
      if holder is some(left) and left != step.broker {
        @owe(left, step.day + @terms.after_switch)
        @leave(left)
      }

      row = Row {
        ..row,
        is_registered: true,
        ticket: -@tickets,
        last_day: max(row.last_day, step.day + @terms.registration),
      }
    }
    :call | :reservation | :cancellation | :payout => {}
  }

  @rows[step.broker] = row
}

fn Model.give_sale_days(edit self, day: Int) {
  if @terms.sale is some(days) and @line().first() is some(seller) {
    @rows[seller].last_day = max(@rows[seller].last_day, day + days)
  }
}

fn Model.leave(edit self, broker: Int) {
  @rows[broker] = Row { is_registered: true, owed_through: @rows[broker].owed_through }
}

fn Model.end_day(edit self, day: Int) {
  for position, broker in @line() {
    if @rows[broker].last_day != day { continue }
    if position == 0 and @rows[broker].was_active { @owe(broker, day + @terms.after_lapse) }
    @leave(broker)
  }
}

// Each former broker, with their hundredths of a percent.
fn Model.shares(self, day: Int) -> List<(Int, Int)> {
  owed = [0, 1, 2].filter(broker => @line().first() != broker and @rows[broker].owed_through >= day)
  List.filled_by(
    owed.size,
    i => (owed[i], pool / owed.size + if i < pool % owed.size { 1 } else { 0 }),
  )
}

fn is_same_person(a: Int, b: Int, merges: [Merge], today: Int) -> Bool {
  var labels: List<Int> = [0, 1, 2]
  for merge in merges.filter(merge => merge.day <= today) {
    (from, to) = (labels[merge.buyer], labels[merge.same_as])
    labels = labels.map(label => if label == from { to } else { label })
  }

  labels[a] == labels[b]
}

fn registrations_first(steps: [Step]) -> List<Step> {
  steps.filter(step => step.kind is :registration)
    + steps.filter(step => step.kind is not :registration)
}

data Sale {
  unit: Unit,
  price: Cost,
  seller: Int?,
  shares: List<(Int, Int)>,
  extended_through: Int?,
  cancellation: Step? = none,
}

// The model at the end of `today`, with its sales, for one person's steps in one project.
fn walk(steps: [Step], terms: Terms, today: Int) -> (Model, List<Sale>) {
  var model = Model { terms, rows: List.filled(3, Row {}) }, sales = List<Sale>()
  for day in 0..=today {
    if day > 0 { model.end_day(day - 1) }
    for is_late in [false, true] {
      tied = steps.filter(step => step.day == day and step.is_late == is_late)
      for step in registrations_first(tied) {
        model.take_step(step)
        held = sales.find_where(sale => sale.unit == step.unit and sale.cancellation is none)
        if step.kind is :cancellation and held is some(i) { sales[i].cancellation = step }
        if step.kind is :reservation and held is none {
          seller = model.line().first()
          before = seller.map(broker => model.rows[broker].last_day)
          if not sales.any(sale => sale.unit == step.unit) { model.give_sale_days(day) }
          after = seller.map(broker => model.rows[broker].last_day)
          sales.push(Sale {
            unit: step.unit,
            price: step.price,
            seller,
            shares: model.shares(day),
            extended_through: if after == before { none } else { after },
          })
        }
      }
    }
  }

  (model, sales)
}

// The standing at the end of `today`, for one person's steps in one project.
fn expected(steps: [Step], terms: Terms, today: Int) -> List<Text> {
  (model, sales) = walk(steps, terms, today)
  var lines = List<Text>()
  for sale in sales {
    seller = sale.seller.map(broker => "broker{broker}") else "direct"
    lines.push("sale {seller} {if sale.shares.is_empty() { 10_000 } else { 10_000 - pool }}")
    for (broker, part) in sale.shares { lines.push("share broker{broker} {part}") }
    if sale.cancellation is some(step) { lines.push("cancelled {time_on(step.day, step.is_late)}") }
  }

  for position, broker in model.line() {
    lines.push(
      "{if position == 0 { "protected" } else { "contesting" }} broker{broker} {model.rows[broker].last_day}"
    )
  }

  for (broker, part) in model.shares(today) {
    lines.push("former broker{broker} {part} {model.rows[broker].owed_through}")
  }

  lines
}

// The same lines, from the library's answer.
fn described(found: Standing) -> List<Text> {
  var lines = List<Text>()
  for reservation in found.reservations {
    credit = reservation.credit
    lines.push("sale {credit.broker else "direct"} {credit.percent.units}")
    for share in credit.former { lines.push("share {share.broker} {share.percent.units}") }
    if reservation.cancelled_at is some(at) { lines.push("cancelled {at}") }
  }

  if found.protected is some(period) {
    lines.push("protected {period.broker} {period.expires.day_number()}")
  }

  for period in found.contesting {
    lines.push("contesting {period.broker} {period.expires.day_number()}")
  }

  for each in found.former {
    lines.push("former {each.broker} {each.percent.units} {each.expires.day_number()}")
  }

  lines
}

// The same lines again, from the printed report.
fn read_back(summary: Str) -> List<Text> {
  var sales = List<Text>(), brokers = List<Text>()
  for line in summary.lines()[1..] {
    match line
        .replace(" of a reservation made now, and a share", "")
        .replace(",", "")
        .words()
        .list() {
      ["Protected:", "nobody"] => {}
      ["Protected:", broker, "through", date] => brokers.push("protected {broker} {day_in(date)}")
      ["Contesting:", broker, "through", date] => brokers.push("contesting {broker} {day_in(date)}")
      ["Former:", broker, "owed", percent, "through", date] => {
        brokers.push("former {broker} {hundredths_in(percent)} {day_in(date)}")
      }
      ["Reserved:", ..] => {
        (sale, cancelled_at) = line.cut_text(", cancelled on ")
        for i, (payee, part) in payments_in(sale.cut_text(", ").1 else "") {
          name = payee.replace("the developer (direct sale)", "direct")
          sales.push("{if i == 0 { "sale" } else { "share" }} {name} {part}")
        }

        if cancelled_at is some(at) { sales.push("cancelled {at}") }
      }
      else => panic("the report has an unknown line: {line}")
    }
  }

  sales + brokers
}

// If nothing else happens, a reservation on the last day that the report names pays that broker.
fn expect_promises_kept(summary: Str, steps: [Step], terms: Terms, today: Int) {
  past = steps.filter(step => step.day <= today)
  for line in summary.lines().filter(line => line.starts_with("  Former:")) {
    words = line.replace(",", "").words().map(word => "{word}")
    (broker, last_day) = (words[1], day_in(words[words.size - 1]))
    expect expected(past, terms, last_day)
      .any(fact => fact.starts_with("former {broker} ") or fact.starts_with("protected {broker} "))
  }
}

// Just the sales that added days say so in the history, each with its broker and their new date.
fn expect_days_explained(history: Str, sales: [Sale]) {
  lines = history.lines().filter(line => line.contains("% to "))
  expect lines.size == sales.size
  for i, sale in sales {
    ending = lines[i].cut_text("; ").1
    if sale.seller is some(broker) and sale.extended_through is some(day) {
      expect ending == "broker{broker} is protected through {time.Date.from_day_number(day)}"
    } else {
      expect ending is none
    }
  }
}

fn day_in(date: Str) -> Int {
  (time.Date.parse(date) else panic("{date} isn't a date")).day_number()
}

// A day's first or last second, counting days from January 1, 1970.
fn time_on(day: Int, is_late: Bool) -> Time {
  clock = if is_late { "23:59:59" } else { "00:00:00" }
  Time.read("{time.Date.from_day_number(day)}T{clock}+04:00") else panic("that's a valid time")
}

fn project_name(in_hills: Bool) -> Name {
  if in_hills { "Hills" } else { "Marina" }
}

fn policy_of(terms: Terms) -> Policy {
  Policy {
    registration_days: terms.registration,
    activity_days: Map.of_pairs([("viewing", terms.viewing), ("meeting", terms.meeting)]),
    other_activities: ["call"],
    former_share: FormerShare {
      percent: 25.01,
      days_after_switch: terms.after_switch,
      days_after_lapse: terms.after_lapse,
    },
    commission_percent: Percent.units(terms.commission),
    sale_days: terms.sale,
  }
}

fn ledger_of(steps: [Step], merges: [Merge], terms: Terms) -> Ledger {
  var filled = Ledger.new(policy_of(terms))
  for step in steps {
    broker: Name = "broker{step.broker}"
    action: Action = match step.kind {
      :registration => :registration(broker)
      :viewing | :meeting | :call => :activity(broker, "{step.kind.name}")
      :switch => :switch(broker)
      :reservation => :reservation("{step.unit}", Dirhams.units(step.price))
      :cancellation => :cancellation("{step.unit}")
      :payout => :payout(Payout { unit: "{step.unit}", broker, amount: Dirhams.units(step.paid) })
    }

    filled.record(Event {
      at: time_on(step.day, step.is_late),
      buyer: "buyer{step.buyer}",
      project: project_name(step.in_hills),
      action,
    })
  }

  for merge in merges {
    filled.merge("buyer{merge.buyer}", "buyer{merge.same_as}", time_on(merge.day, true))
  }

  filled
}

fn dirhams(fils: Int) -> Text {
  "{if fils < 0 { "-" } else { "" }}{fils.abs() / 100}.{(fils.abs() % 100).zero_pad(2)}"
}

// The same events as the sales office would write them.
fn sheet_of(steps: [Step], merges: [Merge]) -> Text {
  var text = "at,event,buyer,project,broker,unit,same_as,price,amount\n"
  for merge in merges {
    text.add(
      "{time_on(merge.day, true)},same_person,buyer{merge.buyer},,,,buyer{merge.same_as},,\n"
    )
  }

  for step in steps {
    text.add("{time_on(step.day, step.is_late)},{step.kind.name},buyer{step.buyer},")
    text.add(
      "{project_name(step.in_hills)},broker{step.broker},{step.unit},,{dirhams(step.price)},{dirhams(step.paid)}\n"
    )
  }

  text
}

// What one person has in one project.
data Holding { records: List<Int>, in_hills: Bool, sales: List<Sale>, payouts: List<Step> }

// They're in order of project and first record, and have only the sales that weren't cancelled.
fn holdings(steps: [Step], merges: [Merge], terms: Terms, today: Int) -> List<Holding> {
  var all = List<Holding>()
  for in_hills in [true, false] {
    for buyer in 0..3 {
      records = [0, 1, 2].filter(other => is_same_person(other, buyer, merges, today))
      if records[0] != buyer { continue }

      own = steps.filter(step => step.in_hills == in_hills and records.has(step.buyer))
      all.push(Holding {
        records,
        in_hills,
        sales: walk(own, terms, today).1.filter(sale => sale.cancellation is none),
        payouts: own.filter(step => step.kind is :payout and step.day <= today),
      })
    }
  }

  all
}

fn Sale.commission(self, terms: Terms) -> Int { (@price * terms.commission + 5000) / 10_000 }

// What a broker gets of this sale, in fils, or with none what the developer keeps.
fn Sale.fils_for(self, payee: Int?, terms: Terms) -> Int {
  var rest = @commission(terms)
  for (broker, part) in @shares {
    fils = @commission(terms) * part / 10_000
    if payee == broker { return fils }
    rest -= fils
  }

  if payee == @seller { rest } else { 0 }
}

fn figures(earned: Int, paid: Int) -> Text {
  "earned {dirhams(earned)}, paid {dirhams(paid)}, due {dirhams(earned - paid)}"
}

// The statement for those who are `shown`, with a line of text for each of its lines.
fn expected_statement(shown: [Holding], everyone: [Holding], terms: Terms) -> List<Text> {
  var lines = List<Text>()
  for broker in 0..3 {
    var own = List<Text>(), all_earned = 0, all_paid = 0
    for in_hills in [true, false] {
      for unit in [0, 1, 10, 11, 12, 13, 14, 15, 2, 3, 4, 5, 6, 7, 8, 9] {
        for holding in shown.filter(each => each.in_hills == in_hills) {
          sales = holding.sales.filter(sale => sale.unit == unit)
          earned = sales.sum(sale => sale.fils_for(broker, terms))
          payouts = holding.payouts.filter(step => step.unit == unit and step.broker == broker)
          paid = payouts.sum(step => Int(step.paid))
          if earned == 0 and paid == 0 { continue }

          is_doubled = not sales.is_empty() and everyone.any(other => {
            other.in_hills == in_hills
              and other.records != holding.records
              and other.sales.any(sale => sale.unit == unit)
          })

          person = holding.records.map(record => "buyer{record}").join(" + ")
          own.push(
            "  {project_name(in_hills)}, unit {unit}, {person}: {figures(earned, paid)}{check(is_doubled)}"
          )
          all_earned += earned
          all_paid += paid
        }
      }
    }

    if not own.is_empty() {
      lines.append(["broker{broker}: {figures(all_earned, all_paid)}"] + own)
    }
  }

  sales = shown.flat_map(holding => holding.sales)
  total = dirhams(sales.sum(sale => sale.commission(terms)))
  kept = dirhams(sales.sum(sale => sale.fils_for(none, terms)))
  lines + ["Commission: {total}, of which the developer keeps {kept}"]
}

fn check(is_doubled: Bool) -> Str {
  if is_doubled { ", CHECK: another person also holds this unit" } else { "" }
}

fn figures_in(balance: Balance) -> Text {
  "earned {balance.earned}, paid {balance.paid}, due {balance.due()}"
}

// The same lines, from the library's figures.
fn described_statement(drawn: Statement) -> List<Text> {
  var lines = List<Text>()
  for account in drawn.accounts {
    lines.push("{account.broker}: {figures_in(account.balance)}")
    for line in account.lines {
      place = "{line.project}, unit {line.unit}, {line.buyers.join(" + ")}"
      lines.push("  {place}: {figures_in(line.balance)}{check(line.is_held_twice)}")
    }
  }

  lines + ["Commission: {drawn.commission}, of which the developer keeps {drawn.developer_keeps}"]
}

fn expect_statements_agree(steps: [Step], merges: [Merge], terms: Terms, today: Int) {
  filled = ledger_of(steps, merges, terms)
  everyone = holdings(steps, merges, terms, today)
  choices: [Int?; 4] = [none, 0, 1, 2]
  for chosen in choices {
    for only_hills in [false, true] {
      shown = everyone.filter(each => {
        (chosen is none or each.records.any(record => record == chosen))
          and (each.in_hills or not only_hills)
      })

      buyer = chosen.map(record => "buyer{record}")
      project: Str? = if only_hills { "HILLS" } else { none }
      drawn = filled.statement(time_on(today, true), buyer, project)
      lines = expected_statement(shown, everyone, terms)
      expect described_statement(drawn) == lines
      expect drawn.accounts.map(report.account).join("") + report.totals(drawn)
        == "{lines.join("\n")}\n"
    }
  }
}

// The rows that are about the same unit, project and person as `steps[i]`, by any merge. First come
// those that count before it, and then those after it, each in order.
fn rows_around(i: Int, steps: [Step], merges: [Merge]) -> (List<Step>, List<Step>) {
  step = steps[i]
  rows = List
    .filled_by(steps.size, j => j)
    .filter(j => {
      (steps[j].unit, steps[j].in_hills) == (step.unit, step.in_hills)
        and is_same_person(steps[j].buyer, step.buyer, merges, 20)
    })
    .sorted_by(j => (steps[j].day, steps[j].is_late))
  own = rows.find(i) else panic("a row is about its own unit")
  (rows[..own].map(j => steps[j]), rows[own + 1..].map(j => steps[j]))
}

fn Step.ties_with(self, other: Step) -> Bool { (@day, @is_late) == (other.day, other.is_late) }

// Some words of the warning that `step` should get, if any.
fn expected_warning(step: Step, before: [Step], after: [Step], has_prices: Bool) -> Text? {
  // The sale that stands just before this row, and its repeats.
  since = before.find_last_where(row => row.kind is :cancellation) else 0
  reservations = before[since..].filter(row => row.kind is :reservation)
  if step.kind is :reservation and reservations.first() is some(sale) {
    if after.any(row => row.kind is :cancellation and row.ties_with(step)) { return "same time" }
    if has_prices and step.price != sale.price { return "another price" }
  }

  if step.kind is :cancellation {
    if not before.any(row => row.kind is :reservation) { return "no earlier reservation" }
    if Set.of(reservations.map(row => row.buyer)).size > 1 { return "more than one record" }
  }

  if step.kind is :payout {
    tied = before.filter(row => row.kind is :payout and row.ties_with(step))
    if tied.any(row => (row.broker, row.paid) == (step.broker, step.paid)) { return "same payout" }
  }

  none
}

// Just the right rows get a warning, one each and in order, which names the unit and the doubt.
fn expect_warnings_agree(steps: [Step], merges: [Merge], terms: Terms) {
  first_line = 2 + merges.size
  for has_prices in [true, false] {
    var wanted = List<(Int, Text)>()
    for i, step in steps {
      (before, after) = rows_around(i, steps, merges)
      if expected_warning(step, before, after, has_prices) is some(words) {
        wanted.push((first_line + i, words))
      }
    }

    var office = policy_of(terms)
    if not has_prices { office.commission_percent = none }
    given = sheet.read(sheet_of(steps, merges), office).warnings
      .filter(warning => warning.line >= first_line)
    expect given.map(warning => warning.line) == wanted.map(((line, _)) => line)
    for i, (line, words) in wanted {
      message = "{given[i]}"
      expect message.contains(words)
        and message.contains("unit \"{steps[line - first_line].unit}\"")
    }
  }
}

fn expect_agreement(steps: [Step], merges: [Merge], terms: Terms, today: Int) {
  filled = ledger_of(steps, merges, terms)
  at = time_on(today, true)
  all = filled.standings(at)
  loaded = sheet.read(sheet_of(steps, merges), policy_of(terms))
  expect loaded.ledger.standings(at) == all
  expect all.map(each => (each.buyers[0], each.project)).is_sorted()
  for buyer in 0..3 {
    for in_hills in [false, true] {
      own = steps.filter(
        step => step.in_hills == in_hills and is_same_person(step.buyer, buyer, merges, today)
      )
      found = filled.standing("buyer{buyer}", project_name(in_hills), at)
      lines = expected(own, terms, today)
      expect described(found) == lines
      expect read_back(report.summary(found)) == lines
      expect_promises_kept(report.summary(found), own, terms, today)
      expect_days_explained(report.history(found), walk(own, terms, today).1)

      // The full list has this person once in this project, or not at all before their first event.
      expect all.filter(each => each.project == found.project and each.buyers.has("buyer{buyer}"))
        == if own.any(step => step.day <= today) { [found] } else { List<Standing>() }
    }
  }
}

test "the ledger agrees with the model" (
  steps: List<Step>,
  merges: List<Merge>,
  terms: Terms,
  today: StoryDay,
) {
  expect_agreement(steps, merges, terms, today)
  expect_statements_agree(steps, merges, terms, today)
  expect_warnings_agree(steps, merges, terms)
}

// Generated lists are mostly short, so these are longer.
test "the ledger agrees with the model on busy histories" {
  var rng = random.new(each(0..300))
  terms = Terms {
    registration: rng.below(7),
    viewing: rng.below(7),
    meeting: rng.below(3),
    after_switch: rng.below(7),
    after_lapse: rng.below(7),
    commission: 1 + rng.below(10_000),
    sale: if each(false, true) { rng.below(7) } else { none },
  }

  // With few units, they're often cancelled and sold again.
  unit_count = [2, 16][rng.below(2)]
  var steps = List<Step>(), merges = List<Merge>()
  for _ in 0..80 {
    steps.push(Step {
      day: rng.below(21),
      is_late: rng.below(2) == 0,
      buyer: rng.below(3),
      in_hills: rng.below(8) == 0,
      broker: rng.below(3),
      unit: rng.below(unit_count),
      kind: Kind.all[rng.below(Kind.all.size)],
      price: 1 + rng.below([10, 99_999_999_999_999][rng.below(2)]),
      paid: (rng.below(5) - 2) * 75,
    })
  }

  for _ in 0..3 {
    merges.push(Merge { day: rng.below(21), buyer: rng.below(3), same_as: rng.below(3) })
  }

  expect_warnings_agree(steps, merges, terms)
  for today in [rng.below(21), 20, 21 + rng.below(13)] {
    expect_agreement(steps, merges, terms, today)
    expect_statements_agree(steps, merges, terms, today)
  }
}

const plain_terms = Terms {
  registration: 6,
  viewing: 6,
  meeting: 2,
  after_switch: 3,
  after_lapse: 3,
  commission: 400,
  sale: none,
}

// A short sheet with so few times, units and amounts that its rows often tie or say the same thing.
fn crowded_sheet(edit rng: random.Rng) -> (List<Step>, List<Merge>) {
  kinds = [Kind.registration, :reservation, :reservation, :cancellation, :payout, :payout]
  var steps = List<Step>(), merges = List<Merge>()
  for _ in 0..2 + rng.below(24) {
    steps.push(Step {
      day: rng.below(2),
      is_late: rng.below(4) == 0,
      buyer: rng.below(3),
      in_hills: rng.below(4) == 0,
      broker: rng.below(2),
      unit: rng.below(2),
      kind: kinds[rng.below(kinds.size)],
      price: 10_000 + rng.below(2),
      paid: (rng.below(3) - 1) * 75,
    })
  }

  for _ in 0..rng.below(4) {
    merges.push(Merge { day: rng.below(4), buyer: rng.below(3), same_as: rng.below(3) })
  }

  (steps, merges)
}

test "the warnings and the statements agree with the model on crowded sheets" {
  var rng = random.new(each(0..1000))
  (steps, merges) = crowded_sheet(edit rng)
  expect_warnings_agree(steps, merges, plain_terms)
  expect_statements_agree(steps, merges, plain_terms, rng.below(4))
}

// Leaves out each cancellation that, with no merges, would have no sale to end.
fn without_idle_cancellations(steps: [Step]) -> List<Step> {
  var kept = List<Step>()
  for i, step in steps {
    (before, _) = rows_around(i, steps, [])
    latest = before.last_where(row => row.kind is :reservation | :cancellation)
    if step.kind is not :cancellation or latest?.kind == :reservation { kept.push(step) }
  }

  kept
}

test "if each record cancels only its own sales, no merge ends a sale without a warning" {
  var rng = random.new(each(0..1000))
  (drawn, merges) = crowded_sheet(edit rng)
  steps = without_idle_cancellations(drawn)
  loaded = sheet.read(sheet_of(steps, merges), policy_of(plain_terms))
  at = time_on(20, true)
  for apart in ledger_of(steps, [], plain_terms).standings(at) {
    merged = loaded.ledger.standing(apart.buyers[0], apart.project, at)
    for sale in apart.reservations.filter(each => each.cancelled_at is none) {
      expect merged.reservations.any(each => each.unit == sale.unit and each.cancelled_at is none)
        or loaded.warnings.any(warning => {
          "{warning}".contains("unit \"{sale.unit}\"")
            and steps[warning.line - 2 - merges.size].kind is :cancellation
        })
    }
  }
}

test "a row of any kind that's pasted below itself changes no figure, or gets a warning" {
  var rng = random.new(each(0..200))
  (steps, merges) = crowded_sheet(edit rng)
  at = time_on(20, true)
  once = ledger_of(steps, merges, plain_terms).statement(at)
  for i in 0..steps.size {
    twice = sheet.read(sheet_of(steps[..i + 1] + steps[i..], merges), policy_of(plain_terms))
    expect twice.ledger.statement(at) == once
      or twice.warnings.any(warning => warning.line == 3 + merges.size + i)
  }
}

test "a broker gains nothing by registering every day, under any of the buyer's records" (
  steps: List<Step>,
  terms: Terms,
  first: StoryDay,
  today: StoryDay,
) {
  merges = [Merge { day: 0, buyer: 0, same_as: 1 }, Merge { day: 0, buyer: 1, same_as: 2 }]
  registration = Step {
    day: first,
    is_late: false,
    buyer: 0,
    in_hills: false,
    broker: 0,
    unit: 0,
    kind: :registration,
  }

  once = steps + [registration]
  var daily = copy once
  for day in first..=20 { daily.push(Step { ..registration, day, buyer: day % 3 }) }

  at = time_on(today, true)
  expect described(ledger_of(daily, merges, terms).standing("buyer0", "Marina", at))
    == described(ledger_of(once, merges, terms).standing("buyer0", "Marina", at))
}

test "moving the registrations above the other rows changes no answer and no history" (
  steps: List<Step>,
  merges: List<Merge>,
  terms: Terms,
) {
  at = time_on(20, true)
  expect ledger_of(steps, merges, terms).standings(at)
    == ledger_of(registrations_first(steps), merges, terms).standings(at)
}
