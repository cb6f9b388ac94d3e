const terms = Policy { registration_days: 30, activity_days: Map.of_pairs([("viewing", 45)]) }
const header = "at,event,buyer,project,broker,unit,same_as\n"

fn refusal(text: Str) -> Text {
  _ = read(text, terms) catch e { return "{e}" }
  "accepted"
}

fn standings_in(text: Str) -> List<Text> {
  at = Time.read("2026-01-31 12:00") else panic("that's a valid time")
  read(text, terms).ledger.standings(at).map(found => {
    "{found.buyers.join("+")}: {found.protected?.broker else "nobody"}, {found.history.size} events"
  })
}

test "each kind of row is read" {
  rows = """
    2026-01-01 10:00,registration,ann,Marina,palm,,
    2026-01-02T06:00:00Z,viewing,ann,Marina,palm,1204,
    2026-01-03 10:00,switch,anne,Marina,"Dune, Sons",,
    2026-01-04 10:00,reservation,anne,Marina,,1204,
    2026-01-05 10:00,same_person,ann,,,,anne
    """
  expect standings_in(header + rows) == ["ann+anne: Dune, Sons, 4 events"]
}

test "a spreadsheet's export is read, with only the columns that it needs" {
  text = "\u{feff}broker,buyer,note,event,project,at\r\n,,,,,\r\n"
    + " palm ,ann,keen,registration,Marina,2026-01-01 10:00\r\n"
  expect standings_in(text) == ["ann: palm, 1 events"]
  expect standings_in(header).is_empty()
}

test "a bad row is refused, with its line" {
  (row, message) = each(
    (
      "2026-01-01,registration,ann,Marina,palm,,",
      `"2026-01-01" isn't a date and time such as 2026-03-01 14:30`,
    ),
    (
      "2026-01-01 10:00,registation,ann,Marina,palm,,",
      `the policy doesn't list the activity "registation"`,
    ),
    ("2026-01-01 10:00,registration,ann,Marina,Palm,,", `"Palm" was spelled "palm" earlier`),
    ("2026-01-01 10:00,switch,ann,Marina,,,", "this row needs a value for broker"),
    ("2026-01-01 10:00,reservation,ann,Marina,,,", "this row needs a value for unit"),
    ("2026-01-01 10:00,cancellation,ann,Marina,,,", "this row needs a value for unit"),
    ("2026-01-01 10:00,cancellation,ann,MARINA,,7,", `"MARINA" was spelled "Marina" earlier`),
    ("2026-01-01 10:00,same_person,ann,,,,", "this row needs a value for same_as"),
    ("2026-01-01 10:00,viewing,ann,Marina,palm,,anne", "same_as is only for a same_person row"),
    (
      "2026-01-01 10:00,viewing,a\u{1b}nn,Marina,palm,,",
      "buyer has an invisible or control character in it",
    ),
    (
      "9999-12-31 10:00,viewing,ann,Marina,palm,,",
      "the policy's periods could run past the year 9999",
    ),
  )

  expect refusal("{header}2026-01-01 09:00,registration,ann,Marina,palm,,\n{row}\n")
    == "line 3: {message}"
}

test "with a commission a reservation needs a price above zero, and without one it's ignored" {
  price = each("", "0", "0.00", "-5", "1.5M", "TBC", "1000000000000")
  row = "2026-01-01 10:00,reservation,ann,Marina,7"
  text = "at,event,buyer,project,unit,price\n{row},0.01\n{row},{price}\n"
  expect refusal(text) == "accepted"
  expected: Problem = if price == "" { :empty_cell("price") } else { :not_a_price(price) }
  expect read(text, Policy { ..terms, commission_percent: 4 }) fails Error {
    line: 3,
    problem: expected,
  }
}

test "a payout needs a unit, a broker and an amount" {
  (cells, message) = each(
    (",7,100", "this row needs a value for broker"),
    ("palm,,100", "this row needs a value for unit"),
    ("palm,7,", "this row needs a value for amount"),
    ("palm,7,60k", `amount "60k" isn't dirhams under a trillion, such as 60000 or -5000.50`),
  )

  row = "2026-01-01 10:00,payout,ann,Marina,{cells}"
  expect refusal("at,event,buyer,project,broker,unit,amount\n{row}\n") == "line 2: {message}"
}

test "a sheet of the wrong shape is refused" {
  expect refusal(each("", "when,event,buyer\n")) == "line 1: there's no column called at"
  expect refusal("at,event,buyer\n2026-01-01 10:00,same_person,ann\n")
    == "line 2: there's no column called same_as"
  expect read("{header}a,b\n", terms) fails Error {
    line: 2,
    problem: :malformed(:wrong_cell_count),
  }
}

test "an unclosed quote fails the sheet, and doesn't swallow the rows after it" {
  row = "2026-01-01 10:00,registration,ann,Marina,palm,,\n"
  expect refusal("\"{header}{row}") == "line 1: a quote isn't closed"
  expect refusal("{header}{row}\"{row}{row}") == "line 3: a quote isn't closed"
}

test "a column that appears twice is refused, since either could name the broker" {
  expect refusal(
    "at,event,buyer,project,broker,broker\n2026-01-01 10:00,registration,ann,Marina,palm,dune\n"
  ) == "line 1: two columns have the same name"
}

test "a pasted name's invisible character doesn't make another broker, buyer or project" {
  (row, column) = each(
    ("ann,Marina,palm\u{200b}", "broker"),
    ("\u{feff}ann,Marina,dune", "buyer"),
    ("ann,Ma\u{ad}rina,dune", "project"),
  )

  first = "2026-01-01 10:00,registration,ann,Marina,palm,,\n"
  expect refusal("{header}{first}2026-01-30 10:00,registration,{row},,\n")
    == "line 3: {column} has an invisible or control character in it"
}
