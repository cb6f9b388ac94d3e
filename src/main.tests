// These tests run the real main on a simulated machine.
import server/scenarios { CommandResult, run_command, start_command, write_file }

const example_policy: [u8] = embed "../example/policy.json"
const example_events: [u8] = embed "../example/events.csv"

fn with_example(scene: fn()) {
  scenarios.run(main, autostart: false, () => {
    write_file("policy", example_policy)
    write_file("events", example_events)
    scene()
  })
}

// The same, with a commission of 4% in the policy.
fn with_commission(scene: fn()) {
  with_example(() => {
    add_to_policy(`"commission_percent": 4`)
    scene()
  })
}

// Runs the command on a sheet with these rows.
fn run_on(rows: Str, options: Str) -> CommandResult {
  write_file("sheet", "at,event,buyer,project,broker,unit,same_as,price,amount\n{rows}\n")
  run_command("policy sheet {options}")
}

// Makes the policy the example's with these fields, in place of any that were added before.
fn add_to_policy(fields: Str) {
  write_file("policy", concat(["\{{fields},", example_policy[1..]]))
}

fn printing(lines: Str) -> CommandResult { CommandResult { stdout: "{lines}\n" } }

fn failing(exit_code: u8, message: Str) -> CommandResult {
  CommandResult { exit_code, stderr: "protection: {message}\n" }
}

// `answer`, with one more warning about the sheet.
fn warned(answer: CommandResult, line: Int, message: Str) -> CommandResult {
  warning = "protection: warning: sheet: line {line}: {message}\n"
  CommandResult { ..answer, stderr: answer.stderr + warning }
}

fn only_in_merges(record: Str) -> Text {
  "\"{record}\" is only in same_person rows, so it may be mistyped"
}

const never_reserved =
  `this buyer has no earlier reservation of unit "1240", so nothing is cancelled`

const another_price = `this repeats a sale of unit "1204" at another price, which is ignored, so check which price is right`

const nothing_sold = """
  Statement as of 2026-02-28 23:59:59, Dubai time, in AED

  Commission: 0.00, of which the developer keeps 0.00
  """

type Record = Int where 0 <= it <= 3
type Row = merge(Record, Record) | registration(Record) | call(Record) | reservation(Record) | blank

fn Row.cells(self) -> Text {
  at = "2026-01-10 10:00"
  match self {
    :merge(buyer, same_as) => "{at},same_person,B-{buyer},,,,B-{same_as},,"
    :registration(buyer) => "{at},registration,B-{buyer},Hills,Palm,,,,"
    :call(buyer) => "{at},call,B-{buyer},Hills,Palm,,,,"
    :reservation(buyer) => "{at},reservation,B-{buyer},Hills,,7,,,"
    :blank => ",,,,,,,,"
  }
}

test "every buyer's standing is printed" with scenarios {
  with_example(() => {
    expect run_command("policy events --at 2026-03-05") == printing("""
      As of 2026-03-05 23:59:59, Dubai time

      B-101 + B-207 in Marina Gate
        Protected: Dune Homes, through 2026-03-27
        Former: Palm Realty, owed 25% of a reservation made now, and a share through 2026-03-28
        Reserved: unit 1204 on 2026-03-03 14:00, 75% to Dune Homes, 25% to Palm Realty

      B-150 in Creek Views
        Protected: Oasis Estates, through 2026-03-27
        Contesting: Palm Realty, through 2026-04-01
        Former: Dune Homes, owed 25% of a reservation made now, and a share through 2026-04-26
      """)
  })
}

test "a buyer is found by any of their records" with scenarios {
  with_example(() => {
    expect run_command("policy events --at 2026-02-22T09:00 --buyer B-207") == printing("""
      As of 2026-02-22 09:00, Dubai time

      B-101 + B-207 in Marina Gate
        Protected: Palm Realty, through 2026-02-26
        Contesting: Dune Homes, through 2026-03-27
      """)
    expect run_command("policy events --at 2026-03-05 --buyer B-207 --project Hills")
      == printing("As of 2026-03-05 23:59:59, Dubai time\n\nNo matching events by then.")
  })
}

test "the history explains each answer" with scenarios {
  with_example(() => {
    expect run_command("policy events --at 2026-04-02 --history") == printing("""
      As of 2026-04-02 23:59:59, Dubai time

      B-101 + B-207 in Marina Gate
        Protected: nobody
        Former: Dune Homes, owed 25% of a reservation made now, and a share through 2026-04-26
        Reserved: unit 1204 on 2026-03-03 14:00, 75% to Dune Homes, 25% to Palm Realty
        History:
          2026-01-05 10:00  registration by Palm Realty (B-101): protected through 2026-02-04
          2026-01-12 16:30  viewing by Palm Realty (B-101): extended through 2026-02-26
          2026-01-20 09:15  registration by Dune Homes (B-207): contesting Palm Realty through 2026-02-19
          2026-02-10 11:00  viewing by Dune Homes (B-207): contesting Palm Realty through 2026-03-27
          2026-02-20 12:00  registration by Palm Realty (B-101): no change, since the broker has registered this buyer before
          2026-02-26 24:00  Palm Realty lapsed: Dune Homes takes over, protected through 2026-03-27
          2026-03-03 14:00  reservation of unit 1204 (B-207): 75% to Dune Homes, 25% to Palm Realty
          2026-03-27 24:00  Dune Homes lapsed

      B-150 in Creek Views
        Protected: nobody
        Former: Dune Homes, owed 25% of a reservation made now, and a share through 2026-04-26
        History:
          2026-02-01 10:00  registration by Dune Homes: protected through 2026-03-03
          2026-02-15 13:00  call by Dune Homes: no change, since it isn't a qualifying activity
          2026-02-25 17:45  request to switch to Oasis Estates: replaces Dune Homes, protected through 2026-03-27
          2026-03-02 10:30  registration by Palm Realty: contesting Oasis Estates through 2026-04-01
          2026-03-27 24:00  Oasis Estates lapsed: Palm Realty takes over, protected through 2026-04-01
          2026-04-01 24:00  Palm Realty lapsed
      """)
  })
}

test "the history doesn't say that the activity which earned a share changed nothing"
    with scenarios {
  with_example(() => {
    write_file(
      "met",
      """
        at,event,buyer,project,broker
        2026-01-01 10:00,registration,Ann,Hills,Palm
        2026-01-02 10:00,meeting,Ann,Hills,Palm
        """,
    )
    expect run_command("policy met --at 2026-02-05 --history") == printing("""
      As of 2026-02-05 23:59:59, Dubai time

      Ann in Hills
        Protected: nobody
        Former: Palm, owed 25% of a reservation made now, and a share through 2026-03-02
        History:
          2026-01-01 10:00  registration by Palm: protected through 2026-01-31
          2026-01-02 10:00  meeting by Palm: qualifies, but the period already runs through 2026-01-31
          2026-01-31 24:00  Palm lapsed
      """)
  })
}

test "every reservation is printed with every broker's exact share" with scenarios {
  with_example(() => {
    write_file(
      "shared",
      """
        at,event,buyer,project,broker,unit
        2026-01-01 10:00,registration,Ann,Hills,Palm,
        2026-01-02 10:00,reservation,Ann,Hills,,7
        2026-01-03 10:00,switch,Ann,Hills,Dune,
        2026-01-04 10:00,switch,Ann,Hills,Creek,
        2026-01-05 10:00,reservation,Ann,Hills,,8
        2026-01-06 10:00,switch,Ann,Hills,Oasis,
        2026-01-07 10:00,reservation,Ann,Hills,,9
        2026-01-08 10:00,registration,Ann,Hills,Wadi,
        2026-01-09 10:00,registration,Ann,Hills,Falcon,
        """,
    )
    expect run_command("policy shared --at 2026-01-09") == printing("""
      As of 2026-01-09 23:59:59, Dubai time

      Ann in Hills
        Protected: Oasis, through 2026-02-05
        Contesting: Wadi, through 2026-02-07
        Contesting: Falcon, through 2026-02-08
        Former: Creek, owed 8.34% of a reservation made now, and a share through 2026-03-07
        Former: Dune, owed 8.33% of a reservation made now, and a share through 2026-03-05
        Former: Palm, owed 8.33% of a reservation made now, and a share through 2026-03-04
        Reserved: unit 7 on 2026-01-02 10:00, 100% to Palm
        Reserved: unit 8 on 2026-01-05 10:00, 75% to Creek, 12.5% to Dune, 12.5% to Palm
        Reserved: unit 9 on 2026-01-07 10:00, 75% to Oasis, 8.34% to Creek, 8.33% to Dune, 8.33% to Palm
      """)
  })
}

test "a former broker isn't promised a percentage that a later lapse will divide" with scenarios {
  with_example(() => {
    write_file("later", concat([
      example_events,
      "2026-03-28 10:00,reservation,B-101,Marina Gate,,9,\n",
    ]))
    expect run_command("policy later --at 2026-03-28").stdout.contains("12.5% to Palm Realty")
    expect run_command("policy later --at 2026-03-05").stdout
      .contains("Palm Realty, owed 25% of a reservation made now, and a share through 2026-03-28")
  })
}

test "a reservation that nobody protected is a direct sale" with scenarios {
  with_example(() => {
    write_file("sale", "at,event,buyer,project,unit\n2026-01-01 10:00,reservation,Ann,Hills,7\n")
    expect run_command("policy sale --at 2026-01-01 --project Hills") == printing("""
      As of 2026-01-01 23:59:59, Dubai time

      Ann in Hills
        Protected: nobody
        Reserved: unit 7 on 2026-01-01 10:00, 100% to the developer (direct sale)
      """)
  })
}

test "after a merge, the broker whom the buyer left doesn't get the sale" with scenarios {
  with_example(() => {
    rows = """
      2026-01-01 10:00,registration,B-1,Marina Gate,Dune Homes,,,,
      2026-01-10 10:00,registration,B-2,Marina Gate,Palm Realty,,,,
      2026-01-29 10:00,switch,B-2,Marina Gate,Dune Homes,,,,
      2026-02-03 10:00,reservation,B-2,Marina Gate,,1204,,,
      2026-02-05 10:00,same_person,B-2,,,,B-1,,
      """
    expect run_on(rows, "--at 2026-02-05 --history") == printing("""
      As of 2026-02-05 23:59:59, Dubai time

      B-1 + B-2 in Marina Gate
        Protected: Dune Homes, through 2026-02-28
        Contesting: Palm Realty, through 2026-02-09
        Reserved: unit 1204 on 2026-02-03 10:00, 100% to Dune Homes
        History:
          2026-01-01 10:00  registration by Dune Homes (B-1): protected through 2026-01-31
          2026-01-10 10:00  registration by Palm Realty (B-2): contesting Dune Homes through 2026-02-09
          2026-01-29 10:00  request to switch to Dune Homes (B-2): extended through 2026-02-28
          2026-02-03 10:00  reservation of unit 1204 (B-2): 100% to Dune Homes
      """)
  })
}

test "asking for the protected broker keeps a longer period, and earns no share" with scenarios {
  with_example(() => {
    rows = """
      2026-01-01 10:00,registration,B-1,Marina Gate,Palm Realty,,,,
      2026-01-05 10:00,viewing,B-1,Marina Gate,Palm Realty,,,,
      2026-01-10 10:00,switch,B-1,Marina Gate,Palm Realty,,,,
      2026-01-01 11:00,registration,B-2,Marina Gate,Dune Homes,,,,
      2026-01-10 11:00,switch,B-2,Marina Gate,Dune Homes,,,,
      """
    expect run_on(rows, "--at 2026-02-15 --history") == printing("""
      As of 2026-02-15 23:59:59, Dubai time

      B-1 in Marina Gate
        Protected: Palm Realty, through 2026-02-19
        History:
          2026-01-01 10:00  registration by Palm Realty: protected through 2026-01-31
          2026-01-05 10:00  viewing by Palm Realty: extended through 2026-02-19
          2026-01-10 10:00  request to switch to Palm Realty: no change, since that broker is already protected

      B-2 in Marina Gate
        Protected: nobody
        History:
          2026-01-01 11:00  registration by Dune Homes: protected through 2026-01-31
          2026-01-10 11:00  request to switch to Dune Homes: extended through 2026-02-09
          2026-02-09 24:00  Dune Homes lapsed
      """)
  })
}

test "a unit that's entered under both of a person's records is credited once" with scenarios {
  with_example(() => {
    rows = """
      2026-01-10 10:00,registration,B-1,Marina Gate,Palm Realty,,,,
      2026-02-03 10:20,reservation,B-2,Marina Gate,,1204,,,
      2026-02-03 10:00,reservation,B-1,Marina Gate,,1204,,,
      2026-02-04 09:00,reservation,B-2,Marina Gate,,1205,,,
      2026-02-04 12:00,reservation,B-1,Creek Views,,1204,,,
      2026-02-05 10:00,same_person,B-2,,,,B-1,,
      """
    expect run_on(rows, "--at 2026-02-05 --history") == printing("""
      As of 2026-02-05 23:59:59, Dubai time

      B-1 + B-2 in Creek Views
        Protected: nobody
        Reserved: unit 1204 on 2026-02-04 12:00, 100% to the developer (direct sale)
        History:
          2026-02-04 12:00  reservation of unit 1204 (B-1): 100% to the developer (direct sale)

      B-1 + B-2 in Marina Gate
        Protected: Palm Realty, through 2026-02-09
        Reserved: unit 1204 on 2026-02-03 10:00, 100% to Palm Realty
        Reserved: unit 1205 on 2026-02-04 09:00, 100% to Palm Realty
        History:
          2026-01-10 10:00  registration by Palm Realty (B-1): protected through 2026-02-09
          2026-02-03 10:00  reservation of unit 1204 (B-1): 100% to Palm Realty
          2026-02-03 10:20  reservation of unit 1204 (B-2): no change, since this buyer has already reserved that unit
          2026-02-04 09:00  reservation of unit 1205 (B-2): 100% to Palm Realty
      """)
  })
}

test "a registration counts before the rows above it that have the same time" with scenarios {
  with_example(() => {
    rows = """
      2026-02-08 10:00,reservation,B-101,Marina Gate,,7,,,
      2026-01-01 10:00,viewing,B-101,Marina Gate,Palm Realty,,,,
      2026-01-01 10:00,registration,B-101,Marina Gate,Palm Realty,,,,
      2026-02-09 15:00,reservation,B-102,Marina Gate,,8,,,
      2026-02-09 15:00,registration,B-102,Marina Gate,Palm Realty,,,,
      2026-02-09 15:00,registration,B-102,Marina Gate,Dune Homes,,,,
      """
    expect run_on(rows, "--at 2026-02-10 --history") == printing("""
      As of 2026-02-10 23:59:59, Dubai time

      B-101 in Marina Gate
        Protected: Palm Realty, through 2026-02-15
        Reserved: unit 7 on 2026-02-08 10:00, 100% to Palm Realty
        History:
          2026-01-01 10:00  registration by Palm Realty: protected through 2026-01-31
          2026-01-01 10:00  viewing by Palm Realty: extended through 2026-02-15
          2026-02-08 10:00  reservation of unit 7: 100% to Palm Realty

      B-102 in Marina Gate
        Protected: Palm Realty, through 2026-03-11
        Contesting: Dune Homes, through 2026-03-11
        Reserved: unit 8 on 2026-02-09 15:00, 100% to Palm Realty
        History:
          2026-02-09 15:00  registration by Palm Realty: protected through 2026-03-11
          2026-02-09 15:00  registration by Dune Homes: contesting Palm Realty through 2026-03-11
          2026-02-09 15:00  reservation of unit 8: 100% to Palm Realty
      """)
  })
}

test "a broker on the office's list can't renew under a look-alike name" with scenarios {
  with_example(() => {
    add_to_policy(`"brokers": ["Palm Realty", "Dune Homes"]`)
    rows = """
      2026-01-01 10:00,registration,B-101,Marina Gate,Palm Realty,,,,
      2026-01-30 10:00,registration,B-101,Marina Gate,Palm Realty LLC,,,,
      """
    expect run_on(rows, "--at 2026-02-10")
      == failing(1, `sheet: line 3: the policy doesn't list the broker "Palm Realty LLC"`)
  })
}

test "a sale can't go to a look-alike of a project on the office's list" with scenarios {
  with_example(() => {
    add_to_policy(`"projects": ["Marina Gate", "Creek Views"]`)
    rows = """
      2026-01-01 10:00,registration,B-101,Marina Gate,Palm Realty,,,,
      2026-01-20 10:00,reservation,B-101,Marina-Gate,,1204,,,
      """
    expect run_on(rows, "--at 2026-02-10")
      == failing(1, `sheet: line 3: the policy doesn't list the project "Marina-Gate"`)
  })
}

test "the office's lists don't apply to the cells that a row doesn't use" with scenarios {
  with_example(() => {
    add_to_policy(`"brokers": ["Palm", "Palm"], "projects": ["Hills"]`)
    rows = """
      2026-01-01 10:00,registration,Ann,Hills,Palm,,,,
      2026-01-02 10:00,reservation,Anne,Hills,Unlisted,7,,,
      2026-01-03 10:00,same_person,Ann,Unlisted,Unlisted,,Anne,,
      """
    expect run_on(rows, "--at 2026-01-03") == printing("""
      As of 2026-01-03 23:59:59, Dubai time

      Ann + Anne in Hills
        Protected: Palm, through 2026-01-31
        Reserved: unit 7 on 2026-01-02 10:00, 100% to Palm
      """)
  })
}

test "an empty list refuses every name" with scenarios {
  with_example(() => {
    (column, name) = each(("broker", "Palm"), ("project", "Hills"))
    add_to_policy("\"{column}s\": []")
    expect run_on("2026-01-01 10:00,registration,Ann,Hills,Palm,,,,", "--at 2026-01-01")
      == failing(1, "sheet: line 2: the policy doesn't list the {column} \"{name}\"")
  })
}

test "a mistyped merge gets a warning, and the same answer" with scenarios {
  with_example(() => {
    add_to_policy(
      `"brokers": ["Palm Realty", "Dune Homes"], "projects": ["Marina Gate", "Creek Views"]`
    )
    rows = """
      2026-01-10 10:00,registration,B-101,Marina Gate,Palm Realty,,,,
      2026-01-12 10:00,registration,B-207,Marina Gate,Dune Homes,,,,
      2026-02-05 10:00,same_person,B-207,,,,B-110,,
      """
    answer = printing("""
      As of 2026-02-05 23:59:59, Dubai time

      B-101 in Marina Gate
        Protected: Palm Realty, through 2026-02-09

      B-110 + B-207 in Marina Gate
        Protected: Dune Homes, through 2026-02-11
      """)
    expect run_on(rows, "--at 2026-02-05") == warned(answer, 4, only_in_merges("B-110"))
  })
}

test "just the records that are only in merges get a warning each, whatever the options" (
  rows: List<Row>,
) with scenarios {
  var expected = CommandResult {}
  var seen = rows.filter_map(row => match row {
    :registration(buyer) | :call(buyer) | :reservation(buyer) => buyer
    :merge(_, _) | :blank => none
  })

  for i, row in rows {
    :merge(buyer, same_as) = row else continue
    for record in [buyer, same_as] {
      if not seen.has(record) {
        expected = warned(expected, i + 2, only_in_merges("B-{record}"))
      }

      seen.push(record)
    }
  }

  with_example(() => {
    for options in ["--at 2026-01-10", "--at 2026-01-01 --buyer B-0 --project Marina"] {
      ran = run_on(rows.map(row => row.cells()).join("\n"), options)
      expect ran.exit_code == 0 and ran.stderr == expected.stderr
    }
  })
}

test "a cancellation of a unit that wasn't reserved gets a warning, in the order of the lines"
    with scenarios {
  with_example(() => {
    rows = """
      2026-01-10 10:00,reservation,B-1,Hills,,1204,,,
      2026-01-11 10:00,same_person,B-1,,,,B-8,,
      2026-01-12 10:00,cancellation,B-1,Hills,,1240,,,
      2026-01-13 10:00,same_person,B-1,,,,B-9,,
      2026-01-14 10:00,cancellation,B-2,Hills,,1204,,,
      9999-12-31 23:59:59.999999,same_person,B-1,,,,B-2,,
      """
    var answer = printing("As of 2026-01-01 23:59:59, Dubai time\n\nNo matching events by then.")
    answer = warned(answer, 3, only_in_merges("B-8"))
    answer = warned(answer, 4, never_reserved)
    answer = warned(answer, 5, only_in_merges("B-9"))
    expect run_on(rows, "--at 2026-01-01") == answer
  })
}

test "cancellations and payouts show in the history, and need no commission" with scenarios {
  with_example(() => {
    rows = """
      2026-01-05 10:00,registration,B-1,Marina Gate,Palm Realty,,,,
      2026-01-10 10:00,reservation,B-1,Marina Gate,,1204,,TBC,
      2026-01-15 12:00,payout,B-1,Marina Gate,Palm Realty,1204,,,30000
      2026-01-20 11:00,cancellation,B-2,Marina Gate,,1204,,,
      2026-01-21 11:00,cancellation,B-1,Marina Gate,,1204,,,
      2026-01-25 12:00,payout,B-1,Marina Gate,Palm Realty,1204,,,-30000
      2026-03-01 10:00,registration,B-2,Marina Gate,Dune Homes,,,,
      2026-03-05 10:00,reservation,B-2,Marina Gate,,1204,,,
      2026-03-06 09:00,same_person,B-2,,,,B-1,,
      """
    expect run_on(rows, "--at 2026-03-10 --history") == printing("""
      As of 2026-03-10 23:59:59, Dubai time

      B-1 + B-2 in Marina Gate
        Protected: Dune Homes, through 2026-03-31
        Reserved: unit 1204 on 2026-01-10 10:00, 100% to Palm Realty, cancelled on 2026-01-20 11:00
        Reserved: unit 1204 on 2026-03-05 10:00, 100% to Dune Homes
        History:
          2026-01-05 10:00  registration by Palm Realty (B-1): protected through 2026-02-04
          2026-01-10 10:00  reservation of unit 1204 (B-1): 100% to Palm Realty
          2026-01-15 12:00  payout of 30000.00 to Palm Realty for unit 1204 (B-1): recorded
          2026-01-20 11:00  cancellation of unit 1204 (B-2): sale cancelled
          2026-01-21 11:00  cancellation of unit 1204 (B-1): no change, since this buyer has no sale of that unit to cancel
          2026-01-25 12:00  payout of -30000.00 to Palm Realty for unit 1204 (B-1): recorded
          2026-02-04 24:00  Palm Realty lapsed
          2026-03-01 10:00  registration by Dune Homes (B-2): protected through 2026-03-31
          2026-03-05 10:00  reservation of unit 1204 (B-2): 100% to Dune Homes
      """)
  })
}

test "with a commission, a price that isn't in digits fails the sheet" with scenarios {
  with_commission(() => {
    rows = """
      2026-01-05 10:00,registration,B-1,Marina Gate,Palm Realty,,,,
      2026-01-10 10:00,reservation,B-1,Marina Gate,,1204,,1.5M,
      """
    expect run_on(rows, "--at 2026-01-31") == failing(
      1,
      `sheet: line 3: price "1.5M" isn't dirhams above zero and under a trillion, such as 1500000 or 999999.50`,
    )
  })
}

test "the statement shows a payout for a sale that a merge gave to another broker" with scenarios {
  with_commission(() => {
    rows = """
      2026-01-05 10:00,registration,B-101,Marina Gate,Palm Realty,,,,
      2026-01-20 09:15,registration,B-207,Marina Gate,Dune Homes,,,,
      2026-01-25 14:00,reservation,B-207,Marina Gate,,1204,,1500000,
      2026-01-31 12:00,payout,B-207,Marina Gate,Dune Homes,1204,,,60000
      2026-02-10 09:00,same_person,B-207,,,,B-101,,
      2026-03-02 12:00,payout,B-101,Marina Gate,Palm Realty,1204,,,60000
      """
    expect run_on(rows, "--at 2026-02-28 --statement") == printing("""
      Statement as of 2026-02-28 23:59:59, Dubai time, in AED

      Dune Homes: earned 0.00, paid 60000.00, due -60000.00
        Marina Gate, unit 1204, B-101 + B-207: earned 0.00, paid 60000.00, due -60000.00

      Palm Realty: earned 60000.00, paid 0.00, due 60000.00
        Marina Gate, unit 1204, B-101 + B-207: earned 60000.00, paid 0.00, due 60000.00

      Commission: 60000.00, of which the developer keeps 0.00
      """)
  })
}

test "the statement divides each commission to the fils" with scenarios {
  with_example(() => {
    add_to_policy(`"commission_percent": 2.5`)
    rows = """
      2026-01-02 10:00,registration,B-1,Marina Gate,Palm Realty,,,,
      2026-01-05 10:00,switch,B-1,Marina Gate,Dune Homes,,,,
      2026-01-08 10:00,switch,B-1,Marina Gate,Oasis Estates,,,,
      2026-01-10 10:00,reservation,B-1,Marina Gate,,905,,1234567.4,
      2026-01-11 10:00,reservation,B-1,Marina Gate,,1204,,800000,
      2026-01-01 10:00,registration,B-2,Creek Views,Palm Realty,,,,
      2026-01-03 10:00,meeting,B-2,Creek Views,Palm Realty,,,,
      2026-02-10 10:00,reservation,B-2,Creek Views,,17,,999999,
      2026-02-15 12:00,payout,B-1,Marina Gate,Oasis Estates,905,,,10000
      2026-02-20 12:00,payout,B-1,Marina Gate,Oasis Estates,905,,,5000.50
      """
    expect run_on(rows, "--at 2026-02-28 --statement") == printing("""
      Statement as of 2026-02-28 23:59:59, Dubai time, in AED

      Dune Homes: earned 6358.02, paid 0.00, due 6358.02
        Marina Gate, unit 1204, B-1: earned 2500.00, paid 0.00, due 2500.00
        Marina Gate, unit 905, B-1: earned 3858.02, paid 0.00, due 3858.02

      Oasis Estates: earned 38148.15, paid 15000.50, due 23147.65
        Marina Gate, unit 1204, B-1: earned 15000.00, paid 0.00, due 15000.00
        Marina Gate, unit 905, B-1: earned 23148.15, paid 15000.50, due 8147.65

      Palm Realty: earned 12608.01, paid 0.00, due 12608.01
        Creek Views, unit 17, B-2: earned 6249.99, paid 0.00, due 6249.99
        Marina Gate, unit 1204, B-1: earned 2500.00, paid 0.00, due 2500.00
        Marina Gate, unit 905, B-1: earned 3858.02, paid 0.00, due 3858.02

      Commission: 75864.17, of which the developer keeps 18749.99
      """)
  })
}

test "a cancelled sale earns nothing, and the next is at its own price" with scenarios {
  with_commission(() => {
    rows = """
      2026-01-05 10:00,registration,B-1,Marina Gate,Palm Realty,,,,
      2026-01-10 10:00,reservation,B-1,Marina Gate,,1204,,1500000,
      2026-01-15 12:00,payout,B-1,Marina Gate,Palm Realty,1204,,,30000
      2026-01-20 11:00,cancellation,B-1,Marina Gate,,1204,,,
      2026-02-01 12:00,payout,B-1,Marina Gate,Palm Realty,1204,,,-10000
      2026-03-01 10:00,registration,B-1,Marina Gate,Dune Homes,,,,
      2026-03-05 10:00,reservation,B-1,Marina Gate,,1204,,1600000,
      2026-03-06 10:00,reservation,B-1,Marina Gate,,1204,,1700000,
      2026-01-06 10:00,registration,B-2,Marina Gate,Oasis Estates,,,,
      2026-01-22 10:00,reservation,B-2,Marina Gate,,1204,,1550000,
      2026-01-31 12:00,payout,B-2,Marina Gate,Oasis Estates,1204,,,62000
      2026-02-10 11:00,cancellation,B-2,Marina Gate,,1204,,,
      2026-02-28 12:00,payout,B-2,Marina Gate,Oasis Estates,1204,,,-62000
      """
    answer = printing("""
      Statement as of 2026-03-31 23:59:59, Dubai time, in AED

      Dune Homes: earned 64000.00, paid 0.00, due 64000.00
        Marina Gate, unit 1204, B-1: earned 64000.00, paid 0.00, due 64000.00

      Palm Realty: earned 0.00, paid 20000.00, due -20000.00
        Marina Gate, unit 1204, B-1: earned 0.00, paid 20000.00, due -20000.00

      Commission: 64000.00, of which the developer keeps 0.00
      """)
    expect run_on(rows, "--at 2026-03-31 --statement") == warned(answer, 9, another_price)
  })
}

test "a unit that two people hold is flagged, even if --buyer hides one" with scenarios {
  with_commission(() => {
    rows = """
      2026-01-05 10:00,registration,B-1,Marina Gate,Palm Realty,,,,
      2026-01-06 10:00,registration,B-2,Marina Gate,Dune Homes,,,,
      2026-01-10 10:00,reservation,B-1,Marina Gate,,1204,,1500000,
      2026-01-10 10:20,reservation,B-2,Marina Gate,,1204,,1500000,
      2026-01-11 10:00,registration,B-2,Creek Views,Dune Homes,,,,
      2026-01-12 10:00,reservation,B-2,Creek Views,,1204,,900000,
      """
    expect run_on(rows, "--at 2026-01-31 --statement --buyer B-2") == printing("""
      Statement as of 2026-01-31 23:59:59, Dubai time, in AED

      Dune Homes: earned 96000.00, paid 0.00, due 96000.00
        Creek Views, unit 1204, B-2: earned 36000.00, paid 0.00, due 36000.00
        Marina Gate, unit 1204, B-2: earned 60000.00, paid 0.00, due 60000.00, CHECK: another person also holds this unit

      Commission: 96000.00, of which the developer keeps 0.00
      """)
    for nobody in ["--buyer B-3", "--buyer ''", "--project Hills", "--project ''"] {
      expect run_on(rows, "--at 2026-01-31 --statement {nobody}") == printing("""
        Statement as of 2026-01-31 23:59:59, Dubai time, in AED

        Commission: 0.00, of which the developer keeps 0.00
        """)
    }
  })
}

test "--project narrows the statement's totals, but not the warnings" with scenarios {
  with_commission(() => {
    rows = """
      2026-01-05 10:00,registration,B-1,Marina Gate,Palm Realty,,,,
      2026-01-10 10:00,reservation,B-1,Marina Gate,,1204,,1500000,
      2026-01-20 11:00,cancellation,B-1,Marina Gate,,1240,,,
      2026-01-12 10:00,reservation,B-2,Creek Views,,17,,900000,
      """
    answer = printing("""
      Statement as of 2026-01-31 23:59:59, Dubai time, in AED

      Commission: 36000.00, of which the developer keeps 36000.00
      """)
    expect run_on(rows, "--at 2026-01-31 --statement --project 'creek views'")
      == warned(answer, 4, never_reserved)
  })
}

test "a unit's second spelling fails the sheet, whatever the buyer and the date" with scenarios {
  with_commission(() => {
    twice = """
      2026-01-05 10:00,registration,B-1,Marina Gate,Palm Realty,,,,
      2026-01-30 10:00,reservation,B-1,Marina Gate,,A-7,,1500000,
      2026-01-30 10:05,reservation,B-1,Marina Gate,,a-7,,1500000,
      """
    expect run_on(twice, "--at 2026-02-28 --statement")
      == failing(1, `sheet: line 4: "a-7" was spelled "A-7" earlier`)

    paid_later = """
      2026-01-05 10:00,registration,B-1,Marina Gate,Palm Realty,,,,
      2026-01-30 10:00,reservation,B-1,Marina Gate,,Villa 7,,1500000,
      2026-03-10 12:00,payout,B-2,Marina Gate,Palm Realty,VILLA  7,,,60000
      """
    expect run_on(paid_later, "--at 2026-02-28")
      == failing(1, `sheet: line 4: "VILLA  7" was spelled "Villa 7" earlier`)
  })
}

test "A7 and A-7 are two units, and another project may spell one otherwise" with scenarios {
  with_commission(() => {
    rows = """
      2026-01-05 10:00,registration,B-1,Marina Gate,Palm Realty,,,,
      2026-01-30 10:00,reservation,B-1,Marina Gate,,A-7,,1500000,
      2026-01-31 10:00,reservation,B-1,Marina Gate,,A7,,1000000,
      2026-02-01 10:00,reservation,B-1,Creek Views,,a-7,,900000,
      """
    expect run_on(rows, "--at 2026-02-28 --statement") == printing("""
      Statement as of 2026-02-28 23:59:59, Dubai time, in AED

      Palm Realty: earned 100000.00, paid 0.00, due 100000.00
        Marina Gate, unit A-7, B-1: earned 60000.00, paid 0.00, due 60000.00
        Marina Gate, unit A7, B-1: earned 40000.00, paid 0.00, due 40000.00

      Commission: 136000.00, of which the developer keeps 36000.00
      """)
  })
}

test "a rebooking that's above its cancellation gets one warning, at any price" with scenarios {
  with_commission(() => {
    rows = """
      2026-02-01 10:00,reservation,B-1,Marina Gate,,1204,,{each(1_500_000, 1_400_000)},
      2026-02-01 10:00,cancellation,B-1,Marina Gate,,1204,,,
      2026-01-30 10:00,reservation,B-1,Marina Gate,,1204,,1500000,
      2026-01-05 10:00,registration,B-1,Marina Gate,Palm Realty,,,,
      """
    expect run_on(rows, "--at 2026-02-28 --statement") == warned(
      printing(nothing_sold),
      2,
      `this repeats a sale of unit "1204" that's cancelled at the same time, so check whether it's a rebooking, which belongs below the cancellation`,
    )
  })
}

test "a repeat at another price gets a warning, unless there's no commission" with scenarios {
  with_example(() => {
    rows = """
      2026-01-05 10:00,registration,B-1,Marina Gate,Palm Realty,,,,
      2026-01-30 10:00,reservation,B-1,Marina Gate,,1204,,150000,
      2026-01-30 10:05,reservation,B-1,Marina Gate,,1204,,1500000,
      """
    expect run_on(rows, "--at 2026-02-28").stderr == ""

    add_to_policy(`"commission_percent": 4`)
    answer = printing("""
      Statement as of 2026-02-28 23:59:59, Dubai time, in AED

      Palm Realty: earned 6000.00, paid 0.00, due 6000.00
        Marina Gate, unit 1204, B-1: earned 6000.00, paid 0.00, due 6000.00

      Commission: 6000.00, of which the developer keeps 0.00
      """)
    expect run_on(rows, "--at 2026-02-28 --statement") == warned(answer, 4, another_price)
  })
}

test "cancelling a sale that was entered under two records gets a warning, even before the merge"
    with scenarios {
  with_commission(() => {
    (first, second) = each(("B-1", "B-2"), ("B-2", "B-1"))
    rows = """
      2026-01-05 10:00,registration,B-1,Marina Gate,Palm Realty,,,,
      2026-01-30 10:00,reservation,{first},Marina Gate,,1204,,1500000,
      2026-01-30 10:20,reservation,{second},Marina Gate,,1204,,1500000,
      2026-01-31 09:00,cancellation,B-2,Marina Gate,,1204,,,
      2026-02-10 09:00,same_person,B-2,,,,B-1,,
      """
    message = `this ends the whole sale of unit "1204", which was entered under more than one record, so check that it wasn't meant only for a duplicate`
    expect run_on(rows, "--at 2026-02-28 --statement") == warned(printing(nothing_sold), 5, message)

    before_the_merge = printing("""
      Statement as of 2026-02-05 23:59:59, Dubai time, in AED

      Palm Realty: earned 60000.00, paid 0.00, due 60000.00
        Marina Gate, unit 1204, B-1: earned 60000.00, paid 0.00, due 60000.00

      Commission: 60000.00, of which the developer keeps 0.00
      """)
    expect run_on(rows, "--at 2026-02-05 --statement") == warned(before_the_merge, 5, message)
  })
}

test "a payout that's entered twice gets a warning, and still counts" with scenarios {
  with_commission(() => {
    rows = """
      2026-01-05 10:00,registration,B-1,Marina Gate,Palm Realty,,,,
      2026-01-30 10:00,reservation,B-1,Marina Gate,,1204,,1500000,
      2026-02-10 12:00,payout,B-1,Marina Gate,Palm Realty,1204,,,60000
      2026-02-10T08:00:00Z,payout,B-2,Marina Gate,Palm Realty,1204,,,60000.00
      2026-02-15 09:00,same_person,B-2,,,,B-1,,
      """
    answer = printing("""
      Statement as of 2026-02-28 23:59:59, Dubai time, in AED

      Palm Realty: earned 60000.00, paid 120000.00, due -60000.00
        Marina Gate, unit 1204, B-1 + B-2: earned 60000.00, paid 120000.00, due -60000.00

      Commission: 60000.00, of which the developer keeps 0.00
      """)
    expect run_on(rows, "--at 2026-02-28 --statement") == warned(
      answer,
      5,
      `a higher row has the same payout for unit "1204", and both count, so check that it wasn't entered twice`,
    )
  })
}

test "a statement needs a commission, and has no history" with scenarios {
  with_example(() => {
    rows = """
      2026-01-05 10:00,registration,B-1,Marina Gate,Palm Realty,,,,
      2026-01-10 10:00,reservation,B-1,Marina Gate,,1204,,1500000,
      """
    expect run_on(rows, "--at 2026-01-31 --statement")
      == failing(1, "policy: a statement needs a commission_percent in the policy")

    if each(false, true) { add_to_policy(`"commission_percent": 4`) }
    expect run_on(rows, "--at 2026-01-31 --statement --history")
      == failing(2, "--statement can't be used with --history")
  })
}

test "the history says how long a sale protects its broker" with scenarios {
  with_example(() => {
    add_to_policy(`"sale_days": 90`)
    rows = """
      2026-01-05 10:00,registration,B-101,Marina Gate,Palm Realty,,,,
      2026-01-30 14:00,reservation,B-101,Marina Gate,,1204,,1500000,
      2026-02-10 11:00,reservation,B-101,Marina Gate,,1205,,1800000,
      """
    expect run_on(rows, "--at 2026-02-28 --history") == printing("""
      As of 2026-02-28 23:59:59, Dubai time

      B-101 in Marina Gate
        Protected: Palm Realty, through 2026-05-11
        Reserved: unit 1204 on 2026-01-30 14:00, 100% to Palm Realty
        Reserved: unit 1205 on 2026-02-10 11:00, 100% to Palm Realty
        History:
          2026-01-05 10:00  registration by Palm Realty: protected through 2026-02-04
          2026-01-30 14:00  reservation of unit 1204: 100% to Palm Realty; Palm Realty is protected through 2026-04-30
          2026-02-10 11:00  reservation of unit 1205: 100% to Palm Realty; Palm Realty is protected through 2026-05-11
      """)
  })
}

test "former and contesting brokers get no days from a sale" with scenarios {
  with_example(() => {
    add_to_policy(`"sale_days": 90`)
    rows = """
      2026-01-05 10:00,registration,B-101,Marina Gate,Palm Realty,,,,
      2026-01-10 10:00,switch,B-101,Marina Gate,Dune Homes,,,,
      2026-01-20 10:00,registration,B-101,Marina Gate,Oasis Estates,,,,
      2026-01-30 14:00,reservation,B-101,Marina Gate,,1204,,,
      """
    expect run_on(rows, "--at 2026-02-15 --history") == printing("""
      As of 2026-02-15 23:59:59, Dubai time

      B-101 in Marina Gate
        Protected: Dune Homes, through 2026-04-30
        Contesting: Oasis Estates, through 2026-02-19
        Former: Palm Realty, owed 25% of a reservation made now, and a share through 2026-03-11
        Reserved: unit 1204 on 2026-01-30 14:00, 75% to Dune Homes, 25% to Palm Realty
        History:
          2026-01-05 10:00  registration by Palm Realty: protected through 2026-02-04
          2026-01-10 10:00  request to switch to Dune Homes: replaces Palm Realty, protected through 2026-02-09
          2026-01-20 10:00  registration by Oasis Estates: contesting Dune Homes through 2026-02-19
          2026-01-30 14:00  reservation of unit 1204: 75% to Dune Homes, 25% to Palm Realty; Dune Homes is protected through 2026-04-30
      """)
  })
}

test "a sale's days last through midnight, and earn the next sale's commission" with scenarios {
  with_example(() => {
    add_to_policy(`"commission_percent": 4, "sale_days": 90`)
    rows = """
      2026-01-05 10:00,registration,B-101,Marina Gate,Palm Realty,,,,
      2026-01-05 10:00,registration,B-150,Marina Gate,Dune Homes,,,,
      2026-01-30 14:00,reservation,B-101,Marina Gate,,1204,,1500000,
      2026-01-30 15:00,reservation,B-150,Marina Gate,,801,,1000000,
      2026-04-30 23:59,reservation,B-101,Marina Gate,,1205,,1800000,
      2026-05-01 00:00,reservation,B-150,Marina Gate,,802,,1100000,
      """
    expect run_on(rows, "--at 2026-05-31 --statement") == printing("""
      Statement as of 2026-05-31 23:59:59, Dubai time, in AED

      Dune Homes: earned 40000.00, paid 0.00, due 40000.00
        Marina Gate, unit 801, B-150: earned 40000.00, paid 0.00, due 40000.00

      Palm Realty: earned 132000.00, paid 0.00, due 132000.00
        Marina Gate, unit 1204, B-101: earned 60000.00, paid 0.00, due 60000.00
        Marina Gate, unit 1205, B-101: earned 72000.00, paid 0.00, due 72000.00

      Commission: 216000.00, of which the developer keeps 44000.00
      """)
  })
}

test "a repeat, a direct sale and a sale within a longer period add no days" with scenarios {
  with_example(() => {
    add_to_policy(`"sale_days": 20`)
    rows = """
      2026-01-05 10:00,registration,B-101,Marina Gate,Palm Realty,,,,
      2026-01-15 14:00,reservation,B-101,Marina Gate,,1204,,,
      2026-02-01 09:00,reservation,B-101,Marina Gate,,1204,,,
      2026-02-10 11:00,reservation,B-101,Marina Gate,,1205,,,
      """
    expect run_on(rows, "--at 2026-02-15 --history") == printing("""
      As of 2026-02-15 23:59:59, Dubai time

      B-101 in Marina Gate
        Protected: nobody
        Reserved: unit 1204 on 2026-01-15 14:00, 100% to Palm Realty
        Reserved: unit 1205 on 2026-02-10 11:00, 100% to the developer (direct sale)
        History:
          2026-01-05 10:00  registration by Palm Realty: protected through 2026-02-04
          2026-01-15 14:00  reservation of unit 1204: 100% to Palm Realty
          2026-02-01 09:00  reservation of unit 1204: no change, since this buyer has already reserved that unit
          2026-02-04 24:00  Palm Realty lapsed
          2026-02-10 11:00  reservation of unit 1205: 100% to the developer (direct sale)
      """)
  })
}

test "a sale earns no share after a lapse, and the buyer can still switch" with scenarios {
  with_example(() => {
    add_to_policy(`"sale_days": 40`)
    rows = """
      2026-01-05 10:00,registration,B-101,Marina Gate,Palm Realty,,,,
      2026-01-30 14:00,reservation,B-101,Marina Gate,,1204,,,
      2026-01-05 10:00,registration,B-102,Marina Gate,Palm Realty,,,,
      2026-01-10 10:00,meeting,B-102,Marina Gate,Palm Realty,,,,
      2026-01-30 14:00,reservation,B-102,Marina Gate,,1304,,,
      2026-01-05 10:00,registration,B-103,Marina Gate,Palm Realty,,,,
      2026-01-30 14:00,reservation,B-103,Marina Gate,,1404,,,
      2026-03-01 10:00,switch,B-103,Marina Gate,Dune Homes,,,,
      """
    expect run_on(rows, "--at 2026-03-12") == printing("""
      As of 2026-03-12 23:59:59, Dubai time

      B-101 in Marina Gate
        Protected: nobody
        Reserved: unit 1204 on 2026-01-30 14:00, 100% to Palm Realty

      B-102 in Marina Gate
        Protected: nobody
        Former: Palm Realty, owed 25% of a reservation made now, and a share through 2026-04-10
        Reserved: unit 1304 on 2026-01-30 14:00, 100% to Palm Realty

      B-103 in Marina Gate
        Protected: Dune Homes, through 2026-03-31
        Former: Palm Realty, owed 25% of a reservation made now, and a share through 2026-04-30
        Reserved: unit 1404 on 2026-01-30 14:00, 100% to Palm Realty
      """)
  })
}

test "a merge moves a sale's days with its credit, in that project only" with scenarios {
  with_example(() => {
    add_to_policy(`"sale_days": 90`)
    rows = """
      2026-01-05 10:00,registration,B-101,Marina Gate,Palm Realty,,,,
      2026-01-15 10:00,registration,B-101,Creek Views,Palm Realty,,,,
      2026-01-20 09:15,registration,B-207,Marina Gate,Dune Homes,,,,
      2026-01-25 14:00,reservation,B-207,Marina Gate,,1204,,,
      2026-02-10 09:00,same_person,B-207,,,,B-101,,
      """
    expect run_on(rows, "--at 2026-02-12") == printing("""
      As of 2026-02-12 23:59:59, Dubai time

      B-101 + B-207 in Creek Views
        Protected: Palm Realty, through 2026-02-14

      B-101 + B-207 in Marina Gate
        Protected: Palm Realty, through 2026-04-25
        Contesting: Dune Homes, through 2026-02-19
        Reserved: unit 1204 on 2026-01-25 14:00, 100% to Palm Realty
      """)
  })
}

test "with a sale_days of null, a sale earns no days" with scenarios {
  with_example(() => {
    add_to_policy(`"sale_days": null`)
    rows = """
      2026-01-05 10:00,registration,B-101,Marina Gate,Palm Realty,,,,
      2026-01-30 14:00,reservation,B-101,Marina Gate,,1204,,1500000,
      2026-02-10 11:00,reservation,B-101,Marina Gate,,1205,,1800000,
      """
    expect run_on(rows, "--at 2026-02-28") == printing("""
      As of 2026-02-28 23:59:59, Dubai time

      B-101 in Marina Gate
        Protected: nobody
        Reserved: unit 1204 on 2026-01-30 14:00, 100% to Palm Realty
        Reserved: unit 1205 on 2026-02-10 11:00, 100% to the developer (direct sale)
      """)
  })
}

test "a bad sale_days is refused" with scenarios {
  with_example(() => {
    add_to_policy(`"sale_days": -1`)
    ran = run_command("policy events --at 2026-02-28")
    expect ran.exit_code == 1 and ran.stdout == "" and ran.stderr.contains("sale_days")
  })
}

test "--project finds a project by another spelling" with scenarios {
  with_example(() => {
    rows = """
      2026-01-10 10:00,registration,B-101,Marina Gate,Palm Realty,,,,
      2026-01-12 10:00,registration,B-101,Creek Views,Dune Homes,,,,
      """
    expect run_on(rows, "--at 2026-02-05 --project 'marina gate'") == printing("""
      As of 2026-02-05 23:59:59, Dubai time

      B-101 in Marina Gate
        Protected: Palm Realty, through 2026-02-09
      """)
    for other in ["Marina-Gate", ""] {
      expect run_on(rows, "--at 2026-02-05 --project '{other}'")
        == printing("As of 2026-02-05 23:59:59, Dubai time\n\nNo matching events by then.")
    }
  })
}

test "with no --at, the answer is for now" with scenarios {
  with_example(() => {
    rows =
      "{Clock.now() - 1h},registration,Ann,Hills,Palm\n{Clock.now() + 1h},switch,Ann,Hills,Dune\n"
    write_file("recent", "at,event,buyer,project,broker\n{rows}")
    expect run_command("policy recent").stdout.contains("Protected: Palm")
  })
}

test "bad input exits with 1, and a bad command with 2" with scenarios {
  with_example(() => {
    write_file("empty", "\{}")
    write_file("latin", [u8(0xe9)])
    expect run_command("empty events") == failing(1, `empty: "registration_days": is needed`)
    expect run_command("policy empty") == failing(1, "empty: line 1: there's no column called at")
    expect run_command("policy latin") == failing(1, "latin: not UTF-8")
    expect run_command("policy missing") == failing(2, "missing: no such file or folder")
    expect run_command("policy events --at soon")
      == failing(2, "--at needs a date such as 2026-03-01, or a time such as 2026-03-01T14:30")
    expect run_command("policy").exit_code == 2
  })
}

test "a reader that goes away ends the tool with 141" with scenarios {
  with_example(() => {
    process = start_command("policy events")
    process.close_output()
    expect process.wait_for_exit(1m) == 141
  })
}
