// The warnings, and the answers that come with them.
import server/scenarios { CommandResult }
import /src/main { with_example }
import ./helpers { add_to_policy, printing, run_on, warned, with_commission }

fn only_in_merges(record: Str) -> Text {
  "\"{record}\" is only in same_person rows, so it may be mistyped"
}

fn cancelled_at_once(unit: Str) -> Text {
  "this repeats a sale of unit \"{unit}\" that's cancelled at the same time, so check whether it's a rebooking, which belongs below the cancellation"
}

const never_reserved =
  `this buyer has no earlier reservation of unit "1240", so nothing is cancelled`

const another_price = `this repeats a sale of unit "1204" at another price, which is ignored, so check which price is right`

const nothing_sold = """
  Statement as of 2026-02-28 23:59:59, Dubai time, in AED

  Commission: 0.00, of which the developer keeps 0.00
  """

type Record = Int where 0 <= it <= 3
type Row = merge(Record, Record) | registration(Record) | call(Record) | reservation(Record) | blank

fn Row.cells(self) -> Text {
  at = "2026-01-10 10:00"
  match self {
    :merge(buyer, same_as) => "{at},same_person,B-{buyer},,,,B-{same_as},,"
    :registration(buyer) => "{at},registration,B-{buyer},Hills,Palm,,,,"
    :call(buyer) => "{at},call,B-{buyer},Hills,Palm,,,,"
    :reservation(buyer) => "{at},reservation,B-{buyer},Hills,,7,,,"
    :blank => ",,,,,,,,"
  }
}

test "a mistyped merge gets a warning, and the same answer" with scenarios {
  with_example(() => {
    add_to_policy(
      `"brokers": ["Palm Realty", "Dune Homes"], "projects": ["Marina Gate", "Creek Views"]`
    )
    rows = """
      2026-01-10 10:00,registration,B-101,Marina Gate,Palm Realty,,,,
      2026-01-12 10:00,registration,B-207,Marina Gate,Dune Homes,,,,
      2026-02-05 10:00,same_person,B-207,,,,B-110,,
      """
    answer = printing("""
      As of 2026-02-05 23:59:59, Dubai time

      B-101 in Marina Gate
        Protected: Palm Realty, through 2026-02-09

      B-110 + B-207 in Marina Gate
        Protected: Dune Homes, through 2026-02-11
      """)
    expect run_on(rows, "--at 2026-02-05") == warned(answer, 4, only_in_merges("B-110"))
  })
}

test "just the records that are only in merges get a warning each, whatever the options" (
  rows: List<Row>,
) with scenarios {
  var expected = CommandResult {}
  var seen = rows.filter_map(row => match row {
    :registration(buyer) | :call(buyer) | :reservation(buyer) => buyer
    :merge(_, _) | :blank => none
  })

  for i, row in rows {
    :merge(buyer, same_as) = row else continue
    for record in [buyer, same_as] {
      if not seen.has(record) {
        expected = warned(expected, i + 2, only_in_merges("B-{record}"))
      }

      seen.push(record)
    }
  }

  with_example(() => {
    for options in ["--at 2026-01-10", "--at 2026-01-01 --buyer B-0 --project Marina"] {
      ran = run_on(rows.map(row => row.cells()).join("\n"), options)
      expect ran.exit_code == 0 and ran.stderr == expected.stderr
    }
  })
}

test "a cancellation of a unit that wasn't reserved gets a warning, in the order of the lines"
    with scenarios {
  with_example(() => {
    rows = """
      2026-01-10 10:00,reservation,B-1,Hills,,1204,,,
      2026-01-11 10:00,same_person,B-1,,,,B-8,,
      2026-01-12 10:00,cancellation,B-1,Hills,,1240,,,
      2026-01-13 10:00,same_person,B-1,,,,B-9,,
      2026-01-14 10:00,cancellation,B-2,Hills,,1204,,,
      9999-12-31 23:59:59.999999,same_person,B-1,,,,B-2,,
      """
    var answer = printing("As of 2026-01-01 23:59:59, Dubai time\n\nNo matching events by then.")
    answer = warned(answer, 3, only_in_merges("B-8"))
    answer = warned(answer, 4, never_reserved)
    answer = warned(answer, 5, only_in_merges("B-9"))
    expect run_on(rows, "--at 2026-01-01") == answer
  })
}

test "--project narrows the statement's totals, but not the warnings" with scenarios {
  with_commission(() => {
    rows = """
      2026-01-05 10:00,registration,B-1,Marina Gate,Palm Realty,,,,
      2026-01-10 10:00,reservation,B-1,Marina Gate,,1204,,1500000,
      2026-01-20 11:00,cancellation,B-1,Marina Gate,,1240,,,
      2026-01-12 10:00,reservation,B-2,Creek Views,,17,,900000,
      """
    answer = printing("""
      Statement as of 2026-01-31 23:59:59, Dubai time, in AED

      Commission: 36000.00, of which the developer keeps 36000.00
      """)
    expect run_on(rows, "--at 2026-01-31 --statement --project 'creek views'")
      == warned(answer, 4, never_reserved)
  })
}

test "a repeat at another price gets a warning, unless there's no commission" with scenarios {
  with_example(() => {
    rows = """
      2026-01-05 10:00,registration,B-1,Marina Gate,Palm Realty,,,,
      2026-01-30 10:00,reservation,B-1,Marina Gate,,1204,,150000,
      2026-01-30 10:05,reservation,B-1,Marina Gate,,1204,,1500000,
      """
    expect run_on(rows, "--at 2026-02-28").stderr == ""

    add_to_policy(`"commission_percent": 4`)
    answer = printing("""
      Statement as of 2026-02-28 23:59:59, Dubai time, in AED

      Palm Realty: earned 6000.00, paid 0.00, due 6000.00
        Marina Gate, unit 1204, B-1: earned 6000.00, paid 0.00, due 6000.00

      Commission: 6000.00, of which the developer keeps 0.00
      """)
    expect run_on(rows, "--at 2026-02-28 --statement") == warned(answer, 4, another_price)
  })
}

test "a cancelled sale earns nothing, and the next is at its own price" with scenarios {
  with_commission(() => {
    rows = """
      2026-01-05 10:00,registration,B-1,Marina Gate,Palm Realty,,,,
      2026-01-10 10:00,reservation,B-1,Marina Gate,,1204,,1500000,
      2026-01-15 12:00,payout,B-1,Marina Gate,Palm Realty,1204,,,30000
      2026-01-20 11:00,cancellation,B-1,Marina Gate,,1204,,,
      2026-02-01 12:00,payout,B-1,Marina Gate,Palm Realty,1204,,,-10000
      2026-03-01 10:00,registration,B-1,Marina Gate,Dune Homes,,,,
      2026-03-05 10:00,reservation,B-1,Marina Gate,,1204,,1600000,
      2026-03-06 10:00,reservation,B-1,Marina Gate,,1204,,1700000,
      2026-01-06 10:00,registration,B-2,Marina Gate,Oasis Estates,,,,
      2026-01-22 10:00,reservation,B-2,Marina Gate,,1204,,1550000,
      2026-01-31 12:00,payout,B-2,Marina Gate,Oasis Estates,1204,,,62000
      2026-02-10 11:00,cancellation,B-2,Marina Gate,,1204,,,
      2026-02-28 12:00,payout,B-2,Marina Gate,Oasis Estates,1204,,,-62000
      """
    answer = printing("""
      Statement as of 2026-03-31 23:59:59, Dubai time, in AED

      Dune Homes: earned 64000.00, paid 0.00, due 64000.00
        Marina Gate, unit 1204, B-1: earned 64000.00, paid 0.00, due 64000.00

      Palm Realty: earned 0.00, paid 20000.00, due -20000.00
        Marina Gate, unit 1204, B-1: earned 0.00, paid 20000.00, due -20000.00

      Commission: 64000.00, of which the developer keeps 0.00
      """)
    expect run_on(rows, "--at 2026-03-31 --statement") == warned(answer, 9, another_price)
  })
}

test "a rebooking that's above its cancellation gets one warning, at any price" with scenarios {
  with_commission(() => {
    rows = """
      2026-02-01 10:00,reservation,B-1,Marina Gate,,1204,,{each(1_500_000, 1_400_000)},
      2026-02-01 10:00,cancellation,B-1,Marina Gate,,1204,,,
      2026-01-30 10:00,reservation,B-1,Marina Gate,,1204,,1500000,
      2026-01-05 10:00,registration,B-1,Marina Gate,Palm Realty,,,,
      """
    expect run_on(rows, "--at 2026-02-28 --statement")
      == warned(printing(nothing_sold), 2, cancelled_at_once("1204"))
  })
}

test "cancelling a sale that was entered under two records gets a warning, even before the merge"
    with scenarios {
  with_commission(() => {
    (first, second) = each(("B-1", "B-2"), ("B-2", "B-1"))
    rows = """
      2026-01-05 10:00,registration,B-1,Marina Gate,Palm Realty,,,,
      2026-01-30 10:00,reservation,{first},Marina Gate,,1204,,1500000,
      2026-01-30 10:20,reservation,{second},Marina Gate,,1204,,1500000,
      2026-01-31 09:00,cancellation,B-2,Marina Gate,,1204,,,
      2026-02-10 09:00,same_person,B-2,,,,B-1,,
      """
    message = `this ends the whole sale of unit "1204", which was entered under more than one record, so check that it wasn't meant only for a duplicate`
    expect run_on(rows, "--at 2026-02-28 --statement") == warned(printing(nothing_sold), 5, message)

    before_the_merge = printing("""
      Statement as of 2026-02-05 23:59:59, Dubai time, in AED

      Palm Realty: earned 60000.00, paid 0.00, due 60000.00
        Marina Gate, unit 1204, B-1: earned 60000.00, paid 0.00, due 60000.00

      Commission: 60000.00, of which the developer keeps 0.00
      """)
    expect run_on(rows, "--at 2026-02-05 --statement") == warned(before_the_merge, 5, message)
  })
}

test "a payout that's entered twice gets a warning, and still counts" with scenarios {
  with_commission(() => {
    rows = """
      2026-01-05 10:00,registration,B-1,Marina Gate,Palm Realty,,,,
      2026-01-30 10:00,reservation,B-1,Marina Gate,,1204,,1500000,
      2026-02-10 12:00,payout,B-1,Marina Gate,Palm Realty,1204,,,60000
      2026-02-10T08:00:00Z,payout,B-2,Marina Gate,Palm Realty,1204,,,60000.00
      2026-02-15 09:00,same_person,B-2,,,,B-1,,
      """
    answer = printing("""
      Statement as of 2026-02-28 23:59:59, Dubai time, in AED

      Palm Realty: earned 60000.00, paid 120000.00, due -60000.00
        Marina Gate, unit 1204, B-1 + B-2: earned 60000.00, paid 120000.00, due -60000.00

      Commission: 60000.00, of which the developer keeps 0.00
      """)
    expect run_on(rows, "--at 2026-02-28 --statement") == warned(
      answer,
      5,
      `a higher row has the same payout for unit "1204", and both count, so check that it wasn't entered twice`,
    )
  })
}

test "a warning is given for a row that --at, --buyer and --project all leave out" with scenarios {
  with_example(() => {
    rows = """
      2026-01-05 10:00,registration,B-1,Marina Gate,Palm Realty,,,,
      2026-01-20 10:00,reservation,B-2,Creek Views,,17,,900000,
      2026-03-01 10:00,reservation,B-2,Creek Views,,17,,850000,
      2026-03-01 10:00,cancellation,B-2,Creek Views,,17,,,
      """
    answer = printing("""
      As of 2026-01-31 23:59:59, Dubai time

      B-1 in Marina Gate
        Protected: Palm Realty, through 2026-02-04
      """)
    expect run_on(rows, "--at 2026-01-31 --buyer B-1 --project 'marina gate'")
      == warned(answer, 4, cancelled_at_once("17"))
  })
}
