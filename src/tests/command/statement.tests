// --statement: what each broker has earned, has been paid and is due.
import server/scenarios
import /src/main { with_example }
import ./helpers { add_to_policy, failing, printing, run_on, with_commission }

test "the statement shows a payout for a sale that a merge gave to another broker" with scenarios {
  with_commission(() => {
    rows = """
      2026-01-05 10:00,registration,B-101,Marina Gate,Palm Realty,,,,
      2026-01-20 09:15,registration,B-207,Marina Gate,Dune Homes,,,,
      2026-01-25 14:00,reservation,B-207,Marina Gate,,1204,,1500000,
      2026-01-31 12:00,payout,B-207,Marina Gate,Dune Homes,1204,,,60000
      2026-02-10 09:00,same_person,B-207,,,,B-101,,
      2026-03-02 12:00,payout,B-101,Marina Gate,Palm Realty,1204,,,60000
      """
    expect run_on(rows, "--at 2026-02-28 --statement") == printing("""
      Statement as of 2026-02-28 23:59:59, Dubai time, in AED

      Dune Homes: earned 0.00, paid 60000.00, due -60000.00
        Marina Gate, unit 1204, B-101 + B-207: earned 0.00, paid 60000.00, due -60000.00

      Palm Realty: earned 60000.00, paid 0.00, due 60000.00
        Marina Gate, unit 1204, B-101 + B-207: earned 60000.00, paid 0.00, due 60000.00

      Commission: 60000.00, of which the developer keeps 0.00
      """)
  })
}

test "the statement divides each commission to the fils" with scenarios {
  with_example(() => {
    add_to_policy(`"commission_percent": 2.5`)
    rows = """
      2026-01-02 10:00,registration,B-1,Marina Gate,Palm Realty,,,,
      2026-01-05 10:00,switch,B-1,Marina Gate,Dune Homes,,,,
      2026-01-08 10:00,switch,B-1,Marina Gate,Oasis Estates,,,,
      2026-01-10 10:00,reservation,B-1,Marina Gate,,905,,1234567.4,
      2026-01-11 10:00,reservation,B-1,Marina Gate,,1204,,800000,
      2026-01-01 10:00,registration,B-2,Creek Views,Palm Realty,,,,
      2026-01-03 10:00,meeting,B-2,Creek Views,Palm Realty,,,,
      2026-02-10 10:00,reservation,B-2,Creek Views,,17,,999999,
      2026-02-15 12:00,payout,B-1,Marina Gate,Oasis Estates,905,,,10000
      2026-02-20 12:00,payout,B-1,Marina Gate,Oasis Estates,905,,,5000.50
      """
    expect run_on(rows, "--at 2026-02-28 --statement") == printing("""
      Statement as of 2026-02-28 23:59:59, Dubai time, in AED

      Dune Homes: earned 6358.02, paid 0.00, due 6358.02
        Marina Gate, unit 1204, B-1: earned 2500.00, paid 0.00, due 2500.00
        Marina Gate, unit 905, B-1: earned 3858.02, paid 0.00, due 3858.02

      Oasis Estates: earned 38148.15, paid 15000.50, due 23147.65
        Marina Gate, unit 1204, B-1: earned 15000.00, paid 0.00, due 15000.00
        Marina Gate, unit 905, B-1: earned 23148.15, paid 15000.50, due 8147.65

      Palm Realty: earned 12608.01, paid 0.00, due 12608.01
        Creek Views, unit 17, B-2: earned 6249.99, paid 0.00, due 6249.99
        Marina Gate, unit 1204, B-1: earned 2500.00, paid 0.00, due 2500.00
        Marina Gate, unit 905, B-1: earned 3858.02, paid 0.00, due 3858.02

      Commission: 75864.17, of which the developer keeps 18749.99
      """)
  })
}

test "a unit that two people hold is flagged, even if --buyer hides one" with scenarios {
  with_commission(() => {
    rows = """
      2026-01-05 10:00,registration,B-1,Marina Gate,Palm Realty,,,,
      2026-01-06 10:00,registration,B-2,Marina Gate,Dune Homes,,,,
      2026-01-10 10:00,reservation,B-1,Marina Gate,,1204,,1500000,
      2026-01-10 10:20,reservation,B-2,Marina Gate,,1204,,1500000,
      2026-01-11 10:00,registration,B-2,Creek Views,Dune Homes,,,,
      2026-01-12 10:00,reservation,B-2,Creek Views,,1204,,900000,
      """
    expect run_on(rows, "--at 2026-01-31 --statement --buyer B-2") == printing("""
      Statement as of 2026-01-31 23:59:59, Dubai time, in AED

      Dune Homes: earned 96000.00, paid 0.00, due 96000.00
        Creek Views, unit 1204, B-2: earned 36000.00, paid 0.00, due 36000.00
        Marina Gate, unit 1204, B-2: earned 60000.00, paid 0.00, due 60000.00, CHECK: another person also holds this unit

      Commission: 96000.00, of which the developer keeps 0.00
      """)
    for nobody in ["--buyer B-3", "--buyer ''", "--project Hills", "--project ''"] {
      expect run_on(rows, "--at 2026-01-31 --statement {nobody}") == printing("""
        Statement as of 2026-01-31 23:59:59, Dubai time, in AED

        Commission: 0.00, of which the developer keeps 0.00
        """)
    }
  })
}

test "a statement needs a commission, and has no history" with scenarios {
  with_example(() => {
    rows = """
      2026-01-05 10:00,registration,B-1,Marina Gate,Palm Realty,,,,
      2026-01-10 10:00,reservation,B-1,Marina Gate,,1204,,1500000,
      """
    expect run_on(rows, "--at 2026-01-31 --statement")
      == failing(1, "policy: a statement needs a commission_percent in the policy")

    if each(false, true) { add_to_policy(`"commission_percent": 4`) }
    expect run_on(rows, "--at 2026-01-31 --statement --history")
      == failing(2, "--statement can't be used with --history")
  })
}

test "with a commission, a price that isn't in digits fails the sheet" with scenarios {
  with_commission(() => {
    rows = """
      2026-01-05 10:00,registration,B-1,Marina Gate,Palm Realty,,,,
      2026-01-10 10:00,reservation,B-1,Marina Gate,,1204,,1.5M,
      """
    expect run_on(rows, "--at 2026-01-31") == failing(
      1,
      `sheet: line 3: price "1.5M" isn't dirhams above zero and under a trillion, such as 1500000 or 999999.50`,
    )
  })
}

test "CHECK goes by the other person's rows in the order in which they count, up to --at"
    with scenarios {
  with_commission(() => {
    rows = """
      2026-01-05 10:00,registration,B-1,Marina Gate,Palm Realty,,,,
      2026-01-10 10:00,reservation,B-1,Marina Gate,,1,,1000000,
      2026-01-10 10:00,reservation,B-1,Marina Gate,,2,,1000000,
      2026-01-10 10:00,reservation,B-1,Marina Gate,,3,,1000000,
      2026-01-10 10:00,reservation,B-1,Marina Gate,,4,,1000000,
      2026-01-15 10:00,reservation,B-2,Marina Gate,,1,,900000,
      2026-01-15 10:00,cancellation,B-2,Marina Gate,,1,,,
      2026-01-12 10:00,reservation,B-2,Marina Gate,,2,,900000,
      2026-01-15 10:00,cancellation,B-2,Marina Gate,,2,,,
      2026-01-15 10:00,reservation,B-2,Marina Gate,,2,,950000,
      2026-01-12 10:00,reservation,B-2,Marina Gate,,3,,900000,
      2026-02-01 00:00,cancellation,B-2,Marina Gate,,3,,,
      2026-02-01 00:00,reservation,B-2,Marina Gate,,4,,900000,
      """
    expect run_on(rows, "--at 2026-01-31 --statement --buyer B-1") == printing("""
      Statement as of 2026-01-31 23:59:59, Dubai time, in AED

      Palm Realty: earned 160000.00, paid 0.00, due 160000.00
        Marina Gate, unit 1, B-1: earned 40000.00, paid 0.00, due 40000.00
        Marina Gate, unit 2, B-1: earned 40000.00, paid 0.00, due 40000.00, CHECK: another person also holds this unit
        Marina Gate, unit 3, B-1: earned 40000.00, paid 0.00, due 40000.00, CHECK: another person also holds this unit
        Marina Gate, unit 4, B-1: earned 40000.00, paid 0.00, due 40000.00

      Commission: 160000.00, of which the developer keeps 0.00
      """)
  })
}

test "a cancellation under another record lifts CHECK only once the two are merged" with scenarios {
  with_commission(() => {
    rows = """
      2026-01-05 10:00,registration,B-1,Marina Gate,Palm Realty,,,,
      2026-01-10 10:00,reservation,B-1,Marina Gate,,1,,1000000,
      2026-01-10 10:00,reservation,B-1,Marina Gate,,2,,1000000,
      2026-01-11 10:00,reservation,B-2,Marina Gate,,1,,900000,
      2026-01-12 10:00,cancellation,B-3,Marina Gate,,1,,,
      2026-01-13 10:00,same_person,B-3,,,,B-2,,
      2026-01-11 10:00,reservation,B-4,Marina Gate,,2,,900000,
      2026-01-12 10:00,cancellation,B-5,Marina Gate,,2,,,
      2026-02-01 10:00,same_person,B-5,,,,B-4,,
      2026-01-02 10:00,registration,B-6,Marina Gate,Dune Homes,,,,
      2026-01-03 10:00,reservation,B-6,Marina Gate,,2,,1000000,
      2026-01-04 10:00,payout,B-6,Marina Gate,Dune Homes,2,,,40000
      2026-01-08 10:00,cancellation,B-6,Marina Gate,,2,,,
      """
    expect run_on(rows, "--at 2026-01-31 --statement") == printing("""
      Statement as of 2026-01-31 23:59:59, Dubai time, in AED

      Dune Homes: earned 0.00, paid 40000.00, due -40000.00
        Marina Gate, unit 2, B-6: earned 0.00, paid 40000.00, due -40000.00

      Palm Realty: earned 80000.00, paid 0.00, due 80000.00
        Marina Gate, unit 1, B-1: earned 40000.00, paid 0.00, due 40000.00
        Marina Gate, unit 2, B-1: earned 40000.00, paid 0.00, due 40000.00, CHECK: another person also holds this unit

      Commission: 116000.00, of which the developer keeps 36000.00
      """)
  })
}

test "a price with an invisible character fails the sheet" with scenarios {
  with_commission(() => {
    rows = """
      2026-01-05 10:00,registration,B-1,Marina Gate,Palm Realty,,,,
      2026-01-30 10:00,reservation,B-1,Marina Gate,,1204,,1500000\u{200f},
      """
    expect run_on(rows, "--at 2026-02-28 --statement")
      == failing(1, `sheet: line 3: price has an invisible or control character in it`)
  })
}
