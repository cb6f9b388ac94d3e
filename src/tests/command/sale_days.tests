// The days that a sale earns for its broker.
import server/scenarios { run_command }
import /src/main { with_example }
import ./helpers { add_to_policy, printing, run_on }

test "the history says how long a sale protects its broker" with scenarios {
  with_example(() => {
    add_to_policy(`"sale_days": 90`)
    rows = """
      2026-01-05 10:00,registration,B-101,Marina Gate,Palm Realty,,,,
      2026-01-30 14:00,reservation,B-101,Marina Gate,,1204,,1500000,
      2026-02-10 11:00,reservation,B-101,Marina Gate,,1205,,1800000,
      """
    expect run_on(rows, "--at 2026-02-28 --history") == printing("""
      As of 2026-02-28 23:59:59, Dubai time

      B-101 in Marina Gate
        Protected: Palm Realty, through 2026-05-11
        Reserved: unit 1204 on 2026-01-30 14:00, 100% to Palm Realty
        Reserved: unit 1205 on 2026-02-10 11:00, 100% to Palm Realty
        History:
          2026-01-05 10:00  registration by Palm Realty: protected through 2026-02-04
          2026-01-30 14:00  reservation of unit 1204: 100% to Palm Realty; Palm Realty is protected through 2026-04-30
          2026-02-10 11:00  reservation of unit 1205: 100% to Palm Realty; Palm Realty is protected through 2026-05-11
      """)
  })
}

test "former and contesting brokers get no days from a sale" with scenarios {
  with_example(() => {
    add_to_policy(`"sale_days": 90`)
    rows = """
      2026-01-05 10:00,registration,B-101,Marina Gate,Palm Realty,,,,
      2026-01-10 10:00,switch,B-101,Marina Gate,Dune Homes,,,,
      2026-01-20 10:00,registration,B-101,Marina Gate,Oasis Estates,,,,
      2026-01-30 14:00,reservation,B-101,Marina Gate,,1204,,,
      """
    expect run_on(rows, "--at 2026-02-15 --history") == printing("""
      As of 2026-02-15 23:59:59, Dubai time

      B-101 in Marina Gate
        Protected: Dune Homes, through 2026-04-30
        Contesting: Oasis Estates, through 2026-02-19
        Former: Palm Realty, owed 25% of a reservation made now, and a share through 2026-03-11
        Reserved: unit 1204 on 2026-01-30 14:00, 75% to Dune Homes, 25% to Palm Realty
        History:
          2026-01-05 10:00  registration by Palm Realty: protected through 2026-02-04
          2026-01-10 10:00  request to switch to Dune Homes: replaces Palm Realty, protected through 2026-02-09
          2026-01-20 10:00  registration by Oasis Estates: contesting Dune Homes through 2026-02-19
          2026-01-30 14:00  reservation of unit 1204: 75% to Dune Homes, 25% to Palm Realty; Dune Homes is protected through 2026-04-30
      """)
  })
}

test "a sale's days last through midnight, and earn the next sale's commission" with scenarios {
  with_example(() => {
    add_to_policy(`"commission_percent": 4, "sale_days": 90`)
    rows = """
      2026-01-05 10:00,registration,B-101,Marina Gate,Palm Realty,,,,
      2026-01-05 10:00,registration,B-150,Marina Gate,Dune Homes,,,,
      2026-01-30 14:00,reservation,B-101,Marina Gate,,1204,,1500000,
      2026-01-30 15:00,reservation,B-150,Marina Gate,,801,,1000000,
      2026-04-30 23:59,reservation,B-101,Marina Gate,,1205,,1800000,
      2026-05-01 00:00,reservation,B-150,Marina Gate,,802,,1100000,
      """
    expect run_on(rows, "--at 2026-05-31 --statement") == printing("""
      Statement as of 2026-05-31 23:59:59, Dubai time, in AED

      Dune Homes: earned 40000.00, paid 0.00, due 40000.00
        Marina Gate, unit 801, B-150: earned 40000.00, paid 0.00, due 40000.00

      Palm Realty: earned 132000.00, paid 0.00, due 132000.00
        Marina Gate, unit 1204, B-101: earned 60000.00, paid 0.00, due 60000.00
        Marina Gate, unit 1205, B-101: earned 72000.00, paid 0.00, due 72000.00

      Commission: 216000.00, of which the developer keeps 44000.00
      """)
  })
}

test "a repeat, a direct sale and a sale within a longer period add no days" with scenarios {
  with_example(() => {
    add_to_policy(`"sale_days": 20`)
    rows = """
      2026-01-05 10:00,registration,B-101,Marina Gate,Palm Realty,,,,
      2026-01-15 14:00,reservation,B-101,Marina Gate,,1204,,,
      2026-02-01 09:00,reservation,B-101,Marina Gate,,1204,,,
      2026-02-10 11:00,reservation,B-101,Marina Gate,,1205,,,
      """
    expect run_on(rows, "--at 2026-02-15 --history") == printing("""
      As of 2026-02-15 23:59:59, Dubai time

      B-101 in Marina Gate
        Protected: nobody
        Reserved: unit 1204 on 2026-01-15 14:00, 100% to Palm Realty
        Reserved: unit 1205 on 2026-02-10 11:00, 100% to the developer (direct sale)
        History:
          2026-01-05 10:00  registration by Palm Realty: protected through 2026-02-04
          2026-01-15 14:00  reservation of unit 1204: 100% to Palm Realty
          2026-02-01 09:00  reservation of unit 1204: no change, since this buyer has already reserved that unit
          2026-02-04 24:00  Palm Realty lapsed
          2026-02-10 11:00  reservation of unit 1205: 100% to the developer (direct sale)
      """)
  })
}

test "a sale earns no share after a lapse, and the buyer can still switch" with scenarios {
  with_example(() => {
    add_to_policy(`"sale_days": 40`)
    rows = """
      2026-01-05 10:00,registration,B-101,Marina Gate,Palm Realty,,,,
      2026-01-30 14:00,reservation,B-101,Marina Gate,,1204,,,
      2026-01-05 10:00,registration,B-102,Marina Gate,Palm Realty,,,,
      2026-01-10 10:00,meeting,B-102,Marina Gate,Palm Realty,,,,
      2026-01-30 14:00,reservation,B-102,Marina Gate,,1304,,,
      2026-01-05 10:00,registration,B-103,Marina Gate,Palm Realty,,,,
      2026-01-30 14:00,reservation,B-103,Marina Gate,,1404,,,
      2026-03-01 10:00,switch,B-103,Marina Gate,Dune Homes,,,,
      """
    expect run_on(rows, "--at 2026-03-12") == printing("""
      As of 2026-03-12 23:59:59, Dubai time

      B-101 in Marina Gate
        Protected: nobody
        Reserved: unit 1204 on 2026-01-30 14:00, 100% to Palm Realty

      B-102 in Marina Gate
        Protected: nobody
        Former: Palm Realty, owed 25% of a reservation made now, and a share through 2026-04-10
        Reserved: unit 1304 on 2026-01-30 14:00, 100% to Palm Realty

      B-103 in Marina Gate
        Protected: Dune Homes, through 2026-03-31
        Former: Palm Realty, owed 25% of a reservation made now, and a share through 2026-04-30
        Reserved: unit 1404 on 2026-01-30 14:00, 100% to Palm Realty
      """)
  })
}

test "a merge moves a sale's days with its credit, in that project only" with scenarios {
  with_example(() => {
    add_to_policy(`"sale_days": 90`)
    rows = """
      2026-01-05 10:00,registration,B-101,Marina Gate,Palm Realty,,,,
      2026-01-15 10:00,registration,B-101,Creek Views,Palm Realty,,,,
      2026-01-20 09:15,registration,B-207,Marina Gate,Dune Homes,,,,
      2026-01-25 14:00,reservation,B-207,Marina Gate,,1204,,,
      2026-02-10 09:00,same_person,B-207,,,,B-101,,
      """
    expect run_on(rows, "--at 2026-02-12") == printing("""
      As of 2026-02-12 23:59:59, Dubai time

      B-101 + B-207 in Creek Views
        Protected: Palm Realty, through 2026-02-14

      B-101 + B-207 in Marina Gate
        Protected: Palm Realty, through 2026-04-25
        Contesting: Dune Homes, through 2026-02-19
        Reserved: unit 1204 on 2026-01-25 14:00, 100% to Palm Realty
      """)
  })
}

test "with a sale_days of null, a sale earns no days" with scenarios {
  with_example(() => {
    add_to_policy(`"sale_days": null`)
    rows = """
      2026-01-05 10:00,registration,B-101,Marina Gate,Palm Realty,,,,
      2026-01-30 14:00,reservation,B-101,Marina Gate,,1204,,1500000,
      2026-02-10 11:00,reservation,B-101,Marina Gate,,1205,,1800000,
      """
    expect run_on(rows, "--at 2026-02-28") == printing("""
      As of 2026-02-28 23:59:59, Dubai time

      B-101 in Marina Gate
        Protected: nobody
        Reserved: unit 1204 on 2026-01-30 14:00, 100% to Palm Realty
        Reserved: unit 1205 on 2026-02-10 11:00, 100% to the developer (direct sale)
      """)
  })
}

test "a bad sale_days is refused" with scenarios {
  with_example(() => {
    add_to_policy(`"sale_days": -1`)
    ran = run_command("policy events --at 2026-02-28")
    expect ran.exit_code == 1 and ran.stdout == "" and ran.stderr.contains("sale_days")
  })
}

test "a cancelled sale keeps its days, and reserving the unit again earns no more" with scenarios {
  with_example(() => {
    add_to_policy(`"sale_days": 90`)
    rows = """
      2026-01-05 10:00,registration,B-1,Marina Gate,Palm Realty,,,,
      2026-01-30 14:00,reservation,B-1,Marina Gate,,1204,,,
      2026-02-10 10:00,cancellation,B-1,Marina Gate,,1204,,,
      2026-04-01 10:00,reservation,B-1,Marina Gate,,1204,,,
      2026-04-02 10:00,cancellation,B-1,Marina Gate,,1204,,,
      2026-05-01 00:00,reservation,B-1,Marina Gate,,1204,,,
      """
    expect run_on(rows, "--at 2026-05-01 --history") == printing("""
      As of 2026-05-01 23:59:59, Dubai time

      B-1 in Marina Gate
        Protected: nobody
        Reserved: unit 1204 on 2026-01-30 14:00, 100% to Palm Realty, cancelled on 2026-02-10 10:00
        Reserved: unit 1204 on 2026-04-01 10:00, 100% to Palm Realty, cancelled on 2026-04-02 10:00
        Reserved: unit 1204 on 2026-05-01 00:00, 100% to the developer (direct sale)
        History:
          2026-01-05 10:00  registration by Palm Realty: protected through 2026-02-04
          2026-01-30 14:00  reservation of unit 1204: 100% to Palm Realty; Palm Realty is protected through 2026-04-30
          2026-02-10 10:00  cancellation of unit 1204: sale cancelled
          2026-04-01 10:00  reservation of unit 1204: 100% to Palm Realty
          2026-04-02 10:00  cancellation of unit 1204: sale cancelled
          2026-04-30 24:00  Palm Realty lapsed
          2026-05-01 00:00  reservation of unit 1204: 100% to the developer (direct sale)
      """)
  })
}
