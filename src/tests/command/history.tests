// --history: what each event did, and in what order.
import server/scenarios { run_command, write_file }
import /src/main { with_example }
import ./helpers { printing, run_on }

test "the history explains each answer" with scenarios {
  with_example(() => {
    expect run_command("policy events --at 2026-04-02 --history") == printing("""
      As of 2026-04-02 23:59:59, Dubai time

      B-101 + B-207 in Marina Gate
        Protected: nobody
        Former: Dune Homes, owed 25% of a reservation made now, and a share through 2026-04-26
        Reserved: unit 1204 on 2026-03-03 14:00, 75% to Dune Homes, 25% to Palm Realty
        History:
          2026-01-05 10:00  registration by Palm Realty (B-101): protected through 2026-02-04
          2026-01-12 16:30  viewing by Palm Realty (B-101): extended through 2026-02-26
          2026-01-20 09:15  registration by Dune Homes (B-207): contesting Palm Realty through 2026-02-19
          2026-02-10 11:00  viewing by Dune Homes (B-207): contesting Palm Realty through 2026-03-27
          2026-02-20 12:00  registration by Palm Realty (B-101): no change, since the broker has registered this buyer before
          2026-02-26 24:00  Palm Realty lapsed: Dune Homes takes over, protected through 2026-03-27
          2026-03-03 14:00  reservation of unit 1204 (B-207): 75% to Dune Homes, 25% to Palm Realty
          2026-03-27 24:00  Dune Homes lapsed

      B-150 in Creek Views
        Protected: nobody
        Former: Dune Homes, owed 25% of a reservation made now, and a share through 2026-04-26
        History:
          2026-02-01 10:00  registration by Dune Homes: protected through 2026-03-03
          2026-02-15 13:00  call by Dune Homes: no change, since it isn't a qualifying activity
          2026-02-25 17:45  request to switch to Oasis Estates: replaces Dune Homes, protected through 2026-03-27
          2026-03-02 10:30  registration by Palm Realty: contesting Oasis Estates through 2026-04-01
          2026-03-27 24:00  Oasis Estates lapsed: Palm Realty takes over, protected through 2026-04-01
          2026-04-01 24:00  Palm Realty lapsed
      """)
  })
}

test "the history doesn't say that the activity which earned a share changed nothing"
    with scenarios {
  with_example(() => {
    write_file(
      "met",
      """
        at,event,buyer,project,broker
        2026-01-01 10:00,registration,Ann,Hills,Palm
        2026-01-02 10:00,meeting,Ann,Hills,Palm
        """,
    )
    expect run_command("policy met --at 2026-02-05 --history") == printing("""
      As of 2026-02-05 23:59:59, Dubai time

      Ann in Hills
        Protected: nobody
        Former: Palm, owed 25% of a reservation made now, and a share through 2026-03-02
        History:
          2026-01-01 10:00  registration by Palm: protected through 2026-01-31
          2026-01-02 10:00  meeting by Palm: qualifies, but the period already runs through 2026-01-31
          2026-01-31 24:00  Palm lapsed
      """)
  })
}

test "a registration counts before the rows above it that have the same time" with scenarios {
  with_example(() => {
    rows = """
      2026-02-08 10:00,reservation,B-101,Marina Gate,,7,,,
      2026-01-01 10:00,viewing,B-101,Marina Gate,Palm Realty,,,,
      2026-01-01 10:00,registration,B-101,Marina Gate,Palm Realty,,,,
      2026-02-09 15:00,reservation,B-102,Marina Gate,,8,,,
      2026-02-09 15:00,registration,B-102,Marina Gate,Palm Realty,,,,
      2026-02-09 15:00,registration,B-102,Marina Gate,Dune Homes,,,,
      """
    expect run_on(rows, "--at 2026-02-10 --history") == printing("""
      As of 2026-02-10 23:59:59, Dubai time

      B-101 in Marina Gate
        Protected: Palm Realty, through 2026-02-15
        Reserved: unit 7 on 2026-02-08 10:00, 100% to Palm Realty
        History:
          2026-01-01 10:00  registration by Palm Realty: protected through 2026-01-31
          2026-01-01 10:00  viewing by Palm Realty: extended through 2026-02-15
          2026-02-08 10:00  reservation of unit 7: 100% to Palm Realty

      B-102 in Marina Gate
        Protected: Palm Realty, through 2026-03-11
        Contesting: Dune Homes, through 2026-03-11
        Reserved: unit 8 on 2026-02-09 15:00, 100% to Palm Realty
        History:
          2026-02-09 15:00  registration by Palm Realty: protected through 2026-03-11
          2026-02-09 15:00  registration by Dune Homes: contesting Palm Realty through 2026-03-11
          2026-02-09 15:00  reservation of unit 8: 100% to Palm Realty
      """)
  })
}

test "asking for the protected broker keeps a longer period, and earns no share" with scenarios {
  with_example(() => {
    rows = """
      2026-01-01 10:00,registration,B-1,Marina Gate,Palm Realty,,,,
      2026-01-05 10:00,viewing,B-1,Marina Gate,Palm Realty,,,,
      2026-01-10 10:00,switch,B-1,Marina Gate,Palm Realty,,,,
      2026-01-01 11:00,registration,B-2,Marina Gate,Dune Homes,,,,
      2026-01-10 11:00,switch,B-2,Marina Gate,Dune Homes,,,,
      """
    expect run_on(rows, "--at 2026-02-15 --history") == printing("""
      As of 2026-02-15 23:59:59, Dubai time

      B-1 in Marina Gate
        Protected: Palm Realty, through 2026-02-19
        History:
          2026-01-01 10:00  registration by Palm Realty: protected through 2026-01-31
          2026-01-05 10:00  viewing by Palm Realty: extended through 2026-02-19
          2026-01-10 10:00  request to switch to Palm Realty: no change, since that broker is already protected

      B-2 in Marina Gate
        Protected: nobody
        History:
          2026-01-01 11:00  registration by Dune Homes: protected through 2026-01-31
          2026-01-10 11:00  request to switch to Dune Homes: extended through 2026-02-09
          2026-02-09 24:00  Dune Homes lapsed
      """)
  })
}

test "after a merge, the broker whom the buyer left doesn't get the sale" with scenarios {
  with_example(() => {
    rows = """
      2026-01-01 10:00,registration,B-1,Marina Gate,Dune Homes,,,,
      2026-01-10 10:00,registration,B-2,Marina Gate,Palm Realty,,,,
      2026-01-29 10:00,switch,B-2,Marina Gate,Dune Homes,,,,
      2026-02-03 10:00,reservation,B-2,Marina Gate,,1204,,,
      2026-02-05 10:00,same_person,B-2,,,,B-1,,
      """
    expect run_on(rows, "--at 2026-02-05 --history") == printing("""
      As of 2026-02-05 23:59:59, Dubai time

      B-1 + B-2 in Marina Gate
        Protected: Dune Homes, through 2026-02-28
        Contesting: Palm Realty, through 2026-02-09
        Reserved: unit 1204 on 2026-02-03 10:00, 100% to Dune Homes
        History:
          2026-01-01 10:00  registration by Dune Homes (B-1): protected through 2026-01-31
          2026-01-10 10:00  registration by Palm Realty (B-2): contesting Dune Homes through 2026-02-09
          2026-01-29 10:00  request to switch to Dune Homes (B-2): extended through 2026-02-28
          2026-02-03 10:00  reservation of unit 1204 (B-2): 100% to Dune Homes
      """)
  })
}

test "a unit that's entered under both of a person's records is credited once" with scenarios {
  with_example(() => {
    rows = """
      2026-01-10 10:00,registration,B-1,Marina Gate,Palm Realty,,,,
      2026-02-03 10:20,reservation,B-2,Marina Gate,,1204,,,
      2026-02-03 10:00,reservation,B-1,Marina Gate,,1204,,,
      2026-02-04 09:00,reservation,B-2,Marina Gate,,1205,,,
      2026-02-04 12:00,reservation,B-1,Creek Views,,1204,,,
      2026-02-05 10:00,same_person,B-2,,,,B-1,,
      """
    expect run_on(rows, "--at 2026-02-05 --history") == printing("""
      As of 2026-02-05 23:59:59, Dubai time

      B-1 + B-2 in Creek Views
        Protected: nobody
        Reserved: unit 1204 on 2026-02-04 12:00, 100% to the developer (direct sale)
        History:
          2026-02-04 12:00  reservation of unit 1204 (B-1): 100% to the developer (direct sale)

      B-1 + B-2 in Marina Gate
        Protected: Palm Realty, through 2026-02-09
        Reserved: unit 1204 on 2026-02-03 10:00, 100% to Palm Realty
        Reserved: unit 1205 on 2026-02-04 09:00, 100% to Palm Realty
        History:
          2026-01-10 10:00  registration by Palm Realty (B-1): protected through 2026-02-09
          2026-02-03 10:00  reservation of unit 1204 (B-1): 100% to Palm Realty
          2026-02-03 10:20  reservation of unit 1204 (B-2): no change, since this buyer has already reserved that unit
          2026-02-04 09:00  reservation of unit 1205 (B-2): 100% to Palm Realty
      """)
  })
}

test "cancellations and payouts show in the history, and need no commission" with scenarios {
  with_example(() => {
    rows = """
      2026-01-05 10:00,registration,B-1,Marina Gate,Palm Realty,,,,
      2026-01-10 10:00,reservation,B-1,Marina Gate,,1204,,TBC,
      2026-01-15 12:00,payout,B-1,Marina Gate,Palm Realty,1204,,,30000
      2026-01-20 11:00,cancellation,B-2,Marina Gate,,1204,,,
      2026-01-21 11:00,cancellation,B-1,Marina Gate,,1204,,,
      2026-01-25 12:00,payout,B-1,Marina Gate,Palm Realty,1204,,,-30000
      2026-03-01 10:00,registration,B-2,Marina Gate,Dune Homes,,,,
      2026-03-05 10:00,reservation,B-2,Marina Gate,,1204,,,
      2026-03-06 09:00,same_person,B-2,,,,B-1,,
      """
    expect run_on(rows, "--at 2026-03-10 --history") == printing("""
      As of 2026-03-10 23:59:59, Dubai time

      B-1 + B-2 in Marina Gate
        Protected: Dune Homes, through 2026-03-31
        Reserved: unit 1204 on 2026-01-10 10:00, 100% to Palm Realty, cancelled on 2026-01-20 11:00
        Reserved: unit 1204 on 2026-03-05 10:00, 100% to Dune Homes
        History:
          2026-01-05 10:00  registration by Palm Realty (B-1): protected through 2026-02-04
          2026-01-10 10:00  reservation of unit 1204 (B-1): 100% to Palm Realty
          2026-01-15 12:00  payout of 30000.00 to Palm Realty for unit 1204 (B-1): recorded
          2026-01-20 11:00  cancellation of unit 1204 (B-2): sale cancelled
          2026-01-21 11:00  cancellation of unit 1204 (B-1): no change, since this buyer has no sale of that unit to cancel
          2026-01-25 12:00  payout of -30000.00 to Palm Realty for unit 1204 (B-1): recorded
          2026-02-04 24:00  Palm Realty lapsed
          2026-03-01 10:00  registration by Dune Homes (B-2): protected through 2026-03-31
          2026-03-05 10:00  reservation of unit 1204 (B-2): 100% to Dune Homes
      """)
  })
}

test "the history says why an event changed nothing, and who takes over at each lapse"
    with scenarios {
  with_example(() => {
    rows = """
      2026-01-03 10:00,viewing,B-1,Marina Gate,Dune Homes,,,,
      2026-01-05 10:00,registration,B-1,Marina Gate,Palm Realty,,,,
      2026-01-10 10:00,meeting,B-1,Marina Gate,Palm Realty,,,,
      2026-01-20 10:00,registration,B-1,Marina Gate,Dune Homes,,,,
      2026-02-01 10:00,call,B-1,Marina Gate,Palm Realty,,,,
      2026-02-06 10:00,registration,B-1,Marina Gate,Palm Realty,,,,
      2026-02-10 10:00,viewing,B-1,Marina Gate,Palm Realty,,,,
      2026-02-12 10:00,reservation,B-1,Marina Gate,,1204,,,
      """
    expect run_on(rows, "--at 2026-02-25 --history") == printing("""
      As of 2026-02-25 23:59:59, Dubai time

      B-1 in Marina Gate
        Protected: Palm Realty, through 2026-03-27
        Reserved: unit 1204 on 2026-02-12 10:00, 75% to Dune Homes, 25% to Palm Realty
        History:
          2026-01-03 10:00  viewing by Dune Homes: no change, since the broker hasn't registered this buyer
          2026-01-05 10:00  registration by Palm Realty: protected through 2026-02-04
          2026-01-10 10:00  meeting by Palm Realty: qualifies, but the period already runs through 2026-02-04
          2026-01-20 10:00  registration by Dune Homes: contesting Palm Realty through 2026-02-19
          2026-02-01 10:00  call by Palm Realty: no change, since it isn't a qualifying activity
          2026-02-04 24:00  Palm Realty lapsed: Dune Homes takes over, protected through 2026-02-19
          2026-02-06 10:00  registration by Palm Realty: no change, since the broker has registered this buyer before
          2026-02-10 10:00  viewing by Palm Realty: contesting Dune Homes through 2026-03-27
          2026-02-12 10:00  reservation of unit 1204: 75% to Dune Homes, 25% to Palm Realty
          2026-02-19 24:00  Dune Homes lapsed: Palm Realty takes over, protected through 2026-03-27
      """)
  })
}
