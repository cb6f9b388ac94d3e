// The list: who is protected, contesting and owed a share, and who gets each sale.
import server/scenarios { run_command, write_file }
import /src/main { example_events, with_example }
import ./helpers { printing, run_on }

test "every buyer's standing is printed" with scenarios {
  with_example(() => {
    expect run_command("policy events --at 2026-03-05") == printing("""
      As of 2026-03-05 23:59:59, Dubai time

      B-101 + B-207 in Marina Gate
        Protected: Dune Homes, through 2026-03-27
        Former: Palm Realty, owed 25% of a reservation made now, and a share through 2026-03-28
        Reserved: unit 1204 on 2026-03-03 14:00, 75% to Dune Homes, 25% to Palm Realty

      B-150 in Creek Views
        Protected: Oasis Estates, through 2026-03-27
        Contesting: Palm Realty, through 2026-04-01
        Former: Dune Homes, owed 25% of a reservation made now, and a share through 2026-04-26
      """)
  })
}

test "a buyer is found by any of their records" with scenarios {
  with_example(() => {
    expect run_command("policy events --at 2026-02-22T09:00 --buyer B-207") == printing("""
      As of 2026-02-22 09:00, Dubai time

      B-101 + B-207 in Marina Gate
        Protected: Palm Realty, through 2026-02-26
        Contesting: Dune Homes, through 2026-03-27
      """)
    expect run_command("policy events --at 2026-03-05 --buyer B-207 --project Hills")
      == printing("As of 2026-03-05 23:59:59, Dubai time\n\nNo matching events by then.")
  })
}

test "every reservation is printed with every broker's exact share" with scenarios {
  with_example(() => {
    write_file(
      "shared",
      """
        at,event,buyer,project,broker,unit
        2026-01-01 10:00,registration,Ann,Hills,Palm,
        2026-01-02 10:00,reservation,Ann,Hills,,7
        2026-01-03 10:00,switch,Ann,Hills,Dune,
        2026-01-04 10:00,switch,Ann,Hills,Creek,
        2026-01-05 10:00,reservation,Ann,Hills,,8
        2026-01-06 10:00,switch,Ann,Hills,Oasis,
        2026-01-07 10:00,reservation,Ann,Hills,,9
        2026-01-08 10:00,registration,Ann,Hills,Wadi,
        2026-01-09 10:00,registration,Ann,Hills,Falcon,
        """,
    )
    expect run_command("policy shared --at 2026-01-09") == printing("""
      As of 2026-01-09 23:59:59, Dubai time

      Ann in Hills
        Protected: Oasis, through 2026-02-05
        Contesting: Wadi, through 2026-02-07
        Contesting: Falcon, through 2026-02-08
        Former: Creek, owed 8.34% of a reservation made now, and a share through 2026-03-07
        Former: Dune, owed 8.33% of a reservation made now, and a share through 2026-03-05
        Former: Palm, owed 8.33% of a reservation made now, and a share through 2026-03-04
        Reserved: unit 7 on 2026-01-02 10:00, 100% to Palm
        Reserved: unit 8 on 2026-01-05 10:00, 75% to Creek, 12.5% to Dune, 12.5% to Palm
        Reserved: unit 9 on 2026-01-07 10:00, 75% to Oasis, 8.34% to Creek, 8.33% to Dune, 8.33% to Palm
      """)
  })
}

test "a former broker isn't promised a percentage that a later lapse will divide" with scenarios {
  with_example(() => {
    write_file("later", concat([
      example_events,
      "2026-03-28 10:00,reservation,B-101,Marina Gate,,9,\n",
    ]))
    expect run_command("policy later --at 2026-03-28").stdout.contains("12.5% to Palm Realty")
    expect run_command("policy later --at 2026-03-05").stdout
      .contains("Palm Realty, owed 25% of a reservation made now, and a share through 2026-03-28")
  })
}

test "a reservation that nobody protected is a direct sale" with scenarios {
  with_example(() => {
    write_file("sale", "at,event,buyer,project,unit\n2026-01-01 10:00,reservation,Ann,Hills,7\n")
    expect run_command("policy sale --at 2026-01-01 --project Hills") == printing("""
      As of 2026-01-01 23:59:59, Dubai time

      Ann in Hills
        Protected: nobody
        Reserved: unit 7 on 2026-01-01 10:00, 100% to the developer (direct sale)
      """)
  })
}

test "three former brokers divide the share, and a later merge is left out" with scenarios {
  with_example(() => {
    rows = """
      2026-01-05 10:00,registration,B-1,Marina Gate,Palm Realty,,,,
      2026-01-06 10:00,switch,B-2,Marina Gate,Dune Homes,,,,
      2026-01-07 10:00,switch,B-1,Marina Gate,Oasis Estates,,,,
      2026-01-08 10:00,switch,B-2,Marina Gate,Falcon Properties,,,,
      2026-01-09 10:00,registration,B-2,Creek Views,Dune Homes,,,,
      2026-01-09 10:00,registration,B-3,Marina Gate,Dune Homes,,,,
      2026-01-10 10:00,same_person,B-2,,,,B-1,,
      2026-02-01 10:00,same_person,B-3,,,,B-1,,
      """
    expect run_on(rows, "--at 2026-01-31 --buyer B-2") == printing("""
      As of 2026-01-31 23:59:59, Dubai time

      B-1 + B-2 in Creek Views
        Protected: Dune Homes, through 2026-02-08

      B-1 + B-2 in Marina Gate
        Protected: Falcon Properties, through 2026-02-07
        Former: Dune Homes, owed 8.34% of a reservation made now, and a share through 2026-03-08
        Former: Oasis Estates, owed 8.33% of a reservation made now, and a share through 2026-03-09
        Former: Palm Realty, owed 8.33% of a reservation made now, and a share through 2026-03-07
      """)
  })
}
