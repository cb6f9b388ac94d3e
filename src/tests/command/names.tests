// The office's lists of names, and the spellings of a name.
import server/scenarios
import /src/main { with_example }
import ./helpers { add_to_policy, failing, printing, run_on, with_commission }

test "a broker on the office's list can't renew under a look-alike name" with scenarios {
  with_example(() => {
    add_to_policy(`"brokers": ["Palm Realty", "Dune Homes"]`)
    rows = """
      2026-01-01 10:00,registration,B-101,Marina Gate,Palm Realty,,,,
      2026-01-30 10:00,registration,B-101,Marina Gate,Palm Realty LLC,,,,
      """
    expect run_on(rows, "--at 2026-02-10")
      == failing(1, `sheet: line 3: the policy doesn't list the broker "Palm Realty LLC"`)
  })
}

test "a sale can't go to a look-alike of a project on the office's list" with scenarios {
  with_example(() => {
    add_to_policy(`"projects": ["Marina Gate", "Creek Views"]`)
    rows = """
      2026-01-01 10:00,registration,B-101,Marina Gate,Palm Realty,,,,
      2026-01-20 10:00,reservation,B-101,Marina-Gate,,1204,,,
      """
    expect run_on(rows, "--at 2026-02-10")
      == failing(1, `sheet: line 3: the policy doesn't list the project "Marina-Gate"`)
  })
}

test "the office's lists don't apply to the cells that a row doesn't use" with scenarios {
  with_example(() => {
    add_to_policy(`"brokers": ["Palm", "Palm"], "projects": ["Hills"]`)
    rows = """
      2026-01-01 10:00,registration,Ann,Hills,Palm,,,,
      2026-01-02 10:00,reservation,Anne,Hills,Unlisted,7,,,
      2026-01-03 10:00,same_person,Ann,Unlisted,Unlisted,,Anne,,
      """
    expect run_on(rows, "--at 2026-01-03") == printing("""
      As of 2026-01-03 23:59:59, Dubai time

      Ann + Anne in Hills
        Protected: Palm, through 2026-01-31
        Reserved: unit 7 on 2026-01-02 10:00, 100% to Palm
      """)
  })
}

test "an empty list refuses every name" with scenarios {
  with_example(() => {
    (column, name) = each(("broker", "Palm"), ("project", "Hills"))
    add_to_policy("\"{column}s\": []")
    expect run_on("2026-01-01 10:00,registration,Ann,Hills,Palm,,,,", "--at 2026-01-01")
      == failing(1, "sheet: line 2: the policy doesn't list the {column} \"{name}\"")
  })
}

test "a unit's second spelling fails the sheet, whatever the buyer and the date" with scenarios {
  with_commission(() => {
    twice = """
      2026-01-05 10:00,registration,B-1,Marina Gate,Palm Realty,,,,
      2026-01-30 10:00,reservation,B-1,Marina Gate,,A-7,,1500000,
      2026-01-30 10:05,reservation,B-1,Marina Gate,,a-7,,1500000,
      """
    expect run_on(twice, "--at 2026-02-28 --statement")
      == failing(1, `sheet: line 4: "a-7" was spelled "A-7" earlier`)

    paid_later = """
      2026-01-05 10:00,registration,B-1,Marina Gate,Palm Realty,,,,
      2026-01-30 10:00,reservation,B-1,Marina Gate,,Villa 7,,1500000,
      2026-03-10 12:00,payout,B-2,Marina Gate,Palm Realty,VILLA  7,,,60000
      """
    expect run_on(paid_later, "--at 2026-02-28")
      == failing(1, `sheet: line 4: "VILLA  7" was spelled "Villa 7" earlier`)
  })
}

test "A7 and A-7 are two units, and another project may spell one otherwise" with scenarios {
  with_commission(() => {
    rows = """
      2026-01-05 10:00,registration,B-1,Marina Gate,Palm Realty,,,,
      2026-01-30 10:00,reservation,B-1,Marina Gate,,A-7,,1500000,
      2026-01-31 10:00,reservation,B-1,Marina Gate,,A7,,1000000,
      2026-02-01 10:00,reservation,B-1,Creek Views,,a-7,,900000,
      """
    expect run_on(rows, "--at 2026-02-28 --statement") == printing("""
      Statement as of 2026-02-28 23:59:59, Dubai time, in AED

      Palm Realty: earned 100000.00, paid 0.00, due 100000.00
        Marina Gate, unit A-7, B-1: earned 60000.00, paid 0.00, due 60000.00
        Marina Gate, unit A7, B-1: earned 40000.00, paid 0.00, due 40000.00

      Commission: 136000.00, of which the developer keeps 36000.00
      """)
  })
}

test "--project finds a project by another spelling" with scenarios {
  with_example(() => {
    rows = """
      2026-01-10 10:00,registration,B-101,Marina Gate,Palm Realty,,,,
      2026-01-12 10:00,registration,B-101,Creek Views,Dune Homes,,,,
      """
    expect run_on(rows, "--at 2026-02-05 --project 'marina gate'") == printing("""
      As of 2026-02-05 23:59:59, Dubai time

      B-101 in Marina Gate
        Protected: Palm Realty, through 2026-02-09
      """)
    for other in ["Marina-Gate", ""] {
      expect run_on(rows, "--at 2026-02-05 --project '{other}'")
        == printing("As of 2026-02-05 23:59:59, Dubai time\n\nNo matching events by then.")
    }
  })
}

test "a row that respells both its broker and its unit is refused for the broker" with scenarios {
  with_commission(() => {
    rows = """
      2026-01-05 10:00,registration,B-1,Marina Gate,Palm Realty,,,,
      2026-01-30 10:00,reservation,B-1,Marina Gate,,A-7,,1500000,
      2026-02-10 12:00,payout,B-1,Marina Gate,PALM REALTY,a-7,,,60000
      """
    expect run_on(rows, "--at 2026-02-28")
      == failing(1, `sheet: line 4: "PALM REALTY" was spelled "Palm Realty" earlier`)
  })
}
