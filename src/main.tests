// These tests run the real main on a simulated machine, for its options and exit codes. Those of
// what it prints are in tests/command/, by subject.
import server/scenarios { run_command, start_command, write_file }
import ./tests/command/helpers { failing }

pub const example_policy: [u8] = embed "../example/policy.json"
pub const example_events: [u8] = embed "../example/events.csv"

// Runs `scene` where the files "policy" and "events" are those in example/.
pub fn with_example(scene: fn()) {
  scenarios.run(main, autostart: false, () => {
    write_file("policy", example_policy)
    write_file("events", example_events)
    scene()
  })
}

test "with no --at, the answer is for now" with scenarios {
  with_example(() => {
    rows =
      "{Clock.now() - 1h},registration,Ann,Hills,Palm\n{Clock.now() + 1h},switch,Ann,Hills,Dune\n"
    write_file("recent", "at,event,buyer,project,broker\n{rows}")
    expect run_command("policy recent").stdout.contains("Protected: Palm")
  })
}

test "bad input exits with 1, and a bad command with 2" with scenarios {
  with_example(() => {
    write_file("empty", "\{}")
    write_file("latin", [u8(0xe9)])
    expect run_command("empty events") == failing(1, `empty: "registration_days": is needed`)
    expect run_command("policy empty") == failing(1, "empty: line 1: there's no column called at")
    expect run_command("policy latin") == failing(1, "latin: not UTF-8")
    expect run_command("policy missing") == failing(2, "missing: no such file or folder")
    expect run_command("policy events --at soon")
      == failing(2, "--at needs a date such as 2026-03-01, or a time such as 2026-03-01T14:30")
    expect run_command("policy").exit_code == 2
  })
}

test "a reader that goes away ends the tool with 141" with scenarios {
  with_example(() => {
    process = start_command("policy events")
    process.close_output()
    expect process.wait_for_exit(1m) == 141
  })
}
