// The command that drives the library. It reads a policy and a sheet of events, and prints where
// the brokers stand or what they're due.
import cli
import io
import system
import time
import ./dubai { Time }
import ./ledger { Ledger }
import ./policy { Policy }
import ./report
import ./sheet

// Says which broker holds each buyer in each project, until when, and who is owed a share.
data Options {
  policy: cli.File,  // the protection periods, as JSON
  events: cli.File,  // the events, as CSV
  at: Text?,         // answer for this Dubai time, or the end of this date, and not for now
  buyer: Text?,      // show only this buyer
  project: Text?,    // show only this project
  history: Bool,     // show what each event did
  statement: Bool,   // show what each broker has earned, has been paid and is due
}

Options is cli.Cli {
  policy as "POLICY",
  events as "EVENTS",
  at as "--at WHEN",
  buyer as "--buyer NAME",
  project as "--project NAME"
}

type Failure = bad_input(Text) | bad_command(Text) | write_failed(Text)

table exit_code(failure: Failure) -> u8 {
  :bad_input(_)    => 1
  :bad_command(_)  => 2
  :write_failed(_) => 3
}

fn chosen_time(option: Text?) -> Time {
  written =
    option else return Time.of(Clock.now()) else panic("the clock is in the years 0 to 9999")
  if time.Date.parse(written) is some(date) { return Time.end_of(date) }

  Time.read(written) else fail Failure.bad_command(
    "--at needs a date such as 2026-03-01, or a time such as 2026-03-01T14:30"
  )
}

fn read(file: cli.File) -> List<u8> {
  io.read(file.path()) catch e { fail Failure.bad_command("{file.text()}: {e.reason}") }
}

fn load(options: Options) -> Ledger {
  source = read(options.policy)
  terms = Policy.from_json(source) catch e {
    fail Failure.bad_input("{options.policy.text()}: {e}")
  }

  name = options.events.text()
  text = read(options.events).into_text() else fail Failure.bad_input("{name}: not UTF-8")
  loaded = sheet.read(text, terms) catch e { fail Failure.bad_input("{name}: {e}") }
  for warning in loaded.warnings {
    Log.line("protection: warning: {system.unquoted_line("{name}: {warning}")}")
  }

  loaded.ledger
}

fn run(options: Options) {
  if options.statement and options.history {
    fail Failure.bad_command("--statement can't be used with --history")
  }

  at = chosen_time(options.at)
  filled = load(options)
  if options.statement {
    print_statement(filled, options, at)
  } else {
    print_list(filled, options, at)
  }
}

fn print_list(filled: Ledger, options: Options, at: Time) {
  standings = filled.chosen_standings(at, options.buyer, options.project)
  io.with_stdout(add => {
    add("As of {at}, Dubai time\n")
    if standings.is_empty() { add("\nNo matching events by then.\n") }
    for found in standings {
      add("\n{report.summary(found)}")
      if options.history { add(report.history(found)) }
    }
  }) catch e {
    fail incomplete(e)
  }
}

fn print_statement(filled: Ledger, options: Options, at: Time) {
  drawn = filled.statement(at, options.buyer, options.project) catch e {
    fail Failure.bad_input("{options.policy.text()}: {e}")
  }

  io.with_stdout(add => {
    add("Statement as of {at}, Dubai time, in AED\n")
    for account in drawn.accounts { add("\n{report.account(account)}") }
    add("\n{report.totals(drawn)}")
  }) catch e {
    fail incomplete(e)
  }
}

fn incomplete(e: io.Error) -> Failure { :write_failed("the output is incomplete: {e}") }

fn main() -> u8 {
  options = cli.read<Options>("protection") catch e { return cli.report(e) }
  run(options) catch failure {
    message = match failure {
      :bad_input(text) | :bad_command(text) | :write_failed(text) => text
    }

    return io.report(exit_code(failure), "protection: {system.unquoted_line(message)}")
  }

  0
}
