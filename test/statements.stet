// Asks the library for each of 10,000 buyers' statements in turn. That takes minutes if each one
// replays the whole ledger, and otherwise under a second.
import protection { Action, Event, Ledger, Name, Policy, Time }

const buyer_count = 10_000
const time_limit = 10s

fn on(date: Str) -> Time {
  Time.read("2026-{date} 10:00") else panic("that's a valid time")
}

fn add(edit office: Ledger, date: Str, buyer: Name, action: Action) {
  office.record(Event { at: on(date), buyer, project: "Marina", action })
}

fn main() -> u8 {
  var office = Ledger.new(Policy {
    registration_days: 30,
    activity_days: Map.of_pairs([("viewing", 45)]),
    commission_percent: 4,
  })

  for i in 0..buyer_count {
    add(edit office, "01-05", "B{i}", :registration("Palm"))
    add(edit office, "01-10", "B{i}", :activity("Palm", "viewing"))
    add(edit office, "01-30", "B{i}", :reservation("{i}", 1_500_000))
  }

  started = Clock.monotonic()
  for i in 0..buyer_count {
    drawn = office.statement(on("02-28"), "B{i}")
    if "{drawn.commission}" != "60000.00" or drawn.accounts[0].lines[0].is_held_twice {
      Log.line("B{i}'s statement is wrong")
      return 1
    }

    if Clock.monotonic() - started > time_limit {
      Log.line("only {i + 1} statements were drawn up in {time_limit}")
      return 1
    }
  }

  0
}
