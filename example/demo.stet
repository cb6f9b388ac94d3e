// Calls the library directly. It prints "Palm Realty, through 2026-02-04".
import protection { Event, Ledger, Policy, Time }

fn at(text: Str) -> Time { Time.read(text) else panic("that's a valid time") }

fn main() {
  var office =
    Ledger.new(Policy { registration_days: 30, activity_days: Map.of_pairs([("viewing", 45)]) })
  office.record(Event {
    at: at("2026-01-05 10:00"),
    buyer: "B-101",
    project: "Marina Gate",
    action: :registration("Palm Realty"),
  })

  office.record(Event {
    at: at("2026-01-20 09:15"),
    buyer: "B-207",
    project: "Marina Gate",
    action: :registration("Dune Homes"),
  })

  office.merge("B-207", "B-101", at("2026-01-21 09:00"))

  found = office.standing("B-207", "Marina Gate", at("2026-01-22 12:00"))
  if found.protected is some(period) { Console.print("{period.broker}, through {period.expires}") }
}
