// Calls the library directly. It prints "Palm Realty, through 2026-02-04", and then "Palm Realty is
// due 40000.00".
import protection { Event, Ledger, Payout, Policy, Time }

fn at(text: Str) -> Time { Time.read(text) else panic("that's a valid time") }

fn main() {
  var office = Ledger.new(Policy {
    registration_days: 30,
    activity_days: Map.of_pairs([("viewing", 45)]),
    commission_percent: 4,
  })

  office.record(Event {
    at: at("2026-01-05 10:00"),
    buyer: "B-101",
    project: "Marina Gate",
    action: :registration("Palm Realty"),
  })

  office.record(Event {
    at: at("2026-01-20 09:15"),
    buyer: "B-207",
    project: "Marina Gate",
    action: :registration("Dune Homes"),
  })

  office.merge("B-207", "B-101", at("2026-01-21 09:00"))

  found = office.standing("B-207", "Marina Gate", at("2026-01-22 12:00"))
  if found.protected is some(period) { Console.print("{period.broker}, through {period.expires}") }

  office.record(Event {
    at: at("2026-01-25 14:00"),
    buyer: "B-207",
    project: "Marina Gate",
    action: :reservation("1204", 1_500_000),
  })

  office.record(Event {
    at: at("2026-01-31 12:00"),
    buyer: "B-207",
    project: "Marina Gate",
    action: :payout(Payout { unit: "1204", broker: "Palm Realty", amount: 20_000 }),
  })

  for account in office.statement(at("2026-02-01 09:00")).accounts {
    Console.print("{account.broker} is due {account.balance.due()}")
  }
}
