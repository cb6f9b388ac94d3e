// Asks the library for each of 10,000 buyers' statements in turn, in ledgers of several shapes.
// That takes minutes if a statement's work grows with the ledger, and otherwise under a second.
import protection { Action, Event, Ledger, Name, Policy, Time }

const buyer_count = 10_000
const time_limit = 10s

// Each buyer has one sale. The shapes differ in who else has had its unit.
table Shape   | is_held_twice: Bool {
  own_unit    | false
  own_project | false  // the units all have one name
  two_records | false  // the sale is entered under both
  released    | false  // one investor reserved all the units, and cancelled
  still_held  | true   // the investor didn't cancel
  one_unit    | true
}

fn on(date: Str) -> Time {
  Time.read("2026-{date} 10:00") else panic("that's a valid time")
}

fn add(edit office: Ledger, date: Str, buyer: Name, project: Name, action: Action) {
  office.record(Event { at: on(date), buyer, project, action })
}

fn ledger_of(shape: Shape) -> Ledger {
  var office = Ledger.new(Policy {
    registration_days: 30,
    activity_days: Map.of_pairs([("viewing", 45)]),
    commission_percent: 4,
  })

  for i in 0..buyer_count {
    project: Name = if shape is :own_project { "P{i}" } else { "Marina" }
    unit: Name = if shape is :own_project | :one_unit { "7" } else { "{i}" }
    sale: Action = :reservation(unit, 1_500_000)
    add(edit office, "01-05", "B{i}", project, :registration("Palm"))
    add(edit office, "01-10", "B{i}", project, :activity("Palm", "viewing"))
    add(edit office, "01-30", "B{i}", project, sale)
    if shape is :released | :still_held { add(edit office, "01-02", "investor", project, sale) }
    if shape is :released {
      add(edit office, "01-03", "investor", project, :cancellation(unit))
    }

    if shape is :two_records {
      add(edit office, "01-31", "C{i}", project, sale)
      office.merge("B{i}", "C{i}", on("02-01"))
    }
  }

  office
}

// What went wrong, if anything did.
fn fault_in(shape: Shape) -> Text? {
  office = ledger_of(shape)
  started = Clock.monotonic()
  for i in 0..buyer_count {
    drawn = office.statement(on("02-28"), "B{i}")
    line = drawn.accounts[0].lines[0]
    if "{drawn.commission}" != "60000.00" or line.is_held_twice != shape.is_held_twice {
      return "B{i}'s statement is wrong"
    }

    if Clock.monotonic() - started > time_limit {
      return "only {i + 1} statements were drawn up in {time_limit}"
    }
  }

  none
}

fn main() -> u8 {
  faults = Shape.all.filter_map(shape => fault_in(shape).map(fault => "{shape.name}: {fault}"))
  for fault in faults { Console.print(fault) }
  if faults.is_empty() { 0 } else { 1 }
}
