// Finds and words the warnings. Each is about a row that counts as the rules say, but may not be
// what the office meant.
import ./dubai { Time }
import ./events { Event, Name, Payout, Property }
import ./ledger { Ledger }
import ./money { Price }

pub data Warning { line: Int, concern: Concern }

pub type Concern =
  | only_in_merges(record: Name)   // no error, since a new record may have no events yet
  | never_reserved(unit: Name)     // a cancellation with no reservation before it
  | another_price(unit: Name)      // a repeat whose price isn't its sale's
  | cancelled_at_once(unit: Name)  // a repeat at the moment of the cancellation that ends its sale
  | several_records(unit: Name)    // a cancellation of a sale that's under more than one record
  | paid_again(unit: Name)         // a payout that's just like one that was recorded before it

pub Warning is Shown {
  fn text(self) -> Text {
    message: Text = match @concern {
      :only_in_merges(record) => "\"{record}\" is only in same_person rows, so it may be mistyped"
      :never_reserved(unit) =>
        "this buyer has no earlier reservation of unit \"{unit}\", so nothing is cancelled"
      :another_price(unit) => "this repeats a sale of unit \"{unit}\" at another price, which is ignored, so check which price is right"
      :cancelled_at_once(unit) => "this repeats a sale of unit \"{unit}\" that's cancelled at the same time, so check whether it's a rebooking, which belongs below the cancellation"
      :several_records(unit) => "this ends the whole sale of unit \"{unit}\", which was entered under more than one record, so check that it wasn't meant only for a duplicate"
      :paid_again(unit) => "a higher row has the same payout for unit \"{unit}\", and both count, so check that it wasn't entered twice"
    }

    "line {@line}: {message}"
  }
}

// The line of each record's first same_person row, and of each event in the order of recording.
pub data Lines { merges: Map<Name, Int> = Map(), events: List<Int> = [] }

// The warnings go by every event and every merge, and are in the order of their lines.
pub fn about(filled: Ledger, lines: Lines) -> List<Warning> {
  var all = List<Warning>()
  for record, line in lines.merges {
    if not filled.has_events(record) {
      all.push(Warning { line, concern: :only_in_merges(record) })
    }
  }

  var seen = Set<Name>()
  ever = Time.latest()
  for event in filled.events {
    if event.action.unit() is none or seen.has(event.buyer) { continue }

    person = filled.people.records_of(event.buyer, ever)
    seen.extend(person)
    all.append(about_person(filled.positions_of(person, ever), filled.events, lines))
  }

  all.sort_by(warning => warning.line)
  all
}

// `positions` says where one person's events are in `events`, in the order in which they count. No
// event gets more than one warning.
fn about_person(positions: [Size], events: [Event], lines: Lines) -> List<Warning> {
  var found = List<Warning>()

  // For each property that was ever reserved, the positions of its uncancelled sale and then of
  // that sale's repeats, so the person holds it just when there are any. That has to agree with a
  // replay, and the tests compare both with the model. It's worked out again because a replay
  // doesn't say which rows a sale's repeats are on, and everyone would be replayed on every run.
  var sales = Map<Property, List<Size>>()
  var payouts = Set<(Moment, Name, Payout)>()
  for position in positions {
    event = events[position]
    match event.action {
      :reservation(unit, _) => sales.get_or_insert(event.property(unit), []).push(position)
      :cancellation(unit) => if edit sales.get(event.property(unit)) is some(reservations) {
        found.append(about_sale(unit, reservations, position, events, lines))
        reservations.clear()
      } else {
        found.push(lines.warning_at(position, :never_reserved(unit)))
      }
      :payout(payout) => if not payouts.add((event.at.moment, event.project, payout)) {
        found.push(lines.warning_at(position, :paid_again(payout.unit)))
      }
      :registration(_) | :activity(_, _) | :switch(_) => {}
    }
  }

  for property, reservations in sales {
    found.append(about_sale(property.unit, reservations, none, events, lines))
  }

  found
}

// `reservations` are the positions of a sale and its repeats, and `ending` that of its
// cancellation.
fn about_sale(
  unit: Name,
  reservations: [Size],
  ending: Size?,
  events: [Event],
  lines: Lines,
) -> List<Warning> {
  var found = List<Warning>()
  if reservations.size < 2 { return found }

  sale = events[reservations[0]]
  for position in reservations[1..] {
    // A rebooking's new price is no slip, so its time is the warning to give.
    if ending is some(cancellation) and events[cancellation].at == events[position].at {
      found.push(lines.warning_at(position, :cancelled_at_once(unit)))
    } else if price_of(events[position]) != price_of(sale) {
      found.push(lines.warning_at(position, :another_price(unit)))
    }
  }

  if ending is some(position) and reservations.any(each => events[each].buyer != sale.buyer) {
    found.push(lines.warning_at(position, :several_records(unit)))
  }

  found
}

// Without a commission `sheet.add_row` records no price, so no two differ and none is warned of.
fn price_of(event: Event) -> Price? {
  if event.action is :reservation(_, price) { price } else { none }
}

fn Lines.warning_at(self, position: Size, take concern: Concern) -> Warning {
  Warning { line: @events[position], concern }
}
