// Finds the events that count as the rules say, but may not be what the office meant.
import ./events { Event, Name, Payout }
import ./money { Price }

// `position` is where the event is among those that were recorded.
pub data Doubt { position: Size, unit: Name, kind: Kind }

pub type Kind =
  | never_reserved     // a cancellation with no reservation before it
  | another_price      // a repeat whose price isn't its sale's
  | cancelled_at_once  // a repeat at the moment of the cancellation that ends its sale
  | several_records    // a cancellation of a sale that was entered under more than one record
  | paid_again         // a payout that's just like one that was recorded before it

// `positions` says where one person's events are in `events`, in the order in which they count. No
// event gets more than one doubt.
pub fn about(positions: [Size], events: [Event]) -> List<Doubt> {
  var doubts = List<Doubt>()

  // For each project and unit that was ever reserved, the positions of its uncancelled sale and
  // then of that sale's repeats.
  var sales = Map<(Name, Name), List<Size>>()
  var payouts = Set<(Moment, Name, Payout)>()
  for position in positions {
    event = events[position]
    match event.action {
      :reservation(unit, _) => sales.get_or_insert((event.project, unit), []).push(position)
      :cancellation(unit) => if edit sales.get((event.project, unit)) is some(entries) {
        doubts.append(about_sale(unit, entries, position, events))
        entries.clear()
      } else {
        doubts.push(Doubt { position, unit, kind: :never_reserved })
      }
      :payout(payout) => if not payouts.add((event.at.moment, event.project, payout)) {
        doubts.push(Doubt { position, unit: payout.unit, kind: :paid_again })
      }
      :registration(_) | :activity(_, _) | :switch(_) => {}
    }
  }

  for (_, unit), entries in sales { doubts.append(about_sale(unit, entries, none, events)) }
  doubts
}

// `entries` are the positions of a sale and its repeats, and `ending` that of its cancellation.
fn about_sale(unit: Name, entries: [Size], ending: Size?, events: [Event]) -> List<Doubt> {
  var doubts = List<Doubt>()
  if entries.size < 2 { return doubts }

  sale = events[entries[0]]
  for position in entries[1..] {
    // A rebooking's new price is no slip, so its time is the doubt to give.
    if ending is some(cancellation) and events[cancellation].at == events[position].at {
      doubts.push(Doubt { position, unit, kind: :cancelled_at_once })
    } else if price_of(events[position]) != price_of(sale) {
      doubts.push(Doubt { position, unit, kind: :another_price })
    }
  }

  if ending is some(position) and entries.any(entry => events[entry].buyer != sale.buyer) {
    doubts.push(Doubt { position, unit, kind: :several_records })
  }

  doubts
}

fn price_of(event: Event) -> Price? {
  if event.action is :reservation(_, price) { price } else { none }
}
