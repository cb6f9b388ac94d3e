// The rules for one buyer in one project.
//
// Brokers stand in a line, in the order in which they arrived, and the first one is protected. Each
// has a period of their own, which runs whether they're first or waiting. They leave the line when
// it ends.
part proofs/contest

import ./dubai { Day }
import ./events { Action, Name }
import ./policy { Days, Policy }
import ./rules { Spot, Step }
import ./shares { Credit }

// A broker's place in the line, which they keep through the end of `last_day`.
pub data Place {
  broker: Name,
  last_day: Day,
  // whether they've had a qualifying activity since they took this place
  has_activity: Bool = false,
}

// Silence ended a broker's protection, and the successor's began on the next day.
pub data Lapse { lost: Place, successor: Place? }

// What an event did.
pub type Outcome =
  | earned(last_day: Day)
  | extended(last_day: Day)
  | already_covered(last_day: Day)  // an activity that adds no days, but counts toward a share
  | waiting(behind: Name, last_day: Day)
  | switched(from: Name, last_day: Day)
  | credited(Credit, extended_through: Day?)  // a sale, with its broker's last day if it added any
  | cancelled
  | recorded  // a payout
  | no_effect(Reason)

pub table Reason     | message: Str {
  already_registered | "the broker has registered this buyer before"
  not_registered     | "the broker hasn't registered this buyer"
  not_qualifying     | "it isn't a qualifying activity"
  already_protected  | "that broker is already protected"
  already_reserved   | "this buyer has already reserved that unit"
  no_sale_to_cancel  | "this buyer has no sale of that unit to cancel"
}

pub type Contest {
  pub readonly today: Day,
  pub readonly line: List<Place> = [],
  // Everyone who has ever been in the line. Nobody is removed, or they could register afresh.
  registered: Set<Name> = Set(),
  // The units of which the buyer has an uncancelled sale. This is proved against `rules.holds`, and
  // bookings.stet and warnings.stet, which work it out again, have to agree with it.
  reserved: Set<Name> = Set(),
  // The units of which a sale was ever cancelled. None is removed, or it could earn days again.
  cancelled: Set<Name> = Set(),
  // For each former broker, the last day on which a reservation owes them a share.
  pub readonly share_days: Map<Name, Day> = Map(),
}
  // Nobody is protected, or waiting, past their last day.
  claim every place in @line { place.last_day >= @today and @registered.has(place.broker) }
  // Nobody has two places.
  claim every i in 0..@line.size {
    every j in 0..i { @line[i].broker != @line[j].broker }
  }

pub fn Contest.new(today: Day) -> Contest { Contest { today } }

// The protected broker.
pub fn Contest.holder(self) -> Place? { @line.first() }

// Who would get what for a reservation that was made now.
pub fn Contest.credit(self, policy: Policy) -> Credit {
  claim result.broker == @holder()?.broker

  // Nobody is paid twice.
  claim every i, share in result.former {
    share.broker != result.broker and every j in 0..i { result.former[j].broker != share.broker }
  }

  claim rules.divide_the_pool(result.former, policy)
  claim every broker: Name {
    result.former.any(share => share.broker == broker)
      == (policy.former_share is not none
        and broker != result.broker
        and owes(@share_days, broker, @today))
  }

  holder = @holder()?.broker
  terms = policy.former_share else return Credit.whole(holder)
  owed = @share_days.keys().filter(broker => broker != holder and @share_days[broker] >= @today)
  prove owed.all_distinct(broker => broker)
  prove every broker: Name {
    owed.has(broker) == (broker != holder and owes(@share_days, broker, @today))
  }

  spec unsorted = owed
  in_order = owed.sorted()
  proof permutation_distinct(in_order, unsorted, broker => broker)
  prove every broker: Name { in_order.has(broker) == unsorted.has(broker) }
  Credit.shared(holder, in_order, terms.percent)
}

// Lets time pass in silence, and returns the protections that ran out before `day`.
pub fn Contest.advance_to(edit self, day: Day, policy: Policy) -> List<Lapse> {
  require day >= @today

  // Exactly those whose period has ended leave, and the rest keep their order and their dates.
  claim @today == day and @line == (old @line).filter(place => place.last_day >= day)
  claim identical(@registered, old @registered)
  claim @is_after_silence(old self, policy)

  lapses = lapses_before(day, @line)
  prove every i, place in @line {
    ends_protected(place, @line)
      == (rules.protected_on(place.last_day, spots_of(@line)) == spots_of(@line)[i])
  } by {
    ends_protected_is(i, @line)
  }

  if policy.former_share is some(terms) {
    for done, lapse in lapses {
      invariant every broker: Name {
        every through: Int {
          owes(@share_days, broker, through)
            == (owes(old @share_days, broker, through) or any each in lapses[..done] {
              each.lost.broker == broker
                and each.lost.has_activity
                and through <= each.lost.last_day + terms.days_after_lapse
            })
        }
      }

      // A broker who only ever registered the name has earned nothing.
      if lapse.lost.has_activity {
        owe_share(edit @share_days, lapse.lost.broker, lapse.lost.last_day + terms.days_after_lapse)
      }
    }
  }

  @line.retain(place => place.last_day >= day)
  @today = day
  lapses
}

// Losing the buyer a second time never cuts short what was owed for the first.
fn owe_share(edit share_days: Map<Name, Day>, broker: Name, last_day: Day) {
  edit owed_through = share_days.get_or_insert(broker, last_day)
  owed_through = max(owed_through, last_day)
}

// Several brokers can hold protection in turn during one silence. One whose period ends while
// they're still waiting never holds it.
fn lapses_before(day: Day, line: [Place]) -> List<Lapse> {
  claim every lapse in result {
    line.has(lapse.lost) and lapse.lost.last_day < day and ends_protected(lapse.lost, line)
  }

  claim every place in line {
    if place.last_day < day and ends_protected(place, line) {
      any lapse in result { lapse.lost == place }
    }
  }

  var lapses = List<Lapse>(), holder = line.first()
  while holder is some(lost) and lost.last_day < day {
    invariant if holder is some(next) { line.has(next) and ends_protected(next, line) }

    invariant every place in line {
      if ends_protected(place, line) {
        (any lapse in lapses { lapse.lost == place })
          or holder is some(next) and (next == place or next.last_day < place.last_day)
      }
    }

    successor = line.first_where(place => place.last_day > lost.last_day)
    lapses.push(Lapse { lost, successor })
    holder = successor
  }

  lapses
}

// Applies something that happened today.
pub fn Contest.apply(edit self, action: Action, policy: Policy) -> Outcome {
  // This says just how the line, the shares and the units change, by rules.stet. The other claims
  // are about the outcome and what's left untouched, or check those rules without using them.
  claim @is_after(old self, action, policy)

  // An event that's said to have had no effect really had none.
  claim if result is :no_effect(_) { identical(self, old self) }

  // Registering again changes nothing, even after a lapse, since no registration is forgotten.
  claim if action is :registration(broker) and (old @registered).has(broker) {
    identical(self, old self)
  }

  // A reservation is credited to whoever is protected, and a repeat to nobody. Neither changes the
  // line, but for the protected broker's date.
  claim if action is :reservation(unit, _) {
    identical(self, Contest { ..old self, reserved: @reserved, line: @line })
      and @line.size == (old @line).size
      and (every i, was in old @line {
        @line[i] == if i == 0 { Place { ..was, last_day: @line[0].last_day } } else { was }
      })
      and if (old @reserved).has(unit) {
        result is :no_effect(:already_reserved)
      } else {
        result is :credited(credit, extended_through)
          and credit.broker == (old self).holder()?.broker
          and credit == (old self).credit(policy)
          and extended_through == if @line == old @line { none } else { @holder()?.last_day }
      }
  }

  // A cancellation ends a sale if there's one to end, and moves no broker.
  claim if action is :cancellation(unit) {
    identical(self, Contest { ..old self, reserved: @reserved, cancelled: @cancelled })
      and (result is :cancelled) == (old @reserved).has(unit)
  }

  claim if action is :payout(_) { identical(self, old self) }

  // Unless the buyer asks for someone else, the protected broker stays protected, and only their
  // own qualifying activity, a sale or the buyer's request for them moves their date.
  claim if (old self).holder() is some(before) and not asks_to_leave(before.broker, action) {
    @holder() is some(after)
      and after.broker == before.broker
      and after.last_day
        == max(before.last_day, @today + (old self).days_earned(before.broker, action, policy))
  }

  match action {
    :registration(broker) => @register(broker, policy.registration_days)
    :activity(broker, kind) => {
      days = policy.activity_days.get(kind) else return :no_effect(:not_qualifying)
      @extend(broker, days)
    }
    :switch(broker) => @switch_to(broker, policy)
    :reservation(unit, _) => @reserve(unit, policy)
    :cancellation(unit) => @cancel(unit)
    :payout(_) => :recorded
  }
}

spec fn asks_to_leave(broker: Name, action: Action) -> Bool {
  action is :switch(to) and to != broker
}

// The period that `action` earns for `broker`, who is already protected, or 0 if it earns none.
spec fn Contest.days_earned(self, broker: Name, action: Action, policy: Policy) -> Int {
  match action {
    :activity(by, kind) if by == broker => policy.activity_days.get(kind) else 0
    :switch(to) if to == broker => policy.registration_days
    :reservation(unit, _) if not @has_reserved(unit) => policy.sale_days else 0
    else => 0
  }
}

// True if the buyer has ever reserved this unit.
fn Contest.has_reserved(self, unit: Name) -> Bool { @reserved.has(unit) or @cancelled.has(unit) }

fn Contest.register(edit self, broker: Name, days: Days) -> Outcome {
  if @registered.has(broker) { return :no_effect(:already_registered) }

  @registered.add(broker)
  @line.push(Place { broker, last_day: @today + days })
  @outcome_at(@line.size - 1, :earned(@today + days))
}

// The period is counted from the activity, so a burst of them doesn't pile up days.
fn Contest.extend(edit self, broker: Name, days: Days) -> Outcome {
  claim if @registered.has(broker) {
    spots_of(@line) == rules.after_activity(broker, @today + days, spots_of(old @line))
  }

  if not @registered.has(broker) { return :no_effect(:not_registered) }

  last_day: Day = @today + days
  position = @line.find_where(place => place.broker == broker) else {
    @line.push(Place { broker, last_day, has_activity: true })
    return @outcome_at(@line.size - 1, :earned(last_day))
  }

  @line[position].has_activity = true
  if last_day <= @line[position].last_day { return :already_covered(@line[position].last_day) }
  @line[position].last_day = last_day
  @outcome_at(position, :extended(last_day))
}

// The buyer's request counts as a registration at the head of the line. The broker whom it
// displaces leaves the line, so the buyer isn't handed back to them later.
fn Contest.switch_to(edit self, broker: Name, policy: Policy) -> Outcome {
  claim spots_of(@line)
    == rules.after_switch(broker, @today + policy.registration_days, spots_of(old @line))

  prove spots_of(@line).find_where(spot => spot.broker == broker)
    == @line.find_where(place => place.broker == broker)
  displaced = @holder()
  if displaced?.broker == broker { return @renew_holder(policy.registration_days) }

  var chosen = Place { broker, last_day: @today + policy.registration_days }
  if @line.first_where(place => place.broker == broker) is some(waiting) {
    chosen = Place { ..waiting, last_day: max(chosen.last_day, waiting.last_day) }
  }

  @registered.add(broker)
  @line.retain(place => place.broker != broker and place.broker != displaced?.broker)
  prove spots_of(@line) == spots_of(old @line)
    .filter(spot => spot.broker != broker and spot.broker != displaced?.broker)
  spec rest = @line
  @line.insert(0, chosen)
  prove spots_of(@line) == spots_of([chosen]) + spots_of(rest)

  lost = displaced else return :earned(chosen.last_day)
  if policy.former_share is some(terms) {
    owe_share(edit @share_days, lost.broker, @today + terms.days_after_switch)
  }

  :switched(lost.broker, chosen.last_day)
}

// The buyer asked for the broker who is already protected, which isn't a qualifying activity.
fn Contest.renew_holder(edit self, days: Days) -> Outcome {
  require not @line.is_empty()

  claim spots_of(@line) == rules.after_switch(@line[0].broker, @today + days, spots_of(old @line))

  proof only_first_is_dropped(spots_of(@line))
  last_day: Day = @today + days
  if last_day <= @line[0].last_day { return :no_effect(:already_protected) }
  @line[0].last_day = last_day
  :extended(last_day)
}

// Only the first sale of a unit earns days. A later one would be a repeat but for a cancellation,
// which mustn't change who is protected.
fn Contest.reserve(edit self, unit: Name, policy: Policy) -> Outcome {
  if @reserved.has(unit) { return :no_effect(:already_reserved) }

  credit = @credit(policy)
  extended_through = if policy.sale_days is some(days) and not @has_reserved(unit) {
    @reward_sale(days)
  } else {
    none
  }

  @reserved.add(unit)
  :credited(credit, extended_through)
}

// A sale isn't a qualifying activity. Returns the protected broker's last day, if it has moved.
fn Contest.reward_sale(edit self, days: Days) -> Day? {
  if @line.is_empty() or @today + days <= @line[0].last_day { return none }

  @line[0].last_day = @today + days
  @line[0].last_day
}

fn Contest.cancel(edit self, unit: Name) -> Outcome {
  if not @reserved.swap_remove(unit) { return :no_effect(:no_sale_to_cancel) }

  @cancelled.add(unit)
  :cancelled
}

fn Contest.outcome_at(self, position: Size, if_first: Outcome) -> Outcome {
  require position < @line.size

  if position == 0 { if_first } else { :waiting(@line[0].broker, @line[position].last_day) }
}
