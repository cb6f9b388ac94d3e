// What a whole history should come to, by the rules in README.md and NOTES.md. It's only for
// claims, so it's never built. It mustn't share code with contest.stet, which is proved against it.
import ./dubai { Time }
import ./events { Action, Event, Name, Payout }
import ./policy { Policy }
import ./shares { Share }

// An event in one person's history in one project. It doesn't say which record it was under, so no
// rule can depend on that.
pub spec data Step { at: Time, action: Action }

pub spec fn step_of(event: Event) -> Step { Step { at: event.at, action: event.action } }

pub spec fn steps_of(events: [Event]) -> [Step] { events.map(step_of) }

// What had happened by `at` to any of a person's records in one project, in order. If neither of
// two events precedes the other, the one that was recorded first counts as the earlier.
pub spec fn history_in(events: [Event], person: [Name], project: Name, at: Time) -> [Step] {
  last = events.last() else return []
  earlier = history_in(events[..events.size - 1], person, project, at)
  if concerns(last, person, at) and last.project == project {
    inserted(step_of(last), earlier)
  } else {
    earlier
  }
}

pub spec fn inserted(step: Step, steps: [Step]) -> [Step] {
  position = place_for(step, steps)
  steps[..position] + [step] + steps[position..]
}

pub spec fn place_for(step: Step, steps: [Step]) -> Int {
  steps.find_where(other => precedes(step, other)) else steps.size
}

// Steps count in order of time, and at one moment registrations count first.
pub spec fn precedes(first: Step, second: Step) -> Bool {
  first.at.moment < second.at.moment
    or first.at.moment == second.at.moment
      and first.action is :registration(_)
      and second.action is not :registration(_)
}

// True if the event that was recorded at `first` counts as earlier than the one at `second`.
pub spec fn counts_before(first: Int, second: Int, events: [Event]) -> Bool {
  if not (0 <= first < events.size and 0 <= second < events.size) { return false }

  (one, other) = (step_of(events[first]), step_of(events[second]))
  precedes(one, other) or first < second and not precedes(other, one)
}

pub spec fn concerns(event: Event, person: [Name], at: Time) -> Bool {
  person.has(event.buyer) and event.at.moment <= at.moment
}

// A broker's place in the line.
pub spec data Spot { broker: Name, last_day: Int, has_activity: Bool }

// The line on `day`, if nothing has happened since `steps`. Its first broker is protected.
pub spec fn line_on(day: Int, steps: [Step], policy: Policy) -> [Spot] {
  still_running(day, line_at_end(steps, policy))
}

// The line just after the last of `steps`.
pub spec fn line_at_end(steps: [Step], policy: Policy) -> [Spot] {
  last = steps.last() else return []
  earlier = steps[..steps.size - 1]
  is_registered = broker_in(last.action) is some(broker) and has_registered(broker, earlier)
  was_reserved = last.action is :reservation(unit, _) and has_reserved(unit, earlier)
  before = still_running(last.at.day, line_at_end(earlier, policy))
  line_after(last.action, last.at.day, before, is_registered, was_reserved, policy)
}

pub spec fn holder_on(day: Int, steps: [Step], policy: Policy) -> Name? {
  line_on(day, steps, policy).first()?.broker
}

pub spec fn still_running(day: Int, line: [Spot]) -> [Spot] {
  line.filter(spot => spot.last_day >= day)
}

// Who heads `line` on `day`, if nothing more happens.
pub spec fn protected_on(day: Int, line: [Spot]) -> Spot? { still_running(day, line).first() }

// `is_registered` says whether the action's broker had registered the buyer before, and
// `was_reserved` whether the buyer had reserved its unit before, even if that was cancelled.
pub spec fn line_after(
  action: Action,
  day: Int,
  line: [Spot],
  is_registered: Bool,
  was_reserved: Bool,
  policy: Policy,
) -> [Spot] {
  match action {
    :registration(broker) if not is_registered => {
      line + [Spot { broker, last_day: day + policy.registration_days, has_activity: false }]
    }
    :activity(broker, kind) if is_registered => {
      days = policy.activity_days.get(kind) else return line
      after_activity(broker, day + days, line)
    }
    :switch(broker) => after_switch(broker, day + policy.registration_days, line)
    :reservation(_, _) if not was_reserved => {
      days = policy.sale_days else return line
      after_sale(day + days, line)
    }
    else => line
  }
}

pub spec fn after_activity(broker: Name, last_day: Int, line: [Spot]) -> [Spot] {
  position = line.find_where(spot => spot.broker == broker)
    else return line + [Spot { broker, last_day, has_activity: true }]

  extended = Spot { broker, last_day: max(last_day, line[position].last_day), has_activity: true }
  line.with_item_at(position, extended)
}

pub spec fn after_switch(broker: Name, last_day: Int, line: [Spot]) -> [Spot] {
  chosen = match line.find_where(spot => spot.broker == broker) {
    some(position) => Spot { ..line[position], last_day: max(last_day, line[position].last_day) }
    none => Spot { broker, last_day, has_activity: false }
  }

  displaced = line.first()?.broker
  [chosen] + line.filter(spot => spot.broker != broker and spot.broker != displaced)
}

pub spec fn after_sale(last_day: Int, line: [Spot]) -> [Spot] {
  credited = line.first() else return line
  line.with_item_at(0, Spot { ..credited, last_day: max(last_day, credited.last_day) })
}

// True if these are what former brokers get of a reservation on `day`.
pub spec fn are_shares_on(day: Int, given: [Share], steps: [Step], policy: Policy) -> Bool {
  opaque
  divide_the_pool(given, policy) and every broker: Name {
    given.any(share => share.broker == broker)
      == (broker != holder_on(day, steps, policy) and has_share(broker, day, day, steps, policy))
  }
}

// They're in order of name, and equal but for odd hundredths, which go to the first of them.
pub spec fn divide_the_pool(given: [Share], policy: Policy) -> Bool {
  terms = policy.former_share else return given.is_empty()
  pool = terms.percent.units
  given.strictly_sorted((first, second) => first.broker < second.broker)
    and every i, share in given {
      share.percent.units == pool / given.size + Int(i < pool % given.size)
    }
}

// True if, by `today`, the broker has lost the buyer in a way that earns a share through `day`.
pub spec fn has_share(broker: Name, day: Int, today: Int, steps: [Step], policy: Policy) -> Bool {
  last = steps.last() else return false
  earlier = steps[..steps.size - 1]
  has_share(broker, day, last.at.day, earlier, policy)
    or left_with_share(
      broker,
      day,
      last.action,
      last.at.day,
      line_on(last.at.day, earlier, policy),
      policy,
    )
    or lapsed_with_share(broker, day, today, line_at_end(steps, policy), policy)
}

// The buyer switched away from the broker today.
pub spec fn left_with_share(
  broker: Name,
  day: Int,
  action: Action,
  today: Int,
  line: [Spot],
  policy: Policy,
) -> Bool {
  policy.former_share is some(terms)
    and action is :switch(to)
    and to != broker
    and line.first()?.broker == broker
    and day <= today + terms.days_after_switch
}

// The broker had a qualifying activity, and was protected on their last day, which has passed.
pub spec fn lapsed_with_share(
  broker: Name,
  day: Int,
  today: Int,
  line: [Spot],
  policy: Policy,
) -> Bool {
  policy.former_share is some(terms) and any spot in line {
    spot.broker == broker
      and spot.has_activity
      and spot.last_day < today
      and protected_on(spot.last_day, line) == spot
      and day <= spot.last_day + terms.days_after_lapse
  }
}

pub spec fn has_registered(broker: Name, steps: [Step]) -> Bool {
  steps.any(step => registers(broker, step.action))
}

pub spec fn registers(broker: Name, action: Action) -> Bool {
  action == :registration(broker) or action == :switch(broker)
}

pub spec fn has_reserved(unit: Name, steps: [Step]) -> Bool {
  steps.any(step => reserves(unit, step.action))
}

// True if the person has an uncancelled sale of `unit`.
pub spec fn holds(unit: Name, steps: [Step]) -> Bool {
  last = steps.last() else return false
  holds_after(unit, last.action, holds(unit, steps[..steps.size - 1]))
}

pub spec fn holds_after(unit: Name, action: Action, held_before: Bool) -> Bool {
  reserves(unit, action) or held_before and action != :cancellation(unit)
}

pub spec fn reserves(unit: Name, action: Action) -> Bool {
  action is :reservation(reserved, _) and reserved == unit
}

// A reservation is a sale unless the person already holds the unit.
pub spec fn is_sale(step: Step, earlier: [Step]) -> Bool {
  step.action is :reservation(unit, _) and not holds(unit, earlier)
}

// Every payout counts, whatever was earned.
pub spec fn payouts_in(steps: [Step]) -> [Payout] {
  last = steps.last() else return []
  earlier = payouts_in(steps[..steps.size - 1])
  if last.action is :payout(payout) { earlier + [payout] } else { earlier }
}

// The claims don't use `Action.broker`, or they'd overlook any broker that it does.
pub spec fn broker_in(action: Action) -> Name? {
  match action {
    :registration(broker) => broker
    :activity(broker, _) => broker
    :switch(broker) => broker
    :payout(payout) => payout.broker
    :reservation(_, _) | :cancellation(_) => none
  }
}

// Nor do they use `Action.unit`.
pub spec fn unit_in(action: Action) -> Name? {
  match action {
    :reservation(unit, _) => unit
    :cancellation(unit) => unit
    :payout(payout) => payout.unit
    :registration(_) | :activity(_, _) | :switch(_) => none
  }
}

pub spec fn lacks_price(event: Event, policy: Policy) -> Bool {
  policy.commission_percent is not none and event.action is :reservation(_, none)
}

pub spec fn has_listed_names(event: Event, policy: Policy) -> Bool {
  (if policy.projects is some(projects) { projects.has(event.project) })
    and if broker_in(event.action) is some(broker) { is_listed_broker(broker, policy) }
}

pub spec fn is_listed_broker(broker: Name, policy: Policy) -> Bool {
  if policy.brokers is some(brokers) { brokers.has(broker) }
}

// A silence comes to the same, whether or not anyone looks in on the way.
pub proof fn time_passes(from: Int, to: Int, line: [Spot]) {
  require from <= to

  claim still_running(to, still_running(from, line)) == still_running(to, line)
}

// So do the shares that its lapses earn.
pub proof fn shares_as_time_passes(
  broker: Name,
  day: Int,
  from: Int,
  to: Int,
  line: [Spot],
  policy: Policy,
) {
  require from <= to

  claim lapsed_with_share(broker, day, to, line, policy)
    == (lapsed_with_share(broker, day, from, line, policy)
      or lapsed_with_share(broker, day, to, still_running(from, line), policy))

  prove every spot in line {
    if spot.last_day >= from {
      protected_on(spot.last_day, still_running(from, line)) == protected_on(spot.last_day, line)
    }
  } by {
    // Those who had left by `from` would have left by this broker's last day anyway.
    time_passes(from, spot.last_day, line)
  }
}

pub proof fn shares_need_terms(today: Int, steps: [Step], policy: Policy) {
  claim every broker: Name {
    if has_share(broker, today, today, steps, policy) { policy.former_share is not none }
  }
}
