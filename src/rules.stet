// What a whole history should come to, written from NOTES.md for claims to use. None of it is
// built, and it mustn't share code with contest.stet, which is proved against it.
import ./dubai { Time }
import ./events { Action, Event, Name }
import ./policy { Policy }

// An event in one person's history in one project. It doesn't say which record it was under, so no
// rule can depend on that.
pub spec data Step { at: Time, action: Action }

pub spec fn steps_of(events: [Event]) -> [Step] {
  events.map(event => Step { at: event.at, action: event.action })
}

// A broker's place in the line.
pub spec data Spot { broker: Name, last_day: Int, has_activity: Bool }

// The line on `day`, if nothing has happened since `steps`. Its first broker is protected.
pub spec fn line_on(day: Int, steps: [Step], policy: Policy) -> [Spot] {
  still_running(day, line_at_end(steps, policy))
}

// The line just after the last of `steps`.
pub spec fn line_at_end(steps: [Step], policy: Policy) -> [Spot] {
  last = steps.last() else return []
  earlier = steps[..steps.size - 1]
  is_registered = broker_in(last.action) is some(broker) and has_registered(broker, earlier)
  before = still_running(last.at.day, line_at_end(earlier, policy))
  line_after(last.action, last.at.day, before, is_registered, policy)
}

pub spec fn holder_on(day: Int, steps: [Step], policy: Policy) -> Name? {
  line_on(day, steps, policy).first()?.broker
}

pub spec fn still_running(day: Int, line: [Spot]) -> [Spot] {
  line.filter(spot => spot.last_day >= day)
}

// `is_registered` says whether the action's broker had registered the buyer before.
pub spec fn line_after(
  action: Action,
  day: Int,
  line: [Spot],
  is_registered: Bool,
  policy: Policy,
) -> [Spot] {
  match action {
    :registration(broker) if not is_registered => {
      line + [Spot { broker, last_day: day + policy.registration_days, has_activity: false }]
    }
    :activity(broker, kind) if is_registered => {
      days = policy.activity_days.get(kind) else return line
      after_activity(broker, day + days, line)
    }
    :switch(broker) if line.first()?.broker != broker => {
      after_switch(broker, day + policy.registration_days, line)
    }
    else => line
  }
}

pub spec fn after_activity(broker: Name, last_day: Int, line: [Spot]) -> [Spot] {
  position = line.find_where(spot => spot.broker == broker)
    else return line + [Spot { broker, last_day, has_activity: true }]

  extended = Spot { broker, last_day: max(last_day, line[position].last_day), has_activity: true }
  line.with_item_at(position, extended)
}

pub spec fn after_switch(broker: Name, last_day: Int, line: [Spot]) -> [Spot] {
  chosen = match line.find_where(spot => spot.broker == broker) {
    some(position) => Spot { ..line[position], last_day: max(last_day, line[position].last_day) }
    none => Spot { broker, last_day, has_activity: false }
  }

  displaced = line.first()?.broker
  [chosen] + line.filter(spot => spot.broker != broker and spot.broker != displaced)
}

pub spec fn has_registered(broker: Name, steps: [Step]) -> Bool {
  steps.any(step => registers(broker, step.action))
}

pub spec fn registers(broker: Name, action: Action) -> Bool {
  action == :registration(broker) or action == :switch(broker)
}

// The claims don't use `Action.broker`, or they'd overlook any broker that it does.
pub spec fn broker_in(action: Action) -> Name? {
  match action {
    :registration(broker) => broker
    :activity(broker, _) => broker
    :switch(broker) => broker
    :reservation(_) => none
  }
}

// A silence comes to the same, whether or not anyone looks in on the way.
pub proof fn time_passes(from: Int, to: Int, line: [Spot]) {
  require from <= to

  claim still_running(to, still_running(from, line)) == still_running(to, line)
}
