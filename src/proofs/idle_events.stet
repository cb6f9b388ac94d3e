// Shows that a second registration, a cancellation, a payout or, without `sale_days`, a reservation
// can be taken out of a history without moving any broker.
part of ledger

// Where the event at `index` comes in its history.
spec fn place_in_history(
  events: [Event],
  index: Int,
  person: [Name],
  project: Name,
  at: Time,
) -> Int {
  if not (0 <= index < events.size) { return 0 }

  (earlier, last) = (events[..events.size - 1], events[events.size - 1])
  if index == earlier.size {
    return rules.place_for(rules.step_of(last), rules.history_in(earlier, person, project, at))
  }

  goes_before = rules.concerns(last, person, at)
    and last.project == project
    and rules.precedes(rules.step_of(last), rules.step_of(events[index]))
  place_in_history(earlier, index, person, project, at) + Int(goes_before)
}

// Taking out an event takes out just its step, and the events before it come before that step.
proof fn history_without(events: [Event], index: Int, person: [Name], project: Name, at: Time) {
  require 0 <= index < events.size

  spec steps = rules.history_in(events, person, project, at)
  spec fewer = rules.history_in(events.without(index), person, project, at)
  spec position = place_in_history(events, index, person, project, at)
  spec is_in_history =
    rules.concerns(events[index], person, at) and events[index].project == project

  claim is_in_history or fewer == steps
  claim if is_in_history {
    0 <= position < steps.size
      and steps[position] == rules.step_of(events[index])
      and fewer == steps.without(position)
  }

  claim if is_in_history {
    every i, event in events {
      if rules.concerns(event, person, at)
          and event.project == project
          and rules.counts_before(i, index, events) {
        steps[..position].has(rules.step_of(event))
      }
    }
  }

  decreases events.size

  (earlier, last) = (events[..events.size - 1], events[events.size - 1])
  before = rules.history_in(earlier, person, project, at)
  in_order(earlier, person, project, at)
  if index == earlier.size {
    has_every_event(earlier, person, project, at)
    return
  }

  history_without(earlier, index, person, project, at)
  if is_in_history and rules.concerns(last, person, at) and last.project == project {
    inserted_without(
      rules.step_of(last),
      before,
      place_in_history(earlier, index, person, project, at),
    )
  }
}

proof fn inserted_without(step: Step, steps: [Step], position: Int) {
  require is_in_order(steps), 0 <= position < steps.size

  spec moved = position + Int(rules.precedes(step, steps[position]))
  spec longer = rules.inserted(step, steps)

  claim longer[moved] == steps[position]
    and longer.without(moved) == rules.inserted(step, steps.without(position))
  claim every each in steps[..position] { longer[..moved].has(each) }
  claim moved == position or longer[..moved].has(step)
}

spec fn registers_again_at(steps: [Step], position: Int) -> Bool {
  0 <= position < steps.size
    and is_in_order(steps)
    and steps[position].action is :registration(broker)
    and rules.has_registered(broker, steps[..position])
}

spec fn is_idle_at(steps: [Step], position: Int, policy: Policy) -> Bool {
  0 <= position < steps.size
    and is_in_order(steps)
    and (registers_again_at(steps, position) or is_idle(steps[position].action, policy))
}

proof fn standing_ignores_reregistration(
  found: Standing,
  steps: [Step],
  position: Int,
  today: Day,
  policy: Policy,
) {
  require registers_again_at(steps, position), steps[position].at.day <= today
  require found.follows(steps, today, policy)

  claim found.follows(steps.without(position), today, policy)

  rules_ignore_idle_step(steps, position, today, policy)
  reservations_ignore_reregistration(found.reservations, steps, position, policy)
  holdings_ignore_reregistration(steps, position)
  former_ignore_idle_step(found.former, steps, position, today, policy)
}

proof fn former_ignore_idle_step(
  former: [FormerBroker],
  steps: [Step],
  position: Int,
  today: Day,
  policy: Policy,
) {
  require is_idle_at(steps, position, policy), steps[position].at.day <= today
  require standing.are_former(former, steps, today, policy)

  claim standing.are_former(former, steps.without(position), today, policy)

  rules_ignore_idle_step(steps, position, today, policy)
  prove every each in former { epoch_day(each.expires) == each.expires.day_number() }
}

proof fn rules_ignore_idle_step(steps: [Step], position: Int, today: Day, policy: Policy) {
  require is_idle_at(steps, position, policy), steps[position].at.day <= today

  spec fewer = steps.without(position)

  claim rules.line_on(today, steps, policy) == rules.line_on(today, fewer, policy)
  claim every broker: Name {
    every day: Int {
      rules.has_share(broker, day, today, steps, policy)
        == rules.has_share(broker, day, today, fewer, policy)
    }
  }

  decreases steps.size

  (earlier, last) = (steps[..steps.size - 1], steps[steps.size - 1])
  if position == earlier.size {
    line = rules.line_at_end(earlier, policy)
    rules.time_passes(last.at.day, today, line)
    prove every broker: Name {
      every day: Int {
        rules.has_share(broker, day, today, steps, policy)
          == rules.has_share(broker, day, today, earlier, policy)
      }
    } by {
      rules.shares_as_time_passes(broker, day, last.at.day, today, line, policy)
    }
  } else {
    rules_ignore_idle_step(earlier, position, last.at.day, policy)
    prove every broker: Name {
      rules.has_registered(broker, earlier)
        == rules.has_registered(broker, earlier.without(position))
    }

    prove every unit: Name {
      policy.sale_days is none
        or rules.has_reserved(unit, earlier) == rules.has_reserved(unit, earlier.without(position))
    }
  }
}

proof fn reservations_ignore_reregistration(
  reservations: [Reservation],
  steps: [Step],
  position: Int,
  policy: Policy,
) {
  require registers_again_at(steps, position), standing.are_credited(reservations, steps, policy)

  spec fewer = steps.without(position)

  claim standing.are_credited(reservations, fewer, policy)

  decreases steps.size

  (earlier, last) = (steps[..steps.size - 1], steps[steps.size - 1])
  if position == earlier.size { return }

  prove fewer[..fewer.size - 1] == earlier.without(position) and fewer.last() == last
  rules_ignore_idle_step(earlier, position, last.at.day, policy)
  holdings_ignore_reregistration(earlier, position)
  before = standing.sales_before(last, earlier, reservations)
  reservations_ignore_reregistration(before, earlier, position, policy)
}

proof fn holdings_ignore_reregistration(steps: [Step], position: Int) {
  require 0 <= position < steps.size, steps[position].action is :registration(_)

  claim every unit: Name {
    rules.holds(unit, steps) == rules.holds(unit, steps.without(position))
  }

  claim rules.payouts_in(steps) == rules.payouts_in(steps.without(position))
  decreases steps.size

  (earlier, fewer) = (steps[..steps.size - 1], steps.without(position))
  if position == earlier.size { return }

  holdings_ignore_reregistration(earlier, position)
}
