// Shows that a history has just the person's events, in order of time, and only one answer.
part of ledger

// The history that `found` is the answer to.
spec fn Ledger.steps_behind(self, found: Standing, at: Time) -> [Step] {
  rules.history_in(@events, found.buyers, found.project, at)
}

// A history doesn't depend on which of the person's records an event is under.
proof fn same_history(
  events: [Event],
  person: [Name],
  renamed: [Event],
  records: [Name],
  project: Name,
  at: Time,
) {
  require events.size == renamed.size
  require every i, event in events {
    renamed[i] == Event { ..event, buyer: renamed[i].buyer }
      and records.has(renamed[i].buyer) == person.has(event.buyer)
  }

  claim rules.history_in(events, person, project, at)
    == rules.history_in(renamed, records, project, at)

  if not events.is_empty() {
    same_history(
      events[..events.size - 1],
      person,
      renamed[..events.size - 1],
      records,
      project,
      at,
    )
  }
}

// The rules leave nothing open.
proof fn one_answer(first: Standing, second: Standing, steps: [Step], day: Int, policy: Policy) {
  require first.follows(steps, day, policy), second.follows(steps, day, policy)

  claim give_same_answer(first, second)

  one_list_of_former(first.former, second.former, steps, day, policy)
  one_list_of_reservations(first.reservations, second.reservations, steps, policy)
}

proof fn one_division(first: [Share], second: [Share], steps: [Step], day: Int, policy: Policy) {
  require rules.are_shares_on(day, first, steps, policy),
    rules.are_shares_on(day, second, steps, policy)

  claim first == second

  (names, others) = (first.map(share => share.broker), second.map(share => share.broker))
  same_members_sorted(names, others, (one, another) => one < another)
}

proof fn one_list_of_former(
  first: [FormerBroker],
  second: [FormerBroker],
  steps: [Step],
  day: Int,
  policy: Policy,
) {
  require standing.are_former(first, steps, day, policy),
    standing.are_former(second, steps, day, policy)

  claim first == second

  one_division(standing.shares_of(first), standing.shares_of(second), steps, day, policy)
  prove every i, each in first { each == second[i] } by {
    (one, other) = (epoch_day(each.expires), epoch_day(second[i].expires))
    shares_have_no_gaps(each.broker, min(one, other) + 1, max(one, other), day, steps, policy)
  }
}

proof fn shares_have_no_gaps(
  broker: Name,
  early: Int,
  late: Int,
  today: Int,
  steps: [Step],
  policy: Policy,
) {
  claim if early <= late and rules.has_share(broker, late, today, steps, policy) {
    rules.has_share(broker, early, today, steps, policy)
  }

  if steps.last() is some(last) {
    shares_have_no_gaps(broker, early, late, last.at.day, steps[..steps.size - 1], policy)
  }
}

proof fn one_list_of_reservations(
  first: [Reservation],
  second: [Reservation],
  steps: [Step],
  policy: Policy,
) {
  require standing.are_credited(first, steps, policy), standing.are_credited(second, steps, policy)

  claim first == second
  decreases steps.size

  last = steps.last() else return
  earlier = steps[..steps.size - 1]
  one_list_of_reservations(
    standing.sales_before(last, earlier, first),
    standing.sales_before(last, earlier, second),
    earlier,
    policy,
  )
  if rules.is_sale(last, earlier) {
    end = first.size - 1
    one_division(first[end].credit.former, second[end].credit.former, earlier, last.at.day, policy)
  }
}

proof fn same_records(first: [Name], second: [Name], buyer: Name, merges: [Merge], at: Time) {
  require people.are_records_of(first, buyer, merges, at),
    people.are_records_of(second, buyer, merges, at)

  claim first == second

  same_members_sorted(first, second, (one, another) => one < another)
}

spec fn is_in_order(steps: [Step]) -> Bool {
  every j, later in steps {
    every i in 0..j { not rules.precedes(later, steps[i]) }
  }
}

proof fn in_order(events: [Event], person: [Name], project: Name, at: Time) {
  claim is_in_order(rules.history_in(events, person, project, at))
  claim every step in rules.history_in(events, person, project, at) { step.at.moment <= at.moment }

  if not events.is_empty() { in_order(events[..events.size - 1], person, project, at) }
}

proof fn has_every_event(events: [Event], person: [Name], project: Name, at: Time) {
  claim every event in events {
    if rules.concerns(event, person, at) and event.project == project {
      rules.history_in(events, person, project, at).has(rules.step_of(event))
    }
  }

  if not events.is_empty() {
    has_every_event(events[..events.size - 1], person, project, at)
  }
}

proof fn has_only_events(events: [Event], person: [Name], project: Name, at: Time) {
  claim every step in rules.history_in(events, person, project, at) {
    any event in events {
      rules.concerns(event, person, at)
        and event.project == project
        and step == rules.step_of(event)
    }
  }

  if not events.is_empty() {
    has_only_events(events[..events.size - 1], person, project, at)
  }
}

// A later history only adds to the end of an earlier one.
proof fn history_grows(events: [Event], person: [Name], project: Name, then: Time, now: Time) {
  require then.moment <= now.moment

  spec early = rules.history_in(events, person, project, then)
  spec steps = rules.history_in(events, person, project, now)

  claim early.is_prefix_of(steps)
  claim every i in early.size..steps.size { steps[i].at.moment > then.moment }

  last = events.last() else return
  earlier = events[..events.size - 1]
  history_grows(earlier, person, project, then, now)
  in_order(earlier, person, project, then)
  (short, long) = (
    rules.history_in(earlier, person, project, then),
    rules.history_in(earlier, person, project, now),
  )
  prove if last.at.moment <= then.moment {
    rules.place_for(rules.step_of(last), long) == rules.place_for(rules.step_of(last), short)
  } else {
    rules.place_for(rules.step_of(last), long) >= short.size
  }
}
