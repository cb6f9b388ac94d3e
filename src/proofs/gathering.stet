// Shows that sorting a person's positions gives the history that rules.stet describes.
part of ledger

spec fn are_positions_of(positions: [Size], events: [Event], person: [Name], at: Time) -> Bool {
  (every position in positions {
    position < events.size and rules.concerns(events[position], person, at)
  })
    and every position, event in events {
      if rules.concerns(event, person, at) { positions.has(position) }
    }
}

spec fn are_in_order(positions: [Size], events: [Event]) -> Bool {
  (every position in positions { position < events.size }) and every j, later in positions {
    every i in 0..j { rules.counts_before(positions[i], later, events) }
  }
}

spec fn events_at(positions: [Size], events: [Event]) -> [Event] {
  require every position in positions { position < events.size }

  positions.map(position => events[position])
}

spec fn steps_in(project: Name, events: [Event]) -> [Step] {
  rules.steps_of(events.filter(event => event.project == project))
}

proof fn sorted_is_history(
  positions: [Size],
  events: [Event],
  person: [Name],
  project: Name,
  at: Time,
) {
  require are_positions_of(positions, events, person, at), are_in_order(positions, events)

  claim steps_in(project, events_at(positions, events))
    == rules.history_in(events, person, project, at)
  decreases events.size

  last = events.last() else return
  earlier = events[..events.size - 1]
  i = positions.find_where(position => position == earlier.size) else {
    sorted_is_history(positions, earlier, person, project, at)
    prove events_at(positions, events) == events_at(positions, earlier)
    return
  }

  rest = positions.without(i)
  sorted_is_history(rest, earlier, person, project, at)

  (before, after) = (events_at(positions[..i], events), events_at(positions[i + 1..], events))
  prove events_at(rest, earlier) == before + after
  prove events_at(positions, events) == before + [last] + after
  goes_between(before, last, after, project)
}

proof fn goes_between(before: [Event], event: Event, after: [Event], project: Name) {
  require every each in before {
    not rules.precedes(rules.step_of(event), rules.step_of(each))
  }

  require every each in after { rules.precedes(rules.step_of(event), rules.step_of(each)) }

  claim steps_in(project, before + [event] + after)
    == if event.project == project {
      rules.inserted(rules.step_of(event), steps_in(project, before + after))
    } else {
      steps_in(project, before + after)
    }

  (early, late) = (steps_in(project, before), steps_in(project, after))
  prove steps_in(project, before + after) == early + late
  prove steps_in(project, before + [event] + after) == early + steps_in(project, [event]) + late
  prove every step in early { not rules.precedes(rules.step_of(event), step) }
  prove every step in late { rules.precedes(rules.step_of(event), step) }
}

// True if `records` has all of a person's records, or none of them.
spec fn are_whole_people(records: Set<Name>, merges: [Merge], at: Time) -> Bool {
  every record in records {
    every other: Name {
      if people.person_of(other, merges, at) == people.person_of(record, merges, at) {
        records.has(other)
      }
    }
  }
}
