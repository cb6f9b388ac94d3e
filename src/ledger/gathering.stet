// Gathers one person's events from all their records, in order, and has them replayed.
part of ledger

// One standing for each project in which this person had an event by `at`.
fn Ledger.standings_of(self, person: [Name], at: Time) -> List<Standing> {
  proved require person.all_distinct(buyer => buyer)
  proved require every record in person {
    people.are_records_of(person, record, @people.merges, at)
  }

  claim every found in result { found.buyers == person and @is_listed_rightly(found, at) }
  claim result.all_distinct(found => found.project)
  claim every event in @events {
    if rules.concerns(event, person, at) {
      any found in result { found.project == event.project }
    }
  }

  var own = List<Standing>()
  by_project = @sorted_events_of(person, at).group_by(event => event.project)
  for project, history in by_project {
    invariant every found in own { found.buyers == person and @is_listed_rightly(found, at) }
    invariant every found in own { not _rest.has(found.project) }
    invariant own.all_distinct(found => found.project)
    invariant every event in @events {
      if rules.concerns(event, person, at) {
        _rest.has(event.project) or any found in own { found.project == event.project }
      }
    }

    own.push(standing.replay(person, project, history, @policy, at))
  }

  own
}

// This person's events up to `at`, in every project, in the order in which they count.
fn Ledger.sorted_events_of(self, person: [Name], at: Time) -> List<Event> {
  proved require person.all_distinct(buyer => buyer)
  claim every event in result { @events.has(event) and rules.concerns(event, person, at) }
  claim every event in @events {
    if rules.concerns(event, person, at) { result.has(event) }
  }

  claim every project: Name {
    steps_in(project, result) == rules.history_in(@events, person, project, at)
  }

  found = @positions_of(person, at)

  // Only one list has just these positions in this order.
  prove every project: Name {
    steps_in(project, events_at(found, @events)) == rules.history_in(@events, person, project, at)
  } by {
    sorted_is_history(found, @events, person, project, at)
  }

  sorted = found.map(position => @events[position])
  prove identical(sorted, events_at(found, @events))
  sorted
}

// Where this person's events up to `at` are in `events`, in the order in which they count.
internal fn Ledger.positions_of(self, person: [Name], at: Time) -> List<Size> {
  proved require person.all_distinct(buyer => buyer)
  claim are_positions_of(result, @events, person, at) and are_in_order(result, @events)

  var found = List<Size>()
  for done, buyer in person {
    invariant found.all_distinct(position => position)
    invariant every position in found {
      position < @events.size and person[..done].has(@events[position].buyer)
    }

    invariant every position, event in @events {
      if person[..done].has(event.buyer) { found.has(position) }
    }

    if @positions.get(buyer) is some(positions) { found.extend(positions) }
  }

  found.retain(position => @events[position].at.moment <= at.moment)
  found.sort_by(position => @events[position].turn(position))
  found
}

// True if any event, at any time, is under this very record.
internal fn Ledger.has_events(self, record: Name) -> Bool { @positions.has(record) }
