// The terms in which the ledger's claims say that an answer is right. They're only for claims.
part of ledger

// True if `found` is what the rules give for all of this buyer's records, in its project.
pub spec fn Ledger.is_answer(self, found: Standing, buyer: Name, at: Time) -> Bool {
  opaque
  people.are_records_of(found.buyers, buyer, @people.merges, at)
    and found.follows(rules.history_in(@events, found.buyers, found.project, at), at.day, @policy)
}

// True if `found` is the answer for each of its records, and one of them has an event in it.
pub spec fn Ledger.is_listed_rightly(self, found: Standing, at: Time) -> Bool {
  opaque
  (every buyer in found.buyers { @is_answer(found, buyer, at) })
    and any event in @events { event.at.moment <= at.moment and covers(found, event) }
}

pub spec fn covers(found: Standing, event: Event) -> Bool {
  found.project == event.project and found.buyers.has(event.buyer)
}

pub spec fn are_apart(all: [Standing]) -> Bool {
  every j, second in all {
    every i in 0..j { not overlap(all[i], second) }
  }
}

pub spec fn overlap(first: Standing, second: Standing) -> Bool {
  first.project == second.project and first.buyers.any(buyer => second.buyers.has(buyer))
}

// True if asking about `buyer` and `project` takes in this record's events in `its_project`.
pub spec fn Ledger.is_chosen(
  self,
  record: Name,
  its_project: Name,
  at: Time,
  buyer: Str?,
  project: Str?,
) -> Bool {
  (if buyer is some(asked) {
    Name.of(asked) is some(name)
      and people.person_of(name, @people.merges, at) == people.person_of(record, @people.merges, at)
  })
    and if project is some(asked) {
      Name.of(asked) is some(name) and its_project == @recorded_spelling(name)
    }
}
