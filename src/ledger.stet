// The library's entry point. A Ledger takes events in any order, and answers for any moment.
part ledger/refusals
part ledger/gathering
part ledger/narrowing
part ledger/answers
part guarantees
part proofs/gathering
part proofs/histories
part proofs/protection
part proofs/idle_events
part proofs/sales
part proofs/lists

import time { epoch_day }
import ./bookings { Bookings }
import ./dubai { Day, Time }
import ./events { Action, Event, Name }
import ./money_rules
import ./people { Merge, People }
import ./policy { Policy, Rate }
import ./rules { Spot, Step, broker_in }
import ./shares { Credit, Share }
import ./spellings { Mention, Scope, Spellings, is_respelled, spelling_key, spellings_clash }
import ./standing { FormerBroker, Period, Reservation, Standing }
import ./statement { Statement }

pub type Ledger {
  internal readonly policy: Policy,
  internal readonly events: List<Event> = [],
  // For each buyer's record, where its events are in `events`.
  positions: Map<Name, List<Size>> = Map(),
  bookings: Bookings = Bookings.new(),
  internal readonly people: People = People.new(),
  spellings: Spellings = Spellings.new(),
}
  // Each event is listed once, under its own buyer.
  claim every position, event in @events {
    @positions.get(event.buyer) is some(own) and own.has(position)
  }
  claim every buyer, own in @positions {
    own.all_distinct(position => position)
      and every position in own { position < @events.size and @events[position].buyer == buyer }
  }
  // No broker, no project and no unit of a project is in the ledger under two spellings.
  claim every first in @events {
    every second in @events { not spellings_clash(first, second) }
  }
  // No broker or project is one that the office's lists leave out.
  claim every event in @events { rules.has_listed_names(event, @policy) }
  // With a commission, every reservation has a price.
  claim every event in @events { not rules.lacks_price(event, @policy) }
  claim @spellings.are_those_in(@events)

pub fn Ledger.new(take policy: Policy) -> Ledger {
  claim identical(result.policy, old policy)
    and result.events.is_empty()
    and result.people.merges.is_empty()

  Ledger { policy }
}

// Of the events at one moment, registrations count first and then the others, each in the order in
// which they're recorded.
pub fn Ledger.record(edit self, take event: Event) fails Refusal {
  claim if fails { identical(self, old self) } else { @events == old @events + [old event] }
  claim identical(@policy, old @policy) and identical(@people, old @people)

  // An event is refused for these reasons, and no others.
  claim fails
    == ((old event).action is :activity(_, kind) and not (old @policy).lists(kind)
      or Day.of((old event).at.day + (old @policy).longest_reach()) is none
      or rules.lacks_price(old event, old @policy)
      or not rules.has_listed_names(old event, old @policy)
      or any earlier in old @events { spellings_clash(earlier, old event) })

  check_terms(event, @policy)
  @spellings.add(@new_names_in(event))
  @positions.get_or_insert(event.buyer, []).push(@events.size)
  @bookings.add(event, @events.size)
  @events.push(event)
}

// Records that two buyers were found, at the moment `at`, to be the same person. Any answer for
// that moment or a later one replays their whole histories as one, in every project.
pub fn Ledger.merge(edit self, buyer: Name, same_as: Name, at: Time) {
  claim @people.merges
    == old @people.merges + [Merge { first: buyer, second: same_as, found_at: at }]
  claim identical(self, Ledger { ..old self, people: @people })

  @people.link(buyer, same_as, at)
}

// Where the brokers stood at the moment `at`, counting the events up to and including it. Any
// spelling of the project will do, and the answer has the recorded one.
pub fn Ledger.standing(self, buyer: Name, project: Name, at: Time) -> Standing {
  claim @is_answer(result, buyer, at)
  claim result.project == project or any event in @events {
    event.project == result.project and is_respelled(event.project, project)
  }

  // A project's events are never missed because of how it was spelled in the question.
  claim every event in @events {
    if spelling_key(event.project) == spelling_key(project) { result.project == event.project }
  }

  person = @people.records_of(buyer, at)
  recorded = @recorded_spelling(project)
  history = @sorted_events_of(person, at).filter(event => event.project == recorded)
  standing.replay(person, recorded, history, @policy, at)
}

// One standing for each person and project that had an event by `at`, in order of their names.
pub fn Ledger.standings(self, at: Time) -> List<Standing> {
  claim every found in result { @is_listed_rightly(found, at) }

  // A buyer has at most one standing in a project, and so at most one protected broker.
  claim are_apart(result)

  // Nobody is left out.
  claim every event in @events {
    if event.at.moment <= at.moment {
      any found in result { covers(found, event) }
    }
  }

  var all = List<Standing>(), seen = Set<Name>()
  for buyer, _ in @positions {
    invariant every found in all { @is_listed_rightly(found, at) }
    invariant are_apart(all)
    invariant every found in all {
      every record in found.buyers { seen.has(record) }
    }

    invariant every event in @events {
      if event.at.moment <= at.moment and seen.has(event.buyer) {
        any found in all { covers(found, event) }
      }
    }

    invariant every record, _ in @positions { _rest.has(record) or seen.has(record) }
    invariant are_whole_people(seen, @people.merges, at)

    if seen.has(buyer) { continue }

    person = @people.records_of(buyer, at)
    prove person.has(buyer)
    prove every record in person { not seen.has(record) }
    prove every record in person { people.are_records_of(person, record, @people.merges, at) }
    seen.extend(person)
    all.append(@standings_of(person, at))
  }

  spec unsorted = all
  all.sort_by(each => (each.buyers[0][..], each.project[..]))
  proof permutation_all_pairs(all, unsorted, (first, second) => not overlap(first, second))
  all
}

pub data NoCommission {}

pub NoCommission is Shown {
  fn text(self) -> Text { "a statement needs a commission_percent in the policy" }
}

// What each broker had earned and been paid by `at`. It can be narrowed to the person who has the
// record `buyer`, or to a project by any of its spellings.
pub fn Ledger.statement(self, at: Time, buyer: Str? = none, project: Str? = none) -> Statement
    fails NoCommission {
  claim fails == (@policy.commission_percent is none)
  claim if succeeds and @policy.commission_percent is some(percent) {
    result.adds_up() and result.follows(@chosen_standings(at, buyer, project), percent)
  }

  rate = @policy.commission_percent else fail NoCommission {}
  chosen = @chosen_standings(at, buyer, project)
  statement.draw_up(chosen, @bookings.held_twice(chosen, @events, @people, at), rate)
}
