// The library's entry point. A Ledger takes events in any order, and answers for any moment.
part guarantees
part proofs/ledger
part proofs/histories
part proofs/protection
part proofs/repeats
part proofs/sales
part proofs/lists

import time { epoch_day }
import ./bookings { Bookings }
import ./dubai { Day, Time }
import ./events { Action, Event, Name }
import ./money_rules
import ./people { Merge, People }
import ./policy { Policy, Rate }
import ./rules { Spot, Step, broker_in }
import ./shares { Credit, Share }
import ./spellings { Mention, Spellings, is_respelled, spelling_key, spellings_clash }
import ./standing { FormerBroker, Period, Reservation, Standing }
import ./statement { Statement }

pub type Refusal =
  | unknown_activity(Name)
  | unknown_broker(Name)
  | unknown_project(Name)
  | spelled_two_ways(earlier: Name, now: Name)
  | past_the_calendar
  | no_price

pub Refusal is Shown {
  fn text(self) -> Text {
    match self {
      :unknown_activity(kind) => "the policy doesn't list the activity \"{kind}\""
      :unknown_broker(name) => "the policy doesn't list the broker \"{name}\""
      :unknown_project(name) => "the policy doesn't list the project \"{name}\""
      :spelled_two_ways(earlier, now) => "\"{now}\" was spelled \"{earlier}\" earlier"
      :past_the_calendar => "the policy's periods could run past the year 9999"
      :no_price => "a reservation needs a price, since the policy has a commission_percent"
    }
  }
}

pub type Ledger {
  internal readonly policy: Policy,
  internal readonly events: List<Event> = [],
  // For each buyer's record, where its events are in `events`.
  positions: Map<Name, List<Size>> = Map(),
  bookings: Bookings = Bookings.new(),
  internal readonly people: People = People.new(),
  spellings: Spellings = Spellings.new(),
}
  // Each event is listed once, under its own buyer.
  claim every position, event in @events {
    @positions.get(event.buyer) is some(own) and own.has(position)
  }
  claim every buyer, own in @positions {
    own.all_distinct(position => position)
      and every position in own { position < @events.size and @events[position].buyer == buyer }
  }
  // No broker, no project and no unit of a project is in the ledger under two spellings.
  claim every first in @events {
    every second in @events { not spellings_clash(first, second) }
  }
  // No broker or project is one that the office's lists leave out.
  claim every event in @events { rules.has_listed_names(event, @policy) }
  // With a commission, every reservation has a price.
  claim every event in @events { not rules.lacks_price(event, @policy) }
  claim @spellings.are_those_in(@events)

pub fn Ledger.new(take policy: Policy) -> Ledger {
  claim identical(result.policy, old policy)
    and result.events.is_empty()
    and result.people.merges.is_empty()

  Ledger { policy }
}

// Of the events at one moment, registrations count first and then the others, each in the order in
// which they're recorded.
pub fn Ledger.record(edit self, take event: Event) fails Refusal {
  claim if fails { identical(self, old self) } else { @events == old @events + [old event] }
  claim identical(@policy, old @policy) and identical(@people, old @people)

  // An event is refused for these reasons, and no others.
  claim fails
    == ((old event).action is :activity(_, kind) and not (old @policy).lists(kind)
      or Day.of((old event).at.day + (old @policy).longest_reach()) is none
      or rules.lacks_price(old event, old @policy)
      or not rules.has_listed_names(old event, old @policy)
      or any earlier in old @events { spellings_clash(earlier, old event) })

  if event.action is :activity(_, kind) and not @policy.lists(kind) { fail :unknown_activity(kind) }
  if Day.of(event.at.day + @policy.longest_reach()) is none { fail :past_the_calendar }
  if event.action is :reservation(_, none) and @policy.needs_prices() { fail :no_price }

  @spellings.add(@new_names_in(event))
  @positions.get_or_insert(event.buyer, []).push(@events.size)
  @bookings.add(event, @events.size)
  @events.push(event)
}

// The names that no earlier event has. It refuses a second spelling, and a name that isn't listed.
fn Ledger.new_names_in(self, event: Event) -> List<Mention> fails Refusal {
  claim fails
    == (not rules.has_listed_names(event, @policy)
      or any earlier in @events { spellings_clash(earlier, event) })
  claim if succeeds { @spellings.lack_just(result, event) }

  proof spellings.clashes_are_recorded(@spellings, @events, event)
  var new_names = List<Mention>()
  mentions = spellings.mentions_in(event)
  for done, mention in mentions {
    invariant every each in new_names {
      mentions.has(each) and @spellings.under(each.scope, spelling_key(each.name)) is none
    }

    invariant every each in mentions[..done] {
      is_listed(each, @policy)
        and (new_names.has(each)
          or @spellings.under(each.scope, spelling_key(each.name)) == each.name)
    }

    if @spellings.recorded(mention.scope, mention.name) is some(earlier) {
      if earlier != mention.name { fail :spelled_two_ways(earlier, mention.name) }
    } else {
      // The office's lists may be long, so they're searched only when a name is first used.
      check_listed(mention, @policy)
      new_names.push(mention)
    }
  }

  new_names
}

fn check_listed(mention: Mention, policy: Policy) fails Refusal {
  name = mention.name
  match mention.scope {
    :projects => if not policy.allows_project(name) { fail :unknown_project(name) }
    :brokers => if not policy.allows_broker(name) { fail :unknown_broker(name) }
    :units(_) => {}
  }
}

spec fn is_listed(mention: Mention, policy: Policy) -> Bool {
  match mention.scope {
    :projects => if policy.projects is some(projects) { projects.has(mention.name) }
    :brokers => rules.is_listed_broker(mention.name, policy)
    :units(_) => true
  }
}

// Records that two buyers were found, at the moment `at`, to be the same person. Any answer for
// that moment or a later one replays their whole histories as one, in every project.
pub fn Ledger.merge(edit self, buyer: Name, same_as: Name, at: Time) {
  claim @people.merges
    == old @people.merges + [Merge { first: buyer, second: same_as, found_at: at }]
  claim identical(self, Ledger { ..old self, people: @people })

  @people.link(buyer, same_as, at)
}

// True if any event, at any time, is under this very record.
internal fn Ledger.has_events(self, record: Name) -> Bool { @positions.has(record) }

// True if `found` is what the rules give for all of this buyer's records, in its project.
pub spec fn Ledger.is_answer(self, found: Standing, buyer: Name, at: Time) -> Bool {
  opaque
  people.are_records_of(found.buyers, buyer, @people.merges, at)
    and found.follows(rules.history_in(@events, found.buyers, found.project, at), at.day, @policy)
}

// The spelling that the events use for this project, or the given one if none of them is in it.
fn Ledger.recorded_spelling(self, project: Name) -> Name {
  @spellings.recorded(:projects, project) else project
}

// Where the brokers stood at the moment `at`, counting the events up to and including it. Any
// spelling of the project will do, and the answer has the recorded one.
pub fn Ledger.standing(self, buyer: Name, project: Name, at: Time) -> Standing {
  claim @is_answer(result, buyer, at)
  claim result.project == project or any event in @events {
    event.project == result.project and is_respelled(event.project, project)
  }

  // A project's events are never missed because of how it was spelled in the question.
  claim every event in @events {
    if spelling_key(event.project) == spelling_key(project) { result.project == event.project }
  }

  person = @people.records_of(buyer, at)
  recorded = @recorded_spelling(project)
  history = @history_of(person, at).filter(event => event.project == recorded)
  standing.replay(person, recorded, history, @policy, at)
}

// One standing for each person and project that had an event by `at`, in order of their names.
pub fn Ledger.standings(self, at: Time) -> List<Standing> {
  claim every found in result { @is_listed_rightly(found, at) }

  // A buyer has at most one standing in a project, and so at most one protected broker.
  claim are_apart(result)

  // Nobody is left out.
  claim every event in @events {
    if event.at.moment <= at.moment {
      any found in result { covers(found, event) }
    }
  }

  var all = List<Standing>(), seen = Set<Name>()
  for buyer, _ in @positions {
    invariant every found in all { @is_listed_rightly(found, at) }
    invariant are_apart(all)
    invariant every found in all {
      every record in found.buyers { seen.has(record) }
    }

    invariant every event in @events {
      if event.at.moment <= at.moment and seen.has(event.buyer) {
        any found in all { covers(found, event) }
      }
    }

    invariant every record, _ in @positions { _rest.has(record) or seen.has(record) }
    invariant are_whole_people(seen, @people.merges, at)

    if seen.has(buyer) { continue }

    person = @people.records_of(buyer, at)
    prove person.has(buyer)
    prove every record in person { not seen.has(record) }
    prove every record in person { people.are_records_of(person, record, @people.merges, at) }
    seen.extend(person)
    all.append(@standings_of(person, at))
  }

  spec unsorted = all
  all.sort_by(each => (each.buyers[0][..], each.project[..]))
  proof permutation_all_pairs(all, unsorted, (first, second) => not overlap(first, second))
  all
}

// The part of `standings(at)` for the person who has the record `buyer`, in the project that has
// this spelling. With a buyer, nobody else's history is replayed.
internal fn Ledger.chosen_standings(self, at: Time, buyer: Str?, project: Str?) -> List<Standing> {
  claim every found in result {
    @is_listed_rightly(found, at)
      and any record in found.buyers { @is_chosen(record, found.project, at, buyer, project) }
  }

  claim are_apart(result)
  claim every event in @events {
    if event.at.moment <= at.moment and @is_chosen(event.buyer, event.project, at, buyer, project) {
      any found in result { covers(found, event) }
    }
  }

  var chosen = if buyer is some(asked) {
    record = Name.of(asked) else return []
    var own = @standings_of(@people.records_of(record, at), at)
    own.sort_by(found => found.project[..])
    own
  } else {
    @standings(at)
  }

  if project is some(asked) {
    recorded = @recorded_spelling(Name.of(asked) else return [])
    chosen.retain(found => found.project == recorded)
  }

  chosen
}

// True if asking about `buyer` and `project` takes in this record's events in `its_project`.
pub spec fn Ledger.is_chosen(
  self,
  record: Name,
  its_project: Name,
  at: Time,
  buyer: Str?,
  project: Str?,
) -> Bool {
  (if buyer is some(asked) {
    Name.of(asked) is some(name)
      and people.person_of(name, @people.merges, at) == people.person_of(record, @people.merges, at)
  })
    and if project is some(asked) {
      Name.of(asked) is some(name) and its_project == @recorded_spelling(name)
    }
}

pub data NoCommission {}

pub NoCommission is Shown {
  fn text(self) -> Text { "a statement needs a commission_percent in the policy" }
}

// What each broker had earned and been paid by `at`. It can be narrowed to the person who has the
// record `buyer`, or to a project by any of its spellings.
pub fn Ledger.statement(self, at: Time, buyer: Str? = none, project: Str? = none) -> Statement
    fails NoCommission {
  claim fails == (@policy.commission_percent is none)
  claim if succeeds and @policy.commission_percent is some(percent) {
    result.adds_up() and result.follows(@chosen_standings(at, buyer, project), percent)
  }

  rate = @policy.commission_percent else fail NoCommission {}
  chosen = @chosen_standings(at, buyer, project)
  statement.draw_up(chosen, @bookings.held_twice(chosen, @events, @people, at), rate)
}

// True if `found` is the answer for each of its records, and one of them has an event in it.
pub spec fn Ledger.is_listed_rightly(self, found: Standing, at: Time) -> Bool {
  opaque
  (every buyer in found.buyers { @is_answer(found, buyer, at) })
    and any event in @events { event.at.moment <= at.moment and covers(found, event) }
}

pub spec fn covers(found: Standing, event: Event) -> Bool {
  found.project == event.project and found.buyers.has(event.buyer)
}

pub spec fn are_apart(all: [Standing]) -> Bool {
  every j, second in all {
    every i in 0..j { not overlap(all[i], second) }
  }
}

pub spec fn overlap(first: Standing, second: Standing) -> Bool {
  first.project == second.project and first.buyers.any(buyer => second.buyers.has(buyer))
}

fn Ledger.standings_of(self, person: [Name], at: Time) -> List<Standing> {
  proved require person.all_distinct(buyer => buyer)
  proved require every record in person {
    people.are_records_of(person, record, @people.merges, at)
  }

  claim every found in result { found.buyers == person and @is_listed_rightly(found, at) }
  claim result.all_distinct(found => found.project)
  claim every event in @events {
    if rules.concerns(event, person, at) {
      any found in result { found.project == event.project }
    }
  }

  var own = List<Standing>()
  by_project = @history_of(person, at).group_by(event => event.project)
  for project, history in by_project {
    invariant every found in own { found.buyers == person and @is_listed_rightly(found, at) }
    invariant every found in own { not _rest.has(found.project) }
    invariant own.all_distinct(found => found.project)
    invariant every event in @events {
      if rules.concerns(event, person, at) {
        _rest.has(event.project) or any found in own { found.project == event.project }
      }
    }

    own.push(standing.replay(person, project, history, @policy, at))
  }

  own
}

fn Ledger.history_of(self, person: [Name], at: Time) -> List<Event> {
  proved require person.all_distinct(buyer => buyer)
  claim every event in result { @events.has(event) and rules.concerns(event, person, at) }
  claim every event in @events {
    if rules.concerns(event, person, at) { result.has(event) }
  }

  claim every project: Name {
    rules.steps_of(result.filter(event => event.project == project))
      == rules.history_in(@events, person, project, at)
  }

  found = @positions_of(person, at)

  // Only one list has just these positions in this order.
  prove every project: Name {
    rules.steps_of(events_at(found, @events).filter(event => event.project == project))
      == rules.history_in(@events, person, project, at)
  } by {
    sorted_is_history(found, @events, person, project, at)
  }

  history = found.map(position => @events[position])
  prove identical(history, events_at(found, @events))
  history
}

// Where this person's events up to `at` are in `events`, in the order in which they count.
internal fn Ledger.positions_of(self, person: [Name], at: Time) -> List<Size> {
  proved require person.all_distinct(buyer => buyer)
  claim are_positions_of(result, @events, person, at) and are_in_order(result, @events)

  var found = List<Size>()
  for done, buyer in person {
    invariant found.all_distinct(position => position)
    invariant every position in found {
      position < @events.size and person[..done].has(@events[position].buyer)
    }

    invariant every position, event in @events {
      if person[..done].has(event.buyer) { found.has(position) }
    }

    if @positions.get(buyer) is some(positions) { found.extend(positions) }
  }

  found.retain(position => @events[position].at.moment <= at.moment)
  found.sort_by(position => {
    event = @events[position]
    (event.at.moment, event.action is not :registration(_), position)
  })

  found
}
