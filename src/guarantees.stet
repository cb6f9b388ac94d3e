// The rules in NOTES.md that compare two answers, or say what must never happen. Each is about any
// standing that `Ledger.standing` or `Ledger.standings` returns, since both claim `is_answer`.
//
// A slip in both rules.stet and the code would leave their claims true, but not these.
part of ledger

// Records that are the same person give the answer that one record would have given. `single` has
// the events of `merged`, with just this person's under `record`, and no merges.
pub proof fn merged_records_act_as_one(
  merged: Ledger,
  found: Standing,
  buyer: Name,
  single: Ledger,
  alone: Standing,
  record: Name,
  at: Time,
) {
  require merged.is_answer(found, buyer, at), single.is_answer(alone, record, at)
  require found.project == alone.project, identical(merged.policy, single.policy)
  require single.people.merges.is_empty(), single.events.size == merged.events.size
  require every i, event in merged.events {
    single.events[i] == Event { ..event, buyer: single.events[i].buyer }
      and (single.events[i].buyer == record) == found.buyers.has(event.buyer)
  }

  claim give_same_answer(found, alone)

  prove every each: Name { alone.buyers.has(each) == (each == record) }

  same_history(merged.events, found.buyers, single.events, alone.buyers, found.project, at)
  one_answer(found, alone, merged.history_for(found, at), at.day, merged.policy)
}

// It makes no difference which of a person's records is asked about, or whether the standing comes
// from the list.
pub proof fn one_standing_for_each_person(
  ledger: Ledger,
  first: Standing,
  buyer: Name,
  second: Standing,
  other: Name,
  at: Time,
) {
  require ledger.is_answer(first, buyer, at), ledger.is_answer(second, other, at)
  require first.project == second.project, first.buyers.has(other)

  claim first.buyers == second.buyers and give_same_answer(first, second)

  prove every each: Name { first.buyers.has(each) == second.buyers.has(each) }

  same_members_sorted(first.buyers, second.buyers, (one, another) => one < another)
  one_answer(first, second, ledger.history_for(first, at), at.day, ledger.policy)
}

// Registering again changes no answer, at any moment. The event at `again` is a registration by a
// broker who had already registered this person, under any record, by the event at `first`.
pub proof fn registering_again_changes_nothing(
  ledger: Ledger,
  found: Standing,
  without_it: Ledger,
  plain: Standing,
  buyer: Name,
  at: Time,
  first: Size,
  again: Size,
) {
  require ledger.is_answer(found, buyer, at), without_it.is_answer(plain, buyer, at)
  require found.project == plain.project, identical(ledger.policy, without_it.policy)
  require ledger.people.merges == without_it.people.merges
  require is_repeat(ledger.events, first, again, found),
    without_it.events == ledger.events.without(again)

  claim give_same_answer(found, plain)

  same_records(found.buyers, plain.buyers, buyer, ledger.people.merges, at)
  (steps, fewer) = (ledger.history_for(found, at), without_it.history_for(found, at))
  in_order(ledger.events, found.buyers, found.project, at)
  history_without(ledger.events, again, found.buyers, found.project, at)
  position = place_in_history(ledger.events, again, found.buyers, found.project, at)
  if ledger.events[again].at.moment <= at.moment {
    prove steps[..position].has(rules.step_of(ledger.events[first]))
    standing_ignores_repeat(found, steps, position, at.day, ledger.policy)
  }

  one_answer(found, plain, fewer, at.day, ledger.policy)
}

pub spec fn is_repeat(events: [Event], first: Size, again: Size, found: Standing) -> Bool {
  first < events.size
    and again < events.size
    and covers(found, events[first])
    and covers(found, events[again])
    and (events[first].at.moment, first) < (events[again].at.moment, again)
    and events[again].action is :registration(broker)
    and rules.registers(broker, events[first].action)
}

// All that decides who is protected and who is paid.
pub spec fn give_same_answer(first: Standing, second: Standing) -> Bool {
  first.protected == second.protected
    and first.contesting == second.contesting
    and first.former == second.former
    and first.reservations == second.reservations
}
