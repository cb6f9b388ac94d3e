// The rules in NOTES.md that compare two answers, or say what must never happen. Each is about any
// standing that `Ledger.standing` or `Ledger.standings` returns, since both claim `is_answer`.
//
// A slip in both rules.stet and the code would leave their claims true, but not these.
part of ledger

// Records that are the same person give the answer that one record would have given. `single` has
// the events of `merged`, with just this person's under `record`, and no merges.
pub proof fn merged_records_act_as_one(
  merged: Ledger,
  found: Standing,
  buyer: Name,
  single: Ledger,
  alone: Standing,
  record: Name,
  at: Time,
) {
  require merged.is_answer(found, buyer, at), single.is_answer(alone, record, at)
  require found.project == alone.project, identical(merged.policy, single.policy)
  require single.people.merges.is_empty(), single.events.size == merged.events.size
  require every i, event in merged.events {
    single.events[i] == Event { ..event, buyer: single.events[i].buyer }
      and (single.events[i].buyer == record) == found.buyers.has(event.buyer)
  }

  claim give_same_answer(found, alone)

  prove every each: Name { alone.buyers.has(each) == (each == record) }

  same_history(merged.events, found.buyers, single.events, alone.buyers, found.project, at)
  one_answer(found, alone, merged.history_for(found, at), at.day, merged.policy)
}

// It makes no difference which of a person's records is asked about, or whether the standing comes
// from the list.
pub proof fn one_standing_for_each_person(
  ledger: Ledger,
  first: Standing,
  buyer: Name,
  second: Standing,
  other: Name,
  at: Time,
) {
  require ledger.is_answer(first, buyer, at), ledger.is_answer(second, other, at)
  require first.project == second.project, first.buyers.has(other)

  claim first.buyers == second.buyers and give_same_answer(first, second)

  prove every each: Name { first.buyers.has(each) == second.buyers.has(each) }

  same_members_sorted(first.buyers, second.buyers, (one, another) => one < another)
  one_answer(first, second, ledger.history_for(first, at), at.day, ledger.policy)
}

// All that decides who is protected and who is paid.
pub spec fn give_same_answer(first: Standing, second: Standing) -> Bool {
  first.protected == second.protected
    and first.contesting == second.contesting
    and first.former == second.former
    and first.reservations == second.reservations
}
