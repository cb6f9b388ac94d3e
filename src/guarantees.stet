// The guarantees that compare two answers, or say what must never happen. README.md gives them in
// words, under "What's proved". Each is about any standing that `Ledger.standing` or
// `Ledger.standings` returns, since both claim `is_answer`. They're stated on the recorded events,
// so they test the rules in rules.stet as well as the code.
part of ledger

// Records that are the same person give the answer that one record would have given. `single` has
// the events of `merged`, with just this person's under `record`, and no merges.
pub proof fn merged_records_act_as_one(
  merged: Ledger,
  found: Standing,
  buyer: Name,
  single: Ledger,
  alone: Standing,
  record: Name,
  at: Time,
) {
  require merged.is_answer(found, buyer, at), single.is_answer(alone, record, at)
  require found.project == alone.project, identical(merged.policy, single.policy)
  require single.people.merges.is_empty(), single.events.size == merged.events.size
  require every i, event in merged.events {
    single.events[i] == Event { ..event, buyer: single.events[i].buyer }
      and (single.events[i].buyer == record) == found.buyers.has(event.buyer)
  }

  claim give_same_answer(found, alone)
  claim if merged.policy.commission_percent is some(rate) { give_same_figures(found, alone, rate) }

  prove every each: Name { alone.buyers.has(each) == (each == record) }

  same_history(merged.events, found.buyers, single.events, alone.buyers, found.project, at)
  one_answer(found, alone, merged.steps_behind(found, at), at.day, merged.policy)
}

// It makes no difference which of a person's records is asked about, or whether the standing comes
// from the list.
pub proof fn one_standing_for_each_person(
  ledger: Ledger,
  first: Standing,
  buyer: Name,
  second: Standing,
  other: Name,
  at: Time,
) {
  require ledger.is_answer(first, buyer, at), ledger.is_answer(second, other, at)
  require first.project == second.project, first.buyers.has(other)

  claim first.buyers == second.buyers and give_same_answer(first, second)

  prove every each: Name { first.buyers.has(each) == second.buyers.has(each) }

  same_members_sorted(first.buyers, second.buyers, (one, another) => one < another)
  one_answer(first, second, ledger.steps_behind(first, at), at.day, ledger.policy)
}

// Registering again changes no answer, at any moment. The event at `again` is a registration by a
// broker who had already registered this person, under any record, by the event at `first`.
pub proof fn registering_again_changes_nothing(
  ledger: Ledger,
  found: Standing,
  without_it: Ledger,
  plain: Standing,
  buyer: Name,
  at: Time,
  first: Size,
  again: Size,
) {
  require ledger.is_answer(found, buyer, at), without_it.is_answer(plain, buyer, at)
  require found.project == plain.project, identical(ledger.policy, without_it.policy)
  require ledger.people.merges == without_it.people.merges
  require registers_again(ledger.events, first, again, found),
    without_it.events == ledger.events.without(again)

  claim give_same_answer(found, plain)

  same_records(found.buyers, plain.buyers, buyer, ledger.people.merges, at)
  (steps, fewer) = (ledger.steps_behind(found, at), without_it.steps_behind(found, at))
  in_order(ledger.events, found.buyers, found.project, at)
  history_without(ledger.events, again, found.buyers, found.project, at)
  position = place_in_history(ledger.events, again, found.buyers, found.project, at)
  if ledger.events[again].at.moment <= at.moment {
    standing_ignores_reregistration(found, steps, position, at.day, ledger.policy)
  }

  one_answer(found, plain, fewer, at.day, ledger.policy)
}

pub spec fn registers_again(events: [Event], first: Size, again: Size, found: Standing) -> Bool {
  first < events.size
    and again < events.size
    and covers(found, events[first])
    and covers(found, events[again])
    and rules.counts_before(first, again, events)
    and events[again].action is :registration(broker)
    and rules.registers(broker, events[first].action)
}

// No cancellation or payout changes who is protected, in line or owed a share, or until when.
// Without `sale_days`, nor does a reservation.
pub proof fn idle_event_moves_no_broker(
  ledger: Ledger,
  found: Standing,
  without_it: Ledger,
  plain: Standing,
  buyer: Name,
  at: Time,
  index: Size,
) {
  require ledger.is_answer(found, buyer, at), without_it.is_answer(plain, buyer, at)
  require found.project == plain.project, identical(ledger.policy, without_it.policy)
  require ledger.people.merges == without_it.people.merges
  require index < ledger.events.size, is_idle(ledger.events[index].action, ledger.policy)
  require without_it.events == ledger.events.without(index)

  claim found.protected == plain.protected and found.contesting == plain.contesting
  claim found.former == plain.former

  same_records(found.buyers, plain.buyers, buyer, ledger.people.merges, at)
  (steps, fewer) = (ledger.steps_behind(found, at), without_it.steps_behind(found, at))
  in_order(ledger.events, found.buyers, found.project, at)
  history_without(ledger.events, index, found.buyers, found.project, at)
  if covers(found, ledger.events[index]) and ledger.events[index].at.moment <= at.moment {
    position = place_in_history(ledger.events, index, found.buyers, found.project, at)
    rules_ignore_idle_step(steps, position, at.day, ledger.policy)
    former_ignore_idle_step(found.former, steps, position, at.day, ledger.policy)
  }

  one_list_of_former(found.former, plain.former, fewer, at.day, ledger.policy)
}

pub spec fn is_idle(action: Action, policy: Policy) -> Bool {
  action is :cancellation(_) | :payout(_)
    or action is :reservation(_, _) and policy.sale_days is none
}

// A sale gives days only to the broker who is credited with it, and shortens nobody's period.
// `before` and `after` are the answers at a reservation's moment, without it and with it.
pub proof fn sale_moves_only_its_broker(
  ledger: Ledger,
  before: Standing,
  with_it: Ledger,
  after: Standing,
  buyer: Name,
  event: Event,
  unit: Name,
) {
  require ledger.is_answer(before, buyer, event.at), with_it.is_answer(after, buyer, event.at)
  require before.project == after.project, identical(ledger.policy, with_it.policy)
  require ledger.people.merges == with_it.people.merges, with_it.events == ledger.events + [event]
  require covers(before, event), rules.reserves(unit, event.action)

  claim after.contesting == before.contesting and after.former == before.former
  claim after.protected?.broker == before.protected?.broker

  // Only a unit's first sale earns days, and they're counted from its own day.
  claim if before.protected is some(was) and after.protected is some(now) {
    if ledger.policy.sale_days is some(days)
        and before.reservations.all(sale => sale.unit != unit) {
      epoch_day(now.expires) == max(epoch_day(was.expires), event.at.day + days)
        and after.reservations.last()?.credit.broker == now.broker
    } else {
      now == was
    }
  }

  same_records(before.buyers, after.buyers, buyer, ledger.people.merges, event.at)
  (earlier, step) = (ledger.steps_behind(before, event.at), rules.step_of(event))
  in_order(ledger.events, before.buyers, before.project, event.at)
  prove with_it.steps_behind(after, event.at) == earlier + [step]
  reservation_moves_only_the_first(earlier, step, unit, ledger.policy)
  reserved_units_were_sold(before.reservations, earlier, ledger.policy)
  standing.held_units(before.reservations, earlier, ledger.policy)
  former_ignore_reservation(after.former, earlier, step, unit, ledger.policy)
  prove if before.protected is some(was) and not rules.holds(unit, earlier) {
    after.reservations.last()?.credit.broker == was.broker
  }

  one_list_of_former(after.former, before.former, earlier, event.at.day, ledger.policy)
}

// Nobody is protected on an expired period, or on one that they didn't earn for this person in this
// project.
pub proof fn protection_is_earned(
  ledger: Ledger,
  found: Standing,
  buyer: Name,
  at: Time,
  period: Period,
) {
  require ledger.is_answer(found, buyer, at),
    found.protected == period or found.contesting.has(period)

  claim epoch_day(period.expires) >= at.day
  claim any event in ledger.events {
    covers(found, event) and event.at.moment <= at.moment and ledger.earns(event, period, found)
  }

  steps = ledger.steps_behind(found, at)
  line = rules.line_on(at.day, steps, ledger.policy)
  prove any spot in line {
    spot.broker == period.broker and spot.last_day == epoch_day(period.expires)
  }

  prove any spot in rules.line_at_end(steps, ledger.policy) {
    spot.broker == period.broker and spot.last_day == epoch_day(period.expires)
  }

  spots_are_earned(steps, ledger.policy)
  earned = Spot { broker: period.broker, last_day: epoch_day(period.expires), has_activity: false }
  prove every i in 0..steps.size {
    if step_earns(steps, i, earned, ledger.policy) {
      any event in ledger.events {
        covers(found, event) and event.at.moment <= at.moment and ledger.earns(event, period, found)
      }
    }
  } by {
    earning_step_is_recorded(ledger, found, at, period, i)
  }
}

// A period ends a fixed time after a qualifying activity, a switch, the broker's first registration
// or a unit's first sale that's credited to them.
pub spec fn Ledger.earns(self, event: Event, period: Period, found: Standing) -> Bool {
  days = epoch_day(period.expires) - event.at.day
  match event.action {
    :activity(broker, kind) =>
      broker == period.broker and @policy.activity_days.get(kind) is some(earned) and days == earned
    :switch(broker) => broker == period.broker and days == @policy.registration_days
    :registration(broker) => broker == period.broker
      and days == @policy.registration_days
      and not any other in @events {
        covers(found, other) and other.action == event.action and other.at.moment < event.at.moment
      }
    :reservation(unit, _) => @policy.sale_days is some(earned)
      and days == earned
      and is_first_sold_by(period.broker, unit, event.at, found.reservations)
    :cancellation(_) | :payout(_) => false
  }
}

// True if the first sale of `unit` was made at `at`, and is credited to the broker.
pub spec fn is_first_sold_by(broker: Name, unit: Name, at: Time, sales: [Reservation]) -> Bool {
  sales.first_where(sale => sale.unit == unit) is some(first)
    and first.at == at
    and first.credit.broker == broker
}

// Unless the buyer asks for another broker, or a merge brings in another record, the protected
// broker is still protected on their expiration date, and it hasn't moved to an earlier one.
pub proof fn protection_is_kept(
  ledger: Ledger,
  before: Standing,
  then: Time,
  after: Standing,
  now: Time,
  buyer: Name,
  period: Period,
) {
  require ledger.is_later_answer(before, then, after, now, buyer)
  require before.protected == period, now.day <= epoch_day(period.expires)
  require every event in ledger.events {
    if covers(before, event)
        and then.moment < event.at.moment <= now.moment
        and event.action is :switch(to) {
      to == period.broker
    }
  }

  claim after.protected is some(kept)
    and kept.broker == period.broker
    and epoch_day(kept.expires) >= epoch_day(period.expires)

  (early, steps) = (ledger.steps_behind(before, then), ledger.steps_behind(after, now))
  history_grows(ledger.events, before.buyers, before.project, then, now)
  has_only_events(ledger.events, before.buyers, before.project, now)
  holder_stays(
    steps,
    early.size,
    then.day,
    now.day,
    period.broker,
    epoch_day(period.expires),
    ledger.policy,
  )
}

// The broker whom the buyer asked for is protected for a whole period, unless they ask for another.
// That holds whatever a merge brings in, so a broker whom they left can't take over meanwhile.
pub proof fn request_is_honored(
  ledger: Ledger,
  found: Standing,
  buyer: Name,
  at: Time,
  request: Event,
  broker: Name,
) {
  require ledger.is_answer(found, buyer, at)
  require ledger.events.has(request), covers(found, request), request.action == :switch(broker)
  require request.at.moment <= at.moment, at.day <= request.at.day + ledger.policy.registration_days
  require every event in ledger.events {
    if covers(found, event)
        and request.at.moment <= event.at.moment <= at.moment
        and event.action is :switch(to) {
      to == broker
    }
  }

  claim found.protected?.broker == broker

  steps = ledger.steps_behind(found, at)
  in_order(ledger.events, found.buyers, found.project, at)
  has_every_event(ledger.events, found.buyers, found.project, at)
  has_only_events(ledger.events, found.buyers, found.project, at)
  count = (steps.find_where(step => step == rules.step_of(request)) else 0) + 1
  last_day = request.at.day + ledger.policy.registration_days
  chosen_broker_leads(steps[..count], broker, ledger.policy)
  holder_stays(steps, count, request.at.day, at.day, broker, last_day, ledger.policy)
}

// Unless a merge brings in another record, nothing that happens later changes a sale's price or
// credit, or undoes its cancellation.
pub proof fn credit_is_kept(
  ledger: Ledger,
  before: Standing,
  then: Time,
  after: Standing,
  now: Time,
  buyer: Name,
) {
  require ledger.is_later_answer(before, then, after, now, buyer)

  claim are_kept(before.reservations, after.reservations)

  history_grows(ledger.events, before.buyers, before.project, then, now)
  reservations_grow(
    before.reservations,
    ledger.steps_behind(before, then),
    after.reservations,
    ledger.steps_behind(after, now),
    ledger.policy,
  )
}

// True if `after` begins with the sales in `before`, though more of them may have been cancelled.
pub spec fn are_kept(before: [Reservation], after: [Reservation]) -> Bool {
  before.size <= after.size and every i, sale in before {
    after[i] == sale or sale == Reservation { ..after[i], cancelled_at: none }
  }
}

pub spec fn Ledger.is_later_answer(
  self,
  before: Standing,
  then: Time,
  after: Standing,
  now: Time,
  buyer: Name,
) -> Bool {
  @is_answer(before, buyer, then)
    and @is_answer(after, buyer, now)
    and then.moment <= now.moment
    and before.buyers == after.buyers
    and before.project == after.project
}

// However often a person's reservation of a unit is entered, it's one sale until it's cancelled, at
// the time and the price of its earliest reservation. `are_credited` says who gets it.
pub proof fn each_unit_is_sold_once(ledger: Ledger, found: Standing, buyer: Name, at: Time) {
  require ledger.is_answer(found, buyer, at)

  claim take_turns(found.reservations)
  claim every event in ledger.events {
    if covers(found, event)
        and event.at.moment <= at.moment
        and event.action is :reservation(unit, _) {
      any sale in found.reservations { sale.unit == unit and stood_at(sale, event.at) }
    }
  }

  claim every sale in found.reservations {
    any event in ledger.events {
      covers(found, event)
        and event.at == sale.at
        and event.action == :reservation(sale.unit, sale.price)
    }
  }

  steps = ledger.steps_behind(found, at)
  in_order(ledger.events, found.buyers, found.project, at)
  has_every_event(ledger.events, found.buyers, found.project, at)
  has_only_events(ledger.events, found.buyers, found.project, at)
  reservations_have_sales(found.reservations, steps, ledger.policy)
  sales_are_recorded(found.reservations, steps, ledger.policy)
  sales_take_turns(found.reservations, steps, ledger.policy)
}

// No slip in a unit's spelling gives a person two sales of it that both earn a commission.
pub proof fn no_spelling_sells_a_unit_twice(
  ledger: Ledger,
  found: Standing,
  buyer: Name,
  at: Time,
) {
  require ledger.is_answer(found, buyer, at)

  claim every j, later in found.reservations {
    every i in 0..j {
      if spelling_key(found.reservations[i].unit) == spelling_key(later.unit) {
        found.reservations[i].cancelled_at is not none
      }
    }
  }

  each_unit_is_sold_once(ledger, found, buyer, at)
}

// A unit is sold again only once its earlier sale was cancelled, so at most one is uncancelled.
pub spec fn take_turns(sales: [Reservation]) -> Bool {
  every j, later in sales {
    every i in 0..j {
      if sales[i].unit == later.unit {
        sales[i].cancelled_at is some(ended) and ended.moment <= later.at.moment
      }
    }
  }
}

// True if the sale was made by `at`, and wasn't cancelled before it.
pub spec fn stood_at(sale: Reservation, at: Time) -> Bool {
  sale.at.moment <= at.moment and if sale.cancelled_at is some(ended) { at.moment <= ended.moment }
}

// No sale outlasts a cancellation of its unit, and nothing else ends one.
pub proof fn only_cancellations_end_sales(ledger: Ledger, found: Standing, buyer: Name, at: Time) {
  require ledger.is_answer(found, buyer, at)

  claim every event in ledger.events {
    every sale in found.reservations {
      if covers(found, event)
          and event.at.moment <= at.moment
          and event.action == :cancellation(sale.unit) {
        not outlasts(sale, event.at)
      }
    }
  }

  claim every sale in found.reservations {
    if sale.cancelled_at is some(ended) {
      sale.at.moment <= ended.moment <= at.moment and any event in ledger.events {
        covers(found, event) and event.at == ended and event.action == :cancellation(sale.unit)
      }
    }
  }

  steps = ledger.steps_behind(found, at)
  in_order(ledger.events, found.buyers, found.project, at)
  has_every_event(ledger.events, found.buyers, found.project, at)
  has_only_events(ledger.events, found.buyers, found.project, at)
  cancellations_end_sales(found.reservations, steps, ledger.policy)
  sales_are_recorded(found.reservations, steps, ledger.policy)
  sales_take_turns(found.reservations, steps, ledger.policy)
}

// True if the sale was made before `at`, and still stood after it.
pub spec fn outlasts(sale: Reservation, at: Time) -> Bool {
  sale.at.moment < at.moment and if sale.cancelled_at is some(ended) { at.moment < ended.moment }
}

// With a commission, no sale goes without one for want of a price.
pub proof fn sales_have_prices(ledger: Ledger, found: Standing, buyer: Name, at: Time) {
  require ledger.is_answer(found, buyer, at), ledger.policy.commission_percent is not none

  claim every sale in found.reservations { sale.price is not none }

  each_unit_is_sold_once(ledger, found, buyer, at)
}

// No broker is in a reservation twice. That its shares add up to 100% is a claim on `Credit`.
pub proof fn nobody_is_paid_twice(ledger: Ledger, found: Standing, buyer: Name, at: Time) {
  require ledger.is_answer(found, buyer, at)

  claim every reservation in found.reservations { pays_each_once(reservation.credit) }

  credits_pay_once(found.reservations, ledger.steps_behind(found, at), ledger.policy)
}

pub spec fn pays_each_once(credit: Credit) -> Bool {
  credit.former.all_distinct(share => share.broker)
    and credit.former.all(share => share.broker != credit.broker)
}

// With the office's lists, nobody outside them is protected, in line or paid, and nobody at all is
// in a project that they leave out.
pub proof fn outsiders_get_nothing(
  ledger: Ledger,
  found: Standing,
  buyer: Name,
  at: Time,
  broker: Name,
) {
  require ledger.is_answer(found, buyer, at)
  require ledger.policy.brokers is some(brokers) and not brokers.has(broker)
    or ledger.policy.projects is some(projects) and not projects.has(found.project)

  claim found.protected?.broker != broker and found.contesting.all(each => each.broker != broker)
  claim found.former.all(each => each.broker != broker)
  claim every sale in found.reservations { not pays(sale.credit, broker) }

  steps = ledger.steps_behind(found, at)
  has_only_events(ledger.events, found.buyers, found.project, at)
  stranger_has_nothing(broker, at.day, steps, ledger.policy)
  stranger_is_unpaid(broker, found.reservations, steps, ledger.policy)
}

pub spec fn pays(credit: Credit, broker: Name) -> Bool {
  credit.broker == broker or credit.former.any(share => share.broker == broker)
}

// All that decides who is protected and who is paid.
pub spec fn give_same_answer(first: Standing, second: Standing) -> Bool {
  first.protected == second.protected
    and first.contesting == second.contesting
    and first.former == second.former
    and first.reservations == second.reservations
    and first.payouts == second.payouts
}

// All that a statement takes from one person in one project.
pub spec fn give_same_figures(first: Standing, second: Standing, rate: Rate) -> Bool {
  money_rules.total_commission([first], rate) == money_rules.total_commission([second], rate)
    and money_rules.total_kept([first], rate) == money_rules.total_kept([second], rate)
    and every broker: Name {
      every unit: Name {
        money_rules.earned(broker, unit, first.reservations, rate)
            == money_rules.earned(broker, unit, second.reservations, rate)
          and money_rules.paid(broker, unit, first.payouts)
            == money_rules.paid(broker, unit, second.payouts)
      }
    }
}
