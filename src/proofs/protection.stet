// Shows that protection is earned, and that what was earned is kept as a history grows.
part of ledger

spec fn step_earns(steps: [Step], i: Int, spot: Spot, policy: Policy) -> Bool {
  0 <= i < steps.size
    and earner_of(steps[i], steps[..i], policy) == spot.broker
    and match steps[i].action {
      :activity(_, kind) =>
        policy.activity_days.get(kind) is some(days) and spot.last_day == steps[i].at.day + days
      :switch(_) => spot.last_day == steps[i].at.day + policy.registration_days
      :registration(_) => spot.last_day == steps[i].at.day + policy.registration_days
        and every j in 0..i { steps[j].action != steps[i].action }
      :reservation(unit, _) => policy.sale_days is some(days)
        and spot.last_day == steps[i].at.day + days
        and not rules.has_reserved(unit, steps[..i])
      :cancellation(_) | :payout(_) => false
    }
}

spec fn earner_of(step: Step, earlier: [Step], policy: Policy) -> Name? {
  if step.action is :reservation(_, _) {
    rules.holder_on(step.at.day, earlier, policy)
  } else {
    broker_in(step.action)
  }
}

proof fn spots_are_earned(steps: [Step], policy: Policy) {
  claim every spot in rules.line_at_end(steps, policy) {
    any i in 0..steps.size { step_earns(steps, i, spot, policy) }
  }

  if steps.is_empty() { return }
  earlier = steps[..steps.size - 1]
  spots_are_earned(earlier, policy)
  prove every spot in rules.line_at_end(steps, policy) {
    step_earns(steps, earlier.size, spot, policy) or any was in rules.line_at_end(earlier, policy) {
      was.broker == spot.broker and was.last_day == spot.last_day
    }
  }
}

proof fn earning_step_is_recorded(
  ledger: Ledger,
  found: Standing,
  at: Time,
  period: Period,
  i: Int,
) {
  spec steps = ledger.steps_behind(found, at)
  spec spot = Spot {
    broker: period.broker,
    last_day: epoch_day(period.expires),
    has_activity: false,
  }

  require standing.are_credited(found.reservations, steps, ledger.policy)
  require step_earns(steps, i, spot, ledger.policy)

  claim any event in ledger.events {
    covers(found, event) and event.at.moment <= at.moment and ledger.earns(event, period, found)
  }

  has_only_events(ledger.events, found.buyers, found.project, at)
  prove every event in ledger.events {
    if rules.step_of(event) == steps[i] { ledger.earns(event, period, found) }
  } by {
    if steps[i].action is :reservation(_, _) {
      first_reservations_are_first_sales(found.reservations, steps, ledger.policy)
    } else {
      in_order(ledger.events, found.buyers, found.project, at)
      has_every_event(ledger.events, found.buyers, found.project, at)
    }
  }
}

proof fn reservation_moves_only_the_first(earlier: [Step], step: Step, unit: Name, policy: Policy) {
  require rules.reserves(unit, step.action)

  spec today = step.at.day
  spec before = rules.line_on(today, earlier, policy)

  claim rules.line_on(today, earlier + [step], policy)
    == if policy.sale_days is some(days) and not rules.has_reserved(unit, earlier) {
      rules.after_sale(today + days, before)
    } else {
      before
    }

  claim every broker: Name {
    every day: Int {
      rules.has_share(broker, day, today, earlier + [step], policy)
        == rules.has_share(broker, day, today, earlier, policy)
    }
  }
}

proof fn former_ignore_reservation(
  former: [FormerBroker],
  earlier: [Step],
  step: Step,
  unit: Name,
  policy: Policy,
) {
  require rules.reserves(unit, step.action)
  require standing.are_former(former, earlier + [step], step.at.day, policy)

  claim standing.are_former(former, earlier, step.at.day, policy)

  reservation_moves_only_the_first(earlier, step, unit, policy)
  prove every each in former { epoch_day(each.expires) == each.expires.day_number() }
}

spec fn leads(line: [Spot], broker: Name, last_day: Int) -> Bool {
  line.first() is some(spot) and spot.broker == broker and spot.last_day >= last_day
}

// The broker who leads after the first `count` steps still does after the rest.
proof fn holder_stays(
  steps: [Step],
  count: Int,
  then: Int,
  today: Int,
  broker: Name,
  last_day: Int,
  policy: Policy,
) {
  require 0 <= count <= steps.size, then <= today <= last_day
  require leads(rules.line_on(then, steps[..count], policy), broker, last_day)
  require every i in count..steps.size {
    then <= steps[i].at.day <= last_day and if steps[i].action is :switch(to) { to == broker }
  }

  claim leads(rules.line_on(today, steps, policy), broker, last_day)
  decreases steps.size

  if count == steps.size {
    rules.time_passes(then, today, rules.line_at_end(steps, policy))
    still_leads(rules.line_on(then, steps, policy), today, broker, last_day)
    return
  }

  (earlier, last) = (steps[..steps.size - 1], steps[steps.size - 1])
  holder_stays(earlier, count, then, last.at.day, broker, last_day, policy)
}

proof fn chosen_broker_leads(steps: [Step], broker: Name, policy: Policy) {
  require steps.last() is some(last) and last.action == :switch(broker)

  spec day = steps[steps.size - 1].at.day

  claim leads(rules.line_on(day, steps, policy), broker, day + policy.registration_days)
}

proof fn still_leads(line: [Spot], day: Int, broker: Name, last_day: Int) {
  require leads(line, broker, last_day), day <= last_day

  claim leads(rules.still_running(day, line), broker, last_day)
}

proof fn reservations_grow(
  before: [Reservation],
  early: [Step],
  after: [Reservation],
  steps: [Step],
  policy: Policy,
) {
  require early.is_prefix_of(steps)
  require standing.are_credited(before, early, policy), standing.are_credited(after, steps, policy)

  claim are_kept(before, after)
  decreases steps.size

  if early.size == steps.size {
    one_list_of_reservations(before, after, steps, policy)
    return
  }

  fewer = standing.sales_before(steps[steps.size - 1], steps[..steps.size - 1], after)
  reservations_grow(before, early, fewer, steps[..steps.size - 1], policy)
}

proof fn credits_pay_once(reservations: [Reservation], steps: [Step], policy: Policy) {
  require standing.are_credited(reservations, steps, policy)

  claim every reservation in reservations { pays_each_once(reservation.credit) }
  decreases steps.size

  last = steps.last() else return
  fewer = standing.sales_before(last, steps[..steps.size - 1], reservations)
  credits_pay_once(fewer, steps[..steps.size - 1], policy)
}
