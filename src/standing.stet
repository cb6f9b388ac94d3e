// Replays one buyer's history in one project, to find where the brokers stand.
import time { Date, epoch_day }
import ./contest { Contest, Lapse, Outcome, Place }
import ./dubai { Time }
import ./events { Event, Name, Payout }
import ./money { Price }
import ./policy { Policy }
import ./rules { Step }
import ./shares { Credit, Percent, Share }

pub data Standing {
  buyers: List<Name>,  // the records that are this person, in order of name
  project: Name,
  protected: Period?,
  contesting: List<Period>,  // in the order in which they'd take over
  former: List<FormerBroker>,
  reservations: List<Reservation>,  // the sales, in order, without their repeats
  payouts: List<Payout>,
  history: List<Entry>,
}

// A period lasts through the end of the day on which it `expires`.
pub data Period { broker: Name, expires: Date }

// `percent` is what they'd get of a reservation that was made now. They have a share through
// `expires`, but its size changes as other former brokers come and go.
pub data FormerBroker { broker: Name, percent: Percent, expires: Date }

pub data Reservation {
  at: Time,
  unit: Name,
  price: Price?,
  credit: Credit,
  cancelled_at: Time? = none,
}

pub type Entry = event(Event, Outcome) | lapse(Lapse)

// True if this is the answer that the rules give for `steps`, on `day`.
internal spec fn Standing.follows(self, steps: [Step], day: Int, policy: Policy) -> Bool {
  line = rules.line_on(day, steps, policy)
  periods = if @protected is some(period) { [period] + @contesting } else { @contesting }
  (@protected is none) == line.is_empty()
    and periods.size == line.size
    and (every i, period in periods {
      period.broker == line[i].broker and epoch_day(period.expires) == line[i].last_day
    })
    and are_former(@former, steps, day, policy)
    and are_credited(@reservations, steps, policy)
    and @payouts == rules.payouts_in(steps)
}

// Each has the share that a reservation on `day` would give them, and the last day that they're
// owed one.
pub spec fn are_former(former: [FormerBroker], steps: [Step], day: Int, policy: Policy) -> Bool {
  rules.are_shares_on(day, shares_of(former), steps, policy) and every each in former {
    rules.has_share(each.broker, epoch_day(each.expires), day, steps, policy)
      and not rules.has_share(each.broker, epoch_day(each.expires) + 1, day, steps, policy)
  }
}

pub spec fn shares_of(former: [FormerBroker]) -> [Share] {
  former.map(each => Share { broker: each.broker, percent: each.percent })
}

// Each sale in `steps` is listed once, in order, and is credited to whoever was protected then. A
// cancellation marks the sale that it ends, which is its unit's latest, and nothing else marks one.
pub spec fn are_credited(reservations: [Reservation], steps: [Step], policy: Policy) -> Bool {
  last = steps.last() else return reservations.is_empty()
  earlier = steps[..steps.size - 1]
  (if rules.is_sale(last, earlier) {
    reservations.last() is some(reservation)
      and reservation.at == last.at
      and last.action == :reservation(reservation.unit, reservation.price)
      and reservation.credit.broker == rules.holder_on(last.at.day, earlier, policy)
      and rules.are_shares_on(last.at.day, reservation.credit.former, earlier, policy)
      and reservation.cancelled_at is none
  })
    and (if last.action is :cancellation(unit) and rules.holds(unit, earlier) {
      latest_sale(unit, reservations) is some(i) and reservations[i].cancelled_at == last.at
    })
    and are_credited(sales_before(last, earlier, reservations), earlier, policy)
}

// What `sales` were before the `last` step.
pub spec fn sales_before(last: Step, earlier: [Step], sales: [Reservation]) -> [Reservation] {
  if rules.is_sale(last, earlier) and not sales.is_empty() { return sales[..sales.size - 1] }
  if last.action is :cancellation(unit)
      and rules.holds(unit, earlier)
      and latest_sale(unit, sales) is some(i) {
    return sales.with_item_at(i, Reservation { ..sales[i], cancelled_at: none })
  }

  sales
}

pub spec fn latest_sale(unit: Name, sales: [Reservation]) -> Int? {
  sales.find_last_where(sale => sale.unit == unit)
}

// A person holds a unit just when its latest sale is uncancelled, and no other sale is.
pub proof fn held_units(sales: [Reservation], steps: [Step], policy: Policy) {
  require are_credited(sales, steps, policy)

  claim every unit: Name {
    if rules.holds(unit, steps) { latest_sale(unit, sales) is not none }
  }

  claim every i, sale in sales {
    (sale.cancelled_at is none)
      == (rules.holds(sale.unit, steps) and latest_sale(sale.unit, sales) == i)
  }

  decreases steps.size

  last = steps.last() else return
  earlier = steps[..steps.size - 1]
  held_units(sales_before(last, earlier, sales), earlier, policy)
}

// The events have to be in order of time, and none may be after `at`.
internal fn replay(
  take buyers: List<Name>,
  project: Name,
  events: [Event],
  policy: Policy,
  at: Time,
) -> Standing {
  claim result.buyers == old buyers and result.project == project
  claim result.follows(rules.steps_of(events), at.day, policy)

  spec steps = rules.steps_of(events)
  var state = Contest.new(events.first()?.at.day else at.day)
  var history = List<Entry>(), reservations = List<Reservation>(), payouts = List<Payout>()

  // For each unit, where its latest sale is in `reservations`. The Contest decides whether a unit
  // is held, and this only finds the sale that a cancellation ends, with no search.
  var latest = Map<Name, Size>()

  // This is only for speed. Most histories have no cancellation, and needn't fill in `latest`.
  has_cancellations = events.any(event => event.action is :cancellation(_))
  for done, event in events {
    // The state, the reservations and the payouts are what the rules give for the events so far.
    invariant state.follows(steps[..done], policy)
    invariant are_credited(reservations, steps[..done], policy)
    invariant if has_cancellations {
      every unit: Name { latest.get(unit) == latest_sale(unit, reservations) }
    }

    invariant payouts == rules.payouts_in(steps[..done])

    spec before_silence = state
    for lapse in state.advance_to(event.at.day, policy) { history.push(:lapse(lapse)) }
    proof contest.follows_silence(before_silence, state, steps[..done], policy)

    proof held_units(reservations, steps[..done], policy)
    spec before_event = state
    outcome = state.apply(event.action, policy)
    proof contest.follows_step(before_event, state, steps[..done], steps[done], policy)
    if event.action is :reservation(unit, price) and outcome is :credited(credit, _) {
      if has_cancellations { latest[unit] = reservations.size }
      reservations.push(Reservation { at: event.at, unit, price, credit })
    }

    if event.action is :cancellation(unit) and outcome is :cancelled {
      reservations[latest[unit]].cancelled_at = event.at
    }

    if event.action is :payout(payout) { payouts.push(payout) }
    history.push(:event(event, outcome))
  }

  for lapse in state.advance_to(at.day, policy) { history.push(:lapse(lapse)) }
  proof contest.follows_credit(state, steps, policy)

  Standing {
    buyers,
    project,
    protected: state.holder().map(period_of),
    contesting: if state.line.is_empty() { [] } else { state.line[1..].map(period_of) },
    former: former_brokers(state, policy),
    reservations,
    payouts,
    history,
  }
}

fn period_of(place: Place) -> Period {
  Period { broker: place.broker, expires: dubai.date(place.last_day) }
}

fn former_brokers(state: Contest, policy: Policy) -> List<FormerBroker> {
  claim shares_of(result) == state.credit(policy).former
  claim every each in result { state.share_days.get(each.broker) == epoch_day(each.expires) }

  state.credit(policy).former.map(share => FormerBroker {
    broker: share.broker,
    percent: share.percent,
    expires: dubai.date(state.share_days[share.broker]),
  })
}
