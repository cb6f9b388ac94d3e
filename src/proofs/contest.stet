// Ties a Contest to rules.stet, so that a replay can be proved one step at a time.
part of contest

// True if this is where `steps` leave the brokers today.
pub spec fn Contest.follows(self, steps: [Step], policy: Policy) -> Bool {
  opaque
  spots_of(@line) == rules.line_on(@today, steps, policy)
    and (every broker: Name {
      @registered.has(broker) == rules.has_registered(broker, steps)
    })
    and (every unit: Name { @reserved.has(unit) == rules.holds(unit, steps) })
    and (every unit: Name { @has_reserved(unit) == rules.has_reserved(unit, steps) })
    and every broker: Name {
      every day: Int {
        owes(@share_days, broker, day) == rules.has_share(broker, day, @today, steps, policy)
      }
    }
}

// True if the broker's share lasts through `day`.
pub spec fn owes(share_days: Map<Name, Day>, broker: Name, day: Int) -> Bool {
  share_days.get(broker) is some(last_day) and day <= last_day
}

// True if time has passed as the rules say, and nothing else has happened.
pub spec fn Contest.is_after_silence(self, before: Contest, policy: Policy) -> Bool {
  opaque
  @today >= before.today
    and spots_of(@line) == rules.still_running(@today, spots_of(before.line))
    and identical(@registered, before.registered)
    and identical(@reserved, before.reserved)
    and identical(@cancelled, before.cancelled)
    and every broker: Name {
      every day: Int {
        owes(@share_days, broker, day)
          == (owes(before.share_days, broker, day)
            or rules.lapsed_with_share(broker, day, @today, spots_of(before.line), policy))
      }
    }
}

// True if `action` has changed `before` just as the rules say.
pub spec fn Contest.is_after(self, before: Contest, action: Action, policy: Policy) -> Bool {
  opaque
  is_registered = rules.broker_in(action) is some(broker) and before.registered.has(broker)
  was_reserved = action is :reservation(unit, _) and before.has_reserved(unit)
  @today == before.today
    and spots_of(@line) == rules.line_after(
      action,
      @today,
      spots_of(before.line),
      is_registered,
      was_reserved,
      policy,
    )
    and (every broker: Name {
      every day: Int {
        owes(@share_days, broker, day)
          == (owes(before.share_days, broker, day)
            or rules.left_with_share(broker, day, action, @today, spots_of(before.line), policy))
      }
    })
    and (every unit: Name {
      @reserved.has(unit) == rules.holds_after(unit, action, before.reserved.has(unit))
        and @has_reserved(unit) == (before.has_reserved(unit) or rules.reserves(unit, action))
    })
    and every broker: Name {
      @registered.has(broker) == (before.registered.has(broker) or rules.registers(broker, action))
    }
}

pub spec fn spots_of(line: [Place]) -> [Spot] {
  line.map(place => Spot {
    broker: place.broker,
    last_day: place.last_day,
    has_activity: place.has_activity,
  })
}

pub proof fn follows_silence(before: Contest, after: Contest, steps: [Step], policy: Policy) {
  require before.follows(steps, policy), after.is_after_silence(before, policy)

  claim after.follows(steps, policy)

  rules.time_passes(before.today, after.today, rules.line_at_end(steps, policy))
  prove every broker: Name {
    every day: Int {
      owes(after.share_days, broker, day)
        == rules.has_share(broker, day, after.today, steps, policy)
    }
  } by {
    rules.shares_as_time_passes(
      broker,
      day,
      before.today,
      after.today,
      rules.line_at_end(steps, policy),
      policy,
    )
  }
}

pub proof fn follows_step(
  before: Contest,
  after: Contest,
  steps: [Step],
  step: Step,
  policy: Policy,
) {
  require before.follows(steps, policy),
    after.is_after(before, step.action, policy),
    step.at.day == before.today

  claim after.follows(steps + [step], policy)

  prove rules.still_running(after.today, spots_of(after.line)) == spots_of(after.line)
}

pub proof fn follows_credit(state: Contest, steps: [Step], policy: Policy) {
  require state.follows(steps, policy)

  claim if state.credit(policy) returns credit {
    credit.broker == rules.holder_on(state.today, steps, policy)
      and rules.are_shares_on(state.today, credit.former, steps, policy)
  }

  rules.shares_need_terms(state.today, steps, policy)
}

// True if this broker is first in line on their own last day, once those ahead have lapsed.
spec fn ends_protected(place: Place, line: [Place]) -> Bool {
  line.first_where(each => each.last_day >= place.last_day) == place
}

proof fn ends_protected_is(i: Int, line: [Place]) {
  require 0 <= i < line.size

  claim ends_protected(line[i], line)
    == (rules.protected_on(line[i].last_day, spots_of(line)) == spots_of(line)[i])

  first_running(line[i].last_day, spots_of(line))
}

proof fn first_running(day: Int, line: [Spot]) {
  claim rules.protected_on(day, line) == line.first_where(spot => spot.last_day >= day)
}

proof fn only_first_is_dropped(line: [Spot]) {
  require not line.is_empty(), every spot in line[1..] { spot.broker != line[0].broker }

  claim line.filter(spot => spot.broker != line[0].broker) == line[1..]
}
