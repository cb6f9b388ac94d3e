// Ties a Contest to rules.stet, so that a replay can be proved one step at a time.
part of contest

// True if this is where `steps` leave the brokers today.
pub spec fn Contest.follows(self, steps: [Step], policy: Policy) -> Bool {
  spots_of(@line) == rules.line_on(@today, steps, policy) and every broker: Name {
    @registered.has(broker) == rules.has_registered(broker, steps)
  }
}

// True if time has passed as the rules say, and nothing else has happened.
pub spec fn Contest.is_after_silence(self, before: Contest) -> Bool {
  opaque
  @today >= before.today
    and spots_of(@line) == rules.still_running(@today, spots_of(before.line))
    and identical(@registered, before.registered)
}

// True if `action` has changed `before` just as the rules say.
pub spec fn Contest.is_after(self, before: Contest, action: Action, policy: Policy) -> Bool {
  opaque
  is_registered = rules.broker_in(action) is some(broker) and before.registered.has(broker)
  @today == before.today
    and spots_of(@line)
      == rules.line_after(action, @today, spots_of(before.line), is_registered, policy)
    and every broker: Name {
      @registered.has(broker) == (before.registered.has(broker) or rules.registers(broker, action))
    }
}

pub spec fn spots_of(line: [Place]) -> [Spot] {
  line.map(place => Spot {
    broker: place.broker,
    last_day: place.last_day,
    has_activity: place.has_activity,
  })
}

pub proof fn follows_silence(before: Contest, after: Contest, steps: [Step], policy: Policy) {
  require before.follows(steps, policy), after.is_after_silence(before)

  claim after.follows(steps, policy)

  rules.time_passes(before.today, after.today, rules.line_at_end(steps, policy))
}

pub proof fn follows_step(
  before: Contest,
  after: Contest,
  steps: [Step],
  step: Step,
  policy: Policy,
) {
  require before.follows(steps, policy),
    after.is_after(before, step.action, policy),
    step.at.day == before.today

  claim after.follows(steps + [step], policy)

  prove (steps + [step])[..steps.size] == steps
  prove rules.still_running(after.today, spots_of(after.line)) == spots_of(after.line) by {
    filter_all(spots_of(after.line), spot => spot.last_day >= after.today)
  }
}
