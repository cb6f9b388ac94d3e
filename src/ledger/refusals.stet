// Why the ledger may refuse an event, and the checks that `Ledger.record` makes.
part of ledger

pub type Refusal =
  | unknown_activity(Name)
  | unknown_broker(Name)
  | unknown_project(Name)
  | spelled_two_ways(earlier: Name, now: Name)
  | past_the_calendar
  | no_price

pub Refusal is Shown {
  fn text(self) -> Text {
    match self {
      :unknown_activity(kind) => "the policy doesn't list the activity \"{kind}\""
      :unknown_broker(name) => "the policy doesn't list the broker \"{name}\""
      :unknown_project(name) => "the policy doesn't list the project \"{name}\""
      :spelled_two_ways(earlier, now) => "\"{now}\" was spelled \"{earlier}\" earlier"
      :past_the_calendar => "the policy's periods could run past the year 9999"
      :no_price => "a reservation needs a price, since the policy has a commission_percent"
    }
  }
}

fn check_terms(event: Event, policy: Policy) fails Refusal {
  if event.action is :activity(_, kind) and not policy.lists(kind) { fail :unknown_activity(kind) }
  if Day.of(event.at.day + policy.longest_reach()) is none { fail :past_the_calendar }
  if event.action is :reservation(_, none) and policy.needs_prices() { fail :no_price }
}

// The names that no earlier event has. It refuses a second spelling, and a name that isn't listed.
fn Ledger.new_names_in(self, event: Event) -> List<Mention> fails Refusal {
  claim fails
    == (not rules.has_listed_names(event, @policy)
      or any earlier in @events { spellings_clash(earlier, event) })
  claim if succeeds { @spellings.lack_just(result, event) }

  proof spellings.clashes_are_recorded(@spellings, @events, event)
  var new_names = List<Mention>()

  // This order decides the refusal if two names are wrong.
  @note_name(:projects, event.project, edit new_names)
  if event.action.broker() is some(name) { @note_name(:brokers, name, edit new_names) }
  if event.action.unit() is some(name) { @note_name(:units(event.project), name, edit new_names) }
  new_names
}

// Adds `name` to `new_names`, unless it's recorded already.
fn Ledger.note_name(self, scope: Scope, name: Name, edit new_names: List<Mention>) fails Refusal {
  if @spellings.recorded(scope, name) is some(earlier) {
    if earlier != name { fail :spelled_two_ways(earlier, name) }

    return
  }

  // The office's lists may be long, so they're searched only when a name is first used.
  match scope {
    :projects => if not @policy.allows_project(name) { fail :unknown_project(name) }
    :brokers => if not @policy.allows_broker(name) { fail :unknown_broker(name) }
    :units(_) => {}
  }

  new_names.push(Mention { scope, name })
}
