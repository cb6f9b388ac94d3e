// Replays one buyer's history in one project, to find where the brokers stand.
import time { Date }
import ./contest { Contest, Lapse, Outcome, Place }
import ./dubai { Time }
import ./events { Event, Name }
import ./policy { Policy }
import ./shares { Credit, Percent }

pub data Standing {
  buyers: List<Name>,  // the records that are this person, in order of name
  project: Name,
  protected: Period?,
  contesting: List<Period>,  // in the order in which they'd take over
  former: List<FormerBroker>,
  reservations: List<Reservation>,
  history: List<Entry>,
}

// A period lasts through the end of the day on which it `expires`.
pub data Period { broker: Name, expires: Date }

// `percent` is what they'd get of a reservation that was made now.
pub data FormerBroker { broker: Name, percent: Percent, expires: Date }

pub data Reservation { at: Time, unit: Name, credit: Credit }

pub type Entry = event(Event, Outcome) | lapse(Lapse)

// The events have to be in order of time, and none may be after `at`.
internal fn replay(
  take buyers: List<Name>,
  project: Name,
  events: [Event],
  policy: Policy,
  at: Time,
) -> Standing {
  var state = Contest.new(events.first()?.at.day else at.day)
  var history = List<Entry>(), reservations = List<Reservation>()
  for event in events {
    for lapse in state.advance_to(event.at.day, policy) { history.push(:lapse(lapse)) }

    outcome = state.apply(event.action, policy)
    if event.action is :reservation(unit) and outcome is :credited(credit) {
      reservations.push(Reservation { at: event.at, unit, credit })
    }

    history.push(:event(event, outcome))
  }

  for lapse in state.advance_to(at.day, policy) { history.push(:lapse(lapse)) }

  Standing {
    buyers,
    project,
    protected: state.holder().map(period_of),
    contesting: if state.line.is_empty() { [] } else { state.line[1..].map(period_of) },
    former: former_brokers(state, policy),
    reservations,
    history,
  }
}

fn period_of(place: Place) -> Period {
  Period { broker: place.broker, expires: dubai.date(place.last_day) }
}

fn former_brokers(state: Contest, policy: Policy) -> List<FormerBroker> {
  state.credit(policy).former.map(share => FormerBroker {
    broker: share.broker,
    percent: share.percent,
    expires: dubai.date(state.share_days[share.broker]),
  })
}
