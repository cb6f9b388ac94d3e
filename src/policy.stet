// The sales office's terms.
import json { Json }
import ./events { Name }
import ./shares { Percent, Pool }

// The length of a period. It's counted from the day after the event that starts it.
pub type Days = Size

// The percentage of a sale's price that is its commission.
pub type Rate = Percent where 0 < it <= 100

pub data Policy {
  registration_days: Days,
  // The qualifying activities, each with the period that it earns.
  activity_days: Map<Name, Days>,
  // Activities that earn nothing. They're listed so that a misspelled activity can be refused.
  other_activities: List<Name> = [],
  // Without this, former brokers are owed nothing.
  former_share: FormerShare? = none,
  // The only names that events may have. Without a list, any name is accepted.
  brokers: List<Name>? = none,
  projects: List<Name>? = none,
  // With this, each reservation needs a price. Without it, there's no statement of account.
  commission_percent: Rate? = none,
  // The period that a sale earns for the credited broker. Without this, it earns none.
  sale_days: Days? = none,
}
  where not other_activities.any(kind => activity_days.has(kind)),
    "an activity can't be in both activity_days and other_activities",
    not activity_days.any((kind, _) => is_built_in(kind)) and not other_activities.any(is_built_in),
    "cancellation, payout, registration, switch, reservation and same_person aren't activities"

// These events have rules of their own, which a policy can't replace.
fn is_built_in(kind: Name) -> Bool {
  ["registration", "switch", "reservation", "cancellation", "payout", "same_person"].any(
    name => kind.equals_no_case_ascii(name)
  )
}

// What former brokers get between them, and for how long after their last day of protection.
pub data FormerShare { percent: Pool, days_after_switch: Days, days_after_lapse: Days }

pub Policy is Json

// Refuses an unknown field, since a misspelled one would silently change someone's commission.
pub fn Policy.from_json(source: [u8]) -> Policy fails json.Error {
  json.decode_strict<Policy>(source)
}

pub fn Policy.lists(self, activity: Str) -> Bool {
  @activity_days.has(activity) or @other_activities.any(kind => kind == activity)
}

pub fn Policy.allows_broker(self, name: Name) -> Bool { @brokers?.has(name) else true }

pub fn Policy.allows_project(self, name: Name) -> Bool { @projects?.has(name) else true }

internal fn Policy.needs_prices(self) -> Bool { @commission_percent is not none }

// No period or share that an event leads to can end more than this many days after it.
pub fn Policy.longest_reach(self) -> Int {
  var longest_period = @registration_days
  for _, days in @activity_days { longest_period = max(longest_period, days) }
  if @sale_days is some(days) { longest_period = max(longest_period, days) }

  terms = @former_share else return longest_period
  longest_period + max(terms.days_after_switch, terms.days_after_lapse)
}
