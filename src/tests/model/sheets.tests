// Draws events at random, and gives them to the library, directly or as a sheet.
import random
import /src/events { Action, Event, Name, Payout }
import /src/ledger { Ledger }
import /src/money { Dirhams }
import /src/policy { FormerShare, Policy }
import /src/shares { Percent }
import ./model { rows_around }
import ./world { Kind, Merge, Step, Terms, dirhams, project_name, time_on }

pub fn policy_of(terms: Terms) -> Policy {
  Policy {
    registration_days: terms.registration,
    activity_days: Map.of_pairs([("viewing", terms.viewing), ("meeting", terms.meeting)]),
    other_activities: ["call"],
    former_share: FormerShare {
      percent: 25.01,
      days_after_switch: terms.after_switch,
      days_after_lapse: terms.after_lapse,
    },
    commission_percent: Percent.units(terms.commission),
    sale_days: terms.sale,
  }
}

pub fn ledger_of(steps: [Step], merges: [Merge], terms: Terms) -> Ledger {
  var filled = Ledger.new(policy_of(terms))
  for step in steps {
    broker: Name = "broker{step.broker}"
    action: Action = match step.kind {
      :registration => :registration(broker)
      :viewing | :meeting | :call => :activity(broker, "{step.kind.name}")
      :switch => :switch(broker)
      :reservation => :reservation("{step.unit}", Dirhams.units(step.price))
      :cancellation => :cancellation("{step.unit}")
      :payout => :payout(Payout { unit: "{step.unit}", broker, amount: Dirhams.units(step.paid) })
    }

    filled.record(Event {
      at: time_on(step.day, step.is_late),
      buyer: "buyer{step.buyer}",
      project: project_name(step.in_hills),
      action,
    })
  }

  for merge in merges {
    filled.merge("buyer{merge.buyer}", "buyer{merge.same_as}", time_on(merge.day, true))
  }

  filled
}

// The same events as the sales office would write them.
pub fn sheet_of(steps: [Step], merges: [Merge]) -> Text {
  var text = "at,event,buyer,project,broker,unit,same_as,price,amount\n"
  for merge in merges {
    text.add(
      "{time_on(merge.day, true)},same_person,buyer{merge.buyer},,,,buyer{merge.same_as},,\n"
    )
  }

  for step in steps {
    text.add("{time_on(step.day, step.is_late)},{step.kind.name},buyer{step.buyer},")
    text.add(
      "{project_name(step.in_hills)},broker{step.broker},{step.unit},,{dirhams(step.price)},{dirhams(step.paid)}\n"
    )
  }

  text
}

// A long sheet, with terms of its own.
pub fn busy_sheet(edit rng: random.Rng, has_sale_days: Bool) -> (List<Step>, List<Merge>, Terms) {
  terms = Terms {
    registration: rng.below(7),
    viewing: rng.below(7),
    meeting: rng.below(3),
    after_switch: rng.below(7),
    after_lapse: rng.below(7),
    commission: 1 + rng.below(10_000),
    sale: if has_sale_days { rng.below(7) } else { none },
  }

  // With few units, they're often cancelled and sold again.
  unit_count = [2, 16][rng.below(2)]
  var steps = List<Step>(), merges = List<Merge>()
  for _ in 0..80 {
    steps.push(Step {
      day: rng.below(21),
      is_late: rng.below(2) == 0,
      buyer: rng.below(3),
      in_hills: rng.below(8) == 0,
      broker: rng.below(3),
      unit: rng.below(unit_count),
      kind: Kind.all[rng.below(Kind.all.size)],
      price: 1 + rng.below([10, 99_999_999_999_999][rng.below(2)]),
      paid: (rng.below(5) - 2) * 75,
    })
  }

  for _ in 0..3 {
    merges.push(Merge { day: rng.below(21), buyer: rng.below(3), same_as: rng.below(3) })
  }

  (steps, merges, terms)
}

// A short sheet with so few times, units and amounts that its rows often tie or say the same thing.
pub fn crowded_sheet(edit rng: random.Rng) -> (List<Step>, List<Merge>) {
  kinds = [Kind.registration, :reservation, :reservation, :cancellation, :payout, :payout]
  var steps = List<Step>(), merges = List<Merge>()
  for _ in 0..2 + rng.below(24) {
    steps.push(Step {
      day: rng.below(2),
      is_late: rng.below(4) == 0,
      buyer: rng.below(3),
      in_hills: rng.below(4) == 0,
      broker: rng.below(2),
      unit: rng.below(2),
      kind: kinds[rng.below(kinds.size)],
      price: 10_000 + rng.below(2),
      paid: (rng.below(3) - 1) * 75,
    })
  }

  for _ in 0..rng.below(4) {
    merges.push(Merge { day: rng.below(4), buyer: rng.below(3), same_as: rng.below(3) })
  }

  (steps, merges)
}

// Leaves out each cancellation that, with no merges, would have no sale to end.
pub fn without_idle_cancellations(steps: [Step]) -> List<Step> {
  var kept = List<Step>()
  for i, step in steps {
    (before, _) = rows_around(i, steps, [])
    latest = before.last_where(row => row.kind is :reservation | :cancellation)
    if step.kind is not :cancellation or latest?.kind == :reservation { kept.push(step) }
  }

  kept
}
