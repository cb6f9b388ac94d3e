// Words a standing or a statement for the sales office.
import ./contest { Lapse, Outcome }
import ./dubai
import ./events { Action }
import ./shares { Credit, Percent }
import ./standing { Standing }
import ./statement { Account, Balance, Statement }

pub fn summary(found: Standing) -> Text {
  var text = "{found.buyers.join(" + ")} in {found.project}\n"
  if found.protected is some(period) {
    text.add("  Protected: {period.broker}, through {period.expires}\n")
  } else {
    text.add("  Protected: nobody\n")
  }

  for period in found.contesting {
    text.add("  Contesting: {period.broker}, through {period.expires}\n")
  }

  for former in found.former {
    text.add(
      "  Former: {former.broker}, owed {percentage(former.percent)} of a reservation made now, and a share through {former.expires}\n"
    )
  }

  for reservation in found.reservations {
    text.add(
      "  Reserved: unit {reservation.unit} on {reservation.at}, {division(reservation.credit)}"
    )
    if reservation.cancelled_at is some(at) { text.add(", cancelled on {at}") }
    text.add("\n")
  }

  text
}

// Gives each event and each lapse with its effect, to show to a broker who disputes the answer.
pub fn history(found: Standing) -> Text {
  var text = "  History:\n"
  for entry in found.history {
    line = match entry {
      :event(event, outcome) => {
        record = if found.buyers.size > 1 { " ({event.buyer})" } else { "" }
        "{event.at}  {describe_action(event.action)}{record}: {describe_outcome(outcome)}"
      }
      :lapse(lapse) => describe_lapse(lapse)
    }

    text.add("    {line}\n")
  }

  text
}

fn describe_action(action: Action) -> Text {
  match action {
    :registration(broker) => "registration by {broker}"
    :activity(broker, kind) => "{kind} by {broker}"
    :switch(broker) => "request to switch to {broker}"
    :reservation(unit, _) => "reservation of unit {unit}"
    :cancellation(unit) => "cancellation of unit {unit}"
    :payout(payout) => "payout of {payout.amount} to {payout.broker} for unit {payout.unit}"
  }
}

fn describe_outcome(outcome: Outcome) -> Text {
  match outcome {
    :earned(last_day) => "protected through {dubai.date(last_day)}"
    :extended(last_day) => "extended through {dubai.date(last_day)}"
    :already_covered(last_day) =>
      "qualifies, but the period already runs through {dubai.date(last_day)}"
    :waiting(holder, last_day) => "contesting {holder} through {dubai.date(last_day)}"
    :switched(from, last_day) => "replaces {from}, protected through {dubai.date(last_day)}"
    :credited(credit, none) => division(credit)
    :credited(credit, some(last_day)) => {
      broker = credit.broker else panic("a direct sale earns no days")
      "{division(credit)}; {broker} is protected through {dubai.date(last_day)}"
    }
    :cancelled => "sale cancelled"
    :recorded => "recorded"
    :no_effect(reason) => "no change, since {reason.message}"
  }
}

fn describe_lapse(lapse: Lapse) -> Text {
  ending = "{dubai.date(lapse.lost.last_day)} 24:00  {lapse.lost.broker} lapsed"
  next = lapse.successor else return ending
  "{ending}: {next.broker} takes over, protected through {dubai.date(next.last_day)}"
}

fn division(credit: Credit) -> Text {
  var text = "{percentage(credit.percent)} to {credit.broker else "the developer (direct sale)"}"
  for share in credit.former { text.add(", {percentage(share.percent)} to {share.broker}") }
  text
}

fn percentage(percent: Percent) -> Text { "{percent.text().without_trailing_zeros()}%" }

pub fn account(own: Account) -> Text {
  var text = "{own.broker}: {figures(own.balance)}\n"
  for line in own.lines {
    text.add(
      "  {line.project}, unit {line.unit}, {line.buyers.join(" + ")}: {figures(line.balance)}"
    )
    if line.is_held_twice { text.add(", CHECK: another person also holds this unit") }
    text.add("\n")
  }

  text
}

pub fn totals(drawn: Statement) -> Text {
  "Commission: {drawn.commission}, of which the developer keeps {drawn.developer_keeps}\n"
}

fn figures(balance: Balance) -> Text {
  "earned {balance.earned}, paid {balance.paid}, due {balance.due()}"
}
