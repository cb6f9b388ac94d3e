// Words a standing for the sales office.
import ./shares { Credit, Percent }
import ./standing { Standing }

pub fn summary(found: Standing) -> Text {
  var text = "{found.buyers.join(" + ")} in {found.project}\n"
  if found.protected is some(period) {
    text.add("  Protected: {period.broker}, through {period.expires}\n")
  } else {
    text.add("  Protected: nobody\n")
  }

  for period in found.contesting {
    text.add("  Contesting: {period.broker}, through {period.expires}\n")
  }

  for former in found.former {
    text.add(
      "  Former: {former.broker}, owed {percentage(former.percent)} of a reservation made by {former.expires}\n"
    )
  }

  for reservation in found.reservations {
    text.add(
      "  Reserved: unit {reservation.unit} on {reservation.at}, {division(reservation.credit)}\n"
    )
  }

  text
}

fn division(credit: Credit) -> Text {
  var text = "{percentage(credit.percent)} to {credit.broker else "the developer (direct sale)"}"
  for share in credit.former { text.add(", {percentage(share.percent)} to {share.broker}") }
  text
}

fn percentage(percent: Percent) -> Text { "{percent.text().without_trailing_zeros()}%" }
