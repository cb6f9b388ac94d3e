// Puts the library's answers, and what the command prints of them, in the model's words.
import time
import /src/printed { hundredths_in, payments_in }
import /src/standing { Standing }
import /src/statement { Balance, Statement }
import ./model { check }

// The lines that `model.expected` gives, from the library's answer.
pub fn described(found: Standing) -> List<Text> {
  var lines = List<Text>()
  for reservation in found.reservations {
    credit = reservation.credit
    lines.push("sale {credit.broker else "direct"} {credit.percent.units}")
    for share in credit.former { lines.push("share {share.broker} {share.percent.units}") }
    if reservation.cancelled_at is some(at) { lines.push("cancelled {at}") }
  }

  if found.protected is some(period) {
    lines.push("protected {period.broker} {period.expires.day_number()}")
  }

  for period in found.contesting {
    lines.push("contesting {period.broker} {period.expires.day_number()}")
  }

  for each in found.former {
    lines.push("former {each.broker} {each.percent.units} {each.expires.day_number()}")
  }

  lines
}

// The same lines again, from the printed report.
pub fn read_back(summary: Str) -> List<Text> {
  var sales = List<Text>(), brokers = List<Text>()
  for line in summary.lines()[1..] {
    match line
        .replace(" of a reservation made now, and a share", "")
        .replace(",", "")
        .words()
        .list() {
      ["Protected:", "nobody"] => {}
      ["Protected:", broker, "through", date] => brokers.push("protected {broker} {day_in(date)}")
      ["Contesting:", broker, "through", date] => brokers.push("contesting {broker} {day_in(date)}")
      ["Former:", broker, "owed", percent, "through", date] => {
        brokers.push("former {broker} {hundredths_in(percent)} {day_in(date)}")
      }
      ["Reserved:", ..] => {
        (sale, cancelled_at) = line.cut_text(", cancelled on ")
        for i, (payee, part) in payments_in(sale.cut_text(", ").1 else "") {
          name = payee.replace("the developer (direct sale)", "direct")
          sales.push("{if i == 0 { "sale" } else { "share" }} {name} {part}")
        }

        if cancelled_at is some(at) { sales.push("cancelled {at}") }
      }
      else => panic("the report has an unknown line: {line}")
    }
  }

  sales + brokers
}

pub fn day_in(date: Str) -> Int {
  (time.Date.parse(date) else panic("{date} isn't a date")).day_number()
}

fn figures_in(balance: Balance) -> Text {
  "earned {balance.earned}, paid {balance.paid}, due {balance.due()}"
}

// The lines that `model.expected_statement` gives, from the library's figures.
pub fn described_statement(drawn: Statement) -> List<Text> {
  var lines = List<Text>()
  for account in drawn.accounts {
    lines.push("{account.broker}: {figures_in(account.balance)}")
    for line in account.lines {
      place = "{line.project}, unit {line.unit}, {line.buyers.join(" + ")}"
      lines.push("  {place}: {figures_in(line.balance)}{check(line.is_held_twice)}")
    }
  }

  lines + ["Commission: {drawn.commission}, of which the developer keeps {drawn.developer_keeps}"]
}
