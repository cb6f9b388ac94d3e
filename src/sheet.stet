// Reads the sales office's events from CSV into a Ledger. warnings.stet finds the rows to warn of.
import csv
import unicode
import ./dubai { Time }
import ./events { Action, Event, Name, Payout }
import ./ledger { Ledger }
import ./money { Amount, Price }
import ./policy { Policy }
import ./warnings { Lines, Warning }

pub data Sheet { ledger: Ledger, warnings: List<Warning> }

pub data Error { line: Int, problem: Problem }

pub type Problem =
  | malformed(csv.ErrorKind)
  | no_column(Text)
  | empty_cell(column: Text)
  | hidden_char(column: Text)
  | not_a_time(Text)
  | not_a_price(Text)
  | not_an_amount(Text)
  | stray_same_as
  | refused(ledger.Refusal)

pub Error is Shown {
  fn text(self) -> Text {
    message: Text = match @problem {
      :malformed(kind) => "{kind.message()}"
      :no_column(column) => "there's no column called {column}"
      :empty_cell(column) => "this row needs a value for {column}"
      :hidden_char(column) => "{column} has an invisible or control character in it"
      :not_a_time(text) => "\"{text}\" isn't a date and time such as 2026-03-01 14:30"
      :not_a_price(text) => "price \"{text}\" isn't dirhams above zero and under a trillion, such as 1500000 or 999999.50"
      :not_an_amount(text) =>
        "amount \"{text}\" isn't dirhams under a trillion, such as 60000 or -5000.50"
      :stray_same_as => "same_as is only for a same_person row"
      :refused(refusal) => "{refusal}"
    }

    "line {@line}: {message}"
  }
}

// The other columns are needed only by the kinds of row that use them.
const required_columns: [Str; 3] = ["at", "event", "buyer"]

// One bad row fails the whole sheet, since leaving it out could name the wrong broker.
pub fn read(text: Str, take policy: Policy) -> Sheet fails Error {
  var rows = csv.named_reader(text, ',') catch e { fail malformed(e) }
  for column in required_columns {
    if not rows.names.any(name => name == column) {
      fail Error { line: 1, problem: :no_column(column) }
    }
  }

  var filled = Ledger.new(policy), lines = Lines {}
  while rows.next() catch e { fail malformed(e) } {
    // A spreadsheet saves a blank row as commas.
    if rows.row.all(cell => cell.is_blank()) { continue }

    add_row(edit filled, edit lines, rows) catch problem { fail Error { line: rows.line, problem } }
  }

  found = warnings.about(filled, lines)
  Sheet { ledger: filled, warnings: found }
}

fn malformed(e: csv.ParseError) -> Error { Error { line: e.line, problem: :malformed(e.kind) } }

fn add_row(edit filled: Ledger, edit lines: Lines, row: csv.Reader) fails Problem {
  written = cell_in(row, "at")
  at = Time.read(written) else fail :not_a_time(written)
  kind = cell_in(row, "event")
  buyer = cell_in(row, "buyer")
  if kind == "same_person" {
    same_as = cell_in(row, "same_as")
    _ = lines.merges.get_or_insert(buyer, row.line)
    _ = lines.merges.get_or_insert(same_as, row.line)
    return filled.merge(buyer, same_as, at)
  }

  if row.get("same_as") is some(cell) and not cell.is_blank() { fail :stray_same_as }

  action: Action = match kind {
    "registration" => :registration(cell_in(row, "broker"))
    "switch" => :switch(cell_in(row, "broker"))
    "reservation" => {
      unit = cell_in(row, "unit")

      // Without a commission the price isn't read, so it's never refused or warned of.
      :reservation(unit, if filled.policy.needs_prices() { price_in(row) } else { none })
    }
    "cancellation" => :cancellation(cell_in(row, "unit"))
    "payout" => :payout(Payout {
      unit: cell_in(row, "unit"),
      broker: cell_in(row, "broker"),
      amount: amount_in(row),
    })
    else => :activity(cell_in(row, "broker"), kind)
  }

  event = Event { at, buyer, project: cell_in(row, "project"), action }
  filled.record(event) catch refusal { fail :refused(refusal) }
  lines.events.push(row.line)
}

fn price_in(row: csv.Reader) -> Price fails Problem {
  written = cell_in(row, "price")
  amount = money.read(written) else fail :not_a_price(written)
  Price.of(amount) else fail :not_a_price(written)
}

fn amount_in(row: csv.Reader) -> Amount fails Problem {
  written = cell_in(row, "amount")
  money.read(written) else fail :not_an_amount(written)
}

// Any cell that a row needs, even a time or an amount, has to be as clean as a name: it's trimmed,
// and is refused if it's empty or has an invisible character.
fn cell_in(row: csv.Reader, column: Str) -> Name fails Problem {
  cell = unicode.trim(row.get(column) else fail :no_column(column))
  if cell.is_empty() { fail :empty_cell(column) }

  Name.of(cell) else fail :hidden_char(column)
}
