// Reads the sales office's events from CSV.
import csv
import unicode
import ./doubts
import ./dubai { Time }
import ./events { Action, Event, Name, Payout }
import ./ledger { Ledger }
import ./money { Amount, Price }
import ./policy { Policy }

pub data Sheet { ledger: Ledger, warnings: List<Warning> }

// A row that's accepted, but may have a slip in it.
pub data Warning { line: Int, concern: Concern }

pub type Concern =
  // This isn't an error, since a new record may have no events yet. It's given at its first row.
  | only_in_merges(record: Name)
  | about_event(doubts.Kind, unit: Name)

pub Warning is Shown {
  fn text(self) -> Text {
    message: Text = match @concern {
      :only_in_merges(record) => "\"{record}\" is only in same_person rows, so it may be mistyped"
      :about_event(:never_reserved, unit) =>
        "this buyer has no earlier reservation of unit \"{unit}\", so nothing is cancelled"
      :about_event(:another_price, unit) => "this repeats a sale of unit \"{unit}\" at another price, which is ignored, so check which price is right"
      :about_event(:cancelled_at_once, unit) => "this repeats a sale of unit \"{unit}\" that's cancelled at the same time, so check whether it's a rebooking, which belongs below the cancellation"
      :about_event(:several_records, unit) => "this ends the whole sale of unit \"{unit}\", which was entered under more than one record, so check that it wasn't meant only for a duplicate"
      :about_event(:paid_again, unit) => "a higher row has the same payout for unit \"{unit}\", and both count, so check that it wasn't entered twice"
    }

    "line {@line}: {message}"
  }
}

// The line of each record's first same_person row, and of each event in the order of recording.
data Lines { merges: Map<Name, Int> = Map(), events: List<Int> = [] }

pub data Error { line: Int, problem: Problem }

pub type Problem =
  | malformed(csv.ErrorKind)
  | no_column(Text)
  | empty_cell(column: Text)
  | not_a_name(column: Text)
  | not_a_time(Text)
  | not_a_price(Text)
  | not_an_amount(Text)
  | stray_same_as
  | refused(ledger.Refusal)

pub Error is Shown {
  fn text(self) -> Text {
    message: Text = match @problem {
      :malformed(kind) => "{kind.message()}"
      :no_column(column) => "there's no column called {column}"
      :empty_cell(column) => "this row needs a value for {column}"
      :not_a_name(column) => "{column} has an invisible or control character in it"
      :not_a_time(text) => "\"{text}\" isn't a date and time such as 2026-03-01 14:30"
      :not_a_price(text) => "price \"{text}\" isn't dirhams above zero and under a trillion, such as 1500000 or 999999.50"
      :not_an_amount(text) =>
        "amount \"{text}\" isn't dirhams under a trillion, such as 60000 or -5000.50"
      :stray_same_as => "same_as is only for a same_person row"
      :refused(refusal) => "{refusal}"
    }

    "line {@line}: {message}"
  }
}

// The other columns are needed only by the kinds of row that use them.
const required_columns: [Str; 3] = ["at", "event", "buyer"]

// One bad row fails the whole sheet, since leaving it out could name the wrong broker.
pub fn read(text: Str, take policy: Policy) -> Sheet fails Error {
  var rows = csv.named_reader(text, ',') catch e { fail malformed(e) }
  for column in required_columns {
    if not rows.names.any(name => name == column) {
      fail Error { line: 1, problem: :no_column(column) }
    }
  }

  var filled = Ledger.new(policy), lines = Lines {}
  while rows.next() catch e { fail malformed(e) } {
    // A spreadsheet saves a blank row as commas.
    if rows.row.all(cell => cell.is_blank()) { continue }

    add_row(edit filled, edit lines, rows) catch problem { fail Error { line: rows.line, problem } }
  }

  warnings = warnings_about(filled, lines)
  Sheet { ledger: filled, warnings }
}

fn warnings_about(filled: Ledger, lines: Lines) -> List<Warning> {
  var warnings = List<Warning>()
  for record, line in lines.merges {
    if not filled.has_events(record) {
      warnings.push(Warning { line, concern: :only_in_merges(record) })
    }
  }

  for found in filled.doubts() {
    line = lines.events[found.position]
    warnings.push(Warning { line, concern: :about_event(found.kind, found.unit) })
  }

  warnings.sort_by(warning => warning.line)
  warnings
}

fn malformed(e: csv.ParseError) -> Error { Error { line: e.line, problem: :malformed(e.kind) } }

fn add_row(edit filled: Ledger, edit lines: Lines, row: csv.Reader) fails Problem {
  written = name_in(row, "at")
  at = Time.read(written) else fail :not_a_time(written)
  kind = name_in(row, "event")
  buyer = name_in(row, "buyer")
  if kind == "same_person" {
    same_as = name_in(row, "same_as")
    _ = lines.merges.get_or_insert(buyer, row.line)
    _ = lines.merges.get_or_insert(same_as, row.line)
    return filled.merge(buyer, same_as, at)
  }

  if row.get("same_as") is some(cell) and not cell.is_blank() { fail :stray_same_as }

  action: Action = match kind {
    "registration" => :registration(name_in(row, "broker"))
    "switch" => :switch(name_in(row, "broker"))
    "reservation" =>
      :reservation(name_in(row, "unit"), if filled.needs_prices() { price_in(row) } else { none })
    "cancellation" => :cancellation(name_in(row, "unit"))
    "payout" => :payout(Payout {
      unit: name_in(row, "unit"),
      broker: name_in(row, "broker"),
      amount: amount_in(row),
    })
    else => :activity(name_in(row, "broker"), kind)
  }

  event = Event { at, buyer, project: name_in(row, "project"), action }
  filled.record(event) catch refusal { fail :refused(refusal) }
  lines.events.push(row.line)
}

fn price_in(row: csv.Reader) -> Price fails Problem {
  written = name_in(row, "price")
  amount = money.read(written) else fail :not_a_price(written)
  Price.of(amount) else fail :not_a_price(written)
}

fn amount_in(row: csv.Reader) -> Amount fails Problem {
  written = name_in(row, "amount")
  money.read(written) else fail :not_an_amount(written)
}

fn name_in(row: csv.Reader, column: Str) -> Name fails Problem {
  cell = unicode.trim(row.get(column) else fail :no_column(column))
  if cell.is_empty() { fail :empty_cell(column) }

  Name.of(cell) else fail :not_a_name(column)
}
