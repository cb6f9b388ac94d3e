// Dirhams, exact to the fils, which is a hundredth of one.

pub type Dirhams = Decimal(2)

// What one event can record.
pub type Amount = Dirhams where -1_000_000_000_000 < it < 1_000_000_000_000
pub type Price = Amount where it > 0

// A sum of amounts. It isn't Dirhams, which a hundred thousand of the largest would overflow.
pub data Total { fils: i128 }

// Prints dirhams with two decimals, as in "-0.50".
pub Total is Shown {
  fn text(self) -> Text {
    sign = if @fils < 0 { "-" } else { "" }
    "{sign}{@fils.abs() / 100}.{Int(@fils.abs() % 100).zero_pad(2)}"
  }
}

// Reads digits with up to two decimals, and perhaps a leading minus. `Dirhams.read` alone would
// also take "1.500", which some people write for fifteen hundred, and a spreadsheet's rounded
// "1.23E+06".
pub fn read(text: Str) -> Amount? {
  (whole, fraction) = text.trim_prefix("-").cut('.')
  if not is_digits(whole) { return none }
  if fraction is some(decimals) and not (is_digits(decimals) and decimals.size <= 2) { return none }

  Amount.of(try Dirhams.read(text))
}

fn is_digits(text: Str) -> Bool {
  not text.is_empty() and text.bytes.all(byte => byte.is_digit())
}
