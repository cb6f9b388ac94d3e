// Reads amounts back from the report's text, as someone in the sales office would.

// Reads "8.3%" as 830.
pub fn hundredths_in(text: Str) -> Int {
  (whole, fraction) = (text.strip_suffix("%") else panic("{text} has no percent sign")).cut('.')
  "{whole}{(fraction else "").pad_end(2, '0')}".to_int() else panic("{text} isn't a number")
}

// Reads "75% to Dune, 25% to Palm" as each payee, with their hundredths of a percent.
pub fn payments_in(text: Str) -> List<(Text, Int)> {
  text.split_text(", ").map(payment => {
    (amount, some(payee)) = payment.cut_text(" to ") else panic("{payment} has no payee")
    ("{payee}", hundredths_in(amount))
  })
}
