// The office pays from the printed report, so these tests read the amounts back from its text.
import ./dubai { Time }
import ./events { Event, Name }
import ./printed { hundredths_in, payments_in }
import ./shares { Pool }
import ./standing { Reservation }

test percentage {
  100  => "100%"
  10   => "10%"
  12.5 => "12.5%"
  8.34 => "8.34%"
  0.05 => "0.05%"
  0    => "0%"
}

test "every percentage is printed exactly" {
  for hundredths in 0..=10_000 {
    expect hundredths_in(percentage(Percent.units(hundredths))) == hundredths
  }
}

data Sale { is_direct: Bool, former_count: FormerCount, pool: Pool }
type FormerCount = Int where 0 <= it <= 12

fn Sale.credit(self) -> Credit {
  former: List<Name> = List.filled_by(@former_count, i => "former {i}")
  Credit.shared(if @is_direct { none } else { "seller" }, former, @pool)
}

// Each sale's unit is its position.
fn standing_with(sales: [Sale]) -> Standing {
  at = Time.read("2026-01-01 10:00") else panic("that's a valid time")
  reservations = List.filled_by(sales.size, i => Reservation {
    at,
    unit: "{i}",
    price: none,
    credit: sales[i].credit(),
  })

  Standing {
    buyers: ["ann"],
    project: "Marina",
    protected: none,
    contesting: [],
    former: [],
    reservations,
    payouts: [],
    history: reservations.map(
      each => :event(
        Event { at, buyer: "ann", project: "Marina", action: :reservation(each.unit, none) },
        :credited(each.credit, none),
      )
    ),
  }
}

fn expect_paid_in_full(line: Str, opening: Str, credit: Credit) {
  paid = payments_in(line.strip_prefix(opening) else panic("{line} should begin with {opening}"))
  expect paid.sum(((_, hundredths)) => hundredths) == 10_000
  expect paid[0] == ("{credit.broker else "the developer (direct sale)"}", credit.percent.units)
  expect paid[1..] == credit.former.map(share => ("{share.broker}", share.percent.units))
}

test "every reservation is printed, with shares that add up to 100%" (sales: List<Sale>) {
  found = standing_with(sales)
  (summarized, explained) = (summary(found), history(found))
  (reserved, entries) = (summarized.lines()[2..], explained.lines()[1..])
  expect reserved.size == sales.size and entries.size == sales.size
  for unit, sale in sales {
    credit = sale.credit()
    expect_paid_in_full(reserved[unit], "  Reserved: unit {unit} on 2026-01-01 10:00, ", credit)
    expect_paid_in_full(entries[unit], "    2026-01-01 10:00  reservation of unit {unit}: ", credit)
  }
}
