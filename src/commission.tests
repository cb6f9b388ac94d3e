import ./events { Name }
import ./shares { Pool }

fn commission_for(price: Price, rate: Rate) -> Dirhams {
  divide(price, rate, Credit.whole("palm")).commission
}

test "a commission is to the nearest fils, with a half rounded up" {
  expect commission_for(1_234_567.40, 2.5) == 30_864.19
  expect commission_for(0.49, 1) == 0 and commission_for(0.50, 1) == 0.01
  expect commission_for(2.50, 1) == 0.03
  expect commission_for(999_999_999_999.99, 100) == 999_999_999_999.99
}

test "former brokers' shares are rounded down, and the odd fils go with the rest" {
  credit = Credit.shared("palm", ["creek", "dune", "marina"], 25)
  expect divide(999.99, 100, credit)
    == Division { commission: 999.99, former: [83.39, 83.29, 83.29], rest: 750.02 }
}

test "a commission is divided to the fils, and no part is negative" (
  price: Price,
  rate: Rate,
  former: List<Name>,
  pool: Pool,
) {
  division = divide(price, rate, Credit.shared(none, former, pool))
  expect division.rest + division.former.sum() == division.commission
  expect division.rest >= 0 and division.former.all(part => part >= 0)
}
