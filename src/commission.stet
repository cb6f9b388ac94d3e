// Turns a sale's price and percentages into money.
import ./money { Dirhams, Price }
import ./policy { Rate }
import ./shares { Credit, Percent }

// `former` has what each former broker earns, in the order of the credit's shares. The `rest` is
// for the credited broker, or stays with the developer in a direct sale.
pub data Division { commission: Dirhams, former: List<Dirhams>, rest: Dirhams }

pub fn divide(price: Price, rate: Rate, credit: Credit) -> Division {
  commission = part_of(price, rate, :half_up)
  former = credit.former.map(share => part_of(commission, share.percent, :down))
  Division { commission, former, rest: commission - former.sum() }
}

fn part_of(whole: Dirhams, percent: Percent, rounding: Round) -> Dirhams {
  whole.mul_div(percent.units, 10_000, rounding) else panic("a part is no more than the whole")
}
