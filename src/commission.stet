// Turns a sale's price and percentages into money.
import ./money { Dirhams, Price }
import ./money_rules { commission_on, rest_of, share_of }
import ./policy { Rate }
import ./shares { Credit, Percent, Share }

// `former` has what each former broker earns, in the order of the credit's shares. The `rest` is
// for the credited broker, or stays with the developer in a direct sale.
pub data Division { commission: Dirhams, former: List<Dirhams>, rest: Dirhams }

pub fn divide(price: Price, rate: Rate, credit: Credit) -> Division {
  claim result.commission.units == commission_on(price, rate)
  claim result.former.size == credit.former.size and every i, share in credit.former {
    result.former[i].units == share_of(result.commission.units, share)
  }

  claim result.rest.units == rest_of(result.commission.units, credit)

  // Rounding never leaves anyone owing money on a sale, or costs the developer more than the price.
  claim result.rest >= 0 and result.former.all(part => part >= 0)
  claim result.commission <= price

  commission = part_of(price, rate, :half_up)
  former = credit.former.map(share => part_of(commission, share.percent, :down))
  proof shares_fit(commission.units, credit.former)
  Division { commission, former, rest: commission - former.sum() }
}

fn part_of(whole: Dirhams, percent: Percent, rounding: Round) -> Dirhams {
  whole.mul_div(percent.units, 10_000, rounding) else panic("a part is no more than the whole")
}

proof fn shares_fit(commission: Int, shares: [Share]) {
  require commission >= 0, shares.all(share => share.percent >= 0)

  claim shares.sum(share => share_of(commission, share)) * 10_000
    <= commission * shares.sum(share => share.percent.units)

  if not shares.is_empty() { shares_fit(commission, shares[..shares.size - 1]) }
}
