// What sales and payouts should come to, in fils, by the rules in NOTES.md. It's only for claims,
// and it mustn't share code with commission.stet or statement.stet, which are proved against it.
import ./money { Price }
import ./policy { Rate }
import ./shares { Credit, Share }

// To the nearest fils, with a half rounded up. A rate's units are hundredths of a percent.
pub spec fn commission_on(price: Price, rate: Rate) -> Int {
  (price.units * rate.units + 5000) / 10_000
}

// A former broker's part is rounded down.
pub spec fn share_of(commission: Int, share: Share) -> Int {
  commission * share.percent.units / 10_000
}

pub spec fn rest_of(commission: Int, credit: Credit) -> Int {
  commission - credit.former.sum(share => share_of(commission, share))
}
