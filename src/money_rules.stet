// What sales and payouts should come to, in fils, by the rules in README.md and NOTES.md. It's only
// for claims, and it mustn't share code with commission.stet or statement.stet, which are proved
// against it.
import ./events { Name, Payout }
import ./money { Price }
import ./policy { Rate }
import ./shares { Credit, Share }
import ./standing { Reservation, Standing }

// To the nearest fils, with a half rounded up. A rate's units are hundredths of a percent.
pub spec fn commission_on(price: Price, rate: Rate) -> Int {
  (price.units * rate.units + 5000) / 10_000
}

// A former broker's part is rounded down.
pub spec fn share_of(commission: Int, share: Share) -> Int {
  commission * share.percent.units / 10_000
}

pub spec fn rest_of(commission: Int, credit: Credit) -> Int {
  commission - credit.former.sum(share => share_of(commission, share))
}

// Nobody earns anything from a cancelled sale.
pub spec fn commission_of(sale: Reservation, rate: Rate) -> Int {
  if sale.cancelled_at is none and sale.price is some(price) {
    commission_on(price, rate)
  } else {
    0
  }
}

// What `payee` gets of a sale. None is the developer.
pub spec fn part_for(payee: Name?, sale: Reservation, rate: Rate) -> Int {
  commission = commission_of(sale, rate)
  rest = if sale.credit.broker == payee { rest_of(commission, sale.credit) } else { 0 }
  rest + shares_for(payee, sale.credit.former, commission)
}

pub spec fn shares_for(payee: Name?, former: [Share], commission: Int) -> Int {
  former.sum(share => if share.broker == payee { share_of(commission, share) } else { 0 })
}

pub spec fn total_commission(chosen: [Standing], rate: Rate) -> Int {
  chosen.sum(found => found.reservations.sum(sale => commission_of(sale, rate)))
}

pub spec fn total_kept(chosen: [Standing], rate: Rate) -> Int {
  chosen.sum(found => found.reservations.sum(sale => part_for(none, sale, rate)))
}

pub spec fn earned(broker: Name, unit: Name, sales: [Reservation], rate: Rate) -> Int {
  sales.sum(sale => if sale.unit == unit { part_for(broker, sale, rate) } else { 0 })
}

pub spec fn paid(broker: Name, unit: Name, payouts: [Payout]) -> Int {
  payouts.sum(payout => if payout.broker == broker and payout.unit == unit {
    payout.amount.units
  } else {
    0
  })
}
