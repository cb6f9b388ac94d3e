// The statement of account: what each broker has earned, has been paid and is due.
import ./commission { Division }
import ./events { Name }
import ./money { Dirhams, Total }
import ./policy { Rate }
import ./standing { Reservation, Standing }

pub data Statement {
  accounts: List<Account>,  // in order of broker
  commission: Total,        // on the uncancelled sales
  developer_keeps: Total,
}

// The lines are in order of project, unit and the person's first record, and there's at least one.
pub data Account { broker: Name, balance: Balance, lines: List<Line> }

// One broker's money for one person's unit, where they've earned or been paid something.
pub data Line {
  broker: Name,
  project: Name,
  unit: Name,
  buyers: List<Name>,  // the records that are this person, in order of name
  balance: Balance,
  // whether this person and another both have an uncancelled sale of the unit
  is_held_twice: Bool,
}

pub data Balance { earned: Total, paid: Total }

// This is negative after an overpayment.
pub fn Balance.due(self) -> Total { Total { fils: @earned.fils - @paid.fils } }

// For each project and unit, how many people have an uncancelled sale of it.
internal type Holders = Map<(Name, Name), Int>

internal fn count_holders(everyone: [Standing]) -> Holders {
  var holders = Holders()
  for found in everyone {
    for sale in found.reservations {
      if sale.cancelled_at is none { holders.increment((found.project, sale.unit)) }
    }
  }

  holders
}

// `holders` has to count everyone, and not just those who are `chosen`.
internal fn draw_up(chosen: [Standing], holders: Holders, rate: Rate) -> Statement {
  var lines = List<Line>(), total: i128 = 0, kept: i128 = 0
  for found in chosen {
    var entries = List<Entry>()
    for sale in found.reservations {
      if sale.cancelled_at is not none { continue }

      price = sale.price else panic("with a commission, every reservation has a price")
      division = commission.divide(price, rate, sale.credit)
      total += division.commission.units
      if sale.credit.broker is none { kept += division.rest.units }
      entries.append(earnings(sale, division))
    }

    for payout in found.payouts {
      entries.push(Entry { broker: payout.broker, unit: payout.unit, paid: payout.amount })
    }

    lines.append(lines_of(found, entries, holders))
  }

  Statement {
    accounts: accounts_of(lines),
    commission: Total { fils: total },
    developer_keeps: Total { fils: kept },
  }
}

// One amount that a broker earned or was paid.
data Entry { broker: Name, unit: Name, earned: Dirhams = 0, paid: Dirhams = 0 }

fn earnings(sale: Reservation, division: Division) -> List<Entry> {
  var entries = List<Entry>()
  for i, share in sale.credit.former {
    entries.push(Entry { broker: share.broker, unit: sale.unit, earned: division.former[i] })
  }

  if sale.credit.broker is some(broker) {
    entries.push(Entry { broker, unit: sale.unit, earned: division.rest })
  }

  entries
}

fn lines_of(found: Standing, entries: [Entry], holders: Holders) -> List<Line> {
  held_twice = units_held_twice(found, holders)
  var lines = List<Line>()
  for (broker, unit), group in entries.group_by(entry => (entry.broker, entry.unit)) {
    balance = Balance {
      earned: Total { fils: group.sum(entry => i128(entry.earned.units)) },
      paid: Total { fils: group.sum(entry => i128(entry.paid.units)) },
    }

    if balance.earned.fils == 0 and balance.paid.fils == 0 { continue }

    lines.push(Line {
      broker,
      project: found.project,
      unit,
      buyers: found.buyers,
      balance,
      is_held_twice: held_twice.has(unit),
    })
  }

  lines
}

fn units_held_twice(found: Standing, holders: Holders) -> Set<Name> {
  var units = Set<Name>()
  for sale in found.reservations {
    if sale.cancelled_at is none and holders[(found.project, sale.unit)] > 1 {
      units.add(sale.unit)
    }
  }

  units
}

fn accounts_of(take lines: List<Line>) -> List<Account> {
  lines.sort_by(line => (line.broker[..], line.project[..], line.unit[..], line.buyers[0][..]))
  var accounts = List<Account>()
  for broker, own in lines.group_by(line => line.broker) {
    balance = Balance {
      earned: Total { fils: own.sum(line => line.balance.earned.fils) },
      paid: Total { fils: own.sum(line => line.balance.paid.fils) },
    }

    accounts.push(Account { broker, balance, lines: own })
  }

  accounts
}
