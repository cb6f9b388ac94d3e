// The statement of account: what each broker has earned, has been paid and is due.
part proofs/statement

import ./commission { Division }
import ./events { Name, Payout }
import ./money { Dirhams, Total }
import ./money_rules { commission_of, earned, paid, part_for, rest_of, share_of }
import ./policy { Rate }
import ./shares { Share }
import ./standing { Reservation, Standing }

pub data Statement {
  accounts: List<Account>,  // in order of broker
  commission: Total,        // on the uncancelled sales
  developer_keeps: Total,
}

// The lines are in order of project, unit and the person's first record, and there's at least one.
pub data Account { broker: Name, balance: Balance, lines: List<Line> }

// One broker's money for one person's unit, where they've earned or been paid something.
pub data Line {
  broker: Name,
  project: Name,
  unit: Name,
  buyers: List<Name>,  // the records that are this person, in order of name
  balance: Balance,
  // whether this person and another both have an uncancelled sale of the unit
  is_held_twice: Bool,
}

pub data Balance { earned: Total, paid: Total }

// This is negative after an overpayment.
pub fn Balance.due(self) -> Total { Total { fils: @earned.fils - @paid.fils } }

// For each of `chosen`, `held_twice` has the units that both that person and another hold.
internal fn draw_up(chosen: [Standing], held_twice: [Set<Name>], rate: Rate) -> Statement {
  require held_twice.size == chosen.size

  claim result.follows(chosen, rate) and result.adds_up()

  var lines = List<Line>(), total: i128 = 0, kept: i128 = 0
  for done, found in chosen {
    invariant total == money_rules.total_commission(chosen[..done], rate)
    invariant kept == money_rules.total_kept(chosen[..done], rate)
    invariant earned_in(lines) + kept == total
    invariant are_lines_of(lines, chosen[..done], rate)

    own = tally(found, rate)
    total += own.commission
    kept += own.kept
    added = lines_of(found, own.postings, held_twice[done])
    proof one_more_standing(lines, chosen[..done], added, found, own.postings, rate)
    lines.append(added)
  }

  accounts = accounts_of(lines)
  Statement { accounts, commission: Total { fils: total }, developer_keeps: Total { fils: kept } }
}

// One amount that a broker earned or was paid.
data Posting { broker: Name, unit: Name, earned: Dirhams = 0, paid: Dirhams = 0 }

// One person's money in one project. The totals are in fils.
data Tally { postings: List<Posting>, commission: i128, kept: i128 }

fn tally(found: Standing, rate: Rate) -> Tally {
  claim result.commission == found.reservations.sum(sale => commission_of(sale, rate))
  claim result.kept == found.reservations.sum(sale => part_for(none, sale, rate))
  claim result.postings.sum(posting => posting.earned.units) + result.kept == result.commission
  claim are_postings_of(result.postings, found.reservations, found.payouts, rate)

  var postings = List<Posting>(), total: i128 = 0, kept: i128 = 0
  for done, sale in found.reservations {
    invariant total == found.reservations[..done].sum(each => commission_of(each, rate))
    invariant kept == found.reservations[..done].sum(each => part_for(none, each, rate))
    invariant postings.sum(posting => posting.earned.units) + kept == total
    invariant are_postings_of(postings, found.reservations[..done], [], rate)

    proof parts_of(sale, rate)
    if sale.cancelled_at is not none { continue }

    price = sale.price else panic("with a commission, every reservation has a price")
    division = commission.divide(price, rate, sale.credit)
    total += division.commission.units
    if sale.credit.broker is none { kept += division.rest.units }
    added = earnings(sale, division)
    proof one_more_sale(postings, found.reservations[..done], added, sale, division, rate)
    postings.append(added)
  }

  for done, payout in found.payouts {
    invariant postings.sum(posting => posting.earned.units) + kept == total
    invariant are_postings_of(postings, found.reservations, found.payouts[..done], rate)

    postings.push(Posting { broker: payout.broker, unit: payout.unit, paid: payout.amount })
  }

  Tally { postings, commission: total, kept }
}

fn earnings(sale: Reservation, division: Division) -> List<Posting> {
  claim are_earnings(result, sale, division)

  var postings = List<Posting>()
  for i, share in sale.credit.former {
    postings.push(Posting { broker: share.broker, unit: sale.unit, earned: division.former[i] })
  }

  if sale.credit.broker is some(broker) {
    postings.push(Posting { broker, unit: sale.unit, earned: division.rest })
  }

  postings
}

fn lines_of(found: Standing, postings: [Posting], held_twice: Set<Name>) -> List<Line> {
  claim earned_in(result) == postings.sum(posting => posting.earned.units)
  claim sum_up(result, found, postings)

  groups = postings.group_by(posting => (posting.broker, posting.unit))
  proof sum_by_groups(
    postings,
    posting => (posting.broker, posting.unit),
    groups,
    posting => posting.earned.units,
  )
  var lines = List<Line>()
  for (broker, unit), group in groups {
    invariant earned_in(lines)
        + _rest.entry_list().sum(each => each.value.sum(posting => posting.earned.units))
      == postings.sum(posting => posting.earned.units)
    invariant every line in lines { sums_postings(line, found, postings) }
    invariant every key, _ in groups {
      _rest.has(key)
        or come_to_nothing(key.0, key.1, postings)
        or any line in lines { is_about(line, key.0, key.1, found) }
    }

    prove identical(
      group,
      postings.filter(posting => (posting.broker, posting.unit) == (broker, unit)),
    )
    balance = Balance {
      earned: Total { fils: group.sum(posting => i128(posting.earned.units)) },
      paid: Total { fils: group.sum(posting => i128(posting.paid.units)) },
    }

    prove balance.earned.fils == earned_by(broker, unit, postings)
    prove balance.paid.fils == paid_to(broker, unit, postings)
    if balance.earned.fils == 0 and balance.paid.fils == 0 { continue }

    lines.push(Line {
      broker,
      project: found.project,
      unit,
      buyers: found.buyers,
      balance,
      is_held_twice: held_twice.has(unit),
    })
  }

  lines
}

fn accounts_of(take lines: List<Line>) -> List<Account> {
  claim result.sum(account => account.balance.earned.fils) == earned_in(old lines)
  claim are_accounts_of(result, old lines)

  lines.sort_by(line => (line.broker[..], line.project[..], line.unit[..], line.buyers[0][..]))
  groups = lines.group_by(line => line.broker)
  proof sum_by_groups(lines, line => line.broker, groups, line => line.balance.earned.fils)
  accounts = groups.map((broker, own) => Account { broker, balance: balance_of(own), lines: own })
  prove every i, account in accounts {
    account.broker == groups.entry_list()[i].key
      and identical(account.lines, groups.entry_list()[i].value)
  }

  prove every account in accounts {
    identical(account.lines, lines.filter(line => line.broker == account.broker))
  }

  prove are_accounts_of(accounts, lines)
  accounts
}

fn balance_of(lines: [Line]) -> Balance {
  Balance {
    earned: Total { fils: lines.sum(line => line.balance.earned.fils) },
    paid: Total { fils: lines.sum(line => line.balance.paid.fils) },
  }
}
