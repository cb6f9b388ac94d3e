// Ties a Statement to money_rules.stet.
part of statement

// What the brokers earn and the developer keeps is exactly the commission.
pub spec fn Statement.adds_up(self) -> Bool {
  @accounts.sum(account => account.balance.earned.fils) + @developer_keeps.fils == @commission.fils
}

// True if these are the figures that the rules give for the `chosen` standings.
pub spec fn Statement.follows(self, chosen: [Standing], rate: Rate) -> Bool {
  @commission.fils == money_rules.total_commission(chosen, rate)
    and @developer_keeps.fils == money_rules.total_kept(chosen, rate)
    and @accounts.all_distinct(account => account.broker)
    and (every account in @accounts {
      is_totalled(account) and every line in account.lines {
        any found in chosen { has_figures_of(line, found, rate) }
      }
    })
    and every found in chosen {
      every broker: Name {
        every unit: Name {
          if needs_line(broker, unit, found, rate) {
            any account in @accounts {
              any line in account.lines { is_about(line, broker, unit, found) }
            }
          }
        }
      }
    }
}

pub spec fn is_totalled(account: Account) -> Bool {
  not account.lines.is_empty()
    and (every line in account.lines { line.broker == account.broker })
    and account.balance.earned.fils == earned_in(account.lines)
    and account.balance.paid.fils == account.lines.sum(line => line.balance.paid.fils)
}

pub spec fn earned_in(lines: [Line]) -> Int { lines.sum(line => line.balance.earned.fils) }

pub spec fn needs_line(broker: Name, unit: Name, found: Standing, rate: Rate) -> Bool {
  earned(broker, unit, found.reservations, rate) != 0 or paid(broker, unit, found.payouts) != 0
}

pub spec fn is_about(line: Line, broker: Name, unit: Name, found: Standing) -> Bool {
  line.broker == broker
    and line.unit == unit
    and line.project == found.project
    and line.buyers == found.buyers
}

pub spec fn has_figures_of(line: Line, found: Standing, rate: Rate) -> Bool {
  is_about(line, line.broker, line.unit, found)
    and needs_line(line.broker, line.unit, found, rate)
    and line.balance.earned.fils == earned(line.broker, line.unit, found.reservations, rate)
    and line.balance.paid.fils == paid(line.broker, line.unit, found.payouts)
}

spec fn earned_by(broker: Name, unit: Name, postings: [Posting]) -> Int {
  postings
    .filter(posting => (posting.broker, posting.unit) == (broker, unit))
    .sum(posting => posting.earned.units)
}

spec fn paid_to(broker: Name, unit: Name, postings: [Posting]) -> Int {
  postings
    .filter(posting => (posting.broker, posting.unit) == (broker, unit))
    .sum(posting => posting.paid.units)
}

spec fn are_postings_of(
  postings: [Posting],
  sales: [Reservation],
  payouts: [Payout],
  rate: Rate,
) -> Bool {
  every broker: Name {
    every unit: Name {
      earned_by(broker, unit, postings) == earned(broker, unit, sales, rate)
        and paid_to(broker, unit, postings) == paid(broker, unit, payouts)
    }
  }
}

spec fn come_to_nothing(broker: Name, unit: Name, postings: [Posting]) -> Bool {
  earned_by(broker, unit, postings) == 0 and paid_to(broker, unit, postings) == 0
}

spec fn sums_postings(line: Line, found: Standing, postings: [Posting]) -> Bool {
  is_about(line, line.broker, line.unit, found)
    and line.balance.earned.fils == earned_by(line.broker, line.unit, postings)
    and line.balance.paid.fils == paid_to(line.broker, line.unit, postings)
    and not come_to_nothing(line.broker, line.unit, postings)
}

// True if there's a line for just those brokers and units whose postings come to something.
spec fn sum_up(lines: [Line], found: Standing, postings: [Posting]) -> Bool {
  (every line in lines { sums_postings(line, found, postings) }) and every broker: Name {
    every unit: Name {
      come_to_nothing(broker, unit, postings)
        or any line in lines { is_about(line, broker, unit, found) }
    }
  }
}

spec fn are_lines_of(lines: [Line], chosen: [Standing], rate: Rate) -> Bool {
  (every line in lines {
    any found in chosen { has_figures_of(line, found, rate) }
  })
    and every found in chosen {
      every broker: Name {
        every unit: Name {
          if needs_line(broker, unit, found, rate) {
            any line in lines { is_about(line, broker, unit, found) }
          }
        }
      }
    }
}

spec fn are_accounts_of(accounts: [Account], lines: [Line]) -> Bool {
  accounts.all_distinct(account => account.broker)
    and (every account in accounts {
      is_totalled(account) and every line in account.lines { lines.has(line) }
    })
    and every line in lines {
      any account in accounts { account.lines.has(line) }
    }
}

proof fn one_more_standing(
  lines: [Line],
  chosen: [Standing],
  added: [Line],
  found: Standing,
  postings: [Posting],
  rate: Rate,
) {
  require are_lines_of(lines, chosen, rate), sum_up(added, found, postings)
  require are_postings_of(postings, found.reservations, found.payouts, rate)

  claim are_lines_of(lines + added, chosen + [found], rate)
}

proof fn parts_of(sale: Reservation, rate: Rate) {
  claim part_for(none, sale, rate)
    == if sale.credit.broker is none { rest_of(commission_of(sale, rate), sale.credit) } else { 0 }
  claim if sale.cancelled_at is not none {
    every payee: Name? { part_for(payee, sale, rate) == 0 }
  }
}

spec fn are_earnings(postings: [Posting], sale: Reservation, division: Division) -> Bool {
  count = sale.credit.former.size
  count <= division.former.size
    and postings.size == count + Int(sale.credit.broker is not none)
    and (every i, share in sale.credit.former {
      postings[i] == Posting { broker: share.broker, unit: sale.unit, earned: division.former[i] }
    })
    and if sale.credit.broker is some(broker) {
      postings[count] == Posting { broker, unit: sale.unit, earned: division.rest }
    }
}

proof fn one_more_sale(
  postings: [Posting],
  sales: [Reservation],
  added: [Posting],
  sale: Reservation,
  division: Division,
  rate: Rate,
) {
  require are_postings_of(postings, sales, [], rate), are_earnings(added, sale, division)
  require every i, share in sale.credit.former {
    division.former[i].units == share_of(commission_of(sale, rate), share)
  }

  require division.rest.units == rest_of(commission_of(sale, rate), sale.credit)

  claim are_postings_of(postings + added, sales + [sale], [], rate)
  claim added.sum(posting => posting.earned.units) + part_for(none, sale, rate)
    == commission_of(sale, rate)

  count = sale.credit.former.size
  parts_of(sale, rate)
  shares_are_posted(added[..count], sale.credit.former, sale.unit, commission_of(sale, rate))
  prove added == added[..count] + added[count..]
  prove every broker: Name {
    every unit: Name {
      earned_by(broker, unit, added)
          == (if sale.unit == unit { part_for(broker, sale, rate) } else { 0 })
        and paid_to(broker, unit, added) == 0
    }
  }
}

proof fn shares_are_posted(postings: [Posting], shares: [Share], sold: Name, commission: Int) {
  require postings.size == shares.size
  require every i, posting in postings {
    posting.broker == shares[i].broker
      and posting.unit == sold
      and posting.earned.units == share_of(commission, shares[i])
      and posting.paid == 0
  }

  claim postings.sum(posting => posting.earned.units)
    == shares.sum(share => share_of(commission, share))
  claim every broker: Name {
    every unit: Name {
      paid_to(broker, unit, postings) == 0
        and earned_by(broker, unit, postings)
          == if sold == unit { money_rules.shares_for(broker, shares, commission) } else { 0 }
    }
  }

  if not shares.is_empty() {
    shares_are_posted(postings[..shares.size - 1], shares[..shares.size - 1], sold, commission)
  }
}
