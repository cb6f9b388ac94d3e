// Ties a Statement to money_rules.stet.
part of statement

// What the brokers earn and the developer keeps is exactly the commission.
pub spec fn Statement.adds_up(self) -> Bool {
  @accounts.sum(account => account.balance.earned.fils) + @developer_keeps.fils == @commission.fils
}

// True if these are the figures that the rules give for the `chosen` standings.
pub spec fn Statement.follows(self, chosen: [Standing], rate: Rate) -> Bool {
  @commission.fils == money_rules.total_commission(chosen, rate)
    and @developer_keeps.fils == money_rules.total_kept(chosen, rate)
    and @accounts.all_distinct(account => account.broker)
    and (every account in @accounts {
      is_totalled(account) and every line in account.lines {
        any found in chosen { has_figures_of(line, found, rate) }
      }
    })
    and every found in chosen {
      every broker: Name {
        every unit: Name {
          if needs_line(broker, unit, found, rate) {
            any account in @accounts {
              any line in account.lines { is_about(line, broker, unit, found) }
            }
          }
        }
      }
    }
}

pub spec fn is_totalled(account: Account) -> Bool {
  not account.lines.is_empty()
    and (every line in account.lines { line.broker == account.broker })
    and account.balance.earned.fils == earned_in(account.lines)
    and account.balance.paid.fils == account.lines.sum(line => line.balance.paid.fils)
}

pub spec fn earned_in(lines: [Line]) -> Int { lines.sum(line => line.balance.earned.fils) }

pub spec fn needs_line(broker: Name, unit: Name, found: Standing, rate: Rate) -> Bool {
  earned(broker, unit, found.reservations, rate) != 0 or paid(broker, unit, found.payouts) != 0
}

pub spec fn is_about(line: Line, broker: Name, unit: Name, found: Standing) -> Bool {
  line.broker == broker
    and line.unit == unit
    and line.project == found.project
    and line.buyers == found.buyers
}

pub spec fn has_figures_of(line: Line, found: Standing, rate: Rate) -> Bool {
  is_about(line, line.broker, line.unit, found)
    and needs_line(line.broker, line.unit, found, rate)
    and line.balance.earned.fils == earned(line.broker, line.unit, found.reservations, rate)
    and line.balance.paid.fils == paid(line.broker, line.unit, found.payouts)
}

spec fn earned_by(broker: Name, unit: Name, entries: [Entry]) -> Int {
  entries
    .filter(entry => (entry.broker, entry.unit) == (broker, unit))
    .sum(entry => entry.earned.units)
}

spec fn paid_to(broker: Name, unit: Name, entries: [Entry]) -> Int {
  entries
    .filter(entry => (entry.broker, entry.unit) == (broker, unit))
    .sum(entry => entry.paid.units)
}

spec fn are_entries_of(
  entries: [Entry],
  sales: [Reservation],
  payouts: [Payout],
  rate: Rate,
) -> Bool {
  every broker: Name {
    every unit: Name {
      earned_by(broker, unit, entries) == earned(broker, unit, sales, rate)
        and paid_to(broker, unit, entries) == paid(broker, unit, payouts)
    }
  }
}

spec fn come_to_nothing(broker: Name, unit: Name, entries: [Entry]) -> Bool {
  earned_by(broker, unit, entries) == 0 and paid_to(broker, unit, entries) == 0
}

spec fn sums_entries(line: Line, found: Standing, entries: [Entry]) -> Bool {
  is_about(line, line.broker, line.unit, found)
    and line.balance.earned.fils == earned_by(line.broker, line.unit, entries)
    and line.balance.paid.fils == paid_to(line.broker, line.unit, entries)
    and not come_to_nothing(line.broker, line.unit, entries)
}

// True if there's a line for just those brokers and units whose entries come to something.
spec fn sum_up(lines: [Line], found: Standing, entries: [Entry]) -> Bool {
  (every line in lines { sums_entries(line, found, entries) }) and every broker: Name {
    every unit: Name {
      come_to_nothing(broker, unit, entries)
        or any line in lines { is_about(line, broker, unit, found) }
    }
  }
}

spec fn are_lines_of(lines: [Line], chosen: [Standing], rate: Rate) -> Bool {
  (every line in lines {
    any found in chosen { has_figures_of(line, found, rate) }
  })
    and every found in chosen {
      every broker: Name {
        every unit: Name {
          if needs_line(broker, unit, found, rate) {
            any line in lines { is_about(line, broker, unit, found) }
          }
        }
      }
    }
}

spec fn are_accounts_of(accounts: [Account], lines: [Line]) -> Bool {
  accounts.all_distinct(account => account.broker)
    and (every account in accounts {
      is_totalled(account) and every line in account.lines { lines.has(line) }
    })
    and every line in lines {
      any account in accounts { account.lines.has(line) }
    }
}

proof fn one_more_standing(
  lines: [Line],
  chosen: [Standing],
  added: [Line],
  found: Standing,
  entries: [Entry],
  rate: Rate,
) {
  require are_lines_of(lines, chosen, rate), sum_up(added, found, entries)
  require are_entries_of(entries, found.reservations, found.payouts, rate)

  claim are_lines_of(lines + added, chosen + [found], rate)
}

proof fn parts_of(sale: Reservation, rate: Rate) {
  claim part_for(none, sale, rate)
    == if sale.credit.broker is none { rest_of(commission_of(sale, rate), sale.credit) } else { 0 }
  claim if sale.cancelled_at is not none {
    every payee: Name? { part_for(payee, sale, rate) == 0 }
  }
}

spec fn are_earnings(entries: [Entry], sale: Reservation, division: Division) -> Bool {
  count = sale.credit.former.size
  count <= division.former.size
    and entries.size == count + Int(sale.credit.broker is not none)
    and (every i, share in sale.credit.former {
      entries[i] == Entry { broker: share.broker, unit: sale.unit, earned: division.former[i] }
    })
    and if sale.credit.broker is some(broker) {
      entries[count] == Entry { broker, unit: sale.unit, earned: division.rest }
    }
}

proof fn one_more_sale(
  entries: [Entry],
  sales: [Reservation],
  added: [Entry],
  sale: Reservation,
  division: Division,
  rate: Rate,
) {
  require are_entries_of(entries, sales, [], rate), are_earnings(added, sale, division)
  require every i, share in sale.credit.former {
    division.former[i].units == share_of(commission_of(sale, rate), share)
  }

  require division.rest.units == rest_of(commission_of(sale, rate), sale.credit)

  claim are_entries_of(entries + added, sales + [sale], [], rate)
  claim added.sum(entry => entry.earned.units) + part_for(none, sale, rate)
    == commission_of(sale, rate)

  count = sale.credit.former.size
  parts_of(sale, rate)
  shares_are_entered(added[..count], sale.credit.former, sale.unit, commission_of(sale, rate))
  prove added == added[..count] + added[count..]
  prove every broker: Name {
    every unit: Name {
      earned_by(broker, unit, added)
          == (if sale.unit == unit { part_for(broker, sale, rate) } else { 0 })
        and paid_to(broker, unit, added) == 0
    }
  }
}

proof fn shares_are_entered(entries: [Entry], shares: [Share], sold: Name, commission: Int) {
  require entries.size == shares.size
  require every i, entry in entries {
    entry.broker == shares[i].broker
      and entry.unit == sold
      and entry.earned.units == share_of(commission, shares[i])
      and entry.paid == 0
  }

  claim entries.sum(entry => entry.earned.units) == shares.sum(share => share_of(commission, share))
  claim every broker: Name {
    every unit: Name {
      paid_to(broker, unit, entries) == 0
        and earned_by(broker, unit, entries)
          == if sold == unit { money_rules.shares_for(broker, shares, commission) } else { 0 }
    }
  }

  if not shares.is_empty() {
    shares_are_entered(entries[..shares.size - 1], shares[..shares.size - 1], sold, commission)
  }
}
