// Shows which of a history's reservations are sales.
part of ledger

proof fn sales_are_earliest_entries(sales: [Reservation], steps: [Step], policy: Policy) {
  require standing.are_credited(sales, steps, policy), is_in_order(steps)

  claim sales.all_distinct(sale => sale.unit)
  claim every step in steps {
    if step.action is :reservation(unit, _) {
      any sale in sales { sale.unit == unit and sale.at.moment <= step.at.moment }
    }
  }

  claim every sale in sales {
    any step in steps {
      step.at == sale.at and step.action == :reservation(sale.unit, sale.price)
    }
  }

  decreases steps.size

  last = steps.last() else return
  earlier = steps[..steps.size - 1]
  fewer = if rules.is_sale(last, earlier) { sales[..sales.size - 1] } else { sales }
  sales_are_earliest_entries(fewer, earlier, policy)
}
