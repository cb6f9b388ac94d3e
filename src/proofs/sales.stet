// Shows which of a history's reservations are sales, and which of those are cancelled.
part of ledger

proof fn reservations_have_sales(sales: [Reservation], steps: [Step], policy: Policy) {
  require standing.are_credited(sales, steps, policy), is_in_order(steps)

  claim every step in steps {
    if step.action is :reservation(unit, _) {
      any sale in sales { sale.unit == unit and stood_at(sale, step.at) }
    }
  }

  decreases steps.size

  last = steps.last() else return
  earlier = steps[..steps.size - 1]
  fewer = standing.sales_before(last, earlier, sales)
  reservations_have_sales(fewer, earlier, policy)
  sales_are_recorded(fewer, earlier, policy)
  standing.held_units(fewer, earlier, policy)
}

proof fn sales_are_recorded(sales: [Reservation], steps: [Step], policy: Policy) {
  require standing.are_credited(sales, steps, policy)

  claim every sale in sales {
    any step in steps {
      step.at == sale.at and step.action == :reservation(sale.unit, sale.price)
    }
  }

  claim every sale in sales {
    if sale.cancelled_at is some(ended) {
      any step in steps { step.at == ended and step.action == :cancellation(sale.unit) }
    }
  }

  decreases steps.size

  last = steps.last() else return
  earlier = steps[..steps.size - 1]
  sales_are_recorded(standing.sales_before(last, earlier, sales), earlier, policy)
}

proof fn sales_take_turns(sales: [Reservation], steps: [Step], policy: Policy) {
  require standing.are_credited(sales, steps, policy), is_in_order(steps)

  claim take_turns(sales)
  claim every sale in sales {
    if sale.cancelled_at is some(ended) { sale.at.moment <= ended.moment }
  }

  decreases steps.size

  last = steps.last() else return
  earlier = steps[..steps.size - 1]
  fewer = standing.sales_before(last, earlier, sales)
  sales_take_turns(fewer, earlier, policy)
  sales_are_recorded(fewer, earlier, policy)
  standing.held_units(fewer, earlier, policy)
}

proof fn cancellations_end_sales(sales: [Reservation], steps: [Step], policy: Policy) {
  require standing.are_credited(sales, steps, policy), is_in_order(steps)

  claim every step in steps {
    every sale in sales {
      if step.action == :cancellation(sale.unit) { not outlasts(sale, step.at) }
    }
  }

  decreases steps.size

  last = steps.last() else return
  earlier = steps[..steps.size - 1]
  fewer = standing.sales_before(last, earlier, sales)
  cancellations_end_sales(fewer, earlier, policy)
  sales_are_recorded(fewer, earlier, policy)
  standing.held_units(fewer, earlier, policy)
}

// A unit's first reservation is its first sale.
proof fn first_reservations_are_first_sales(sales: [Reservation], steps: [Step], policy: Policy) {
  require standing.are_credited(sales, steps, policy)

  claim every i, step in steps {
    if step.action is :reservation(unit, _)
        and not rules.has_reserved(unit, steps[..i])
        and rules.holder_on(step.at.day, steps[..i], policy) is some(broker) {
      is_first_sold_by(broker, unit, step.at, sales)
    }
  }

  decreases steps.size

  last = steps.last() else return
  earlier = steps[..steps.size - 1]
  fewer = standing.sales_before(last, earlier, sales)
  first_reservations_are_first_sales(fewer, earlier, policy)
  sales_are_recorded(fewer, earlier, policy)
  standing.held_units(fewer, earlier, policy)
}

proof fn reserved_units_were_sold(sales: [Reservation], steps: [Step], policy: Policy) {
  require standing.are_credited(sales, steps, policy), is_in_order(steps)

  claim every unit: Name {
    rules.has_reserved(unit, steps) == sales.any(sale => sale.unit == unit)
  }

  reservations_have_sales(sales, steps, policy)
  sales_are_recorded(sales, steps, policy)
}
