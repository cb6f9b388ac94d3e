// Shows that a broker who isn't in a history gets nothing from it.
part of ledger

spec fn is_stranger(broker: Name, steps: [Step]) -> Bool {
  every step in steps { broker_in(step.action) != broker }
}

proof fn stranger_has_nothing(broker: Name, today: Int, steps: [Step], policy: Policy) {
  require is_stranger(broker, steps)

  claim every spot in rules.line_at_end(steps, policy) { spot.broker != broker }
  claim every day: Int { not rules.has_share(broker, day, today, steps, policy) }
  decreases steps.size

  last = steps.last() else return
  stranger_has_nothing(broker, last.at.day, steps[..steps.size - 1], policy)
  spots_are_earned(steps, policy)
}

proof fn stranger_is_unpaid(broker: Name, sales: [Reservation], steps: [Step], policy: Policy) {
  require is_stranger(broker, steps), standing.are_credited(sales, steps, policy)

  claim every sale in sales { not pays(sale.credit, broker) }
  decreases steps.size

  last = steps.last() else return
  earlier = steps[..steps.size - 1]
  fewer = standing.sales_before(last, earlier, sales)
  stranger_has_nothing(broker, last.at.day, earlier, policy)
  stranger_is_unpaid(broker, fewer, earlier, policy)
}
