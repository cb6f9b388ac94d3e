// A slow model, which walks the calendar a day at a time and keeps a row for each broker. It's
// written from the rules in README.md and NOTES.md, and calls none of the library's.
import ./world { Cost, Merge, Step, Terms, Unit, dirhams, pool, project_name, time_on }

pub data Row {
  is_registered: Bool = false,
  ticket: Int? = none,  // the lowest ticket is protected
  last_day: Int = -1,
  was_active: Bool = false,
  owed_through: Int = -1,
}

pub data Model { terms: Terms, rows: List<Row>, tickets: Int = 0 }

fn Model.line(self) -> List<Int> {
  [0, 1, 2]
    .filter(broker => @rows[broker].ticket is not none)
    .sorted_by(broker => @rows[broker].ticket else 0)
}

fn Model.owe(edit self, broker: Int, through: Int) {
  @rows[broker].owed_through = max(@rows[broker].owed_through, through)
}

fn Model.take_step(edit self, step: Step) {
  holder = @line().first()
  var row = @rows[step.broker]
  @tickets += 1
  match step.kind {
    :registration => if not row.is_registered {
      row = Row { is_registered: true, ticket: @tickets, last_day: step.day + @terms.registration }
    }
    :viewing | :meeting => if row.is_registered {
      days = if step.kind is :viewing { @terms.viewing } else { @terms.meeting }
      row = Row {
        ..row,
        ticket: row.ticket else @tickets,
        last_day: max(row.last_day, step.day + days),
        was_active: true,
      }
    }
    :switch => {
      if holder is some(left) and left != step.broker {
        @owe(left, step.day + @terms.after_switch)
        @leave(left)
      }

      row = Row {
        ..row,
        is_registered: true,
        ticket: -@tickets,
        last_day: max(row.last_day, step.day + @terms.registration),
      }
    }
    :call | :reservation | :cancellation | :payout => {}
  }

  @rows[step.broker] = row
}

fn Model.give_sale_days(edit self, day: Int) {
  if @terms.sale is some(days) and @line().first() is some(seller) {
    @rows[seller].last_day = max(@rows[seller].last_day, day + days)
  }
}

fn Model.leave(edit self, broker: Int) {
  @rows[broker] = Row { is_registered: true, owed_through: @rows[broker].owed_through }
}

fn Model.end_day(edit self, day: Int) {
  for position, broker in @line() {
    if @rows[broker].last_day != day { continue }
    if position == 0 and @rows[broker].was_active { @owe(broker, day + @terms.after_lapse) }
    @leave(broker)
  }
}

// Each former broker, with their hundredths of a percent.
fn Model.shares(self, day: Int) -> List<(Int, Int)> {
  owed = [0, 1, 2].filter(broker => @line().first() != broker and @rows[broker].owed_through >= day)
  List.filled_by(
    owed.size,
    i => (owed[i], pool / owed.size + if i < pool % owed.size { 1 } else { 0 }),
  )
}

pub fn is_same_person(a: Int, b: Int, merges: [Merge], today: Int) -> Bool {
  var labels: List<Int> = [0, 1, 2]
  for merge in merges.filter(merge => merge.day <= today) {
    (from, to) = (labels[merge.buyer], labels[merge.same_as])
    labels = labels.map(label => if label == from { to } else { label })
  }

  labels[a] == labels[b]
}

pub fn registrations_first(steps: [Step]) -> List<Step> {
  steps.filter(step => step.kind is :registration)
    + steps.filter(step => step.kind is not :registration)
}

pub data Sale {
  unit: Unit,
  price: Cost,
  seller: Int?,
  shares: List<(Int, Int)>,
  extended_through: Int?,
  cancellation: Step? = none,
}

// The model at the end of `today`, with its sales, for one person's steps in one project.
pub fn walk(steps: [Step], terms: Terms, today: Int) -> (Model, List<Sale>) {
  var model = Model { terms, rows: List.filled(3, Row {}) }, sales = List<Sale>()
  for day in 0..=today {
    if day > 0 { model.end_day(day - 1) }
    for is_late in [false, true] {
      tied = steps.filter(step => step.day == day and step.is_late == is_late)
      for step in registrations_first(tied) {
        model.take_step(step)
        held = sales.find_where(sale => sale.unit == step.unit and sale.cancellation is none)
        if step.kind is :cancellation and held is some(i) { sales[i].cancellation = step }
        if step.kind is :reservation and held is none {
          seller = model.line().first()
          before = seller.map(broker => model.rows[broker].last_day)
          if not sales.any(sale => sale.unit == step.unit) { model.give_sale_days(day) }
          after = seller.map(broker => model.rows[broker].last_day)
          sales.push(Sale {
            unit: step.unit,
            price: step.price,
            seller,
            shares: model.shares(day),
            extended_through: if after == before { none } else { after },
          })
        }
      }
    }
  }

  (model, sales)
}

// The standing at the end of `today`, for one person's steps in one project.
pub fn expected(steps: [Step], terms: Terms, today: Int) -> List<Text> {
  (model, sales) = walk(steps, terms, today)
  var lines = List<Text>()
  for sale in sales {
    seller = sale.seller.map(broker => "broker{broker}") else "direct"
    lines.push("sale {seller} {if sale.shares.is_empty() { 10_000 } else { 10_000 - pool }}")
    for (broker, part) in sale.shares { lines.push("share broker{broker} {part}") }
    if sale.cancellation is some(step) { lines.push("cancelled {time_on(step.day, step.is_late)}") }
  }

  for position, broker in model.line() {
    lines.push(
      "{if position == 0 { "protected" } else { "contesting" }} broker{broker} {model.rows[broker].last_day}"
    )
  }

  for (broker, part) in model.shares(today) {
    lines.push("former broker{broker} {part} {model.rows[broker].owed_through}")
  }

  lines
}

// What one person has in one project.
pub data Holding { records: List<Int>, in_hills: Bool, sales: List<Sale>, payouts: List<Step> }

// They're in order of project and first record, and have only the sales that weren't cancelled.
pub fn holdings(steps: [Step], merges: [Merge], terms: Terms, today: Int) -> List<Holding> {
  var all = List<Holding>()
  for in_hills in [true, false] {
    for buyer in 0..3 {
      records = [0, 1, 2].filter(other => is_same_person(other, buyer, merges, today))
      if records[0] != buyer { continue }

      own = steps.filter(step => step.in_hills == in_hills and records.has(step.buyer))
      all.push(Holding {
        records,
        in_hills,
        sales: walk(own, terms, today).1.filter(sale => sale.cancellation is none),
        payouts: own.filter(step => step.kind is :payout and step.day <= today),
      })
    }
  }

  all
}

fn Sale.commission(self, terms: Terms) -> Int { (@price * terms.commission + 5000) / 10_000 }

// What a broker gets of this sale, in fils, or with none what the developer keeps.
fn Sale.fils_for(self, payee: Int?, terms: Terms) -> Int {
  var rest = @commission(terms)
  for (broker, part) in @shares {
    fils = @commission(terms) * part / 10_000
    if payee == broker { return fils }
    rest -= fils
  }

  if payee == @seller { rest } else { 0 }
}

fn figures(earned: Int, paid: Int) -> Text {
  "earned {dirhams(earned)}, paid {dirhams(paid)}, due {dirhams(earned - paid)}"
}

// The statement for those who are `shown`, with a line of text for each of its lines.
pub fn expected_statement(shown: [Holding], everyone: [Holding], terms: Terms) -> List<Text> {
  var lines = List<Text>()
  for broker in 0..3 {
    var own = List<Text>(), all_earned = 0, all_paid = 0
    for in_hills in [true, false] {
      for unit in [0, 1, 10, 11, 12, 13, 14, 15, 2, 3, 4, 5, 6, 7, 8, 9] {
        for holding in shown.filter(each => each.in_hills == in_hills) {
          sales = holding.sales.filter(sale => sale.unit == unit)
          earned = sales.sum(sale => sale.fils_for(broker, terms))
          payouts = holding.payouts.filter(step => step.unit == unit and step.broker == broker)
          paid = payouts.sum(step => Int(step.paid))
          if earned == 0 and paid == 0 { continue }

          is_doubled = not sales.is_empty() and everyone.any(other => {
            other.in_hills == in_hills
              and other.records != holding.records
              and other.sales.any(sale => sale.unit == unit)
          })

          person = holding.records.map(record => "buyer{record}").join(" + ")
          own.push(
            "  {project_name(in_hills)}, unit {unit}, {person}: {figures(earned, paid)}{check(is_doubled)}"
          )
          all_earned += earned
          all_paid += paid
        }
      }
    }

    if not own.is_empty() {
      lines.append(["broker{broker}: {figures(all_earned, all_paid)}"] + own)
    }
  }

  sales = shown.flat_map(holding => holding.sales)
  total = dirhams(sales.sum(sale => sale.commission(terms)))
  kept = dirhams(sales.sum(sale => sale.fils_for(none, terms)))
  lines + ["Commission: {total}, of which the developer keeps {kept}"]
}

pub fn check(is_doubled: Bool) -> Str {
  if is_doubled { ", CHECK: another person also holds this unit" } else { "" }
}

// The rows that are about the same unit, project and person as `steps[i]`, by any merge. First come
// those that count before it, and then those after it, each in order.
pub fn rows_around(i: Int, steps: [Step], merges: [Merge]) -> (List<Step>, List<Step>) {
  step = steps[i]
  rows = List
    .filled_by(steps.size, j => j)
    .filter(j => {
      (steps[j].unit, steps[j].in_hills) == (step.unit, step.in_hills)
        and is_same_person(steps[j].buyer, step.buyer, merges, 20)
    })
    .sorted_by(j => (steps[j].day, steps[j].is_late))
  own = rows.find(i) else panic("a row is about its own unit")
  (rows[..own].map(j => steps[j]), rows[own + 1..].map(j => steps[j]))
}

fn Step.ties_with(self, other: Step) -> Bool { (@day, @is_late) == (other.day, other.is_late) }

// Some words of the warning that `step` should get, if any.
pub fn expected_warning(step: Step, before: [Step], after: [Step], has_prices: Bool) -> Text? {
  // The sale that stands just before this row, and its repeats.
  since = before.find_last_where(row => row.kind is :cancellation) else 0
  reservations = before[since..].filter(row => row.kind is :reservation)
  if step.kind is :reservation and reservations.first() is some(sale) {
    if after.any(row => row.kind is :cancellation and row.ties_with(step)) { return "same time" }
    if has_prices and step.price != sale.price { return "another price" }
  }

  if step.kind is :cancellation {
    if not before.any(row => row.kind is :reservation) { return "no earlier reservation" }
    if Set.of(reservations.map(row => row.buyer)).size > 1 { return "more than one record" }
  }

  if step.kind is :payout {
    tied = before.filter(row => row.kind is :payout and row.ties_with(step))
    if tied.any(row => (row.broker, row.paid) == (step.broker, step.paid)) { return "same payout" }
  }

  none
}
