import unicode
import ./events { Payout }
import ./policy { FormerShare }
import ./shares { Credit }

const terms = Policy {
  registration_days: 30,
  activity_days: Map.of_pairs([("viewing", 45)]),
  former_share: FormerShare { percent: 25, days_after_switch: 60, days_after_lapse: 15 },
}

fn when(text: Str) -> Time { Time.read(text) else panic("a test's times are valid") }

fn Ledger.add(edit self, at: Str, buyer: Name, action: Action, project: Name = "Marina") {
  @record(Event { at: when(at), buyer, project, action })
}

fn Ledger.protected(self, at: Str, buyer: Name, project: Name = "Marina") -> Text {
  period = @standing(buyer, project, when(at)).protected else return "nobody"
  "{period.broker} {period.expires}"
}

test "protection ends at midnight in Dubai" {
  var ledger = Ledger.new(terms)
  ledger.add("2026-01-01 23:59", "ann", :registration("palm"))
  expect ledger.protected("2026-01-01 23:58", "ann") == "nobody"
  expect ledger.protected("2026-01-01 23:59", "ann") == "palm 2026-01-31"
  expect ledger.protected("2026-01-31T19:59:59Z", "ann") == "palm 2026-01-31"
  expect ledger.protected("2026-01-31T20:00:00Z", "ann") == "nobody"
}

test "each buyer and each project is separate" {
  var ledger = Ledger.new(terms)
  ledger.add("2026-01-01 10:00", "bo", :registration("creek"))
  ledger.add("2026-01-02 10:00", "ann", :registration("palm"))
  ledger.add("2026-01-03 10:00", "ann", :registration("dune"), "Hills")
  ledger.add("2026-02-01 10:00", "cy", :registration("dune"))
  expect ledger.protected("2026-01-04 10:00", "stranger") == "nobody"
  expect ledger.standings(when("2026-01-04 10:00"))
      .map(each => "{each.buyers[0]} {each.project} {each.protected?.broker else "nobody"}")
    == ["ann Hills dune", "ann Marina palm", "bo Marina creek"]
}

test "events count in order of time, and a tie goes to the one that was recorded first" {
  var ledger = Ledger.new(terms)
  ledger.add("2026-01-02 10:00", "ann", :registration("creek"))
  ledger.add("2026-01-01 10:00", "ann", :registration("palm"))
  ledger.add("2026-01-01 10:00", "ann", :registration("dune"))
  found = ledger.standing("ann", "Marina", when("2026-01-03 10:00"))
  expect found.protected?.broker == "palm"
  expect found.contesting.map(period => period.broker) == ["dune", "creek"]
}

test "a later switch doesn't take a reservation away" {
  var ledger = Ledger.new(terms)
  ledger.add("2026-01-01 10:00", "ann", :registration("palm"))
  ledger.add("2026-01-05 10:00", "ann", :reservation("1204", none))
  ledger.add("2026-01-05 10:01", "ann", :switch("dune"))
  ledger.add("2026-01-05 10:02", "ann", :reservation("1205", none))
  found = ledger.standing("ann", "Marina", when("2026-01-06 10:00"))
  expect found.reservations.map(reservation => reservation.credit)
    == [Credit.whole("palm"), Credit.shared("dune", ["palm"], 25)]
  expect found.former.map(each => "{each.broker} {each.percent} {each.expires}")
    == ["palm 25.00 2026-03-06"]
}

test "entering a sale again doesn't move it, but another unit or person is another sale" {
  var ledger = Ledger.new(terms)
  ledger.add("2026-01-01 10:00", "ann", :reservation("12a", none))
  ledger.add("2026-01-02 10:00", "ann", :registration("palm"))
  ledger.add("2026-01-03 10:00", "ann", :reservation("12a", none))
  ledger.add("2026-01-03 10:00", "ann", :reservation("12b", none))
  ledger.add("2026-01-04 10:00", "bo", :reservation("12a", none))
  expect ledger.standings(when("2026-01-05 10:00")).flat_map(found => {
    found.reservations.map(
      each => "{found.buyers[0]} {each.unit} {each.credit.broker else "direct"}"
    )
  }) == ["ann 12a direct", "ann 12b palm", "bo 12a direct"]
}

test "a cancellation ends only its own sale, and the next reservation is a new one" {
  var ledger = Ledger.new(terms)
  ledger.add("2026-01-01 10:00", "ann", :reservation("7", none))
  ledger.add("2026-01-01 10:00", "ann", :reservation("8", none))
  ledger.add("2026-01-01 10:00", "ann", :reservation("7", none), "Hills")
  ledger.add("2026-01-01 10:00", "bo", :reservation("7", none))
  ledger.add("2026-01-02 10:00", "ann", :registration("palm"))
  for action in [Action.cancellation("7"), :reservation("7", none), :cancellation("7")] {
    ledger.add("2026-01-03 10:00", "ann", action)
  }

  ledger.add("2026-01-04 10:00", "ann", :cancellation("7"))
  ledger.add("2026-01-05 10:00", "ann", :reservation("7", none))
  expect ledger.standings(when("2026-01-05 10:00")).flat_map(found => {
    found.reservations.map(each => {
      ending = each.cancelled_at.map(at => "until {at}") else "held"
      "{found.buyers[0]} {found.project} {each.unit} {each.credit.broker else "direct"} {ending}"
    })
  })
    == [
      "ann Hills 7 direct held",
      "ann Marina 7 direct until 2026-01-03 10:00",
      "ann Marina 8 direct held",
      "ann Marina 7 palm until 2026-01-03 10:00",
      "ann Marina 7 palm held",
      "bo Marina 7 direct held",
    ]
}

test "with a commission, a reservation needs a price, and a repeat's counts for nothing" {
  var ledger = Ledger.new(Policy { ..terms, commission_percent: 4 })
  at = "2026-01-01 10:00"
  expect ledger.add(at, "ann", :reservation("7", none)) fails :no_price
  ledger.add(at, "ann", :reservation("7", 100))
  ledger.add(at, "ann", :reservation("7", 200))
  ledger.add(at, "ann", :cancellation("7"))
  ledger.add(at, "ann", :reservation("7", 300))
  expect ledger.standing("ann", "Marina", when(at)).reservations.map(each => each.price)
    == [100, 300]
}

test "a sale protects its broker from its own day, and never shortens their period" {
  (days, expires) = each((0, "01-31"), (11, "01-31"), (12, "02-01"), (90, "04-20"))
  var ledger = Ledger.new(Policy { ..terms, sale_days: days })
  ledger.add("2026-01-01 10:00", "ann", :registration("palm"))
  ledger.add("2026-01-01 10:00", "bo", :registration("palm"))
  ledger.add("2026-01-20 23:59", "ann", :reservation("7", none))
  ledger.add("2026-01-20 23:59", "ann", :reservation("8", none))
  expect ledger.protected("2026-01-21 10:00", "ann") == "palm 2026-{expires}"
  expect ledger.protected("2026-01-21 10:00", "bo") == "palm 2026-01-31"
}

test "a cancellation takes no days away, and doesn't let its unit earn them again" {
  var ledger = Ledger.new(Policy { ..terms, sale_days: 90 })
  ledger.add("2026-01-01 10:00", "ann", :registration("palm"))
  ledger.add("2026-01-20 10:00", "ann", :reservation("7", none))
  is_cancelled = each(false, true)
  if is_cancelled { ledger.add("2026-01-25 10:00", "ann", :cancellation("7")) }
  ledger.add("2026-04-01 10:00", "ann", :reservation("7", none))
  expect ledger.protected("2026-04-01 10:00", "ann") == "palm 2026-04-20"
  expect ledger.standing("ann", "Marina", when("2026-04-01 10:00")).reservations.size
    == 1 + Int(is_cancelled)
}

test "a unit that was first sold directly earns no days when a broker sells it again" {
  var ledger = Ledger.new(Policy { ..terms, sale_days: 90 })
  ledger.add("2026-01-01 10:00", "ann", :reservation("7", none))
  ledger.add("2026-01-02 10:00", "ann", :cancellation("7"))
  ledger.add("2026-01-03 10:00", "ann", :registration("palm"))
  ledger.add("2026-01-04 10:00", "ann", :reservation("7", none))
  expect ledger.protected("2026-01-04 10:00", "ann") == "palm 2026-02-02"
}

test "a cancellation with no sale to end doesn't cost the first sale its days" {
  var ledger = Ledger.new(Policy { ..terms, sale_days: 90 })
  ledger.add("2026-01-01 10:00", "ann", :registration("palm"))
  ledger.add("2026-01-02 10:00", "ann", :cancellation("7"))
  ledger.add("2026-01-20 10:00", "ann", :reservation("7", none))
  expect ledger.protected("2026-01-20 10:00", "ann") == "palm 2026-04-20"
}

test "there's no statement without a commission" {
  expect Ledger.new(terms).statement(when("2026-01-01 10:00")) fails NoCommission {}
}

test "a misspelled activity, broker or project is refused" {
  var ledger = Ledger.new(terms)
  at = "2026-01-01 10:00"
  ledger.add(at, "ann", :registration("palm"))
  expect ledger.add(at, "ann", :activity("palm", "veiwing")) fails :unknown_activity("veiwing")
  expect ledger.add(at, "ann", :registration("PALM")) fails :spelled_two_ways("palm", "PALM")
  expect ledger.add(at, "ann", :switch("dune"), "marina") fails :spelled_two_ways(
    "Marina",
    "marina",
  )
}

fn each_action_by(broker: Name) -> Action {
  payout = Payout { unit: "7", broker, amount: 100 }
  each(Action.registration(broker), :activity(broker, "viewing"), :switch(broker), :payout(payout))
}

test "an event of any kind needs exactly the names on the office's lists" {
  var ledger = Ledger.new(Policy { ..terms, brokers: ["Palm"], projects: ["Marina"] })
  at = "2026-01-01 10:00"
  action = each_action_by("Palm")
  (broker, project) = each(("PALM", "MARINA"), ("Marina", "Palm"))
  expect ledger.add(at, "ann", each_action_by(broker)) fails :unknown_broker(broker)
  expect ledger.add(at, "ann", action, project) fails :unknown_project(project)
  expect ledger.add(at, "ann", :reservation("7", none), project) fails :unknown_project(project)
  expect ledger.add(at, "ann", :cancellation("7"), project) fails :unknown_project(project)
  expect ledger.add(at, "ann", action) succeeds
}

fn each_two_spellings() -> (Name, Name) {
  each(
    ("Palm", "PALM"),
    ("Işık Emlak", "IŞIK EMLAK"),
    ("İpek", "ipek"),
    ("İpek", "I\u{307}pek"),
    ("Caf\u{e9}", "Cafe\u{301}"),
    ("Palm Realty", "Palm  Realty"),
    ("Palm Realty", "Palm\u{a0}Realty"),
  )
}

test "a broker's second spelling is refused, whichever events the two are in" {
  var ledger = Ledger.new(terms)
  (first, second) = each_two_spellings()
  ledger.add("2026-01-01 10:00", "ann", each_action_by(first))

  // It's refused for another buyer and in another project too, since records can be merged later.
  (buyer, project) = each(("ann", "Marina"), ("bo", "Hills"))
  expect ledger.add(
    "2026-01-02 10:00",
    buyer,
    each_action_by(second),
    project,
  ) fails :spelled_two_ways(first, second)
}

fn each_action_on(unit: Name) -> Action {
  payout = Payout { unit, broker: "palm", amount: 100 }
  each(Action.reservation(unit, none), :cancellation(unit), :payout(payout))
}

test "a unit's second spelling is refused in its own project, whichever events the two are in" {
  var ledger = Ledger.new(terms)
  (first, second) = each_two_spellings()
  at = "2026-01-01 10:00"
  ledger.add(at, "ann", each_action_on(first))
  action = each_action_on(second)
  expect ledger.add(at, each("ann", "bo"), action) fails :spelled_two_ways(first, second)
  expect ledger.add(at, "ann", action, "Hills") succeeds
}

test "a switch to another spelling neither renews protection nor pays the broker twice" {
  var ledger = Ledger.new(terms)
  ledger.add("2026-01-01 10:00", "ann", :registration("Palm"))
  expect ledger.add("2026-01-30 10:00", "ann", :switch("PALM")) fails :spelled_two_ways(_, _)
  ledger.add("2026-01-31 10:00", "ann", :reservation("1204", none))
  found = ledger.standing("ann", "Marina", when("2026-02-01 10:00"))
  expect found.protected is none and found.reservations[0].credit == Credit.whole("Palm")
}

test "a project with a stray space isn't a second project, but other names are kept apart" {
  var ledger = Ledger.new(terms)
  at = "2026-01-01 10:00"
  ledger.add(at, "ann", :registration("Al Noor"), "Marina Gate")
  expect ledger.add(at, "ann", :registration("dune"), "Marina  Gate") fails :spelled_two_ways(
    "Marina Gate",
    "Marina  Gate",
  )
  for broker in ["Alnoor", "Al Noor 2", "Al N\u{f3}or"] {
    ledger.add(at, "ann", :registration(broker), "Marina Gate")
  }

  expect ledger.standing("ann", "Marina Gate", when(at)).contesting.size == 3
}

test "a project is found by another spelling, and answered for under its own" {
  var ledger = Ledger.new(terms)
  at = "2026-01-01 10:00"
  ledger.add(at, "ann", :registration("palm"), "Marina Gate")
  found = ledger.standing("ann", each("marina gate", "MARINA  GATE"), when(at))
  expect found.project == "Marina Gate" and found.protected?.broker == "palm"

  other = ledger.standing("ann", "Marina-Gate", when(at))
  expect other.project == "Marina-Gate" and other.protected is none
}

fn all_chars() -> List<Char> {
  var chars = List<Char>()
  for code in 0..=0x10ffff {
    if Char.of(u32(code)) is some(char) { chars.push(char) }
  }

  chars
}

// True if one ledger takes the two for different brokers, or for different projects.
fn are_told_apart(first: Name, second: Str) -> Bool {
  other = Name.of(second) else return false
  var ledger = Ledger.new(terms)
  at = "2026-01-01 10:00"
  ledger.add(at, "ann", :registration(first), first)
  other != first and [(first, other), (other, first)].any(((broker, project)) => {
    var tried = copy ledger
    tried.add(at, "ann", :registration(broker), project) catch :spelled_two_ways(_, _) {
      return false
    }

    true
  })
}

// True if `asked` is a name, and asking by it misses the project.
fn is_missed(project: Name, asked: Str) -> Bool {
  other = Name.of(asked) else return false
  var ledger = Ledger.new(terms)
  at = "2026-01-01 10:00"
  ledger.add(at, "ann", :registration("palm"), project)
  ledger.standing("ann", other, when(at)) != ledger.standing("ann", project, when(at))
}

test "no invisible character makes a second broker or project, wherever it is" {
  name: Name = each("Al Noor", "Caf\u{e9} 2", "دار النور")
  letters = name.char_list().map(char => "{char}")
  expect are_told_apart(name, "{name}x") and is_missed(name, "{name}x")
  for char in all_chars().filter(unicode.is_default_ignorable) {
    for i in 0..=letters.size {
      other = "{letters[..i].join("")}{char}{letters[i..].join("")}"
      expect not are_told_apart(name, other) and not is_missed(name, other)
    }
  }
}

test "no letter's other case makes a second broker or project" {
  for char in all_chars().filter(char => unicode.is_upper(char) or unicode.is_lower(char)) {
    name: Name = "a{char}b"
    for other in [unicode.upper(name), unicode.lower(name), unicode.lower_simple(name)] {
      expect not are_told_apart(name, other) and not is_missed(name, other)
    }
  }
}

test "no invisible character makes a second record of a buyer whose name is plain" {
  for char in all_chars().filter(unicode.is_default_ignorable) {
    expect ["{char}B-101", "B-{char}101", "B-101{char}", "{char}"].all(
      text => Name.of(text) is none
    )
  }
}

test "a refused event doesn't settle how its names are spelled" {
  var ledger = Ledger.new(terms)
  at = "2026-01-01 10:00"
  ledger.add(at, "ann", :registration("palm"))
  expect ledger.add(at, "ann", :switch("PALM"), "HILLS") fails :spelled_two_ways("palm", "PALM")
  ledger.add(at, "ann", :switch("palm"), "Hills")
  expect ledger.protected(at, "ann", "Hills") == "palm 2026-01-31"
}

test "an event is refused if its dates might not fit the calendar" {
  var ledger = Ledger.new(terms)
  expect ledger.add("9999-09-18 10:00", "ann", :registration("palm")) fails :past_the_calendar
  ledger.add("9999-09-17 10:00", "ann", :registration("palm"))
  ledger.add("9999-09-17 10:00", "ann", :activity("palm", "viewing"))
  expect ledger.protected("9999-11-01 10:00", "ann") == "palm 9999-11-01"
  expect ledger.protected("9999-12-31 23:59", "ann") == "nobody"
}

test "the last event that's accepted still has room for its period and its share" {
  (registration, viewing) = each((3, 9), (9, 3))
  (after_switch, after_lapse) = each((2, 7), (7, 2))
  var ledger = Ledger.new(Policy {
    registration_days: registration,
    activity_days: Map.of_pairs([("viewing", viewing), ("meeting", 1)]),
    former_share: FormerShare {
      percent: 25,
      days_after_switch: after_switch,
      days_after_lapse: after_lapse,
    },
  })

  expect ledger.add("9999-12-16 00:00", "ann", :registration("palm")) fails :past_the_calendar
  at = "9999-12-15 23:59"
  for action in [Action.registration("palm"), :switch("dune"), :activity("dune", "viewing")] {
    ledger.add(at, "ann", action)
  }

  expect ledger.protected("9999-12-24 23:59", "ann") == "dune 9999-12-24"
  former = ledger.standing("ann", "Marina", when("9999-12-25 00:00")).former
  expect former.map(each => "{each.broker} {each.expires}") == ["dune 9999-12-{24 + after_lapse}"]
}

test "a sale's period and its share have to fit the calendar too" {
  var ledger = Ledger.new(Policy { ..terms, sale_days: 90 })
  expect ledger.add("9999-08-04 00:00", "ann", :reservation("7", none)) fails :past_the_calendar
  for action in [
    Action.registration("palm"),
    :activity("palm", "viewing"),
    :reservation("7", none),
  ] {
    ledger.add("9999-08-03 23:59", "ann", action)
  }

  expect ledger.protected("9999-11-01 23:59", "ann") == "palm 9999-11-01"
  former = ledger.standing("ann", "Marina", when("9999-11-02 00:00")).former
  expect former.map(each => "{each.broker} {each.expires}") == ["palm 9999-11-16"]
}

test "a merge shows who came first, from the moment that it's found" {
  var ledger = Ledger.new(terms)
  ledger.add("2026-01-01 10:00", "ann", :registration("palm"))
  ledger.add("2026-01-10 10:00", "anne", :registration("dune"))
  ledger.add("2026-01-15 10:00", "anne", :reservation("1204", none))
  ledger.merge("anne", "ann", when("2026-01-20 10:00"))

  before = ledger.standing("anne", "Marina", when("2026-01-20 09:59"))
  expect before.protected?.broker == "dune" and before.reservations[0].credit.broker == "dune"

  after = ledger.standing(each("ann", "anne"), "Marina", when("2026-01-20 10:00"))
  expect after.protected?.broker == "palm" and after.reservations[0].credit.broker == "palm"
  expect ledger.standings(when("2026-01-20 10:00")) == [after]
  expect ledger.protected("2026-02-01 10:00", "ann") == "dune 2026-02-09"
}

test "registering the same person under a second record extends nothing" {
  var ledger = Ledger.new(terms)
  ledger.add("2026-01-01 10:00", "ann", :registration("palm"))
  ledger.add("2026-01-30 10:00", "anne", :registration("palm"))
  ledger.merge("ann", "anne", when("2026-01-31 10:00"))
  expect ledger.protected("2026-01-31 10:00", "anne") == "palm 2026-01-31"
}

test "merges chain, even through a record with no events, and may be made twice or loop" {
  var ledger = Ledger.new(terms)
  at = when("2026-01-01 10:00")
  ledger.add("2026-01-01 10:00", "c", :registration("palm"))
  ledger.add("2026-01-01 10:00", "a", :registration("dune"))
  ledger.merge("a", "b", at)
  ledger.merge("c", "b", at)
  (buyer, same_as) = each(("a", "a"), ("b", "a"), ("c", "a"))
  ledger.merge(buyer, same_as, at)
  expect ledger.standings(at).map(found => found.buyers.join(" ")) == ["a b c"]
  expect ledger.protected("2026-01-01 10:00", "a") == "palm 2026-01-31"
}
