const terms = Policy {
  registration_days: 30,
  activity_days: Map.of_pairs([("viewing", 45), ("meeting", 10)]),
  other_activities: ["call"],
  former_share: policy.FormerShare { percent: 25, days_after_switch: 60, days_after_lapse: 15 },
}

fn Contest.on(edit self, day: Day, action: Action) -> Outcome {
  _ = @advance_to(day, terms)
  @apply(action, terms)
}

// Who would be protected on `day` if nothing more happened, and through which day.
fn Contest.holder_on(self, day: Day) -> (Text, Int)? {
  var later = copy self
  _ = later.advance_to(day, terms)
  later.holder().map(place => ("{place.broker}", Int(place.last_day)))
}

// Who would get what for a reservation on `day`, if nothing more happened.
fn Contest.credit_on(self, day: Day) -> Text {
  var later = copy self
  :credited(credit, _) = later.on(day, :reservation("1204", none)) else return "not credited"
  former = credit.former.map(share => ", {share.broker} {share.percent}").join("")
  "{credit.broker else "direct"} {credit.percent}{former}"
}

// Palm is protected through day 30.
fn registered_by_palm() -> Contest {
  var contest = Contest.new(0)
  expect contest.on(0, :registration("palm")) == :earned(30)
  contest
}

test "a registration protects through its last day, and no longer" {
  contest = registered_by_palm()
  expect contest.holder_on(30) == ("palm", 30)
  expect contest.holder_on(31) is none
}

test "registering again earns nothing, before or after a lapse" {
  var contest = registered_by_palm()
  day = each(0, 30, 31, 5000)
  expect contest.on(day, :registration("palm")) == :no_effect(:already_registered)
  expect contest.holder_on(max(day, 31)) is none
}

test "a qualifying activity extends protection from its own day, and never shortens it" {
  var contest = registered_by_palm()
  expect contest.on(5, :activity("palm", "meeting")) == :already_covered(30)
  expect contest.on(30, :activity("palm", "viewing")) == :extended(75)
  expect contest.on(30, :activity("palm", "viewing")) == :already_covered(75)
  expect contest.on(70, :activity("palm", "call")) == :no_effect(:not_qualifying)
  expect contest.holder_on(75) == ("palm", 75)
}

test "an activity counts only for a broker who has registered the buyer" {
  var contest = registered_by_palm()
  expect contest.on(40, :activity("dune", "viewing")) == :no_effect(:not_registered)
  expect contest.holder() is none
  expect contest.on(40, :activity("palm", "viewing")) == :earned(85)
}

test "a rival waits, and takes over for what is left of their own period" {
  var contest = registered_by_palm()
  expect contest.on(10, :registration("dune")) == :waiting("palm", 40)
  expect contest.on(20, :activity("dune", "viewing")) == :waiting("palm", 65)
  expect contest.holder_on(30) == ("palm", 30)
  expect contest.holder_on(31) == ("dune", 65)
}

test "a broker who lapsed comes back at the end of the line" {
  var contest = registered_by_palm()
  _ = contest.on(10, :registration("dune"))
  expect contest.on(31, :activity("palm", "viewing")) == :waiting("dune", 76)
}

test "one silence can outlast several brokers, and skips one whose period ended in line" {
  var contest = registered_by_palm()
  _ = contest.on(0, :registration("dune"))
  _ = contest.on(1, :registration("creek"))
  palm = Place { broker: "palm", last_day: 30 }
  creek = Place { broker: "creek", last_day: 31 }
  expect contest.advance_to(100, terms)
    == [Lapse { lost: palm, successor: creek }, Lapse { lost: creek, successor: none }]
}

test "a switch moves protection at once, and the buyer isn't handed back" {
  var contest = registered_by_palm()
  _ = contest.on(1, :activity("palm", "viewing"))
  expect contest.on(2, :switch("dune")) == :switched("palm", 32)
  expect contest.on(3, :registration("palm")) == :no_effect(:already_registered)
  expect contest.on(30, :registration("dune")) == :no_effect(:already_registered)
  expect contest.holder_on(33) is none
}

test "a switch passes those who are waiting, and keeps a longer period" {
  var contest = registered_by_palm()
  _ = contest.on(1, :registration("creek"))
  _ = contest.on(2, :registration("dune"))
  _ = contest.on(3, :activity("dune", "viewing"))
  expect contest.on(4, :switch("dune")) == :switched("palm", 48)
  expect contest.line.map(place => place.broker) == ["dune", "creek"]
}

test "asking for the protected broker renews their period, and displaces nobody" {
  var contest = registered_by_palm()
  _ = contest.on(20, :registration("dune"))
  expect contest.on(30, :switch("palm")) == :extended(60)
  expect contest.on(30, :switch("palm")) == :no_effect(:already_protected)
  expect contest.line.map(place => place.broker) == ["palm", "dune"]
  expect contest.credit_on(60) == "palm 100.00"
  expect contest.credit_on(61) == "direct 100.00"
}

test "a buyer whom nobody holds may ask for any broker" {
  var contest = registered_by_palm()
  expect contest.on(40, :switch(each("palm", "dune"))) == :earned(70)
}

test "a reservation goes to the protected broker, and not to one who is waiting" {
  var contest = registered_by_palm()
  _ = contest.on(1, :registration("dune"))
  expect contest.credit_on(30) == "palm 100.00"
  expect contest.credit_on(31) == "dune 100.00"
  expect contest.credit_on(32) == "direct 100.00"
}

test "a broker whom the buyer left is owed a share for a time" {
  var contest = registered_by_palm()
  _ = contest.on(10, :switch("dune"))
  expect contest.credit_on(10) == "dune 75.00, palm 25.00"
  expect contest.credit_on(70) == "direct 75.00, palm 25.00"
  expect contest.credit_on(71) == "direct 100.00"
}

test "a broker who lapsed is owed a share only after a qualifying activity" {
  var contest = registered_by_palm()
  _ = contest.on(1, :activity("palm", "call"))
  expect contest.credit_on(31) == "direct 100.00"
  _ = contest.on(1, :activity("palm", "meeting"))
  expect contest.credit_on(45) == "direct 75.00, palm 25.00"
  expect contest.credit_on(46) == "direct 100.00"
}

test "a broker who was never protected is owed nothing" {
  var contest = registered_by_palm()
  _ = contest.on(0, :registration("dune"))
  _ = contest.on(0, :activity("dune", "meeting"))
  expect contest.credit_on(31) == "direct 100.00"
}

test "a second switch doesn't wash out the first broker's share" {
  var contest = registered_by_palm()
  _ = contest.on(1, :switch("dune"))
  _ = contest.on(2, :switch("creek"))
  expect contest.credit_on(2) == "creek 75.00, dune 12.50, palm 12.50"
}

test "a broker who wins the buyer back isn't paid twice" {
  var contest = registered_by_palm()
  _ = contest.on(1, :switch("dune"))
  _ = contest.on(2, :switch("palm"))
  expect contest.credit_on(2) == "palm 75.00, dune 25.00"
}

test "a policy with no former share owes none" {
  var contest = registered_by_palm()
  no_shares = Policy { ..terms, former_share: none }
  _ = contest.apply(:switch("dune"), no_shares)
  expect contest.credit(no_shares) == Credit.whole("dune")
}
