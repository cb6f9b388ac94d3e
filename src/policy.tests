fn refusal(source: Str) -> Text {
  _ = Policy.from_json(source) catch e { return "{e}" }
  "accepted"
}

test "a policy is read from JSON" {
  policy = Policy.from_json(
    `{"registration_days": 30, "activity_days": {"viewing": 45}, "other_activities": ["call"]}`
  )

  expect policy.registration_days == 30 and policy.activity_days.get("viewing") == 45
  expect policy.lists("viewing") and policy.lists("call") and not policy.lists("veiwing")
}

test "former brokers get some of the credit, and never all of it" {
  (percent, is_valid) =
    each(("0", false), ("0.01", true), ("99.99", true), ("100", false), ("12.345", false))
  source = `{"registration_days": 30, "activity_days": {}, "former_share":`
    + `{"percent": P, "days_after_switch": 60, "days_after_lapse": 0}}`.replace("P", percent)
  expect (refusal(source) == "accepted") == is_valid
}

test "a commission is above 0% and at most 100%, with up to two decimals" {
  with_percent = `{"registration_days": 30, "activity_days": {}, "commission_percent": P}`
  expect refusal(with_percent.replace("P", each("0.01", "2.5", "100", "null"))) == "accepted"
  expect refusal(with_percent.replace("P", each("0", "-4", "100.01", "2.125", "true")))
    .contains("commission_percent")
}

test "sale_days is optional, and is checked like the other periods" {
  with_days = `{"registration_days": 30, "activity_days": {}, "sale_days": D}`
  expect Policy.from_json(with_days.replace("D", "90")).sale_days == 90
  expect Policy.from_json(with_days.replace("D", "0")).sale_days == 0
  expect Policy.from_json(with_days.replace("D", "null")).sale_days is none

  bad = each("-1", "1.5", `"90"`, "true", "99999999999999999999")
  expect refusal(with_days.replace("D", bad))
    == refusal(`{"registration_days": D, "activity_days": {}}`.replace("D", bad))
      .replace("registration_days", "sale_days")
}

test "a policy that is wrong or unclear is refused" {
  expect refusal(`{"registration_days": -1, "activity_days": {}}`).contains("registration_days")
  expect refusal(`{"registration_days": 30}`).contains("activity_days")
  expect refusal(`{"registration_days": 30, "activity_days": {}, "other": []}`).contains("other")
  expect refusal(`{"registration_days": 30, "activity_days": {"call ": 1}}`)
    .contains("outer spaces")
  expect refusal(
    `{"registration_days": 30, "activity_days": {"call": 1}, "other_activities": ["call"]}`
  ).contains("can't be in both")
  expect refusal(`{"registration_days": 30, "activity_days": {"call": 1, "call": 45}}`)
    .contains("appears twice")
}

test "a policy can't make registering again a qualifying activity" {
  expect refusal(`{"registration_days": 30, "activity_days": {"registration": 30}}`)
    .contains("aren't activities")
}

test "a built-in event is not an activity, even with capitals" {
  kind = each("Registration", "SWITCH", "Reservation", "Cancellation", "Payout", "Same_Person")
  lists = each(`{"KIND": 30}`, `{}, "other_activities": ["KIND"]`).replace("KIND", kind)
  expect refusal("\{\"registration_days\": 30, \"activity_days\": {lists}}")
    .contains("aren't activities")
}
