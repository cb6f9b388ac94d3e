{
  "registration_days": 30,
  "activity_days": {"viewing": 45, "meeting": 14},
  "other_activities": ["call"],
  "former_share": {"percent": 25, "days_after_switch": 60, "days_after_lapse": 30},
  "commission_percent": 4
}
