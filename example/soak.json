{
  "session": {"start": ["power_on"], "end": ["power_off"], "idle": "5m"},
  "steps": ["rom", "kernel", "login"],
  "within": "30s",
  "disqualify": ["panic"]
}
