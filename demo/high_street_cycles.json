{
  "cycle": 100,
  "min_cycle": 50,
  "max_cycle": 120,
  "phases": [
    {"name": "High St", "green": 38, "min_green": 10, "max_green": 45, "gap": 5},
    {"name": "Right turn", "green": 12, "min_green": 5, "max_green": 45, "gap": 5},
    {"name": "Mill Lane", "green": 20, "min_green": 7, "max_green": 45, "gap": 5},
    {"name": "Walk", "green": 8, "min_green": 6, "max_green": 45, "gap": 7}
  ],
  "dialogue": {
    "first_prompt": "SITE CODE?",
    "opening": [{"type": "HIGHST"}],
    "prompt": "COMMAND?",
    "set_green": [
      {"type": "GREEN", "until": "WHICH PHASE?"},
      {"type": "{phase}", "until": "SECONDS?"},
      {"type": "{seconds}"}
    ],
    "set_cycle": [{"type": "CYCLE", "until": "SECONDS?"}, {"type": "{seconds}"}],
    "run": [{"type": "RUN"}],
    "quit": [{"type": "QUIT"}],
    "refusals": ["*** ERROR"],
    "vehicle_delay": ["MEAN VEHICLE DELAY = #"],
    "pedestrian_wait": ["MEAN PEDESTRIAN WAIT = #"],
    "green_used": "PHASE {phase} GREEN #",
    "cycle_used": "CYCLE TIME #"
  }
}
