{
  "fps": 24,
  "axes": [
    {"name": "track", "max_speed": 1.5, "max_acceleration": 1},
    {"name": "boom", "max_speed": 15, "max_acceleration": 20},
    {"name": "pan", "max_speed": 40, "max_acceleration": 60}
  ],
  "keys": [
    {"at": {"track": 0, "boom": -5, "pan": 0}},
    {"name": "door", "at": {"track": 2, "boom": 0, "pan": 10}, "frame": 72},
    {"at": {"track": 5, "boom": 10, "pan": 30}},
    {"name": "balcony", "at": {"track": 6, "boom": 35, "pan": 120}}
  ]
}
