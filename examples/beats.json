{
  "fps": 24,
  "axes": [{"name": "track", "max_speed": 1.5, "max_acceleration": 1}],
  "keys": [
    {"at": {"track": 0}},
    {"name": "door", "at": {"track": 1.1}, "hold": 24},
    {"name": "balcony", "at": {"track": 3.5}, "takes": 96}
  ]
}
