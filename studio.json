{
  "volts": 230,
  "phase_limit_amps": [32, 32, 32],
  "circuits": [
    {"number": 1, "phase": 1, "lamps": [60, 60, 60], "priority": "safety", "curve": "switched"},
    {"number": 2, "phase": 1, "lamps": [2000, 2000], "priority": "high", "breaker_amps": 20},
    {"number": 3, "phase": 1, "lamps": [1000, 650, 650], "curve": "square"},
    {"number": 4, "phase": 1, "lamps": [1000, 1000], "priority": "low"},
    {"number": 5, "phase": 2, "lamps": [575, 575], "curve": "s_curve"},
    {"number": 6, "phase": 3, "lamps": [2000, 2000]}
  ]
}
