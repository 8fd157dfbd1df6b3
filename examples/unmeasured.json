{
  "allowed_jump": 40,
  "bit_error_rates": [0.002, 0.004, 0.01, 0.03],
  "levels": [
    {"pressure": 0,   "costs": [0, 2, 5, 12, 30, 60]},
    {"pressure": 5,   "costs": [3, 0, 1, 4, 15, 40]},
    {"pressure": 15,  "costs": [10, 2, 0, 1, 6, 25]},
    {"pressure": 30,  "costs": [25, 9, 2, 0, 2, 12]},
    {"pressure": 60,  "costs": [60, 30, 12, 4, 0, 3]},
    {"pressure": 100, "costs": [120, 80, 45, 20, 6, 0]}
  ]
}
