{
  "allowed_jump": 40,
  "bit_error_rates": [0.002, 0.004, 0.01, 0.03],
  "levels": [
    {"pressure": 0,   "frequency": 500, "hold_cost": 0.5, "costs": [0, 2, 5, 12, 30, 60]},
    {"pressure": 5,   "frequency": 180, "hold_cost": 1,   "costs": [3, 0, 1, 4, 15, 40]},
    {"pressure": 15,  "frequency": 150, "hold_cost": 1.5, "costs": [10, 2, 0, 1, 6, 25]},
    {"pressure": 30,  "frequency": 100, "hold_cost": 2,   "costs": [25, 9, 2, 0, 2, 12]},
    {"pressure": 60,  "frequency": 50,  "hold_cost": 4,   "costs": [60, 30, 12, 4, 0, 3]},
    {"pressure": 100, "frequency": 20,  "hold_cost": 9,   "costs": [120, 80, 45, 20, 6, 0]}
  ]
}
