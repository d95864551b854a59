{"train": 545, "revision": 7, "starts": [
  {"train": 545, "units": [{"number": 4011, "carriages": [
    {"number": 1, "length_cm": 2700},
    {"number": 2, "length_cm": 2650},
    {"number": 3, "length_cm": 2700}]}]},
  {"train": 1745, "units": [{"number": 4240, "carriages": [
    {"number": 1, "length_cm": 2700},
    {"number": 2, "length_cm": 2650},
    {"number": 3, "length_cm": 2650},
    {"number": 4, "length_cm": 2700}]}]}
]}
