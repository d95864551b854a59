{"train": 545, "revision": 7, "calls": [
  {"station": "RTD", "name": "Rotterdam Centraal", "time": "10:05", "front_cm": 2000, "facing": "start",
   "arrives": [{"train": 545}], "departs": [{"train": 545}],
   "platform": {"name": "14", "length_cm": 30000, "zones": [
     {"letter": "A", "from_cm": 0, "to_cm": 5000}, {"letter": "B", "from_cm": 5000, "to_cm": 10000},
     {"letter": "C", "from_cm": 10000, "to_cm": 15000}, {"letter": "D", "from_cm": 15000, "to_cm": 20000},
     {"letter": "E", "from_cm": 20000, "to_cm": 25000}, {"letter": "F", "from_cm": 25000, "to_cm": 30000}]}},
  {"station": "GVC", "name": "Den Haag Centraal", "time": "10:03", "front_cm": 28000, "facing": "end",
   "arrives": [{"train": 1745}], "departs": [{"train": 1745}],
   "platform": {"name": "5", "length_cm": 30000, "zones": [
     {"letter": "A", "from_cm": 0, "to_cm": 5000}, {"letter": "B", "from_cm": 5000, "to_cm": 10000},
     {"letter": "C", "from_cm": 10000, "to_cm": 15000}, {"letter": "D", "from_cm": 15000, "to_cm": 20000},
     {"letter": "E", "from_cm": 20000, "to_cm": 25000}, {"letter": "F", "from_cm": 25000, "to_cm": 30000}]}},
  {"station": "GD", "name": "Gouda", "time": "10:24", "front_cm": 4500, "facing": "start",
   "stands_s": 180,
   "arrives": [{"train": 545}, {"train": 1745}], "departs": [{"train": 545}],
   "platform": {"name": "3", "length_cm": 30000, "zones": [
     {"letter": "A", "from_cm": 0, "to_cm": 5000}, {"letter": "B", "from_cm": 5000, "to_cm": 10000},
     {"letter": "C", "from_cm": 10000, "to_cm": 15000}, {"letter": "D", "from_cm": 15000, "to_cm": 20000},
     {"letter": "E", "from_cm": 20000, "to_cm": 25000}, {"letter": "F", "from_cm": 25000, "to_cm": 30000}]}},
  {"station": "UT", "name": "Utrecht Centraal", "time": "10:49", "front_cm": 26000, "facing": "end",
   "arrives": [{"train": 545}], "departs": [{"train": 545, "reverses": true}],
   "platform": {"name": "8", "length_cm": 30000, "zones": [
     {"letter": "A", "from_cm": 0, "to_cm": 5000}, {"letter": "B", "from_cm": 5000, "to_cm": 10000},
     {"letter": "C", "from_cm": 10000, "to_cm": 15000}, {"letter": "D", "from_cm": 15000, "to_cm": 20000},
     {"letter": "E", "from_cm": 20000, "to_cm": 25000}, {"letter": "F", "from_cm": 25000, "to_cm": 30000}]}},
  {"station": "AMF", "name": "Amersfoort Centraal", "time": "11:04", "front_cm": 3000, "facing": "start",
   "arrives": [{"train": 545}], "departs": [{"train": 545}],
   "platform": {"name": "2", "length_cm": 30000, "zones": [
     {"letter": "A", "from_cm": 0, "to_cm": 5000}, {"letter": "B", "from_cm": 5000, "to_cm": 10000},
     {"letter": "C", "from_cm": 10000, "to_cm": 15000}, {"letter": "D", "from_cm": 15000, "to_cm": 20000},
     {"letter": "E", "from_cm": 20000, "to_cm": 25000}, {"letter": "F", "from_cm": 25000, "to_cm": 30000}]}},
  {"station": "ZL", "name": "Zwolle", "time": "11:45", "front_cm": 5000, "facing": "start",
   "stands_s": 300,
   "arrives": [{"train": 545}], "departs": [{"train": 645, "units": 1}, {"train": 545, "units": 1}],
   "platform": {"name": "5", "length_cm": 30000, "zones": [
     {"letter": "A", "from_cm": 0, "to_cm": 5000}, {"letter": "B", "from_cm": 5000, "to_cm": 10000},
     {"letter": "C", "from_cm": 10000, "to_cm": 15000}, {"letter": "D", "from_cm": 15000, "to_cm": 20000},
     {"letter": "E", "from_cm": 20000, "to_cm": 25000}, {"letter": "F", "from_cm": 25000, "to_cm": 30000}]}},
  {"station": "MP", "name": "Meppel", "time": "12:01", "front_cm": 300, "facing": "start",
   "arrives": [{"train": 645}], "departs": [{"train": 645}],
   "platform": {"name": "1", "length_cm": 9000}},
  {"station": "LW", "name": "Leeuwarden", "time": "12:46", "front_cm": 1000, "facing": "start",
   "arrives": [{"train": 645}],
   "platform": {"name": "3", "length_cm": 20000, "zones": [
     {"letter": "A", "from_cm": 0, "to_cm": 5000}, {"letter": "B", "from_cm": 5000, "to_cm": 10000},
     {"letter": "C", "from_cm": 10000, "to_cm": 15000}, {"letter": "D", "from_cm": 15000, "to_cm": 20000}]}},
  {"station": "ASN", "name": "Assen", "time": "12:25", "front_cm": 6000, "facing": "start",
   "arrives": [{"train": 545}], "departs": [{"train": 545}],
   "platform": {"name": "2", "length_cm": 20000, "zones": [
     {"letter": "A", "from_cm": 0, "to_cm": 5000}, {"letter": "B", "from_cm": 5000, "to_cm": 10000},
     {"letter": "C", "from_cm": 10000, "to_cm": 15000}, {"letter": "D", "from_cm": 15000, "to_cm": 20000}]}},
  {"station": "GN", "name": "Groningen", "time": "12:42", "front_cm": 1000, "facing": "start",
   "arrives": [{"train": 545}],
   "platform": {"name": "4", "length_cm": 20000, "zones": [
     {"letter": "A", "from_cm": 0, "to_cm": 5000}, {"letter": "B", "from_cm": 5000, "to_cm": 10000},
     {"letter": "C", "from_cm": 10000, "to_cm": 15000}, {"letter": "D", "from_cm": 15000, "to_cm": 20000}]}}
]}
