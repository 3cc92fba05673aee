[
  {"date": "2027-07-05", "setbacks": [
    {"type": "missed", "grower": "Evans", "loads": 6, "cause": "choice"},
    {"type": "mill_stoppage", "capacity": 20}
  ]},
  {"date": "2027-07-06", "notices": [{"type": "cut", "grower": "Bhatt", "loads": 9}]},
  {"date": "2027-08-09", "setbacks": [{"type": "rain", "group": "River"}]},
  {"date": "2027-08-10", "notices": [{"type": "group_capacity", "group": "River", "loads": 0}]},
  {"date": "2027-09-13", "setbacks": [{"type": "breakdown", "group": "Ridge", "capacity": 5}]},
  {"date": "2027-10-01", "notices": [{"type": "estimate", "grower": "Costa", "loads": 180}]}
]
