{
  "tonnes_per_load": 24,
  "capacity": [
    {"from": "2027-07-01", "to": "2027-08-31", "loads": 40},
    {"from": "2027-09-03", "to": "2027-11-15", "loads": 44}
  ],
  "sweetness": [
    {"date": "2027-07-01", "percent": 11.2},
    {"date": "2027-09-10", "percent": 14.8},
    {"date": "2027-11-15", "percent": 12.1}
  ],
  "groups": [
    {"name": "River", "capacity": 30, "rounds": 4, "growers": [
      {"name": "Alvarez", "estimate": 1800},
      {"name": "Bhatt", "estimate": 900},
      {"name": "Costa", "estimate": 150}
    ]},
    {"name": "Ridge", "capacity": 28, "rounds": 4, "growers": [
      {"name": "Dlamini", "estimate": 1500},
      {"name": "Evans", "estimate": 1050}
    ]}
  ]
}
