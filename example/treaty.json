{
  "stocks": [
    {"name": "cod", "limit": 90000, "opening": {"Norway": 50000, "Iceland": 30000, "Faroes": 10000}},
    {"name": "herring", "limit": 240000},
    {"name": "mackerel", "limit": 150000}
  ],
  "delegations": [
    {"name": "Norway", "command": ["./delegate.py", "norway.json"], "files": ["norway.json"]},
    {"name": "Iceland", "command": ["./delegate.py", "iceland.json"], "files": ["iceland.json"]},
    {"name": "Faroes", "command": ["./delegate.py", "faroes.json"], "files": ["faroes.json"]}
  ]
}
