{
  "stocks": [
    {"name": "cod", "limit": 63000},
    {"name": "herring", "limit": 300000},
    {"name": "mackerel", "limit": 140000}
  ],
  "delegations": [
    {"name": "Norway", "command": ["./delegate.py", "norway.json"], "files": ["norway.json"]},
    {"name": "Iceland", "command": ["./delegate.py", "iceland.json"], "files": ["iceland.json"]},
    {"name": "Faroes", "command": ["./delegate.py", "faroes.json"], "files": ["faroes.json"]}
  ]
}
