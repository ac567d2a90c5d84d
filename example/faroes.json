{
  "cod": {"value": 22, "most": 15000},
  "herring": {"value": 6, "most": 50000},
  "mackerel": {"value": 18, "most": 85000}
}
