{
  "cod": {"value": 25, "most": 60000},
  "herring": {"value": 9, "most": 160000},
  "mackerel": {"value": 10, "most": 70000}
}
