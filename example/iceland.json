{
  "cod": {"value": 40, "most": 55000},
  "herring": {"value": 5, "most": 90000},
  "mackerel": {"value": 11, "most": 60000}
}
