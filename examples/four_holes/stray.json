{
  "datums": { "center": { "x": 500000, "y": 600000 }, "clocking": { "x": 120000, "y": 600000 } },
  "holes": [
    { "id": "H1", "x": 500000, "y": 1000160, "diameter": 8020 },
    { "id": "H2", "x": 100000, "y": 600000, "diameter": 8020 },
    { "id": "H3", "x": 500000, "y": 200000, "diameter": 8020 },
    { "id": "H4", "x": 900000, "y": 600000, "diameter": 8020 }
  ]
}
