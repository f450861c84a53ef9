{
  "datums": { "center": { "x": 0, "y": 0 }, "clocking": { "x": 0, "y": 380000 } },
  "holes": [
    { "id": "H1", "x": 400160, "y": 0, "diameter": 8020 },
    { "id": "H2", "x": 160, "y": 400000, "diameter": 8020 },
    { "id": "H3", "x": -399840, "y": 0, "diameter": 8020 },
    { "id": "H4", "x": 160, "y": -400000, "diameter": 8020 }
  ]
}
