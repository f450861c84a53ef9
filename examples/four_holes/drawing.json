{
  "datums": { "center": { "x": 0, "y": 0 }, "clocking": { "x": 0, "y": 380000 } },
  "max_rotation_degrees": 1,
  "callout": { "min_diameter": 8000, "max_diameter": 8100, "position_tolerance": 200, "earns_bonus": true },
  "holes": [
    { "id": "H1", "x": 400000, "y": 0 },
    { "id": "H2", "x": 0, "y": 400000 },
    { "id": "H3", "x": -400000, "y": 0 },
    { "id": "H4", "x": 0, "y": -400000 }
  ]
}
