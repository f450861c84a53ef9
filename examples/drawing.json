{
  "datums": { "center": { "x": 0, "y": 0 }, "clocking": { "x": 0, "y": 380000 } },
  "max_rotation_degrees": 0.02,
  "callout": { "min_diameter": 8000, "max_diameter": 8100, "position_tolerance": 200, "earns_bonus": true },
  "holes": [
    { "id": "H1", "x": 412000, "y": 0 },
    { "id": "H2", "x": 291328, "y": 291328 },
    { "id": "H3", "x": 0, "y": 412000 },
    { "id": "H4", "x": -291328, "y": 291328 },
    { "id": "H5", "x": -412000, "y": 0 },
    { "id": "H6", "x": -291328, "y": -291328 },
    { "id": "H7", "x": 0, "y": -412000 },
    { "id": "H8", "x": 291328, "y": -291328 }
  ]
}
