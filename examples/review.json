{
  "datums": { "center": { "x": 651204, "y": 598377 }, "clocking": { "x": 642583, "y": 978290 } },
  "holes": [
    { "id": "H1", "x": 1063108, "y": 607824, "diameter": 8031 },
    { "id": "H2", "x": 935755, "y": 896300, "diameter": 8044 },
    { "id": "H3", "x": 641770, "y": 1010300, "diameter": 7988 },
    { "id": "H4", "x": 353255, "y": 882941, "diameter": 8101 },
    { "id": "H5", "x": 239327, "y": 588953, "diameter": 8038 },
    { "id": "H6", "x": 366559, "y": 300372, "diameter": 8061 },
    { "id": "H7", "x": 660662, "y": 186296, "diameter": 8035 },
    { "id": "H8", "x": 949118, "y": 313798, "diameter": 8029 }
  ]
}
