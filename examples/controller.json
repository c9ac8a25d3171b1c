{
  "outline_mm": [[0, 0], [160, 0], [160, 65], [118, 65], [110, 73], [110, 100], [0, 100]],
  "supports_mm": [[6, 6], [154, 6], [154, 59], [104, 94], [6, 94]],
  "stroke_um": {"low": -350, "high": 400},
  "warp_um": 750,
  "tilt_um": 100,
  "new_supports": {
    "grid_mm": 5,
    "clearance_mm": 4,
    "keep_out_mm": [
      [[44, 31], [68, 31], [68, 55], [44, 55]],
      [[12, 74], [30, 74], [30, 103], [12, 103]]
    ]
  },
  "probes": [
    {"name": "J1.1", "at_mm": [30, 7]},
    {"name": "J1.2", "at_mm": [35.08, 7]},
    {"name": "J1.3", "at_mm": [40.16, 7]},
    {"name": "J1.4", "at_mm": [45.24, 7]},
    {"name": "J1.5", "at_mm": [50.32, 7]},
    {"name": "J1.6", "at_mm": [55.4, 7]},
    {"name": "J1.7", "at_mm": [60.48, 7]},
    {"name": "J1.8", "at_mm": [65.56, 7]},
    {"name": "J1.9", "at_mm": [70.64, 7]},
    {"name": "J1.10", "at_mm": [75.72, 7]},
    {"name": "J2.1", "at_mm": [153, 18]},
    {"name": "J2.2", "at_mm": [153, 23.08]},
    {"name": "J2.3", "at_mm": [153, 28.16]},
    {"name": "J2.4", "at_mm": [153, 33.24]},
    {"name": "J2.5", "at_mm": [153, 38.32]},
    {"name": "J2.6", "at_mm": [153, 43.4]},
    {"name": "TP1", "at_mm": [11.5, 18.5]},
    {"name": "TP2", "at_mm": [14.5, 65.5]},
    {"name": "TP3", "at_mm": [16.5, 34]},
    {"name": "TP4", "at_mm": [17, 47.5]},
    {"name": "TP5", "at_mm": [27.5, 20]},
    {"name": "TP6", "at_mm": [30, 40]},
    {"name": "TP7", "at_mm": [37, 89.5]},
    {"name": "TP8", "at_mm": [40, 24]},
    {"name": "TP9", "at_mm": [41, 48.5]},
    {"name": "TP10", "at_mm": [49, 82]},
    {"name": "TP11", "at_mm": [50, 65.5]},
    {"name": "TP12", "at_mm": [53, 16.5]},
    {"name": "TP13", "at_mm": [62, 28]},
    {"name": "TP14", "at_mm": [64, 90.5]},
    {"name": "TP15", "at_mm": [72, 57.5]},
    {"name": "TP16", "at_mm": [75, 23.5]},
    {"name": "TP17", "at_mm": [81, 38]},
    {"name": "TP18", "at_mm": [89.5, 50]},
    {"name": "TP19", "at_mm": [90.5, 69]},
    {"name": "TP20", "at_mm": [100, 28]},
    {"name": "TP21", "at_mm": [112, 33.5]},
    {"name": "TP22", "at_mm": [113, 48.5]},
    {"name": "TP23", "at_mm": [127.5, 23]},
    {"name": "TP24", "at_mm": [127.5, 59.5]},
    {"name": "TP25", "at_mm": [141.5, 49.5]},
    {"name": "TP26", "at_mm": [143.5, 31.5]},
    {"name": "VBAT", "at_mm": [118, 59], "stroke_um": {"low": -500, "high": 600}}
  ]
}
