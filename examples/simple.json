{
  "outline_mm": [[0, 0], [160, 0], [160, 100], [0, 100]],
  "supports_mm": [[5, 5], [155, 5], [155, 95], [5, 95]],
  "stroke_um": {"low": -350, "high": 400},
  "warp_um": 750,
  "tilt_um": 100,
  "probes": [
    {"name": "TP1", "at_mm": [80, 50]},
    {"name": "TP2", "at_mm": [70, 85]},
    {"name": "VBAT", "at_mm": [20, 12.5], "stroke_um": {"low": -500, "high": 600}}
  ]
}
