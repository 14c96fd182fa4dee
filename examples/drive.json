{
  "wall": {"length": 10000, "height": 5900},
  "openings": [{"name": "archway", "left": 3000, "bottom": 0, "width": 4000, "height": 2400}],
  "keep_clear": [{"name": "drive", "left": 3000, "width": 4000, "headroom": 2000}],
  "bays": [{"length": 2500, "parts": {"board": 4}}],
  "lifts": [{"height": 2000, "pair_parts": {"transom": 1}}],
  "beams": [
    {"length": 4000, "parts": {"beam 4000": 2}},
    {"length": 5000, "parts": {"beam 5000": 2}},
    {"length": 6000, "parts": {"beam 6000": 2}}
  ],
  "ties": {"across": 4000, "up": 4000},
  "base_parts": {"base jack": 2},
  "overhang": {"side": 0}
}
