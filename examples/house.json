{
  "wall": {"length": 9600, "height": 7400},
  "openings": [
    {"name": "front door", "left": 700, "bottom": 0, "width": 1100, "height": 2200},
    {"name": "shop window", "left": 2900, "bottom": 600, "width": 3100, "height": 1800},
    {"name": "bedroom", "left": 1700, "bottom": 3600, "width": 1500, "height": 1400},
    {"name": "study", "left": 4300, "bottom": 3600, "width": 1500, "height": 1400},
    {"name": "stairs", "left": 6900, "bottom": 1500, "width": 1000, "height": 4800}
  ],
  "bays": [
    {"length": 2500, "parts": {"ledger 2500": 2, "guardrail 2500": 2, "board 2500": 4}},
    {"length": 2000, "parts": {"ledger 2000": 2, "guardrail 2000": 2, "board 2000": 4}},
    {"length": 1500, "parts": {"ledger 1500": 2, "guardrail 1500": 2, "board 1500": 4}}
  ],
  "lifts": [
    {"height": 2000, "pair_parts": {"transom": 1}},
    {"height": 1500, "pair_parts": {"transom": 1}}
  ],
  "ties": {"across": 4000, "up": 4000, "parts": {"tie tube": 1, "ring bolt": 1, "coupler": 2}},
  "base_parts": {"base jack": 2, "sole board": 1},
  "overhang": {"side": 600, "top": 1000}
}
