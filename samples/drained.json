{
  "design": "pair",
  "revision": "r2",
  "channels": [
    {"name": "east", "from": "n0", "to": "n1", "buffer": 2},
    {"name": "west", "from": "n1", "to": "n0", "buffer": 2}
  ],
  "events": [
    {"channel": "east", "event": "send", "held": 1},
    {"channel": "west", "event": "send", "held": 1},
    {"channel": "east", "event": "return", "held": 2},
    {"channel": "west", "event": "send", "held": 0},
    {"channel": "west", "event": "return", "held": 1},
    {"channel": "east", "event": "send", "held": 1},
    {"channel": "west", "event": "return", "held": 2},
    {"channel": "east", "event": "return", "held": 1}
  ]
}
