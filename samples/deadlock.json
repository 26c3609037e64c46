{
  "design": "pair",
  "revision": "r1",
  "channels": [
    {"name": "east", "from": "n0", "to": "n1", "buffer": 1},
    {"name": "west", "from": "n1", "to": "n0", "buffer": 1}
  ],
  "events": [
    {"channel": "east", "event": "send", "held": 0},
    {"channel": "west", "event": "send", "held": 0},
    {"channel": "east", "event": "wait", "on": "west"},
    {"channel": "west", "event": "wait", "on": "east"}
  ]
}
