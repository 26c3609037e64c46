// A short notation for the logs and findings in tests.
import ./audit { Finding }
import ./channel { Time }
import ./trace { Declared, EventKind, Logged, Trace }

// A ring of three channels with one credit each, a to b to c and back to a, and a spur of two
// credits that leaves the ring where a ends.
pub fn ring() -> List<Declared> {
  [
    Declared { name: "a", from: "n0", to: "n1", buffer: 1 },
    Declared { name: "b", from: "n1", to: "n2", buffer: 1 },
    Declared { name: "c", from: "n2", to: "n0", buffer: 1 },
    Declared { name: "spur", from: "n1", to: "n3", buffer: 2 },
  ]
}

pub const deadlock: Str = "a send, b send, c send, b wait c, c wait a, a wait b"

// Each of these channels waits on the next, and the last on the first.
pub fn deadlock_of(names: [Text]) -> Trace {
  var trace = Trace { design: "odd", revision: "r1", channels: [], events: [] }
  for at, name in names {
    trace.channels.push(Declared { name, from: "x", to: "x", buffer: 1 })
    trace.events.push(Logged { channel: name, event: :send })
    trace.events.push(Logged { channel: name, event: :wait, on: names[(at + 1) % names.size] })
  }

  trace
}

// Reads events such as "a send, a wait b, a return 1", where a number is the logged `held`. A word
// such as "@5" is the event's time, "#p" is its flit, and "*2" is its `credits`.
pub fn on_ring(events: Str, revision: Str = "r1", design: Str = "ring") -> Trace {
  logged = events.split(',').filter(event => not event.is_blank()).map(event => read_event(event))
  Trace { design, revision, channels: ring(), events: logged }
}

// A log whose one channel, a, has a buffer of 4.
pub fn on_one(
  events: Str,
  revision: Str = "r1",
  deadline: Time? = none,
  end: Time? = none,
) -> Trace {
  channels: List<Declared> = [Declared { name: "a", from: "n0", to: "n1", buffer: 4 }]
  Trace { ..on_ring(events, revision, design: "d"), channels, deadline, end }
}

fn read_event(text: Str) -> Logged {
  words = text.words().list()
  event = if words[1] == "return" {
    EventKind.return_credit
  } else {
    EventKind.from_name(words[1]) else panic("that's no event")
  }

  var logged = Logged { channel: words[0], event }
  for word in words[2..] {
    if word.to_int() is some(held) {
      logged.held = held
    } else if word.strip_prefix("@") is some(time) {
      logged.time = time.to_int() else panic("that's no time")
    } else if word.strip_prefix("#") is some(flit) {
      logged.flit = flit
    } else if word.strip_prefix("*") is some(credits) {
      logged.credits = credits.to_int() else panic("that's no count")
    } else {
      logged.on = word
    }
  }

  logged
}

// Words a finding as "leak a at 3 @9 x2", which gives its event, any time and any count.
pub fn in_brief(finding: Finding) -> Text {
  time = finding.time.map(time => " @{time}") else ""
  count = finding.count.map(n => " x{n}") else ""
  "{finding.kind} {finding.channels.join(">")} at {finding.event}{time}{count}"
}
