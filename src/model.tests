// A plain model of an audit, which takes the whole log in order and searches plain lists. It writes
// the log as it goes, so that a logged counter can be right, or out by a chosen amount.
import random
import ./channel { CreditCount, Time }
import ./trace { Declared, EventKind, Logged, Name, Trace }

// `sends` has the numbers of those whose credits are still out.
data Tally { buffer: Int, deadline: Int?, sends: List<Int> = [], on: Text = "", since: Int = 0 }

fn Tally.in_flight(self) -> Int { @sends.size }

pub type Model {
  pub readonly trace: Trace,
  tallies: Map<Text, Tally>,
  counted: Map<Text, List<Int>> = Map(),  // Each refused event, or late credit's return.
  broken: Map<Text, Int> = Map(),
}

pub fn Model.new(channels: [Declared], deadline: Time? = none) -> Model {
  Model {
    trace: Trace { design: "model", revision: "r1", deadline, channels, events: [] },
    tallies: Map.of(
      channels,
      each => (each.name, Tally { buffer: each.buffer, deadline: each.deadline else deadline }),
    ),
  }
}

// Only a wait uses `next`. If there's a `counter_error`, the event has a counter that's out by it.
pub fn Model.log(
  edit self,
  name: Str,
  event: EventKind,
  next: Str,
  counter_error: Int?,
  time: Time? = none,
  flit: Name? = none,
  credits: CreditCount? = none,
) {
  number = @trace.events.size + 1
  edit tally = @tallies[name]
  named = tally.sends.filter(send => flit is none or @trace.events[send - 1].flit == flit).sorted()
  wanted = credits else 1
  is_refused = match event {
    :send => tally.in_flight() == tally.buffer
    :return_credit => named.size < wanted
    :wait => tally.in_flight() == 0
  }

  if is_refused {
    word = if event == :return_credit { "return" } else { event.name }
    @counted.get_or_insert("refused_{word} {name}", []).push(number)
  } else {
    match event {
      :send => tally.sends.push(number)
      :return_credit => {
        answered = named[..wanted]
        tally.sends.retain(send => not answered.has(send))
        tally.on = ""
        if tally.deadline is some(deadline) and time is some(now) {
          for send in answered {
            if @trace.events[send - 1].time is some(sent) and now > sent + deadline {
              @counted.get_or_insert("late {name}", []).push(number)
            }
          }
        }
      }
      :wait => {
        tally.on = next
        tally.since = number
      }
    }
  }

  var logged = Logged { channel: name, event, time, flit }
  if event == :wait { logged.on = next }
  if credits is some(count) { logged.credits = count }
  if counter_error is some(error) {
    held = tally.buffer - tally.in_flight() + error
    logged.held = held
    if error != 0 and not @broken.has(name) { @broken[name] = number }
  }

  @trace.events.push(logged)
}

// The findings, in no particular order, and worded as `in_brief` words them.
pub fn Model.findings(self) -> List<Text> {
  var found = @broken.map((name, number) => "imbalance {name} {@at(number)}")
  for what, numbers in @counted { found.push("{what} {@at(numbers[0])} x{numbers.size}") }
  for name, tally in @tallies {
    leaked = tally.sends.filter(send => not @is_pending(send, tally))
    if leaked.min() is some(oldest) { found.push("leak {name} {@at(oldest)} x{leaked.size}") }

    if @cycle_through(name) is some(cycle) and cycle.all(other => name <= other) {
      var latest = 0
      for other in cycle { latest = max(latest, @tallies[other].since) }
      found.push("cycle {cycle.join(">")} {@at(latest)}")
    }
  }

  found
}

pub fn Model.pending(self) -> Int {
  @tallies.values().sum(tally => tally.sends.count(send => @is_pending(send, tally)))
}

fn Model.is_pending(self, send: Int, tally: Tally) -> Bool {
  deadline = tally.deadline else return false
  (@trace.end else @time_of(@trace.events.size)) - @time_of(send) <= deadline
}

fn Model.time_of(self, number: Int) -> Int {
  @trace.events[number - 1].time else panic("a log with a deadline has times")
}

fn Model.at(self, number: Int) -> Text {
  if @trace.events[number - 1].time is some(time) { "at {number} @{time}" } else { "at {number}" }
}

// Follows the waits from `start`, and sees whether they come back to it.
fn Model.cycle_through(self, start: Str) -> List<Text>? {
  var cycle = List<Text>(), name: Text = start
  for _ in 0..@tallies.size {
    cycle.push(name)
    name = @tallies[name].on
    next = try @tallies.get(name)
    if next.in_flight() < next.buffer { return none }
    if name == start { return cycle }
  }

  none
}

// Up to 16 channels between up to 4 nodes, so they branch, merge and loop. In some logs the buffers
// mostly drain, and in others they fill up and deadlock. Two in three have times, as many name some
// of their flits, and half give back up to four credits at once.
pub fn random_log(seed: u64) -> Model {
  var rng = random.new(seed)
  (is_timed, has_flits, has_credits) = (rng.below(3) > 0, rng.below(3) > 0, rng.below(2) > 0)
  nodes = 1 + rng.below(4)
  var channels = List<Declared>()
  for at in 0..1 + rng.below(16) {
    (from, to) = (rng.below(nodes), rng.below(nodes))
    channels.push(Declared {
      name: "c{at}",
      from: "n{from}",
      to: "n{to}",
      buffer: 1 + rng.below(6),
      deadline: if is_timed { random_deadline(edit rng) } else { none },
    })
  }

  rng.shuffle(edit channels)
  returns_in_ten = rng.below(6)
  var model = Model(channels, if is_timed { random_deadline(edit rng) } else { none }), now = 0
  for _ in 0..rng.below(30 * channels.size) {
    own = channels[rng.below(channels.size)]
    next = rng.choice(channels.filter(other => other.from == own.to))?.name else ""
    roll = rng.below(10)
    event: EventKind = if roll < returns_in_ten {
      :return_credit
    } else if roll >= 7 and next != "" {
      :wait
    } else {
      :send
    }

    counter_error: Int? = match rng.below(20) {
      0 => rng.below(15) - 7
      1..=9 => 0
      else => none
    }

    var flit: Name? = none
    if has_flits and event != :wait and rng.below(4) > 0 { flit = "f{rng.below(3)}" }

    var credits: CreditCount? = none
    if has_credits and event == :return_credit and rng.below(4) > 0 { credits = 1 + rng.below(4) }

    now += rng.below(3)
    time: Time? = if is_timed { now } else { none }
    model.log(own.name, event, next, counter_error, time, flit, credits)
  }

  if is_timed and rng.below(2) == 0 { model.trace.end = now + rng.below(20) }
  model
}

fn random_deadline(edit rng: random.Rng) -> Time? {
  if rng.below(2) == 0 { rng.below(40) } else { none }
}
