// Finds cyclic waits. A channel waits on at most one other, so no two cycles share a channel.
import ./channel { Channel }

pub type Channels = Map<Text, Channel>

// Each cycle starts at its least name, so that it reads the same in every revision's log.
pub fn find(channels: Channels) -> List<List<Text>> {
  claim every cycle in result { is_real(cycle, channels) }

  var cycles = List<List<Text>>(), visited = Set<Text>()
  for start, _ in channels {
    if cycle_ahead(start, channels, edit visited) is some(cycle) {
      cycles.push(from_least(cycle, channels))
    }
  }

  cycles
}

// Follows the waits from `start`. It stops at a channel that an earlier walk visited, since any
// cycle past that one has been found.
fn cycle_ahead(start: Str, channels: Channels, edit visited: Set<Text>) -> List<Text>? {
  claim if result is some(cycle) { is_real(cycle, channels) }

  var walked = List<Text>(), name: Text = start
  while not visited.has(name) {
    invariant is_chain(walked, channels)
    invariant walked.is_empty() or starves_for(walked[walked.size - 1], name, channels)

    visited.add(name)
    walked.push(name)
    name = try blocker(name, channels)
  }

  copy walked[try walked.find(name)..]
}

// The channel that `name` waits on, unless that one has a credit to give.
fn blocker(name: Str, channels: Channels) -> Text? {
  wait = try (try channels.get(name)).wait
  if (try channels.get(wait.on)).held == 0 { wait.on } else { none }
}

fn from_least(cycle: [Text], channels: Channels) -> List<Text> {
  proved require is_real(cycle, channels)
  claim is_real(result, channels)

  least = cycle.find_min_by(name => name[..]) else panic("a cycle has a channel")
  cycle[least..] + cycle[..least]
}

// ## What makes a cycle real

// `name` has a flit that waits on `next`, all of whose credits are in flight.
pub spec fn starves_for(name: Str, next: Str, channels: Channels) -> Bool {
  channels.get(name) is some(waiter)
    and waiter.wait is some(wait)
    and wait.on == next
    and channels.get(next) is some(holder)
    and holder.in_flight.size == holder.buffer
}

pub spec fn is_chain(names: [Text], channels: Channels) -> Bool {
  every at in 1..names.size { starves_for(names[at - 1], names[at], channels) }
}

pub spec fn is_real(cycle: [Text], channels: Channels) -> Bool {
  cycle.size > 0
    and is_chain(cycle, channels)
    and starves_for(cycle[cycle.size - 1], cycle[0], channels)
}
