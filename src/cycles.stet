// Finds cyclic waits. A channel waits on at most one other, so no two cycles share a channel.
import ./channel { Channel }

pub type Channels = Map<Text, Channel>

// Each cycle starts at its least name, so that it reads the same in every revision's log.
pub fn find(channels: Channels) -> List<List<Text>> {
  claim every cycle in result { is_real(cycle, channels) and starts_at_least(cycle) }

  // No cycle is missed, and none is found twice.
  claim every cycle: List<Text> {
    if is_real(cycle, channels) { is_found(cycle, result) }
  }

  claim are_disjoint(result)

  var cycles = List<List<Text>>(), visited = Set<Text>()
  for start, _ in channels {
    invariant every cycle in cycles { is_real(cycle, channels) and starts_at_least(cycle) }
    invariant every cycle in cycles {
      every name in cycle { visited.has(name) }
    }

    invariant are_disjoint(cycles)
    invariant every name, _ in channels { _rest.has(name) or visited.has(name) }
    invariant every cycle: List<Text> {
      if is_real(cycle, channels) and touches(cycle, visited) { is_found(cycle, cycles) }
    }

    if cycle_ahead(start, channels, edit visited) is some(cycle) {
      cycles.push(from_least(cycle, channels))
    }
  }

  cycles
}

// Follows the waits from `start`. It stops at a channel that an earlier walk visited, since any
// cycle past that one has been found.
fn cycle_ahead(start: Str, channels: Channels, edit visited: Set<Text>) -> List<Text>? {
  claim if result is some(cycle) { is_real(cycle, channels) }
  claim if result is some(cycle) {
    every name in cycle { visited.has(name) and not (old visited).has(name) }
  }

  claim visited.has(start) and every name in old visited { visited.has(name) }

  // A cycle that this walk is the first to reach is the one that it returns.
  claim every cycle: List<Text> {
    if is_real(cycle, channels) and touches(cycle, visited) and not touches(cycle, old visited) {
      result is some(found) and covers(found, cycle)
    }
  }

  var walked = List<Text>(), name: Text = start
  while not visited.has(name) {
    decreases channels.keys().count(each => not visited.has(each))
    invariant is_chain(walked, channels)
    invariant walked.is_empty() or starves_for(walked[walked.size - 1], name, channels)
    invariant walked.all_distinct(each => each)
    invariant every each in walked { visited.has(each) and not (old visited).has(each) }
    invariant every each in visited { walked.has(each) or (old visited).has(each) }
    invariant every each in old visited { visited.has(each) }
    invariant name == start or visited.has(start)
    invariant every cycle: List<Text> {
      if is_real(cycle, channels) and any each in walked { cycle.has(each) } { cycle.has(name) }
    }

    prove every cycle: List<Text> {
      if is_real(cycle, channels) and cycle.has(name) {
        any next in cycle { starves_for(name, next, channels) }
      }
    } by {
      has_next(cycle, name, channels)
    }

    visited.add(name)
    walked.push(name)
    name = try blocker(name, channels)
  }

  prove every cycle: List<Text> {
    if is_real(cycle, channels) and touches(cycle, visited) and not touches(cycle, old visited) {
      cycle.has(name) and walked.has(name)
    }
  }

  found = copy walked[try walked.find(name)..]
  prove every cycle: List<Text> {
    if is_real(cycle, channels) and cycle.has(name) { covers(found, cycle) }
  } by {
    one_cycle_per_channel(found, cycle, name, channels)
  }

  found
}

// The channel that `name` waits on, unless that one has a credit to give.
fn blocker(name: Str, channels: Channels) -> Text? {
  claim if result is some(next) { starves_for(name, next, channels) }
  claim every next: Text {
    if starves_for(name, next, channels) { result == next }
  }

  wait = try (try channels.get(name)).wait
  if (try channels.get(wait.on)).held == 0 { wait.on } else { none }
}

fn from_least(cycle: [Text], channels: Channels) -> List<Text> {
  proved require is_real(cycle, channels)
  claim is_real(result, channels) and starts_at_least(result)
  claim covers(result, cycle) and covers(cycle, result)

  least = cycle.find_min_by(name => name[..]) else panic("a cycle has a channel")
  cycle[least..] + cycle[..least]
}

// ## What makes a cycle real

// `name` has a flit that waits on `next`, all of whose credits are in flight.
pub spec fn starves_for(name: Str, next: Str, channels: Channels) -> Bool {
  channels.get(name) is some(waiter)
    and waiter.wait is some(wait)
    and wait.on == next
    and channels.get(next) is some(holder)
    and holder.in_flight.size == holder.buffer
}

pub spec fn is_chain(names: [Text], channels: Channels) -> Bool {
  every at in 1..names.size { starves_for(names[at - 1], names[at], channels) }
}

pub spec fn is_real(cycle: [Text], channels: Channels) -> Bool {
  cycle.size > 0
    and cycle.all_distinct(name => name)
    and is_chain(cycle, channels)
    and starves_for(cycle[cycle.size - 1], cycle[0], channels)
}

pub spec fn starts_at_least(cycle: [Text]) -> Bool {
  every name in cycle { cycle[0] <= name }
}

pub spec fn covers(found: [Text], cycle: [Text]) -> Bool {
  every name in cycle { found.has(name) }
}

pub spec fn is_found(cycle: [Text], cycles: [List<Text>]) -> Bool {
  any found in cycles { covers(found, cycle) }
}

pub spec fn are_disjoint(cycles: [List<Text>]) -> Bool {
  every at in 0..cycles.size {
    every earlier in cycles[..at] {
      every name in cycles[at] { not earlier.has(name) }
    }
  }
}

spec fn touches(cycle: [Text], visited: Set<Text>) -> Bool {
  any name in cycle { visited.has(name) }
}

proof fn has_next(cycle: [Text], name: Str, channels: Channels) {
  require is_real(cycle, channels), cycle.has(name)
  claim any next in cycle { starves_for(name, next, channels) }
}

// A channel waits on only one other, so the waits never lead out of a cycle.
proof fn stays_in_cycle(cycle: [Text], name: Str, next: Str, channels: Channels) {
  require is_real(cycle, channels), cycle.has(name), starves_for(name, next, channels)
  claim cycle.has(next)
}

// Two cycles that share a channel have all of their channels in common.
proof fn one_cycle_per_channel(found: [Text], cycle: [Text], shared: Str, channels: Channels) {
  require is_real(found, channels), is_real(cycle, channels), found.has(shared), cycle.has(shared)
  claim covers(found, cycle)

  from = cycle.find(shared) else 0
  prove every at in from..cycle.size { found.has(cycle[at]) } by {
    if at > from { stays_in_cycle(found, cycle[at - 1], cycle[at], channels) }
  }
}
