// The credits that a channel has in flight. They may come back in any order, and on average each
// takes constant time however many there are.
import ./channel { EventNumber, Time }

// The send that spent a credit, with its time and its flit's name if the log has them.
pub data Credit { send: EventNumber, time: Time? = none, flit: Text? = none }

// Each credit keeps its slot, which is emptied when it comes back. `oldest` is the first slot
// that's full, and `by_flit` has each name's full slots, oldest first.
pub type InFlight {
  pub readonly size: Size,
  slots: List<Credit?>,
  oldest: Size,
  by_flit: Map<Text, Deque<Size>>,
}
  claim @size == credits_in(@slots).size
  claim @oldest <= @slots.size and every at in 0..@oldest { @slots[at] is none }
  claim @oldest == @slots.size or @slots[@oldest] is not none
  claim every name, queue in @by_flit { lists_only(queue.items(), name, @slots) }
  claim every at, slot in @slots {
    if slot?.flit is some(name) { @by_flit.get(name) is some(queue) and queue.items().has(at) }
  }
  claim every name: Text {
    matching(credits_in(@slots), name).size == (@by_flit.get(name)?.size else 0)
  }

pub fn InFlight.new() -> InFlight {
  claim result.items().size == 0

  InFlight { size: 0, slots: [], oldest: 0, by_flit: Map() }
}

pub fn InFlight.count(self, test: fn(Credit) -> Bool) -> Size {
  claim result == @items().count(test)

  @slots.count(slot => slot is some(credit) and test(credit))
}

// How many credits a return could give back, if it names this flit or none. It doesn't search.
pub fn InFlight.returnable(self, flit: Text?) -> Size {
  claim result == matching(@items(), flit).size

  name = flit else return @size
  @by_flit.get(name)?.size else 0
}

pub fn InFlight.oldest_where(self, test: fn(Credit) -> Bool) -> Credit? {
  claim result == @items().filter(test).first()

  for at, slot in @slots {
    invariant credits_in(@slots[..at]).filter(test).size == 0

    if slot is some(credit) and test(credit) {
      prove @items() == credits_in(@slots[..at]) + [credit] + credits_in(@slots[at + 1..])
      return credit
    }
  }

  none
}

pub fn InFlight.add(edit self, take credit: Credit) {
  claim @items() == (old self).items() + [old credit]

  if credit.flit is some(name) {
    @by_flit.get_or_insert(name, Deque<Size>()).push_back(@slots.size)
  }

  @slots.push(credit)
  @size += 1
}

// Removes the oldest credit whose flit has this name, or with no name, the oldest of them all.
pub fn InFlight.give_back(edit self, flit: Text?) -> Credit? {
  claim result == oldest_match((old self).items(), flit)
  claim @items() == without_oldest_match((old self).items(), flit)
  claim if result is none { identical(self, old self) }

  at = try @find(flit)
  proof emptying(@slots, at, flit)
  credit = @slots[at].take() else panic("only a full slot is found")

  // Whichever way it was found, it's the oldest of its name.
  if credit.flit is some(name) { @by_flit[name].pop_front() }
  @oldest = first_full(@slots, from: @oldest)
  @size -= 1
  credit
}

fn first_full(slots: [Credit?], from: Size) -> Size {
  require from <= slots.size
  claim from <= result <= slots.size and every at in from..result { slots[at] is none }
  claim result == slots.size or slots[result] is not none

  var at = from
  while at < slots.size and slots[at] is none { at += 1 }
  at
}

fn InFlight.find(self, flit: Text?) -> Size? {
  claim if result is some(at) { is_first_match(@slots, at, flit) }
  claim if result is none {
    every credit in @items() { not matches(credit, flit) }
  }

  name = flit else return if @oldest < @slots.size { @oldest } else { none }
  (try @by_flit.get(name)).first()
}

// ## As a plain list

pub spec fn InFlight.items(self) -> [Credit] { credits_in(@slots) }

spec fn credits_in(slots: [Credit?]) -> [Credit] { slots.filter_map(slot => slot) }

// A return with no name matches any credit.
spec fn matches(credit: Credit, flit: Text?) -> Bool { flit is none or credit.flit == flit }

pub spec fn matching(credits: [Credit], flit: Text?) -> [Credit] {
  credits.filter(credit => matches(credit, flit))
}

pub spec fn oldest_match(credits: [Credit], flit: Text?) -> Credit? {
  credits[try credits.find_where(credit => matches(credit, flit))]
}

pub spec fn without_oldest_match(credits: [Credit], flit: Text?) -> [Credit] {
  at = credits.find_where(credit => matches(credit, flit)) else return credits
  credits[..at] + credits[at + 1..]
}

pub spec fn without_oldest_matches(credits: [Credit], flit: Text?, count: Int) -> [Credit] {
  claim every credit in result { credits.has(credit) }
  claim if 0 <= count <= matching(credits, flit).size {
    result.size == credits.size - count
      and matching(result, flit) == matching(credits, flit)[count..]
  }

  if count <= 0 { return credits }
  without_oldest_match(without_oldest_matches(credits, flit, count - 1), flit)
}

// The queue is in order, and each of its slots has a flit of this name.
spec fn lists_only(queue: [Size], name: Text, slots: [Credit?]) -> Bool {
  every place, at in queue {
    at < slots.size
      and slots[at]?.flit == name
      and every earlier in 0..place { queue[earlier] < at }
  }
}

spec fn is_first_match(slots: [Credit?], at: Int, flit: Text?) -> Bool {
  0 <= at < slots.size
    and slots[at] is some(found)
    and matches(found, flit)
    and every earlier in 0..at {
      if slots[earlier] is some(credit) { not matches(credit, flit) }
    }
}

// Emptying the first slot that matches takes the oldest match out of the list.
proof fn emptying(slots: [Credit?], at: Int, flit: Text?) {
  require is_first_match(slots, at, flit)
  claim oldest_match(credits_in(slots), flit) == slots[at]
  claim without_oldest_match(credits_in(slots), flit)
    == credits_in(slots[..at] + [none] + slots[at + 1..])

  // Both lists split at that slot, and differ only in its credit.
  (before, after) = (credits_in(slots[..at]), credits_in(slots[at + 1..]))
  found = slots[at] else return
  prove credits_in(slots) == before + [found] + after
  prove credits_in(slots[..at] + [none] + slots[at + 1..]) == before + after
}
