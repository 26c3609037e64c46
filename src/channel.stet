// One virtual channel's credits, and what each event does to them.

pub type BufferSize = Int where 1 <= it <= 1_000_000

// An event's position in its log, counting from 1.
pub type EventNumber = Int where it >= 1

// A moment or a span of time, in the designer's own unit.
pub type Time = Int where 0 <= it <= 999_999_999_999_999

pub type Action =
  | send           // The sender spends a credit, and a flit enters the buffer.
  | return_credit  // A flit leaves the buffer, and its credit goes back to the sender.
  | wait_on(Text)  // The flit at the head of the buffer needs a credit of that channel to move on.

pub data Wait { on: Text, since: EventNumber }

// `in_flight` has the send that spent each credit, oldest first, which is how flits leave.
pub type Channel {
  pub readonly buffer: BufferSize,
  pub readonly held: Size,
  pub readonly in_flight: Deque<EventNumber>,
  pub readonly wait: Wait?,
}
  claim @held + @in_flight.size == @buffer
  // Only a flit can wait.
  claim @wait is none or @in_flight.size > 0

pub fn Channel.new(buffer: BufferSize) -> Channel {
  claim result.buffer == buffer and result.held == buffer and result.wait is none

  Channel { buffer, held: buffer, in_flight: Deque<EventNumber>(), wait: none }
}

// Returns false if the event is refused.
pub fn Channel.apply(edit self, action: Action, event: EventNumber) -> Bool {
  claim result == if action is :send { old @held > 0 } else { (old @in_flight).size > 0 }
  claim if not result { identical(self, old self) }
  claim @buffer == old @buffer
  claim if result {
    match action {
      :send => @held == old @held - 1 and @wait == old @wait
      :return_credit => @held == old @held + 1 and @wait is none
      :wait_on(on) => @held == old @held and @wait == Wait { on, since: event }
    }
  }

  // Credits come back oldest first.
  claim if result {
    match action {
      :send => @in_flight.items() == (old @in_flight).items() + [event]
      :return_credit => @in_flight.items() == (old @in_flight).items()[1..]
      :wait_on(_) => @in_flight.items() == (old @in_flight).items()
    }
  }

  match action {
    :send => {
      if @held == 0 { return false }
      @held -= 1
      @in_flight.push_back(event)
    }
    :return_credit => {
      if @in_flight.is_empty() { return false }
      @in_flight.pop_front()
      @held += 1
      @wait = none  // The flit that was waiting is the one that left.
    }
    :wait_on(on) => {
      if @in_flight.is_empty() { return false }
      @wait = Wait { on, since: event }
    }
  }

  true
}
