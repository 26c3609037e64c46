// One virtual channel's credits, and what each event does to them.
import ./in_flight {
  Credit, InFlight, matching, oldest_match, without_oldest_match, without_oldest_matches,
}

pub type BufferSize = Int where 1 <= it <= 1_000_000

// How many credits one return gives back. It's read as an Int, since the error for a number that
// didn't fit in a narrower type would give that type's range.
pub type CreditCount = Int where 1 <= it <= 1_000_000

// The same count as the replay keeps it, since an Int would make every event larger.
pub type PackedCount = u32 where CreditCount.of(it) is not none

// An event's position in its log, counting from 1.
pub type EventNumber = Int where it >= 1

// A moment or a span of time, in the designer's own unit.
pub type Time = Int where 0 <= it <= 999_999_999_999_999

// A send or a return may name its flit.
pub type Action =
  | send(Text?)  // The sender spends a credit, and a flit enters the buffer.
  | return_credit(Text?, PackedCount)  // Flits leave the buffer, and their credits go back.
  | wait_on(Text)  // The flit at the head of the buffer needs a credit of that channel to move on.

pub data Wait { on: Text, since: EventNumber }

// `deadline` is how long a credit may stay in flight. For each that took longer, `late` has the
// return that brought it back.
pub type Channel {
  pub readonly buffer: BufferSize,
  pub readonly deadline: Time?,
  pub readonly held: Size,
  pub readonly in_flight: InFlight,
  pub readonly wait: Wait?,
  pub readonly late: List<EventNumber>,
}
  claim @held + @in_flight.size == @buffer
  // Only a flit can wait.
  claim @wait is none or @in_flight.size > 0

pub fn Channel.new(buffer: BufferSize, deadline: Time? = none) -> Channel {
  claim result.buffer == buffer and result.held == buffer and result.wait is none
  claim result.deadline == deadline and result.late.is_empty()

  Channel { buffer, deadline, held: buffer, in_flight: InFlight(), wait: none, late: [] }
}

// Returns false if the event is refused.
pub fn Channel.apply(edit self, action: Action, event: EventNumber, time: Time? = none) -> Bool {
  spec before = (old @in_flight).items()
  claim result == match action {
    :send(_) => old @held > 0
    :return_credit(flit, count) => matching(before, flit).size >= count
    :wait_on(_) => before.size > 0
  }

  claim if not result { identical(self, old self) }
  claim @buffer == old @buffer and @deadline == old @deadline
  claim if result {
    match action {
      :send(_) => @held == old @held - 1 and @wait == old @wait
      :return_credit(_, count) => @held == old @held + count and @wait is none
      :wait_on(on) => @held == old @held and @wait == Wait { on, since: event }
    }
  }

  claim if result {
    match action {
      :send(flit) => @in_flight.items() == before + [Credit { send: event, time, flit }]
      :return_credit(flit, count) =>
        @in_flight.items() == without_oldest_matches(before, flit, count)
      :wait_on(_) => @in_flight.items() == before
    }
  }

  claim @late == old @late + brought_late(action, time, before, @deadline).map(_ => event)

  // Only an overdue credit that leaves is counted as late, whatever leaves with it. This checks
  // `brought_late` from a second side.
  claim if action is :return_credit(_, _) {
    @late.size - old @late.size
      == overdue_among(before, @deadline, time) - overdue_among(@in_flight.items(), @deadline, time)
  }

  match action {
    :send(flit) => {
      if @held == 0 { return false }
      @held -= 1
      @in_flight.add(Credit { send: event, time, flit })
    }
    :return_credit(flit, count) => {
      if @in_flight.returnable(flit) < count { return false }
      @wait = none  // The buffer is moving again.
      for done in 0..count {
        invariant @buffer == old @buffer and @deadline == old @deadline and @wait is none
        invariant @held == old @held + done
        invariant @in_flight.items() == without_oldest_matches(before, flit, done)
        invariant @late
          == old @late
            + matching(before, flit)[..done]
              .filter(credit => is_overdue(credit, @deadline, time))
              .map(_ => event)
        invariant @late.size - old @late.size
          == overdue_among(before, @deadline, time)
            - overdue_among(@in_flight.items(), @deadline, time)

        credit = @in_flight.give_back(flit) else panic("enough credits are in flight")
        @held += 1
        if @time_left(credit, time) is some(left) and left < 0 { @late.push(event) }
      }
    }
    :wait_on(on) => {
      if @in_flight.size == 0 { return false }
      @wait = Wait { on, since: event }
    }
  }

  true
}

// How many credits are still on their way if the run stops at `end`. The rest have leaked.
pub fn Channel.pending(self, end: Time?) -> Size {
  claim result == @in_flight.items().count(credit => is_on_its_way(credit, @deadline, end))

  if @deadline is none { return 0 }
  @in_flight.count(credit => @is_pending(credit, end))
}

pub fn Channel.oldest_leaked(self, end: Time?) -> Credit? {
  claim result
    == @in_flight.items().filter(credit => not is_on_its_way(credit, @deadline, end)).first()

  @in_flight.oldest_where(credit => not @is_pending(credit, end))
}

fn Channel.is_pending(self, credit: Credit, end: Time?) -> Bool {
  @time_left(credit, end) is some(left) and left >= 0
}

// This is below zero once the credit is past its deadline, and none if it has no deadline.
fn Channel.time_left(self, credit: Credit, now: Time?) -> Int? {
  (try credit.time) + (try @deadline) - (try now)
}

// ## What a deadline means

pub spec fn is_on_its_way(credit: Credit, deadline: Time?, end: Time?) -> Bool {
  deadline is some(allowed)
    and credit.time is some(sent)
    and end is some(stopped)
    and stopped <= sent + allowed
}

spec fn is_overdue(credit: Credit, deadline: Time?, now: Time?) -> Bool {
  credit.time is some(sent)
    and now is some(returned)
    and deadline is some(allowed)
    and returned - sent > allowed
}

spec fn overdue_among(credits: [Credit], deadline: Time?, now: Time?) -> Int {
  credits.count(credit => is_overdue(credit, deadline, now))
}

// Those of these credits that the action gives back more than the deadline after their own sends.
pub spec fn brought_late(
  action: Action,
  time: Time?,
  credits: [Credit],
  deadline: Time?,
) -> [Credit] {
  :return_credit(flit, count) = action else return []
  if matching(credits, flit).size < count { return [] }
  matching(credits, flit)[..count].filter(credit => is_overdue(credit, deadline, time))
}

// A return of one credit needs just one match, and goes by the oldest. This checks the spec
// functions for any number of credits from a second side, so it stays though no proof uses it.
pub proof fn one_credit_goes_by_the_oldest(
  credits: [Credit],
  flit: Text?,
  time: Time?,
  deadline: Time?,
) {
  spec oldest = oldest_match(credits, flit)
  claim (matching(credits, flit).size >= 1) == (oldest is not none)
  claim without_oldest_matches(credits, flit, 1) == without_oldest_match(credits, flit)
  claim brought_late(:return_credit(flit, 1), time, credits, deadline)
    == if oldest is some(credit) and is_overdue(credit, deadline, time) { [credit] } else { [] }
}
