// Has uploads take turns with the process's memory, so that they don't run each other out of it.
import error
import runtime
import tasks
import server/slots

pub const longest_wait = 30s

// The most memory that an upload takes to audit and save, for each of its bytes. A log that's all
// findings takes about 20, and the largest logs about 12.
const needed_per_byte = 24

pub fn needed_for(log_bytes: Size) -> Size { needed_per_byte * log_bytes }

// An upload is stopped if it passes this. A log of 16 MiB is given 384 MiB for its turn, which is
// over a request's usual limit of 256 MiB, so that's doubled.
pub const limit_per_upload = 512 << 20

// Only a test has no limit, since the default is the machine's memory.
const limit_in_tests = 1 << 30

// Runs `work` once there's room for the `bytes` that it may need, or alone if there never would be.
// Fails with 503 if its turn doesn't come, or it runs out of memory before it has saved anything.
pub fn in_turn<R: Copy + Owned>(bytes: Size, work: concurrent fn() -> R fails error.Error) -> R {
  // The runtime stops large requests once three quarters of the limit is in use, and the bodies of
  // requests may take a quarter.
  room = (runtime.read(:memory_limit) else limit_in_tests) / 2
  slots.run_when_free_by_size("uploads", bytes, room, longest_wait, () => run_or_turn_away(work))
    else fail no_room()
}

// Other requests, such as exports, can still leave too little. The library would answer that with a
// 500, since it couldn't tell whether anything was saved.
fn run_or_turn_away<R: Copy + Owned>(work: concurrent fn() -> R fails error.Error) -> R {
  tasks.isolated(work) catch tasks.StopReport(report) {
    if report.had_side_effect {
      fail error.outcome_unknown("an upload was stopped for {report.reason}", :other, :app)
    }

    fail match report.reason {
      :memory => no_room()
      :canceled | :shutdown => error.stopped("an upload was stopped")
      :panic | :cpu => error.new(500, "an upload was stopped for {report.reason}")
    }
  }
}

fn no_room() -> error.Error {
  failure = error.unavailable("there was no room for an upload", code: "no_room")
  error.with_client_message(
    failure,
    "the server is short of memory and saved nothing, so try again",
  )
}
