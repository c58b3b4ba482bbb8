// How long work may go on without getting anywhere.

pub type Patience { limit: Duration, stuck_since: MonotonicTime? = none }

pub fn Patience.new(limit: Duration) -> Patience { Patience { limit } }

// Notes that the work has got somewhere.
pub fn Patience.renew(edit self) { @stuck_since = none }

// Notes that it hasn't, and returns whether to give up. The first time, that's never so.
pub fn Patience.runs_out(edit self) -> Bool {
  now = Clock.monotonic()
  since = @stuck_since else now
  @stuck_since = since
  now - since >= @limit
}
