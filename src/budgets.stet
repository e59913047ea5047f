// How much effort one inspection may take.
import tasks

// The upload's own folder has depth 0, and isn't counted as an entry.
pub data Budgets { depth: Size, entries: Size, time: Duration }

// The end of the time budget. src/time_limits.stet says what backs it up.
pub type Deadline { at: MonotonicTime }
pub data OutOfTime {}

pub fn Deadline.after(time: Duration) -> Deadline { Deadline { at: Clock.monotonic() + time } }

// Whether a check of the time has passed. Each loop claims one between any two of its costly steps.
pub spec fn had_time(deadline: Deadline) -> Bool { Deadline.check(deadline) returned _ }

pub fn Deadline.check(self) {
  claim last Clock.monotonic returned now and fails == (now >= @at)

  if Clock.monotonic() >= @at { fail OutOfTime {} }
}

pub fn Deadline.sleep(self, time: Duration) {
  if Clock.monotonic() + time >= @at or tasks.sleep(time) is not :woke { fail OutOfTime {} }
}
