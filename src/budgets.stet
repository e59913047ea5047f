// How much effort one inspection may take.
import tasks

// The upload's own folder has depth 0, and isn't counted as an entry.
pub data Budgets { depth: Size, entries: Size, time: Duration }

// The end of the time budget.
pub type Deadline { at: MonotonicTime }
pub data OutOfTime {}

pub fn Deadline.after(time: Duration) -> Deadline { Deadline { at: Clock.monotonic() + time } }

pub fn Deadline.check(self) {
  if Clock.monotonic() >= @at { fail OutOfTime {} }
}

pub fn Deadline.sleep(self, time: Duration) {
  if Clock.monotonic() + time >= @at or tasks.sleep(time) is not :woke { fail OutOfTime {} }
}
