// Survives a change that's stopped. The store stops one that meets a damaged record, as even an
// append may when it checks that its offset is unused, and that would end the task that made it.
import error
import tasks
import ./rejection { Rejection }

// Makes the change in a task of its own, and fails with a `tasks.StopReport` if it's stopped.
pub fn isolated<R: Copy + Owned, E: Copy>(change: concurrent fn() -> R fails E) -> R
    fails E | tasks.StopReport {
  // What a change saves stays in the store as Frozen values. That memory is the store's, so it's
  // left out of what this call is counted as using.
  tasks.isolated(count_frozen: false, change)
}

// For a request, which needs a reply even if its change is stopped. It fails as the store does.
pub fn fail_if_stopped<R: Copy + Owned>(
  change: concurrent fn() -> R fails Rejection | error.Error,
) -> R {
  isolated(change) catch tasks.StopReport(stop) {
    failure = error.unavailable("a change was stopped")
    fail if stop.had_side_effect { failure.as_partly_done() } else { failure }
  }
}
