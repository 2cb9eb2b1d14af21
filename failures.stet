// A failed start, and when it may be tried again.

import ./errors { Error }

// `due_at` is none if it never falls due.
internal data Failure { error: Error, due_at: MonotonicTime? = none }
  where due_at is none or is_countable(error)

// Circles and crashes are mistakes in the program, which waiting won't mend.
internal fn is_countable(error: Error) -> Bool { error is not :circle(_) | :crashed(_) }

// Returns the failure of a start that ended at `ended_at`, which stands for `pause`.
internal fn Failure.new(take error: Error, ended_at: MonotonicTime, pause: Duration?) -> Failure {
  require pause is none or is_countable(error)
  claim result.error == error
  claim every now: MonotonicTime {
    if ended_at <= now < MonotonicTime.distant_future() {
      result.is_due(now) == (pause is some(time) and now - ended_at >= time)
    }
  }

  Failure { error, due_at: pause.map(time => ended_at + max(time, 0s)) }
}

internal fn Failure.is_due(self, now: MonotonicTime) -> Bool {
  @due_at is some(time) and time <= now
}

internal fn Failure.due_in(self, now: MonotonicTime) -> Duration? {
  claim (result == 0s) == @is_due(now) and (result is none) == (@due_at is none)

  max((try @due_at) - now, 0s)
}

internal fn Failure.outlasts(self, other: Failure) -> Bool {
  other.due_at is some(theirs) and (@due_at is not some(ours) or ours > theirs)
}
