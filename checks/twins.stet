// Times a job against its twin, which is the same job with its input in another order.
//
// Scripts run side by side, so they should give this one core. Threads that wait for each other
// are slowed too unevenly to be compared.
import ./wrong { Wrong }

// README.md says about three times, and this leaves room for a noisy machine.
const most_times_as_long = 7

// A slow job is slow every time, and a disturbed one isn't.
const tries = 3

// Fails if the job's answer is wrong for either input, or if one takes much longer than the other.
pub fn expect_like_times<T>(what: Str, input: T, twin: T, is_right: fn(T) -> Bool) {
  var times = [forever, forever]
  for _ in 0..tries {
    for side in 0..2 {
      start = Clock.monotonic()
      is_answer_right = is_right(if side == 0 { input } else { twin })
      times[side] = min(times[side], Clock.monotonic() - start)
      if not is_answer_right { fail Wrong { what, why: "an answer is wrong" } }
    }

    if max(times[0], times[1]) <= min(times[0], times[1]) * most_times_as_long {
      return Console.print("{what}: {times[0]} against {times[1]}")
    }
  }

  fail Wrong { what, why: "it took {times[0]}, and its twin took {times[1]}" }
}
