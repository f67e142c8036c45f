// How the scripts in test/ read their argument, time a call and fail.

import evidence { Clustering }

pub data WrongAnswer { shape: Text }
pub data TooSlow { shape: Text }

// The slowest shape takes about a tenth of this, and a time that grows with the square of the input
// takes several times as much.
const time_for_each_edge = 30us

// Returns the script's argument, or `usual` if it was given none.
pub fn size_argument(usual: Size) -> Size {
  [size] = Env.args() else return usual
  size.to_int() else panic("the argument is a number")
}

pub fn check_answer(shape: Str, is_right: Bool) {
  if not is_right { fail WrongAnswer { shape } }
}

fn timed<T, E>(call: fn() -> T fails E) -> (T, Duration) fails E {
  start = Clock.monotonic()
  answer = call()
  (answer, Clock.monotonic() - start)
}

// Returns the call's answer, and fails if its time is out of step with the number of edges.
pub fn in_linear_time<E>(
  shape: Str,
  edge_count: Size,
  call: fn() -> Clustering fails E,
) -> Clustering {
  (found, elapsed) = timed(call)
  Console.print(
    "{shape}: {edge_count} edges, {found.groups.size} groups, cost {found.cost}, {elapsed.ms()} ms"
  )

  if elapsed > 1s + time_for_each_edge * edge_count { fail TooSlow { shape } }
  found
}

// Returns both answers, and fails if `call` takes `factor` times as long as `baseline`. Other work
// on the machine can slow a call, so one that's too slow is tried again.
pub fn within_factor<A, B, E>(
  shape: Str,
  factor: Int,
  baseline: fn() -> A fails E,
  call: fn() -> B fails E,
) -> (A, B) {
  for _ in 0..5 {
    (compared, baseline_time) = timed(baseline)
    (found, elapsed) = timed(call)
    Console.print("{shape}: {elapsed.ms()} ms, against {baseline_time.ms()} ms")
    if elapsed < baseline_time * factor { return (compared, found) }
  }

  fail TooSlow { shape }
}
