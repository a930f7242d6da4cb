// Times some work against a baseline, so that the machine's speed doesn't matter.

// A busy machine can hold up any one run, so the work is only slow if it is in every one. Freeing
// what a closure returns isn't timed.
pub fn is_slow<A, B, E>(
  shape: Str,
  max_slowdown: Int,
  runs: Size,
  baseline: fn() -> A fails E,
  work: fn() -> B fails E,
) -> Bool fails E {
  for _ in 0..runs {
    start = Clock.monotonic()
    _from_baseline = baseline()
    middle = Clock.monotonic()
    _from_work = work()
    (usual, time) = (middle - start, Clock.monotonic() - middle)
    Console.print("{shape}: {time}, against {usual}")
    if time <= usual * max_slowdown { return false }
  }

  true
}
