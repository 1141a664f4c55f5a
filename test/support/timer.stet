// Checks an answer, and prints how long it took to get.

// Other scripts share the machine, so `best` has the shortest time that each step has taken.
pub data Timer { limit: Duration = forever, best: Map<Text, Duration> = Map() }

pub fn Timer.time<E>(edit self, what: Str, passes: fn() -> Bool fails E) {
  began = Clock.monotonic()
  if not passes() { panic("wrong answer: {what}") }
  taken = Clock.monotonic() - began
  Console.print("{what}: {taken.ms()} ms")
  if taken >= @limit { panic("too slow: {what}") }
  @best[what] = min(@best.get(what) else taken, taken)
}
