// What the scripts that run large inputs share.

pub type Problem = wrong_answer | too_slow

// Makes the call and prints how long it took. If there's a limit, it has to take less.
pub fn timed<T, E>(name: Str, limit: Duration?, call: fn() -> T fails E) -> T fails Problem | E {
  start = Clock.monotonic()
  answer = call()
  time = Clock.monotonic() - start
  Console.print("{name}: {time.ms()} ms")
  if limit is some(longest) and time >= longest { fail Problem.too_slow }
  answer
}
