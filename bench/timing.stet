// Prints how long the work took. Its answer is printed too, so that two builds can be compared.
pub fn time<T: Shown, E>(name: Str, work: fn() -> T fails E) {
  start = Clock.monotonic()
  answer = work()
  Console.print("{name}: {(Clock.monotonic() - start).ms()} ms, {answer}")
}
