// What the benchmarks share: reading the argument, checking answers and timing calls.

internal type Failure = usage | wrong_answer(Text)

// Returns the program's one argument, which has to be a positive number.
internal fn count_argument() -> Int {
  [argument] = Env.args() else fail Failure.usage
  count = argument.to_int() else fail Failure.usage
  if count < 1 { fail Failure.usage }
  count
}

internal fn check(is_right: Bool, what: Str) {
  if not is_right { fail Failure.wrong_answer(what) }
}

internal fn time_of<E>(work: fn() fails E) -> Duration fails E {
  start = Clock.monotonic()
  work()
  Clock.monotonic() - start
}

// Does some work, and prints the average time of the calls or rounds that it's made of.
internal fn timed<E>(name: Str, count: Int, work: fn() fails E) fails E {
  nanoseconds = time_of(work).micros() * 1000 / count
  Console.print("  {name.pad_end(40)}{nanoseconds.with_commas().pad_start(6)} ns")
}
