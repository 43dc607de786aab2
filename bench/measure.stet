// What the programs here share, to check their answers and time their loads.

pub fn less(a: Int, b: Int) -> Bool { a < b }

pub fn check(is_right: Bool) {
  if not is_right { panic("an answer is wrong") }
}

// Runs a load, and prints how long it took.
pub fn report<E>(load: Str, run: fn() fails E) fails E { Console.print(timed(load, run)) }

// The same for a load that returns a digest of its answers.
pub fn report_digest(load: Str, run: fn() -> Int) {
  var digest = 0
  line = timed(load, () => digest = run())
  Console.print("{line}, digest {digest}")
}

fn timed<E>(load: Str, run: fn() fails E) -> Text fails E {
  started = Clock.monotonic()
  run()
  "{load}: {(Clock.monotonic() - started).ms()} ms"
}
