// How the scripts in test/ time a run. They run side by side, and the clock would count the others'
// time too, so every time here is the processor's.

import unix

// Prints how long a run took.
pub fn timed<T: Owned, E>(title: Str, run: fn() -> T fails E) -> T { measure(title, run).0 }

// Also holds it to the 10 seconds that README.md promises for some large sets.
pub fn in_time<T: Owned, E>(title: Str, run: fn() -> T fails E) -> T {
  (outcome, taken) = measure(title, run)
  if taken > 10s { panic("it takes at most 10 seconds") }
  outcome
}

pub fn measure<T: Owned, E>(title: Str, run: fn() -> T fails E) -> (T, Duration) {
  start = processor_time()
  outcome = run()
  taken = processor_time() - start
  Console.print("{title}: {taken}")
  (outcome, taken)
}

fn processor_time() -> Duration {
  :ok(user, system, _) = Process.resource_usage() else panic("a process can measure itself")
  Duration.from_ms((user + system) / 1000)
}
