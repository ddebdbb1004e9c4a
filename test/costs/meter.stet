// Measures a job. Time is the processor's, so other work on the machine barely counts.
import unix { Process }

fn usage() -> (Duration, Int) {
  :ok(user, system, peak) = Process.resource_usage() else panic("a process knows its own usage")
  (1us * (user + system), peak)
}

pub fn time_of<E>(work: fn() fails E) -> Duration fails E {
  start = usage().0
  work()
  usage().0 - start
}

pub data Missed { what: Text }

pub fn check(holds: Bool, what: Str) {
  if not holds { fail Missed { what } }
}

pub fn check_time(what: Str, taken: Duration, limit: Duration) {
  Console.print("{what}: {taken}, of {limit}")
  check(taken <= limit, "{what} in {limit}")
}

// This is the most that the process has used so far.
pub fn check_memory(what: Str, megabytes: Int) {
  used = usage().1 / 1_000_000
  Console.print("{what}: {used} MB, of {megabytes} MB")
  check(used <= megabytes, "{what} in {megabytes} MB")
}
