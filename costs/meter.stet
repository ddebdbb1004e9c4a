// Measures a job. Time is the processor's, so other work on the machine barely counts.
import unix { Process }

fn usage() -> (Duration, Int) {
  :ok(user, system, peak) = Process.resource_usage() else panic("a process knows its own usage")
  (1us * (user + system), peak)
}

pub fn time_of<E>(work: fn() fails E) -> Duration fails E {
  start = usage().0
  work()
  usage().0 - start
}

// No sampler can take less, since it has to notice a change in any one weight.
pub fn time_to_read(weights: [Int], times: Int) -> Duration {
  var other = copy weights
  time_of(
    () => for at in 0..times {
      other[other.size - 1] = -at
      check(other != weights, "a change")
    }
  )
}

// The most memory that the process has used so far.
pub fn peak_megabytes() -> Int { usage().1 / 1_000_000 }

pub data Missed { what: Text }

pub fn check(holds: Bool, what: Str) {
  if not holds { fail Missed { what } }
}

pub fn check_time(what: Str, taken: Duration, limit: Duration) {
  Console.print("{what}: {taken}, of {limit}")
  check(taken <= limit, "{what} in {limit}")
}

pub fn check_memory(what: Str, megabytes: Int) {
  used = peak_megabytes()
  Console.print("{what}: {used} MB, of {megabytes} MB")
  check(used <= megabytes, "{what} in {megabytes} MB")
}
