// Checks how a job's time grows with its size. That's measured in CPU time, so it doesn't depend on
// how fast or how busy the machine is.
import tasks
import unix

const small_size = 500

// In O(n log n) time a key would cost twice as much, and missing the caches multiplies that by up
// to five. In quadratic time it would cost hundreds of times as much.
const most_slowdown = 40

fn cpu_nanos() -> Int { unix.Process.read_clock(:thread) }

// Runs a check at a large size, and stops it if it's too slow for what a small size took. The check
// mustn't fail.
pub fn check_growth<E>(name: Str, size: Int, check: concurrent fn(Int) fails E) {
  repeats = 40
  start = cpu_nanos()
  for _ in 0..repeats {
    check(small_size) catch _ { panic("a call failed") }
  }

  large_start = cpu_nanos()
  linear_nanos = (large_start - start) * size / (repeats * small_size)

  limit = Duration.from_ms(most_slowdown * linear_nanos / 1_000_000)
  tasks.isolated(limits: tasks.Limits { cpu: :total(limit) }, () => {
    check(size) catch _ { panic("a call failed") }
  }) catch stop {
    Console.print("{name}, with {size} keys and a limit of {limit}: {stop}")
    panic("a large check was stopped")
  }

  nanos = cpu_nanos() - large_start
  slowdown = F64(nanos) / F64(linear_nanos)
  Console.print(
    "{name}: {nanos / 1_000_000} ms, or {slowdown.to_fixed(1)} times as long for each key"
  )
}
