// Each job starts just after the last, takes its turn, and keeps it for a minute. This returns the
// minute in which each got its turn. Calculations have room for 100,000 terms.
fn minutes_waited(jobs: [Job]) -> List<Int> {
  with Turns = Places(connections: 16, memory: 4 * 100_000 * memory_per_term) {
    began = Clock.monotonic()
    tasks.map_index(jobs.size, at => {
      _ = tasks.sleep(1ms * at)
      tasks.isolated(() => {
        match jobs[at] {
          :load(vocabulary, bytes) => wait_to_load(vocabulary, bytes)
          :calculate(terms) => wait_to_calculate(terms)
        }

        waited = Clock.monotonic() - began
        _ = tasks.sleep(1m)
        waited.seconds() / 60
      })
    })
  }
}

type Job = load(vocabulary: Int, bytes: Int) | calculate(terms: Int)

test "calculations go together while they fit, and in order of arrival" {
  expect minutes_waited([:calculate(50_000), :calculate(50_000), :calculate(20_000)]) == [0, 0, 1]
  expect minutes_waited([:calculate(20_000), :calculate(90_000), :calculate(20_000)]) == [0, 1, 2]
}

test "work that's larger than its room goes alone" {
  expect minutes_waited([:calculate(1_000_000), :calculate(1_000_000)]) == [0, 1]
  expect minutes_waited([:load(1, 128 << 20), :load(2, 128 << 20)]) == [0, 1]
}

test "small work doesn't wait for large, and nor do loads and calculations for each other" {
  large: List<Job> = [:calculate(1_000_000), :load(1, 128 << 20)]
  expect minutes_waited(large + [:calculate(10_000), :load(2, 64 << 10), :load(1, 100)])
    == [0, 0, 0, 0, 1]
}
