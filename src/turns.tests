type Job = load(vocabulary: Int, bytes: Int) | calculate(terms: Int) | report(Extent)

// How long a job waited before its body was read, and for its turn.
data Waits { for_body: Duration, for_turn: Duration }

// Each job starts just after the last, takes its turn, and keeps it for `length`.
fn waits(jobs: [Job], memory: Int, length: Duration) -> List<Waits> {
  with Turns = Places(connections: 16, memory) {
    began = Clock.monotonic()
    tasks.map_index(jobs.size, at => {
      _ = tasks.sleep(1ms * at)
      tasks.isolated(() => {
        if jobs[at] is :load(_, bytes) { wait_to_receive(bytes) }
        for_body = Clock.monotonic() - began
        match jobs[at] {
          :load(vocabulary, bytes) => wait_to_load(vocabulary, bytes)
          :calculate(terms) => wait_to_calculate(plain(terms))
          :report(release) => wait_to_report(release, release, rule_count: 0)
        }

        for_turn = Clock.monotonic() - began
        _ = tasks.sleep(length)
        Waits { for_body, for_turn }
      })
    })
  }
}

// A tree of terms with ordinary codes and names.
fn plain(term_count: Int) -> Extent {
  Extent { term_count, link_count: term_count, name_bytes: 50 * term_count, longest_code: 10 }
}

// Returns the minute in which each job got its turn, if each keeps it for one. By default,
// calculations have room for 100,000 terms.
fn minutes_waited(jobs: [Job], memory: Int = 4 * 100_000 * memory_per_term) -> List<Int> {
  waits(jobs, memory, 1m).map(each => each.for_turn.seconds() / 60)
}

test "calculations go together while they fit, and in order of arrival" {
  expect minutes_waited([:calculate(50_000), :calculate(50_000), :calculate(20_000)]) == [0, 0, 1]
  expect minutes_waited([:calculate(20_000), :calculate(90_000), :calculate(20_000)]) == [0, 1, 2]
}

test "work that's larger than its room goes alone" {
  expect minutes_waited([:calculate(1_000_000), :calculate(1_000_000)]) == [0, 1]
  expect minutes_waited([:load(1, 128 << 20), :load(2, 128 << 20)]) == [0, 1]
}

test "small work doesn't wait for large, even while that waits" {
  large: List<Job> = [:load(1, 128 << 20), :calculate(1_000_000)]
  expect minutes_waited(large + [:calculate(10_000), :load(2, 64 << 10), :load(1, 100)])
    == [0, 1, 0, 0, 1]
  expect minutes_waited([large_load(1), largest, :report(plain(10_000))], 4 << 30) == [0, 1, 0]
}

const largest: Job = :report(plain(1_000_000))

fn large_load(vocabulary: Int) -> Job { :load(vocabulary, 128 << 20) }

test "loads and calculations wait for each other only if memory may not hold both" {
  expect minutes_waited([large_load(1), largest], 4 << 30) == [0, 1]
  expect minutes_waited([largest, large_load(1)], 4 << 30) == [0, 1]
  expect minutes_waited([large_load(1), largest, large_load(2)], 16 << 30) == [0, 0, 0]
  expect minutes_waited([large_load(1), :report(plain(100_000))], 4 << 30) == [0, 0]
}

test "other work goes beside any number of loads, and passes a report that's waiting for them" {
  loads = List.filled_by(8, at => large_load(at))
  expect seconds_waited(loads + [largest, :calculate(1_000_000)])[8..] == [(0, 80), (0, 0)]
}

test "a release of few terms isn't small if it has very long names or very many links" {
  for release in [
    Extent { ..plain(10_000), name_bytes: 100 << 20 },
    Extent { ..plain(10_000), link_count: 1_000_000 },
  ] {
    expect minutes_waited([large_load(1), :report(release)], 4 << 30) == [0, 1]
  }
}

test "a report goes before later loads, whose bodies wait, unless they'd have to wait too long" {
  expect seconds_waited([large_load(1), largest, large_load(2)]) == [(0, 0), (0, 10), (20, 20)]
  expect seconds_waited([large_load(1), large_load(2), large_load(3), largest, large_load(4)])
    == [(0, 0), (0, 10), (0, 20), (0, 40), (25, 30)]
}

fn seconds_waited(jobs: [Job]) -> List<(Int, Int)> {
  waits(jobs, 4 << 30, 10s).map(each => (each.for_body.seconds(), each.for_turn.seconds()))
}

test "a report that keeps a load waiting too long is turned away, and a small one isn't" {
  with Turns = Places(connections: 16, memory: 4 << 30) {
    began = Clock.monotonic()
    ends = tasks.map_index(3, at => {
      _ = tasks.sleep(1ms * at)
      outcome = tasks.isolated(() => {
        if at < 2 { return slow_report(plain([1_000_000, 100][at])) }
        wait_to_receive(128 << 20)
        wait_to_load(1, 128 << 20)
        "loading"
      })

      (outcome, (Clock.monotonic() - began).seconds())
    })

    expect ends == [("503", 25), ("given", 60), ("loading", 25)]
  }
}

test "a report that loads leave no time for is turned away" {
  with Turns = Places(connections: 16, memory: 4 << 30) {
    began = Clock.monotonic()
    wait_to_load(1, 128 << 20)
    status = tasks.isolated(() => tasks.limit_waits(5m, () => slow_report(plain(1_000_000))))
    expect status == "503" and (Clock.monotonic() - began).seconds() == 285
  }
}

fn slow_report(release: Extent) -> Text {
  wait_to_report(release, release, rule_count: 0) catch e { return "{e.status}" }
  giving_way_to_loads(() => {
    _ = tasks.sleep(1m)
    if tasks.is_canceled() { fail error.new(504, "it was canceled") }
    "given"
  }) catch e {
    "{e.status}"
  }
}

type Thousands = Int where 11 <= it <= 1000

type DrawnJob =
  | load(is_to_first: Bool, size: Thousands)
  | report(size: Thousands)
  | calculate(size: Thousands)

type DrawnJobs = List<DrawnJob> where it.size <= 10

test "every job gets a turn, and a load is never beside work that could leave it no room" (
  drawn: DrawnJobs,
  is_slow: Bool,
) {
  jobs = List.filled_by(drawn.size, at => match drawn[at] {
    :load(is_to_first, size) => Job.load(if is_to_first { 0 } else { at }, size * 128_000)
    :report(size) => Job.report(plain(size * 1000))
    :calculate(size) => Job.calculate(size * 1000)
  })

  length = if is_slow { 1m } else { 4s }
  found = waits(jobs, 4 << 30, length)
  for moment in found.map(each => each.for_turn) {
    var bodies = 0, reports = 0, others = 0
    for at, job in jobs {
      if not found[at].for_turn <= moment < found[at].for_turn + length { continue }
      match job {
        :load(_, bytes) => bodies += bytes
        :report(release) => reports += most_to_report(release, release, 0)
        :calculate(terms) => others += plain(terms).most_to_calculate()
      }
    }

    expect bodies == 0 or reports + others <= 1 << 30
    expect bodies == 0 or reports == 0 or bodies + reports <= 1 << 30
  }

  expect found.all(each => each.for_body < 30s and each.for_turn < (length + 1s) * jobs.size)
}
