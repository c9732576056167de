// Where a request waits for its turn at the server's memory and connections. Without that, a crowd
// of large ones would use those up, and others would be refused or kept waiting.
//
// Each copy of the server has its own lines, so it's `access.lock_vocabulary` that keeps releases
// in order, and not this.
import error
import sql { Row }
import tasks { UnitId }

// A request of this size is over in a moment, so it doesn't wait behind large ones.
const max_small_bytes = 64 << 10
const max_small_terms = 10_000
const max_small_memory = 64 << 20

// The memory that work is expected to take. These were measured with short codes and names.
const memory_per_body_byte = 7
const memory_per_term = 300

// How long a load waits before its body is read, and then for reports to stop. The library refuses
// a request whose handler hasn't begun after 30 s.
const max_wait_to_receive = 25s
const max_wait_for_stops = 3s

// A calculation whose turn hasn't come with this much time left gets 503, and not a 504 later.
const time_to_calculate = 15s

// How large a release is.
pub data Extent is Row { term_count: Int, link_count: Int, name_bytes: Int, longest_code: Int }

// The most memory that work on one release may take. Each code and name is held several times: in
// the hierarchy, in the answer and in its JSON.
fn Extent.most_to_calculate(self) -> Int {
  @term_count * (400 + 6 * @longest_code) + @link_count * (30 + 2 * @longest_code) + 5 * @name_bytes
}

// A report may replace every term, and so also have each link twice, and each rule.
fn most_to_report(earlier: Extent, later: Extent, rule_count: Int) -> Int {
  item_count = earlier.link_count + later.link_count + rule_count
  earlier.most_to_calculate()
    + later.most_to_calculate()
    + item_count * (400 + 6 * max(earlier.longest_code, later.longest_code))
}

type Work = load | report | other_calculation

// A request that needs several of these joins them in this order, so none waits for one behind it.
type Line =
  | small_calculations
  | calculation_memory
  | together(Work)  // Large loads and calculations are all in this one, to keep them apart.
  | vocabulary(Int)
  | small_loads
  | large_loads
  | load_memory

// A request keeps its place until it ends, however it ends. Stet warns that all accounts share the
// lines, which is safe because a place holds none of their data.
data Place {
  line: Line,
  request: UnitId,
  size: Int,
  is_waiting: Bool = true,
  must_give_way: Bool = false,
}

fn Place.is_load(self) -> Bool { @line == :together(:load) }
fn Place.is_calculation(self) -> Bool { @line is :together(:report | :other_calculation) }

pub port type Places { connections: Int, memory: Int, oldest_first: List<Place> = [] }
pub locked port Turns = Places

pub fn Places.new(connections: Int, memory: Int) -> Places { Places { connections, memory } }

// The total size of the requests in a line that may go at once. The library keeps two connections
// from transactions, and loads leave a quarter of the rest. It stops requests once two thirds of
// the memory is in use, and lets bodies and replies take a quarter.
fn Places.room(self, line: Line) -> Int {
  match line {
    :small_calculations => @memory / 8
    :calculation_memory => @memory / 4
    :together(_) => @memory / 4
    :vocabulary(_) => 1
    :small_loads => (@connections - 2) / 4
    :large_loads => (@connections - 2) / 2
    :load_memory => @memory / 8
  }
}

// Puts the caller in the line unless it's there already. Returns the requests that leave it no
// room, with the nearest first.
internal fn Places.join(edit self, line: Line, size: Int) -> List<UnitId> uses tasks {
  request = tasks.current_unit()
  @oldest_first.retain(place => not place.request.has_ended())
  at = @oldest_first.find_where(place => place.line == line and place.request == request)
    else @oldest_first.size
  if at == @oldest_first.size { @oldest_first.push(Place { line, request, size }) }

  if not @oldest_first[at].is_waiting { return [] }

  in_the_way = if line is :together(_) { @crowding_together(at) } else { @crowding_in_line(at) }
  @oldest_first[at].is_waiting = not in_the_way.is_empty()
  in_the_way
}

// The first in a line always goes, even if it's too large.
fn Places.crowding_in_line(self, at: Size) -> List<UnitId> {
  own = @oldest_first[at]
  var room = @room(own.line) - own.size, in_the_way = List<UnitId>()
  for place in reverse @oldest_first[..at] {
    if place.line != own.line { continue }
    room -= place.size
    if room < 0 { in_the_way.push(place.request) }
  }

  in_the_way
}

// When memory runs short, the runtime stops whichever request grows next, which may be a load. So
// loads and calculations only go together while the most that the calculations may take fits in the
// room. With a report, the loads' bodies have to fit too, or its reply could be refused. Loads and
// calculations go in order of arrival, but a calculation may pass another that's waiting for loads.
fn Places.crowding_together(self, at: Size) -> List<UnitId> {
  own = @oldest_first[at]
  var bodies = 0, needed = 0, has_report = false, other_side = List<UnitId>()
  for index, place in reverse @oldest_first {
    if place.line is not :together(_) { continue }
    is_ahead = index < at and (place.is_load() or own.is_load())
    if place.is_waiting and index != at and not is_ahead { continue }

    if place.is_load() { bodies += place.size } else { needed += place.size }
    if place.line == :together(:report) { has_report = true }
    if place.is_load() != own.is_load() { other_side.push(place.request) }
  }

  if has_report { needed += bodies }
  if needed <= @room(own.line) { [] } else { other_side }
}

// For a load that can't wait any longer. The calculations that haven't begun go behind every load,
// and if that isn't enough, the reports that have begun are told to give way.
internal fn Places.make_way(edit self, body_bytes: Int) uses tasks {
  @oldest_first.sort_by(place => place.is_calculation() and place.is_waiting)
  if @join(:together(:load), body_bytes).is_empty() { return }

  for edit place in @oldest_first {
    if place.line == :together(:report) and not place.is_waiting { place.must_give_way = true }
  }
}

internal fn Places.must_give_way(self) -> Bool uses tasks {
  request = tasks.current_unit()
  @oldest_first.any(place => place.request == request and place.must_give_way)
}

// Returns whether the caller's turn came within this time. It keeps its place either way.
fn has_turn_within(limit: Duration, line: Line, size: Int) -> Bool {
  began = Clock.monotonic()
  loop {
    in_the_way = Turns.join(line, size)
    nearest = in_the_way.first() else return true
    time_left = limit - (Clock.monotonic() - began)
    if time_left <= 0s { return false }

    // Another may end first and make room, so this looks again, but less often from far back.
    pause = min(100ms * in_the_way.size, time_left)
    if nearest.end_notify().wait(pause) is :canceled | :malformed {
      fail error.new(503, "a request was stopped while it waited for others")
    }
  }
}

fn wait_in(line: Line, size: Int = 1) { _ = has_turn_within(forever, line, size) }

// ## Taking a turn
// Each turn lasts until the caller's request ends.

// Call this before reading a load's body. Beside a large report, reading it could run out of
// memory, or take the room for that report's reply.
pub fn wait_to_receive(body_bytes: Int) {
  if body_bytes <= max_small_bytes { return }
  if has_turn_within(max_wait_to_receive, :together(:load), body_bytes) { return }

  Turns.make_way(body_bytes)
  _ = has_turn_within(max_wait_for_stops, :together(:load), body_bytes)
}

// Call this before parsing the body.
pub fn wait_to_load(vocabulary_id: Int, body_bytes: Int) {
  is_small = body_bytes <= max_small_bytes
  if not is_small { wait_in(:together(:load), body_bytes) }
  wait_in(:vocabulary(vocabulary_id))
  if is_small { return wait_in(:small_loads) }

  wait_in(:large_loads)
  wait_in(:load_memory, body_bytes * memory_per_body_byte)
}

// For work on a whole release. A request has one turn, so it can only call one of these two.
pub fn wait_to_calculate(release: Extent) {
  wait_for_memory(:other_calculation, [release], release.most_to_calculate())
}

pub fn wait_to_report(earlier: Extent, later: Extent, rule_count: Int) {
  wait_for_memory(:report, [earlier, later], most_to_report(earlier, later, rule_count))
}

fn wait_for_memory(work: Work, releases: [Extent], most: Int) {
  if most <= max_small_memory and releases.all(each => each.term_count <= max_small_terms) {
    return wait_in(:small_calculations, most)
  }

  expected = releases.sum(each => each.term_count) * memory_per_term
  for (line, size) in [(Line.calculation_memory, expected), (Line.together(work), most)] {
    if not has_turn_within(tasks.deadline_left() - time_to_calculate, line, size) {
      fail error.new(503, "there was no room for a calculation until it was too late")
    }
  }
}

// Runs a report, and fails with 503 if it keeps a load waiting for too long. Other calculations go
// on, since one takes too little memory to keep a body from being read.
pub fn giving_way_to_loads(report: fn() -> Text fails error.Error) -> Text {
  tasks.cancel_when(report, wait_until_told_to_give_way) catch e {
    if Turns.must_give_way() {
      fail error.new(503, "a report kept a load waiting for too long")
    }

    fail e
  }
}

fn wait_until_told_to_give_way() {
  while not Turns.must_give_way() and not tasks.is_canceled() { _ = tasks.sleep(200ms) }
}
