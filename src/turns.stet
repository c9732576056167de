// Where a request waits for its turn at the server's memory and connections. Without that, a crowd
// of large ones would use those up, and others would be refused or kept waiting.
//
// Each copy of the server has its own lines, so it's `access.lock_vocabulary` that keeps releases
// in order, and not this.
import error
import tasks { UnitId }

// A request of this size is over in a moment, so it doesn't wait behind large ones.
const max_small_bytes = 64 << 10
const max_small_terms = 10_000

// The memory that work is expected to take. These were measured with short codes and names.
const memory_per_body_byte = 7
const memory_per_term = 300

// A request that needs several of these joins them in this order, so none waits for one behind it.
type Line = vocabulary(Int) | small_loads | large_loads | load_memory | calculation_memory

// A request keeps its place until it ends, however it ends. Stet warns that all accounts share the
// lines, which is safe because a place holds none of their data.
data Place { line: Line, request: UnitId, size: Int }

pub port type Places { connections: Int, memory: Int, oldest_first: List<Place> = [] }
pub locked port Turns = Places

pub fn Places.new(connections: Int, memory: Int) -> Places { Places { connections, memory } }

// The total size of the requests in a line that may go at once. The library keeps two connections
// from transactions, and loads leave a quarter of the rest. It stops requests once two thirds of
// the memory is in use, and lets bodies take a quarter.
fn Places.room(self, line: Line) -> Int {
  match line {
    :vocabulary(_) => 1
    :small_loads => (@connections - 2) / 4
    :large_loads => (@connections - 2) / 2
    :load_memory => @memory / 8
    :calculation_memory => @memory / 4
  }
}

// Puts the caller in the line unless it's there already. Returns the requests that leave it no
// room, with the nearest first. The first in a line always goes, even if it's too large.
internal fn Places.join(edit self, line: Line, size: Int) -> List<UnitId> uses tasks {
  request = tasks.current_unit()
  @oldest_first.retain(place => not place.request.has_ended())
  at = @oldest_first.find_where(place => place.line == line and place.request == request)
    else @oldest_first.size
  if at == @oldest_first.size { @oldest_first.push(Place { line, request, size }) }

  var room = @room(line) - @oldest_first[at].size, in_the_way = List<UnitId>()
  for place in reverse @oldest_first[..at] {
    if place.line != line { continue }
    room -= place.size
    if room < 0 { in_the_way.push(place.request) }
  }

  in_the_way
}

fn wait_in(line: Line, size: Int = 1) {
  loop {
    in_the_way = Turns.join(line, size)
    nearest = in_the_way.first() else return

    // Another may end first and make room, so this looks again, but less often from far back.
    if nearest.end_notify().wait(100ms * in_the_way.size) is :canceled | :malformed {
      fail error.new(503, "a request was stopped while it waited for others")
    }
  }
}

// ## Taking a turn
// Each turn lasts until the caller's request ends.

// Call this before parsing the body.
pub fn wait_to_load(vocabulary_id: Int, body_bytes: Int) {
  wait_in(:vocabulary(vocabulary_id))
  if body_bytes <= max_small_bytes { return wait_in(:small_loads) }

  wait_in(:large_loads)
  wait_in(:load_memory, body_bytes * memory_per_body_byte)
}

// For work on whole releases. A request has one turn, so its first call has to count all of them.
pub fn wait_to_calculate(term_count: Int) {
  if term_count > max_small_terms { wait_in(:calculation_memory, term_count * memory_per_term) }
}
