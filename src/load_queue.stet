// Where a load waits for its turn. In the database it would hold a connection while it waited, and
// enough such loads would leave none for anyone else.
//
// Each copy of the server has its own queue, so it's `access.lock_vocabulary` that keeps releases
// in order, and not this.
import error
import tasks { UnitId }

// This is half of the connections that the server has by default.
const max_large_loads = 8

type Line = vocabulary(Int) | large

// A request keeps its place until it ends, however it ends. Stet warns that all accounts share the
// queue, which is safe because a place holds none of their data.
data Place { line: Line, request: UnitId }

pub port type Places { oldest_first: List<Place> = [] }
pub locked port LoadQueue = Places

pub fn Places.new() -> Places { Places {} }

// Puts the caller in the line unless it's there already, and returns the requests ahead of it.
internal fn Places.join(edit self, line: Line) -> List<UnitId> uses tasks {
  own = Place { line, request: tasks.current_unit() }
  @oldest_first.retain(place => not place.request.has_ended())
  @oldest_first.push_unique(own)

  var ahead = List<UnitId>()
  for place in @oldest_first {
    if place == own { break }
    if place.line == line { ahead.push(place.request) }
  }

  ahead
}

fn wait_in(line: Line, at_once: Int) {
  loop {
    ahead = LoadQueue.join(line)
    if ahead.size < at_once { return }

    // Any of those ahead may end first, so this also looks again from time to time.
    if ahead[0].end_notify().wait(100ms) is :canceled | :malformed {
      fail error.new(503, "a load was stopped while it waited for others")
    }
  }
}

// The turn lasts until the caller's request ends.
pub fn wait_for_turn(vocabulary_id: Int, is_large: Bool) {
  wait_in(:vocabulary(vocabulary_id), at_once: 1)
  if is_large { wait_in(:large, at_once: max_large_loads) }
}
