// Where a load waits for its turn. In the database it would hold a connection while it waited, and
// enough such loads would leave none for anyone else.
//
// Each copy of the server has its own queue, so it's `access.lock_vocabulary` that keeps releases
// in order, and not this.
import error
import tasks { UnitId }

// A load of this size is stored in a moment, whatever its terms are like.
const max_small_bytes = 64 << 10

type Line = vocabulary(Int) | large_loads | small_loads

// A request keeps its place until it ends, however it ends. Stet warns that all accounts share the
// queue, which is safe because a place holds none of their data.
data Place { line: Line, request: UnitId }

pub port type Places { connections: Int, oldest_first: List<Place> = [] }
pub locked port LoadQueue = Places

pub fn Places.new(connections: Int) -> Places { Places { connections } }

// How many requests in a line may go at once. The library keeps two connections from transactions,
// and loads leave a quarter of the rest.
internal fn Places.room(self, line: Line) -> Int {
  match line {
    :vocabulary(_) => 1
    :large_loads => max((@connections - 2) / 2, 1)
    :small_loads => max((@connections - 2) / 4, 1)
  }
}

// Puts the caller in the line unless it's there already, and returns the requests ahead of it.
internal fn Places.join(edit self, line: Line) -> List<UnitId> uses tasks {
  own = Place { line, request: tasks.current_unit() }
  @oldest_first.retain(place => not place.request.has_ended())
  @oldest_first.push_unique(own)

  var ahead = List<UnitId>()
  for place in @oldest_first {
    if place == own { break }
    if place.line == line { ahead.push(place.request) }
  }

  ahead
}

fn wait_in(line: Line) {
  loop {
    ahead = LoadQueue.join(line)
    if ahead.size < LoadQueue.room(line) { return }

    // Any of those ahead may end first, so this also looks again from time to time.
    if ahead[0].end_notify().wait(100ms) is :canceled | :malformed {
      fail error.new(503, "a load was stopped while it waited for others")
    }
  }
}

// The turn lasts until the caller's request ends.
pub fn wait_for_turn(vocabulary_id: Int, body_bytes: Int) {
  wait_in(:vocabulary(vocabulary_id))
  wait_in(if body_bytes > max_small_bytes { :large_loads } else { :small_loads })
}
