// Keeps track of a course's shortest length while runs are opened to its runners. Opening a few
// only costs the distances that they change, where a new search would start from nothing.
import ./network { Run }

data Exit { to: Size, nm: Int }

// How far each place is from a leg's first stop. Places that are further than its last stop can't
// matter, so their distances may be too long.
type Distances = List<Int>

const out_of_reach = 1 << 58

// Leg i goes from place i to place i + 1.
pub type Maze { exits: List<List<Exit>>, legs: List<Distances> }

// No run is open at first.
pub fn Maze.new(place_count: Size, leg_count: Size) -> Maze {
  legs = List.filled_by(leg_count, leg => {
    List.filled_by(place_count, place => if place == leg { 0 } else { out_of_reach })
  })

  Maze { exits: List.filled(place_count, List<Exit>()), legs }
}

// The length of the shortest line past the stops, by the open runs.
pub fn Maze.nm(self) -> Int {
  var nm = 0
  for leg, distances in @legs { nm += distances[leg + 1] }
  nm
}

pub fn Maze.open(edit self, runs: [Run]) {
  for Run { from, to, nm } in runs {
    @exits[from].push(Exit { to, nm })
    @exits[to].push(Exit { to: from, nm })
  }

  for leg in 0..@legs.size { shorten(edit @legs[leg], @exits, runs, goal: leg + 1) }
}

// Opens the runs, unless the line would then be shorter than `least_nm`. Returns the length that it
// has with them, either way.
pub fn Maze.try_opening(edit self, runs: [Run], least_nm: Int) -> Int {
  before = copy @legs
  @open(runs)
  nm = @nm()
  if nm < least_nm {
    @legs = before
    for run in runs {
      _ = @exits[run.from].pop()
      _ = @exits[run.to].pop()
    }
  }

  nm
}

// This is Dijkstra's algorithm, begun from the ends of the new runs.
fn shorten(edit distances: Distances, exits: [List<Exit>], new_runs: [Run], goal: Size) {
  var nearest = Heap<(Int, Size)>()
  for run in new_runs {
    for (from, to) in [(run.from, run.to), (run.to, run.from)] {
      reach(edit distances, edit nearest, to, distances[from] + run.nm, goal)
    }
  }

  while nearest.pop((a, b) => a < b) is some((so_far, place)) and so_far < distances[goal] {
    if distances[place] < so_far { continue }  // A shorter way was found since.
    for exit in exits[place] {
      reach(edit distances, edit nearest, exit.to, so_far + exit.nm, goal)
    }
  }
}

inline fn reach(
  edit distances: Distances,
  edit nearest: Heap<(Int, Size)>,
  place: Size,
  nm: Int,
  goal: Size,
) {
  if nm < distances[place] and nm < distances[goal] {
    distances[place] = nm
    nearest.push((nm, place), (a, b) => a < b)
  }
}
