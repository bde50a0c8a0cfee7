// Keeps track of a course's shortest length while runs are opened to its runners. Opening a few
// only costs the distances that they change, where a new search would start from nothing.
import ./network { Run }

data Exit { to: Size, nm: Int }

// How far each place is from one of the stops.
type Distances = List<Int>

const out_of_reach = 1 << 58

// The first places are the course's stops, in order.
pub type Maze { exits: List<List<Exit>>, from_stops: List<Distances> }

// No run is open at first.
pub fn Maze.new(place_count: Size, stop_count: Size) -> Maze {
  from_stops = List.filled_by(stop_count, stop => {
    List.filled_by(place_count, place => if place == stop { 0 } else { out_of_reach })
  })

  Maze { exits: List.filled(place_count, List<Exit>()), from_stops }
}

// The length of the shortest line past the stops, by the open runs.
pub fn Maze.nm(self) -> Int {
  var nm = 0
  for stop in 1..@from_stops.size { nm += @from_stops[stop - 1][stop] }
  nm
}

pub fn Maze.open(edit self, runs: [Run]) {
  @add_exits(runs)
  for edit distances in @from_stops { shorten(edit distances, @exits, runs, within: out_of_reach) }
}

// The length that the line would have if these runs were opened. It leaves the maze as it was.
pub fn Maze.nm_with(edit self, runs: [Run]) -> Int {
  @add_exits(runs)
  var nm = 0
  for stop in 1..@from_stops.size { nm += @leg_nm_with(runs, stop) }
  for run in runs {
    _ = @exits[run.from].pop()
    _ = @exits[run.to].pop()
  }

  nm
}

fn Maze.add_exits(edit self, runs: [Run]) {
  for Run { from, to, nm } in runs {
    @exits[from].push(Exit { to, nm })
    @exits[to].push(Exit { to: from, nm })
  }
}

// After its last new run, a line goes on by old ones, whose distances are known. So the search only
// has to get as far as that run could begin, which is usually no way at all.
fn Maze.leg_nm_with(self, new_runs: [Run], goal: Size) -> Int {
  var ahead = copy @from_stops[goal - 1]
  behind = @from_stops[goal]
  least_left = new_runs.map(run => run.nm + min(behind[run.from], behind[run.to])).min()
    else return ahead[goal]
  to_beat = min(ahead[goal], nm_by_any(new_runs, ahead, behind))
  shorten(edit ahead, @exits, new_runs, within: to_beat - least_left)
  min(to_beat, nm_by_any(new_runs, ahead, behind))
}

// The shortest way that takes one of the runs, in either direction.
fn nm_by_any(runs: [Run], ahead: Distances, behind: Distances) -> Int {
  var least = out_of_reach
  for Run { from, to, nm } in runs {
    least = min(least, nm + min(ahead[from] + behind[to], ahead[to] + behind[from]))
  }

  least
}

// This is Dijkstra's algorithm, begun from the ends of the new runs. It only corrects the distances
// that come to less than `within`.
fn shorten(edit distances: Distances, exits: [List<Exit>], new_runs: [Run], within: Int) {
  var nearest = Heap<(Int, Size)>()
  for run in new_runs {
    for (from, to) in [(run.from, run.to), (run.to, run.from)] {
      reach(edit distances, edit nearest, to, distances[from] + run.nm, within)
    }
  }

  while nearest.pop((a, b) => a < b) is some((so_far, place)) {
    if distances[place] < so_far { continue }  // A shorter way was found since.
    for exit in exits[place] {
      reach(edit distances, edit nearest, exit.to, so_far + exit.nm, within)
    }
  }
}

inline fn reach(
  edit distances: Distances,
  edit nearest: Heap<(Int, Size)>,
  place: Size,
  nm: Int,
  within: Int,
) {
  if nm < distances[place] and nm < within {
    distances[place] = nm
    nearest.push((nm, place), (a, b) => a < b)
  }
}
