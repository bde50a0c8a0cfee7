// Chooses the gates that a course needs. It begins with all of them closed, and opens each one that
// runners gain nothing by. Opening more never makes the line longer, so a gate that was needed when
// its turn came is still needed at the end.
import json { Json }
import ./course { Course }
import ./districts { District }
import ./gates { Gate }
import ./geometry { Point, Segment, Vector }
import ./length
import ./maze { Maze }
import ./network { Network, Run }
import ./obstacle { Obstacle }
import ./shortcuts { rounding_nm }
import ./town { Name, Town }

// Runners save `saves_cm` over the whole course if this gate is the only one that's left open.
pub data Opening { from: Point, to: Point, streets: List<Name>, saves_cm: Int }
pub Opening is Json

pub fn Opening.barrier(self) -> Segment { Segment { from: @from, to: @to } }

// Every way that runners have of going round one course. The places begin with its stops.
data Ways { places: List<Point>, runs: List<Run>, stop_count: Size }

// Returns the runs that pass all of the gates, and then those that don't.
fn Ways.split(self, runs: [Run], closed: [Gate]) -> (List<Run>, List<Run>) {
  // A gate stops just what a block with no width does, and that's quicker to test.
  district = District(closed.map(gate => Obstacle.block(Obstacle.barrier(gate.line).bounds())))
  var passing = List<Run>(), stopped = List<Run>()
  for run in runs {
    if district.lets_pass(Segment { from: @places[run.from], to: @places[run.to] }) {
      passing.push(run)
    } else {
      stopped.push(run)
    }
  }

  (passing, stopped)
}

// Returns the maze that the gates make, and the runs that they keep out of it.
fn Ways.closing(self, closed: [Gate]) -> (Maze, List<Run>) {
  (passing, stopped) = @split(@runs, closed)
  var maze = Maze(@places.size, @stop_count)
  maze.open(passing)
  (maze, stopped)
}

// Leaves out as many of the longest gates as it can, while the rest make a line of `enough_nm`.
fn Ways.shortest_that_do(self, all: [Gate], enough_nm: Int) -> List<Gate> {
  limits = Set.of([0] + all.map(gate => gate.cm())).keys().sorted()
  too_short = limits.partition_point(cm => {
    @closing(all.filter(gate => gate.cm() <= cm)).0.nm() < enough_nm
  })

  all.filter(gate => gate.cm() <= limits[too_short])
}

// Opens each gate in turn, unless the line would fall below `enough_nm`, and returns the ones that
// stay closed. `held` has the runs that these gates stop and no other closed gate does.
fn Ways.needed(self, edit maze: Maze, closed: [Gate], held: [Run], enough_nm: Int) -> List<Gate> {
  if maze.nm_with(held) >= enough_nm {
    maze.open(held)
    return []
  }

  if closed.size <= 1 { return copy closed }

  (first, rest) = (closed[..closed.size / 2], closed[closed.size / 2..])
  (held_by_first, held_by_rest) = @split(held, rest)

  // allow(may-not-terminate): Each call has half as many gates.
  kept = @needed(edit maze, first, held_by_first, enough_nm)
  kept + @needed(edit maze, rest, @split(held_by_rest, kept).0, enough_nm)
}

// For each gate, how much shorter the line is with just that one open. `held` is as above.
fn Ways.savings_nm(self, edit maze: Maze, closed: [Gate], held: [Run]) -> List<Int> {
  if closed.size <= 1 { return closed.map(_ => maze.nm() - maze.nm_with(held)) }

  (first, rest) = (closed[..closed.size / 2], closed[closed.size / 2..])

  // allow(may-not-terminate): Each call has half as many gates.
  @savings_nm(edit maze, first, @split(held, rest).0)
    + @savings_nm(edit maze, rest, @split(held, first).0)
}

// The square of the distance from the gate's middle to the route, to within a centimeter or so.
fn remoteness(gate: Gate, route: [Point]) -> Int {
  Segment { from, to } = gate.line
  middle = Point { x: (from.x + to.x) / 2, y: (from.y + to.y) / 2 }
  var least = Int.max_value()
  for i in 1..route.size {
    (heading, offset) = (route[i - 1].toward(route[i]), route[i - 1].toward(middle))
    whole = max(heading.length_squared(), 1)
    part = (offset.x * heading.x + offset.y * heading.y).clamp(0, whole)
    (x, y) = (offset.x - heading.x * part / whole, offset.y - heading.y * part / whole)
    least = min(least, Vector { x, y }.length_squared())
  }

  least
}

// `network` has the course's own barriers. The largest saving comes first.
pub fn of_course(town: Town, course: Course, network: Network) -> List<Opening> {
  require course.is_valid(town)

  stops = [town.start] + course.legs(town).map(leg => leg[leg.size - 1])
  (places, runs) = network.runs_among(stops)
  ways = Ways { places, runs, stop_count: stops.size }
  all = gates.closable(town.streets, course.route, ways.places)
  enough_nm = ways.closing(all).0.nm() - rounding_nm

  // The gates that are tried last tend to stay. So a mouth only stays if nothing inside will do,
  // and side streets are closed where they leave the route, which usually takes the fewest.
  candidates = ways.shortest_that_do(all, enough_nm)
    .map(gate => (gate, remoteness(gate, course.route)))
    .sorted_by(((gate, distance)) => (not gate.is_at_mouth, -distance))
    .map(((gate, _)) => gate)
  var (maze, held) = ways.closing(candidates)
  needed = ways.needed(edit maze, candidates, held, enough_nm)

  savings_nm = ways.savings_nm(edit maze, needed, ways.split(ways.runs, needed).1)
  openings = List.filled_by(needed.size, i => {
    Segment { from, to } = needed[i].line
    saves_cm = length.saving_in_cm(savings_nm[i])
    Opening { from, to, streets: town.streets_along([from, to]), saves_cm }
  })

  openings.sorted_by(it => (-it.saves_cm, it.from.x, it.from.y, it.to.x, it.to.y))
}
