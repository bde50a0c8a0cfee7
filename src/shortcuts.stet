// Finds where the runners do better than a taut route. Their line and the route are cut where the
// two meet, and each piece of the line that beats its piece of the route is a shortcut.
import json { Json }
import ./geometry { Point, Segment }
import ./ground { Ground }
import ./length
import ./network { Network }
import ./taut
import ./town { Name, Town }

// `line` leaves the route at its first point, and rejoins it at its last.
pub data Shortcut { saves_cm: Int, streets: List<Name>, line: List<Point> }
pub Shortcut is Json

// Lines of the same length differ by less than this, which is 0.01 mm, once they've been rounded.
pub const rounding_nm = 10_000

// Whether runners on this stretch come level with the point, with nothing in between.
fn comes_level_with(ground: Ground, from: Point, to: Point, point: Point) -> Bool {
  if point == from or point == to { return true }
  heading = from.toward(to)
  from.along(heading) < point.along(heading) < to.along(heading)
    and ground.is_clear(Segment { from, to: point })
    and ground.is_clear(Segment { from: point, to })
    and taut.pull(ground, [from, point, to]) == [from, to]
}

// A point that the runners go past. Its distances are in nanometers, by way of their line.
data Passing { at: Point, stretch: Size, along_stretch: Int, from_start: Int, to_finish: Int }

fn Passing.progress(self) -> (Int, Int) { (@stretch, @along_stretch) }

fn passing_of(ground: Ground, line: [Point], at: Point) -> Passing? {
  var passings = List<Passing>()
  for stretch in 0..line.size - 1 {
    (from, to) = (line[stretch], line[stretch + 1])
    if not comes_level_with(ground, from, to, at) { continue }
    passings.push(Passing {
      at,
      stretch,
      along_stretch: at.along(from.toward(to)),
      from_start: length.of_line(line[..stretch + 1] + [at]),
      to_finish: length.of_line([at] + line[stretch + 1..]),
    })
  }

  passings.min_by(it => it.from_start + it.to_finish)
}

// A point of the leg that the runners go past, `by_route` nanometers from its start.
data Meeting { passing: Passing, by_route: Int }

// The runners needn't touch the leg to meet it, since they may be across the street.
fn meetings_of(town: Town, ground: Ground, line: [Point], leg: [Point]) -> List<Meeting> {
  names = town.streets_along(line)
  streets = town.streets.filter(street => names.has(street.name))

  // A leg with many laps comes to the same corners thousands of times.
  passings = Map.of(Set.of(leg).keys(), at => {
    (at, if streets.any(street => street.has(at)) { passing_of(ground, line, at) } else { none })
  })

  var meetings = List<Meeting>(), by_route = 0
  for i, at in leg {
    if i > 0 { by_route += length.between(leg[i - 1], at) }
    if passings[at] is some(passing) { meetings.push(Meeting { passing, by_route }) }
  }

  meetings
}

// The runners' line for one leg, and its length.
data RunnersLine { line: List<Point>, nm: Int }

// The taut line from one point to a later one, which goes the runners' way round everything.
fn RunnersLine.line_between(self, ground: Ground, from: Passing, to: Passing) -> List<Point> {
  taut.pull(ground, [from.at] + @line[from.stretch..to.stretch + 1] + [to.at])
}

// Roughly that line's length, which is quicker to find.
fn RunnersLine.nm_between(self, from: Passing, to: Passing) -> Int {
  if from.stretch == to.stretch { return length.between(from.at, to.at) }
  from.to_finish + to.from_start - @nm
}

// Returns the meeting between `first` and `last` that's least out of the runners' way. Going by it
// may cost them no more than they save before it, and no more than they save after it.
fn RunnersLine.nearest_meeting(self, meetings: [Meeting], first: Size, last: Size) -> Size? {
  (from, to) = (meetings[first], meetings[last])
  direct = @nm_between(from.passing, to.passing)
  var best: (Size, Int)? = none
  for i in first + 1..last {
    Meeting { passing, by_route } = meetings[i]
    if not (from.passing.progress() <= passing.progress() <= to.passing.progress()) { continue }
    (before, after) = (@nm_between(from.passing, passing), @nm_between(passing, to.passing))
    cost = before + after - direct
    saved = min(by_route - from.by_route - before, to.by_route - by_route - after)
    is_on_the_way = cost <= saved + rounding_nm
    if is_on_the_way and (best is not some((_, least)) or cost < least) { best = (i, cost) }
  }

  best?.0
}

// A shortest line between the meetings with these indexes.
data Piece { first: Size, last: Size, line: List<Point> }

fn is_shortest(network: Network, line: [Point]) -> Bool {
  if line.size == 2 { return true }
  best = network.shortest_line(line[0], line[line.size - 1]) else panic("the line gets there")
  length.of_line(line) <= length.of_line(best) + line.size
}

// Returns none if the runners aren't back on the route anywhere in the piece.
fn RunnersLine.cut(self, network: Network, meetings: [Meeting], piece: Piece) -> (Piece, Piece)? {
  Piece { first, last, line } = piece
  middle = try @nearest_meeting(meetings, first, last)
  before = @line_between(network.ground, meetings[first].passing, meetings[middle].passing)
  after = @line_between(network.ground, meetings[middle].passing, meetings[last].passing)

  // A point across the street may be nearer by some other way, which the runners don't take.
  is_on_line = length.of_line(before + after) <= length.of_line(line) + line.size
  if not is_on_line and not (is_shortest(network, before) and is_shortest(network, after)) {
    return none
  }

  (Piece { first, last: middle, line: before }, Piece { first: middle, last, line: after })
}

// Returns the leg's shortcuts, in order. It has to be taut already, or each corner that it goes
// wide of would count as one.
pub fn on_leg(town: Town, network: Network, leg: [Point]) -> List<Shortcut> {
  line = network.shortest_line(leg[0], leg[leg.size - 1]) else panic("the leg gets there")
  runners = RunnersLine { line, nm: length.of_line(line) }
  meetings = meetings_of(town, network.ground, line, leg)

  // `ahead` has the rest of the leg, with the nearest piece last.
  var ahead: List<Piece> = [Piece { first: 0, last: meetings.size - 1, line }]
  var shortcuts = List<Shortcut>()
  while ahead.pop() is some(piece) {
    by_route = meetings[piece.last].by_route - meetings[piece.first].by_route
    saved = by_route - length.of_line(piece.line)
    if saved <= rounding_nm { continue }
    if runners.cut(network, meetings, piece) is some((before, after)) {
      ahead.extend([after, before])
    } else {
      (saves_cm, streets) = (length.saving_in_cm(saved), town.streets_along(piece.line))
      shortcuts.push(Shortcut { saves_cm, streets, line: piece.line })
    }
  }

  shortcuts
}
