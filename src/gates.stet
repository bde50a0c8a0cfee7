// Finds where a street could be closed. A gate is a north-south or east-west line from curb to
// curb, which touches no curb in between.
//
// Its ends lie in the curbs' own margins, so a closed gate gives runners no new corner to go round.
// It only takes away some of the straight runs that they had.
import ./geometry { Coordinate, Point, Segment }
import ./obstacle { clearance, Obstacle }
import ./town { Street }

// `line` begins at its south or west end. At a mouth, the way is wider on one side of the gate.
pub data Gate { line: Segment, is_at_mouth: Bool }

pub fn Gate.cm(self) -> Int { @line.to.x - @line.from.x + @line.to.y - @line.from.y }

// Returns gates that don't block the route. A town has millions, but neighbors mostly stop the same
// runs between `places`, so this has just the middle one of each such row.
pub fn closable(streets: [Street], route: [Point], places: [Point]) -> List<Gate> {
  ends = places + route
  east_west = north_south(streets.map(flipped_street), ends.map(flipped)).map(gate => {
    Gate { ..gate, line: Segment { from: flipped(gate.line.from), to: flipped(gate.line.to) } }
  })

  (north_south(streets, ends) + east_west).filter(gate => leaves_clear(gate.line, route))
}

fn leaves_clear(barrier: Segment, route: [Point]) -> Bool {
  for i in 1..route.size {
    stretch = Segment { from: route[i - 1], to: route[i] }
    if not Obstacle.barrier(barrier).lets_pass(stretch) { return false }
  }

  true
}

fn flipped(point: Point) -> Point { Point { x: point.y, y: point.x } }

fn flipped_street(street: Street) -> Street {
  Street { name, west, south, east, north } = street
  Street { name, west: south, south: west, east: north, north: east }
}

fn north_south(streets: [Street], ends: [Point]) -> List<Gate> {
  edges = Set.of(streets.map(it => it.west) + streets.map(it => it.east)).keys().sorted()
  var gates = List<Gate>()
  for i, edge in edges {
    gates.extend(on_edge(streets, edge))
    next_edge = edges.get(i + 1) else break
    for span in paved_east_of(streets, edge) {
      gates.extend(between_edges(span, edge, next_edge, ends))
    }
  }

  gates
}

// Pavement that reaches from one curb to the next.
data Span { south: Coordinate, north: Coordinate }

fn Span.gate_at(self, x: Coordinate, is_at_mouth: Bool) -> Gate {
  Gate { line: Segment { from: Point { x, y: @south }, to: Point { x, y: @north } }, is_at_mouth }
}

fn paved_east_of(streets: [Street], x: Int) -> List<Span> {
  var spans = List<Span>()
  for street in streets.filter(it => it.west <= x < it.east).sorted_by(it => it.south) {
    if spans.last() is some(last) and street.south <= last.north {
      spans[spans.size - 1].north = max(last.north, street.north)
    } else {
      spans.push(Span { south: street.south, north: street.north })
    }
  }

  spans
}

// A gate needs pavement on both sides, or it would run along a curb.
fn on_edge(streets: [Street], x: Coordinate) -> List<Gate> {
  var gates = List<Gate>()
  for west in paved_east_of(streets, x - 1) {
    for east in paved_east_of(streets, x) {
      shared = Span { south: max(west.south, east.south), north: min(west.north, east.north) }
      if shared.south < shared.north { gates.push(shared.gate_at(x, is_at_mouth: west != east)) }
    }
  }

  gates
}

// No street begins or ends between the edges. So as a gate slides along, what it stops changes only
// where its margin reaches the end of a run, or leaves one behind.
fn between_edges(span: Span, west: Int, east: Int, ends: [Point]) -> List<Gate> {
  var row_starts: List<Int> = [west + 1, east]
  for end in ends {
    if not (span.south <= end.y <= span.north) { continue }
    for x in [end.x - clearance + 1, end.x + clearance] {
      if west < x < east { row_starts.push(x) }
    }
  }

  row_starts.sort()
  row_starts.dedup()
  List.filled_by(row_starts.size - 1, i => {
    span.gate_at((row_starts[i] + row_starts[i + 1] - 1) / 2, is_at_mouth: false)
  })
}
