// Finds where runners can do better than a taut route.
import json { Json }
import ./geometry { Point }
import ./length { nm_per_cm }
import ./network { Network }
import ./town { Name, Town }

// `line` leaves the route at its first point, and rejoins it at its last.
pub data Shortcut { saves_cm: Int, streets: List<Name>, line: List<Point> }
pub Shortcut is Json

// Lines of the same length differ by less than this, which is 0.01 mm, once they've been rounded.
const rounding_nm = 10_000

// The distances among the points of one leg, in nanometers.
data Distances {
  by_route: List<Int>,        // from the leg's start to each point
  shortest: List<List<Int>>,  // from each point to itself and each later one
}

fn Distances.direct(self, from: Int, to: Int) -> Int { @shortest[from][to - from] }

fn Distances.saving(self, from: Int, to: Int) -> Int {
  @by_route[to] - @by_route[from] - @direct(from, to)
}

// Returns a point between `from` and `to` where the runners are back on the route. They needn't
// touch it, since they may be across the street: it's enough that going by it would cost them no
// more than they save before it, and no more than they save after it.
fn Distances.rejoining_point(self, from: Int, to: Int) -> Int? {
  var best: (Int, Int)? = none
  for point in from + 1..to {
    cost = @direct(from, point) + @direct(point, to) - @direct(from, to)
    is_on_the_way = cost <= min(@saving(from, point), @saving(point, to)) + rounding_nm
    if is_on_the_way and (best is not some((_, least)) or cost < least) { best = (point, cost) }
  }

  best?.0
}

// Returns the first and last point of each part of the leg that runners skip, in order.
fn Distances.skipped_parts(self) -> List<(Int, Int)> {
  var skipped = List<(Int, Int)>(), parts: List<(Int, Int)> = [(0, @by_route.size - 1)]
  while parts.pop() is some((from, to)) {
    if @saving(from, to) <= rounding_nm { continue }
    match @rejoining_point(from, to) {
      some(point) => parts.extend([(point, to), (from, point)])
      none => skipped.push((from, to))
    }
  }

  skipped
}

fn distances_along(network: Network, leg: [Point]) -> Distances {
  spots = leg.map(point => network.spot(point))
  Distances {
    by_route: List.filled_by(leg.size, i => length.of_line(leg[..i + 1])),
    shortest: List.filled_by(leg.size, i => {
      search = network.search_from(spots[i])
      spots[i..].map(spot => network.distance_to(search, spot) else panic("the leg gets there"))
    }),
  }
}

// `leg` has to be taut already, or each corner that it goes wide of would count as a shortcut.
pub fn on_leg(town: Town, network: Network, leg: [Point]) -> List<Shortcut> {
  distances = distances_along(network, leg)
  distances.skipped_parts().map(((from, to)) => {
    line = network.shortest_line(leg[from], leg[to]) else panic("the leg gets there")
    saves_cm = (distances.saving(from, to) + nm_per_cm / 2) / nm_per_cm
    Shortcut { saves_cm, streets: town.streets_along(line), line }
  })
}
