// Finds where runners can do better than a taut route.
import json { Json }
import ./geometry { Point }
import ./length { nm_per_cm }
import ./network { Network, Spot }
import ./town { Name, Town }

// `line` leaves the route at its first point, and rejoins it at its last.
pub data Shortcut { saves_cm: Int, streets: List<Name>, line: List<Point> }
pub Shortcut is Json

// Lines of the same length differ by less than this, which is 0.01 mm, once they've been rounded.
const rounding_nm = 10_000

// A point of the leg, with its distances in nanometers.
data Mark {
  index: Size,
  by_route: Int,        // from the leg's start
  shortest: List<Int>,  // to each of the leg's points
}

// Returns a point between `from` and `to` where the runners are back on the route. They needn't
// touch it, since they may be across the street: it's enough that going by it would cost them no
// more than they save before it, and no more than they save after it.
fn rejoining_point(from: Mark, to: Mark, by_route: [Int]) -> Size? {
  var best: (Size, Int)? = none
  for point in from.index + 1..to.index {
    cost = from.shortest[point] + to.shortest[point] - from.shortest[to.index]
    saved_before = by_route[point] - from.by_route - from.shortest[point]
    saved_after = to.by_route - by_route[point] - to.shortest[point]
    is_on_the_way = cost <= min(saved_before, saved_after) + rounding_nm
    if is_on_the_way and (best is not some((_, least)) or cost < least) { best = (point, cost) }
  }

  best?.0
}

fn mark_at(network: Network, spots: [Spot], by_route: [Int], index: Size) -> Mark {
  proved require every spot in spots { network.has_spot(spot) }

  search = network.search_from(spots[index])
  shortest = spots.map(spot => network.distance_to(search, spot) else panic("the leg gets there"))
  Mark { index, by_route: by_route[index], shortest }
}

// Returns the leg's shortcuts, in order. It has to be taut already, or each corner that it goes
// wide of would count as one.
pub fn on_leg(town: Town, network: Network, leg: [Point]) -> List<Shortcut> {
  spots = leg.map(point => network.spot(point))
  by_route = List.filled_by(leg.size, i => length.of_line(leg[..i + 1]))

  // `ahead` has the points where the rest of the leg has been cut, with the nearest last.
  var from = mark_at(network, spots, by_route, 0), shortcuts = List<Shortcut>()
  var ahead: List<Mark> = [mark_at(network, spots, by_route, leg.size - 1)]
  while ahead.pop() is some(to) {
    saved = to.by_route - from.by_route - from.shortest[to.index]
    if saved > rounding_nm {
      if rejoining_point(from, to, by_route) is some(point) {
        ahead.push(to)
        ahead.push(mark_at(network, spots, by_route, point))
        continue
      }

      line = network.shortest_line(leg[from.index], leg[to.index]) else panic("the leg gets there")
      saves_cm = (saved + nm_per_cm / 2) / nm_per_cm
      shortcuts.push(Shortcut { saves_cm, streets: town.streets_along(line), line })
    }

    from = to
  }

  shortcuts
}
