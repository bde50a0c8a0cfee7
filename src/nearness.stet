// What it means for a route to come near a point. This is all proof.
import ./geometry { Point, Segment }

pub spec fn comes_near(route: [Point], cm: Int, point: Point) -> Bool {
  any i in 1..route.size {
    has_part_within(Segment { from: route[i - 1], to: route[i] }, cm, point)
  }
}

// Whether the segment is at most `cm` from the point, at any fraction of the way along.
pub spec fn has_part_within(segment: Segment, cm: Int, point: Point) -> Bool {
  any part: Int, whole: Int { view_of(segment, point).is_within_at(part, whole, cm) }
}

// A segment's end and a point, as they're seen from the segment's beginning.
spec data View { x: Int, y: Int, east: Int, north: Int }

spec fn view_of(segment: Segment, point: Point) -> View {
  Segment { from, to } = segment
  View { x: to.x - from.x, y: to.y - from.y, east: point.x - from.x, north: point.y - from.y }
}

// The distance to the point from `part / whole` of the way along, times `whole`, squared.
spec fn View.gap(self, part: Int, whole: Int) -> Int {
  (east, north) = (part * @x - whole * @east, part * @y - whole * @north)
  east * east + north * north
}

spec fn View.is_within_at(self, part: Int, whole: Int, cm: Int) -> Bool {
  0 <= part <= whole and whole > 0 and @gap(part, whole) <= whole * whole * cm * cm
}

spec fn View.length_squared(self) -> Int { @x * @x + @y * @y }

spec fn View.ahead(self) -> Int { @x * @east + @y * @north }

spec fn View.aside(self) -> Int { @x * @north - @y * @east }

// The nearest part is one of the ends, or else is straight across from the point.
spec fn View.is_within_at_nearest(self, cm: Int) -> Bool {
  if @ahead() <= 0 { return @gap(0, 1) <= cm * cm }
  if @ahead() >= @length_squared() { return @gap(1, 1) <= cm * cm }
  @aside() * @aside() <= @length_squared() * cm * cm
}

pub proof fn nearest_part_decides(segment: Segment, cm: Int, point: Point) {
  spec view = view_of(segment, point)
  claim has_part_within(segment, cm, point) == view.is_within_at_nearest(cm)

  prove every part: Int, whole: Int {
    if view.is_within_at(part, whole, cm) { view.is_within_at_nearest(cm) }
  } by {
    no_part_is_nearer(view, part, whole, cm)
  }

  straight_across(view, cm)
  prove if view.is_within_at_nearest(cm) {
    view.is_within_at(0, 1, cm)
      or view.is_within_at(1, 1, cm)
      or view.is_within_at(view.ahead(), view.length_squared(), cm)
  }
}

proof fn straight_across(view: View, cm: Int) {
  spec whole = view.length_squared()
  claim if 0 < view.ahead() < whole and view.aside() * view.aside() <= whole * cm * cm {
    view.is_within_at(view.ahead(), whole, cm)
  }

  prove view.gap(view.ahead(), whole) == whole * (view.aside() * view.aside())
}

proof fn no_part_is_nearer(view: View, part: Int, whole: Int, cm: Int) {
  require view.is_within_at(part, whole, cm)
  claim view.is_within_at_nearest(cm)

  (ahead, aside, squared, gap) =
    (view.ahead(), view.aside(), view.length_squared(), view.gap(part, whole))

  // In each case, the gap is the nearest part's plus something that can't be negative.
  if ahead <= 0 {
    prove gap == whole * whole * view.gap(0, 1) + part * (part * squared - 2 * whole * ahead)
  } else if ahead >= squared {
    prove gap
      == whole * whole * view.gap(1, 1)
        + (whole - part) * (2 * whole * ahead - (whole + part) * squared)
    past_the_end(part, whole, ahead, squared)
  } else {
    along = part * squared - whole * ahead
    prove squared * gap == along * along + whole * whole * (aside * aside)
    beside(squared, gap, along, whole * whole, aside * aside, cm)
  }
}

proof fn past_the_end(part: Int, whole: Int, ahead: Int, squared: Int) {
  require 0 <= part <= whole and 0 <= squared <= ahead
  claim (whole - part) * (2 * whole * ahead - (whole + part) * squared) >= 0
}

proof fn beside(squared: Int, gap: Int, along: Int, factor: Int, aside_squared: Int, cm: Int) {
  require squared > 0 and factor > 0 and gap <= factor * cm * cm
  require squared * gap == along * along + factor * aside_squared
  claim aside_squared <= squared * cm * cm
}

pub proof fn comes_near_own_point(route: [Point], cm: Int, point: Point) {
  require route.size >= 2 and route.has(point)
  claim comes_near(route, cm, point)

  i = max(route.find(point) else 0, 1)
  view = view_of(Segment { from: route[i - 1], to: route[i] }, point)
  prove view.is_within_at(0, 1, cm) or view.is_within_at(1, 1, cm)
}
