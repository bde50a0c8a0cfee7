// Draws a town as an SVG map, with north at the top.
import markup
import ./course { Course }
import ./geometry { map_size, Point, Segment }
import ./measurement { Measurement }
import ./openings { Opening }
import ./town { Name, Street, Town }

// The map's units are centimeters. `pen` is the width of a thin line, which suits the town's size.
data Sheet { west: Int, top: Int, width: Int, height: Int, pen: Int }

fn sheet_for(town: Town) -> Sheet {
  var west = map_size, south = map_size, east = 0, north = 0
  for street in town.streets {
    (west, south) = (min(west, street.west), min(south, street.south))
    (east, north) = (max(east, street.east), max(north, street.north))
  }

  pen = max(east - west, north - south).ceil_div(500)
  (width, height) = (max(east - west, 400 * pen) + 50 * pen, north - south + 70 * pen)
  Sheet { west: west - 25 * pen, top: -north - 45 * pen, width, height, pen }
}

fn Sheet.line(self, points: [Point], color: Str, pens: Int, is_dashed: Bool = false) -> Html {
  path = points.map(point => "{point.x},{-point.y}").join(" ")
  dashes = if is_dashed { "{3 * @pen} {3 * @pen}" } else { "none" }
  """
    <polyline points="{path}" fill="none" stroke="{color}" stroke-width="{pens * @pen}" stroke-dasharray="{dashes}" stroke-linejoin="round"/>
    """
}

// A very short line shows little or nothing, and some viewers draw no square ends on a point. So a
// barrier that would fit in a small square is drawn as that square.
fn Sheet.barrier(self, barrier: Segment) -> Html {
  (Segment { from, to }, red, side) = (barrier, "#d11f1f", 3 * @pen)
  if barrier.is_longer_than(side) { return @line([from, to], red, 2) }
  (left, top) = ((from.x + to.x - side) / 2, -(from.y + to.y + side) / 2)
  """
    <rect x="{left}" y="{top}" width="{side}" height="{side}" fill="{red}"/>
    """
}

// Round ends tell it from a barrier without its color, and show it in a street that's a hairline.
fn Sheet.opening(self, opening: Opening) -> Html {
  Opening { from, to, .. } = opening
  """
    <line x1="{from.x}" y1="{-from.y}" x2="{to.x}" y2="{-to.y}" stroke="#00b8c4" stroke-width="{3 * @pen}" stroke-linecap="round"/>
    """
}

fn Sheet.place(self, at: Point, name: Str, color: Str) -> Html {
  """
    <circle cx="{at.x}" cy="{-at.y}" r="{3 * @pen}" fill="{color}"/>
    <text x="{at.x}" y="{-at.y - 5 * @pen}" font-size="{8 * @pen}" text-anchor="middle" fill="{color}">{name}</text>
    """
}

fn pavement(street: Street) -> Html {
  (width, height) = (street.east - street.west, street.north - street.south)
  """
    <rect x="{street.west}" y="{-street.north}" width="{width}" height="{height}" fill="#fffdf7"/>
    """
}

// The name runs along the street, from a little way in.
fn Sheet.street_name(self, street: Street) -> Html {
  (width, height) = (street.east - street.west, street.north - street.south)
  (x, y, angle) = if width >= height {
    (street.west + width * 2 / 5, -street.south - height / 2, 0)
  } else {
    (street.west + width / 2, -street.south - height * 2 / 5, -90)
  }

  """
    <text transform="translate({x} {y}) rotate({angle})" y="{2 * @pen}" font-size="{6 * @pen}" text-anchor="middle" fill="#6f6857">{street.name}</text>
    """
}

// Barriers come last, since a landmark's dot can be wider than the street.
fn Sheet.whole(self, town: Town, caption: Str, overlay: [Html], barriers: [Segment]) -> Html {
  var places = town.landmarks.map(landmark => @place(landmark.at, landmark.name, "#6b3fa0"))
  if town.start == town.finish {
    places.push(@place(town.start, "Start and finish", "#17692f"))
  } else {
    places.extend([
      @place(town.start, "Start", "#17692f"),
      @place(town.finish, "Finish", "#17692f"),
    ])
  }

  (pavements, names) =
    (town.streets.map(pavement), town.streets.map(street => @street_name(street)))
  (left, top) = (@west + 25 * @pen, @top + 16 * @pen)
  """
    <svg xmlns="http://www.w3.org/2000/svg" viewBox="{@west} {@top} {@width} {@height}" font-family="sans-serif">
    <rect x="{@west}" y="{@top}" width="{@width}" height="{@height}" fill="#d9d2c0"/>
    {pavements}{names}{overlay}{places}
    <text x="{left}" y="{top}" font-size="{11 * @pen}">{town.name}</text>
    <text x="{left}" y="{top + 12 * @pen}" font-size="{8 * @pen}">{caption}</text>
    {barriers.map(barrier => @barrier(barrier))}</svg>
    """
}

pub fn of_town(town: Town) -> Text {
  barriers = town.max_barriers.with_noun("barrier", "barriers")
  limit = town.longest_barrier_cm.map(cm => "at most {cm.with_commas()} cm") else "any length"
  caption = "Target {town.target_cm.with_commas()} cm, with up to {barriers} of {limit}"
  sheet_for(town).whole(town, caption, [], []).xml()
}

// The route is dashed, and barriers are red. Once it's measured, the runners' line is blue,
// shortcuts are orange, and openings are turquoise.
pub fn of_course(town: Town, course: Course, measurement: Measurement?) -> Text {
  sheet = sheet_for(town)
  var overlay: List<Html> = [sheet.line(course.route, "#555555", 1, is_dashed: true)]
  var caption: Text = "Not measured yet"
  if measurement is some(measured) {
    for shortcut in measured.shortcuts { overlay.push(sheet.line(shortcut.line, "#ffb347", 4)) }
    line = [town.start] + measured.line.sections.map(section => section.to)
    overlay.push(sheet.line(line, "#1560bd", 1))
    verdict = if measured.qualifies { "over" } else { "short" }
    (total, gap) = (measured.line.total_cm.with_commas(), measured.over_cm.abs().with_commas())
    caption = "Measured at {total} cm, which is {gap} cm {verdict}"
    if measured.advice is some(advice) and not advice.openings.is_empty() {
      overlay.extend(advice.openings.map(opening => sheet.opening(opening)))
      count = advice.openings.size.with_noun("opening", "openings")
      caption.add(". With {count} closed: {advice.closed_cm.with_commas()} cm")
    }
  }

  sheet.whole(town, caption, overlay, course.barriers).xml()
}
