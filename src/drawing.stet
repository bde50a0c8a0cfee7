// Draws a town as an SVG map, with north at the top.
import markup
import ./course { Course }
import ./geometry { map_size, Point, Segment }
import ./measurement { Measurement }
import ./openings { Opening }
import ./town { Street, Town }

const block_color = "#d9d2c0"
const street_color = "#fffdf7"
const street_name_color = "#6f6857"
const landmark_color = "#6b3fa0"
const start_and_finish_color = "#17692f"

// The lines on a course's map, which README.md tells players how to read.
table Stroke | color: Str | pens: Int {
  route      | "#555555"  | 1  // gray
  runners    | "#1560bd"  | 1  // blue
  shortcut   | "#ffb347"  | 4  // orange
  opening    | "#00b8c4"  | 3  // turquoise
  barrier    | "#d11f1f"  | 2  // red
}

// These sizes are all in pens, so that a town of any size looks alike.
const longer_side = 500  // of the streets
const least_width = 400  // so that the heading fits over a narrow town
const margin = 25
const heading_height = 20  // on top of the north margin
const title_baseline = 16  // from the top of the map
const caption_baseline = 28
const title_font = 11
const label_font = 8
const street_font = 6
const dot_radius = 3
const label_rise = 5  // over the middle of its dot
const dash = 3
const square_side = 3

// The map's units are centimeters. `pen` is the width of a thin line, which suits the town's size.
data Sheet { west: Int, top: Int, width: Int, height: Int, pen: Int }

fn sheet_for(town: Town) -> Sheet {
  var west = map_size, south = map_size, east = 0, north = 0
  for street in town.streets {
    (west, south) = (min(west, street.west), min(south, street.south))
    (east, north) = (max(east, street.east), max(north, street.north))
  }

  pen = max(east - west, north - south).ceil_div(longer_side)
  Sheet {
    west: west - margin * pen,
    top: -north - (margin + heading_height) * pen,
    width: max(east - west, least_width * pen) + 2 * margin * pen,
    height: north - south + (2 * margin + heading_height) * pen,
    pen,
  }
}

fn Sheet.line(self, points: [Point], stroke: Stroke) -> Html {
  path = points.map(point => "{point.x},{-point.y}").join(" ")
  dashes = if stroke is :route { "{dash * @pen} {dash * @pen}" } else { "none" }
  """
    <polyline points="{path}" fill="none" stroke="{stroke.color}" stroke-width="{stroke.pens * @pen}" stroke-dasharray="{dashes}" stroke-linejoin="round"/>
    """
}

// A very short line shows little or nothing, and some viewers draw no square ends on a point. So a
// barrier that would fit in a small square is drawn as that square.
fn Sheet.barrier(self, barrier: Segment) -> Html {
  (Segment { from, to }, side) = (barrier, square_side * @pen)
  if barrier.is_longer_than(side) { return @line([from, to], :barrier) }
  (left, top) = ((from.x + to.x - side) / 2, -(from.y + to.y + side) / 2)
  """
    <rect x="{left}" y="{top}" width="{side}" height="{side}" fill="{Stroke.barrier.color}"/>
    """
}

// Round ends tell it from a barrier without its color, and show it in a street that's a hairline.
fn Sheet.opening(self, opening: Opening) -> Html {
  (Opening { from, to, .. }, stroke) = (opening, Stroke.opening)
  """
    <line x1="{from.x}" y1="{-from.y}" x2="{to.x}" y2="{-to.y}" stroke="{stroke.color}" stroke-width="{stroke.pens * @pen}" stroke-linecap="round"/>
    """
}

fn Sheet.place(self, at: Point, name: Str, color: Str) -> Html {
  """
    <circle cx="{at.x}" cy="{-at.y}" r="{dot_radius * @pen}" fill="{color}"/>
    <text x="{at.x}" y="{-at.y - label_rise * @pen}" font-size="{label_font * @pen}" text-anchor="middle" fill="{color}">{name}</text>
    """
}

fn pavement(street: Street) -> Html {
  (width, height) = (street.east - street.west, street.north - street.south)
  """
    <rect x="{street.west}" y="{-street.north}" width="{width}" height="{height}" fill="{street_color}"/>
    """
}

// The name runs along the street, from a little way in.
fn Sheet.street_name(self, street: Street) -> Html {
  (width, height) = (street.east - street.west, street.north - street.south)
  (x, y, angle) = if width >= height {
    (street.west + width * 2 / 5, -street.south - height / 2, 0)
  } else {
    (street.west + width / 2, -street.south - height * 2 / 5, -90)
  }

  """
    <text transform="translate({x} {y}) rotate({angle})" y="{street_font * @pen / 3}" font-size="{street_font * @pen}" text-anchor="middle" fill="{street_name_color}">{street.name}</text>
    """
}

fn Sheet.streets(self, town: Town) -> List<Html> {
  town.streets.map(pavement) + town.streets.map(street => @street_name(street))
}

fn Sheet.places(self, town: Town) -> List<Html> {
  ends: List<(Point, Str)> = if town.start == town.finish {
    [(town.start, "Start and finish")]
  } else {
    [(town.start, "Start"), (town.finish, "Finish")]
  }

  town.landmarks.map(landmark => @place(landmark.at, landmark.name, landmark_color))
    + ends.map(((at, name)) => @place(at, name, start_and_finish_color))
}

// The blank lines keep the heading on lines of its own in the SVG.
fn Sheet.heading(self, title: Str, caption: Str) -> Html {
  left = @west + margin * @pen
  """

    <text x="{left}" y="{@top + title_baseline * @pen}" font-size="{title_font * @pen}">{title}</text>
    <text x="{left}" y="{@top + caption_baseline * @pen}" font-size="{label_font * @pen}">{caption}</text>

    """
}

// Each layer is drawn over the ones before it.
fn Sheet.whole(self, take layers: List<List<Html>>) -> Text {
  var shapes = List<Html>()
  for layer in take layers { shapes.append(layer) }
  svg: Html = """
    <svg xmlns="http://www.w3.org/2000/svg" viewBox="{@west} {@top} {@width} {@height}" font-family="sans-serif">
    <rect x="{@west}" y="{@top}" width="{@width}" height="{@height}" fill="{block_color}"/>
    {shapes}</svg>
    """

  svg.xml()
}

fn town_caption(town: Town) -> Text {
  barriers = town.max_barriers.with_noun("barrier", "barriers")
  limit = town.longest_barrier_cm.map(cm => "at most {cm.with_commas()} cm") else "any length"
  "Target {town.target_cm.with_commas()} cm, with up to {barriers} of {limit}"
}

pub fn of_town(town: Town) -> Text {
  sheet = sheet_for(town)
  sheet.whole([
    sheet.streets(town),
    sheet.places(town),
    [sheet.heading(town.name, town_caption(town))],
  ])
}

// The shortcuts, the runners' line and then the openings.
fn Sheet.findings(self, start: Point, measurement: Measurement?) -> List<Html> {
  measured = measurement else return []
  var lines = measured.shortcuts.map(shortcut => @line(shortcut.line, :shortcut))
  lines.push(@line([start] + measured.line.sections.map(section => section.to), :runners))
  if measured.advice is some(advice) {
    for opening in advice.openings { lines.push(@opening(opening)) }
  }

  lines
}

fn course_caption(measurement: Measurement?) -> Text {
  measured = measurement else return "Not measured yet"
  verdict = if measured.qualifies { "over" } else { "short" }
  (total, gap) = (measured.line.total_cm.with_commas(), measured.over_cm.abs().with_commas())
  var caption: Text = "Measured at {total} cm, which is {gap} cm {verdict}"
  if measured.advice is some(advice) and not advice.openings.is_empty() {
    count = advice.openings.size.with_noun("opening", "openings")
    caption.add(". With {count} closed: {advice.closed_cm.with_commas()} cm")
  }

  caption
}

pub fn of_course(town: Town, course: Course, measurement: Measurement?) -> Text {
  sheet = sheet_for(town)
  sheet.whole([
    sheet.streets(town),
    [sheet.line(course.route, :route)],
    sheet.findings(town.start, measurement),
    sheet.places(town),
    [sheet.heading(town.name, course_caption(measurement))],

    // Barriers come last, since a landmark's dot can be wider than the street.
    course.barriers.map(barrier => sheet.barrier(barrier)),
  ])
}
