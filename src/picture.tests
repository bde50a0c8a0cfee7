// Reads back how large a map is, and which barriers it shows. It calls none of the code that
// draws one.
import ./geometry { Segment }

// The numbers in one of a tag's attributes.
fn numbers(tag: Str, name: Str) -> List<Int> {
  rest = tag.cut_text(" {name}=\"").1 else panic("the tag has no {name}")
  rest.cut('"').0.replace(",", " ").words().map(word => word.to_int() else panic("not a number"))
}

// The map's left, top, width and height.
pub fn view_box(svg: Str) -> List<Int> { numbers(svg, "viewBox") }

// A shape's left, top, width and height. A line counts for no more than what's between its ends.
fn box_of(tag: Str) -> List<Int> {
  if tag.starts_with("rect") {
    return ["x", "y", "width", "height"].flat_map(it => numbers(tag, it))
  }

  [x, y, to_x, to_y] = numbers(tag, "points") else panic("it isn't one straight line")
  [min(x, to_x), min(y, to_y), (x - to_x).abs(), (y - to_y).abs()]
}

// Whether a red shape is at the barrier's middle, with nothing of another color drawn after it. It
// has to be 2 pixels long in a picture of 600, and mustn't have the round ends of an opening.
pub fn shows_barrier(svg: Str, barrier: Segment) -> Bool {
  tags = svg.split('<').filter(tag => not tag.is_empty() and not tag.starts_with("/"))
  [_, _, map_width, map_height] = view_box(svg) else panic("it has no size")
  last_other = tags.find_last_where(tag => not tag.contains(`"#d11f1f"`)) else panic("it's all red")
  (x, y) = ((barrier.from.x + barrier.to.x) / 2, -(barrier.from.y + barrier.to.y) / 2)
  tags[last_other + 1..].any(tag => {
    [left, top, width, height] = box_of(tag) else panic("a box has four numbers")
    left <= x <= left + width
      and top <= y <= top + height
      and 300 * (width * width + height * height).isqrt() >= max(map_width, map_height)
      and not tag.contains(`stroke-linecap="round"`)
  })
}
