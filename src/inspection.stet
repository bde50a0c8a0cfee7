// A second opinion on a measured line, which is taken before it's saved. It doesn't use the search,
// so it doesn't rest on what the search's proof assumes.
import ./geometry { Point, Segment }
import ./ground { Ground }
import ./length
import ./tape { Section }
import ./taut

pub type Flaw = broken | misses_a_stop | runs_past_the_finish | not_shortest

// The line has to run the route's legs, one after another. No part of it may be longer than the
// route's own leg, or get shorter when it's pulled taut.
pub fn flaw_in(sections: [Section], legs: [List<Point>], ground: Ground) -> Flaw? {
  var used = 0
  for leg in legs {
    var run: List<Point> = [leg[0]]
    while run.last() != leg.last() {
      section = sections.get(used) else return :misses_a_stop
      if run.last() != some(section.from) { return :broken }
      run.push(section.to)
      used += 1
    }

    if beats(leg, run, ground) or beats(taut.pull(ground, run), run, ground) {
      return :not_shortest
    }
  }

  if used < sections.size { :runs_past_the_finish } else { none }
}

// A flaw keeps a player from getting their measurement, so a rival only counts if it can be run,
// and wins by more than rounding could account for.
fn beats(rival: [Point], run: [Point], ground: Ground) -> Bool {
  if length.of_line(rival) + rival.size >= length.of_line(run) { return false }
  for i in 1..rival.size {
    if not ground.is_clear(Segment { from: rival[i - 1], to: rival[i] }) { return false }
  }

  true
}
