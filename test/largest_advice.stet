// Measures and advises on the course that has the most openings.
import tasks
import /src/course { Course }
import /src/measurement { Measurement, Survey }
import /src/town { Town }
import ./large_town { grid, snake }

pub fn within_a_minute(town: Town, course: Course) -> Measurement {
  began = Clock.monotonic()
  measured = tasks.isolated(limits: tasks.Limits { cpu: :total(1m) }, () => {
    Survey(town, course).advised().measured
  })

  Console.print("{measured.advice?.openings.size else 0} openings in {Clock.monotonic() - began}")
  measured
}

fn main() {
  route = snake(30)
  town = grid(List.filled(60, 500), 957_500, route, [])
  measured = within_a_minute(town, Course { route, barriers: [] })
  advice = measured.advice else panic("there's no advice")
  if measured.line.total_cm != 957_000 { panic("the snake has another length") }
  are_500_cm = advice.openings.all(it => it.to.x - it.from.x + it.to.y - it.from.y == 500)
  if advice.openings.size != 841 or not are_500_cm { panic("the snake has other openings") }
  if advice.closed_cm != 29_641_482 or advice.fits or not advice.shortcuts_left.is_empty() {
    panic("the closed snake is wrong")
  }
}
