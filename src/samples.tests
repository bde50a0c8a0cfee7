// Towns that several tests share.
import json
import ./course { Course, Route }
import ./geometry { Coordinate, Point, Segment }
import ./town { Landmark, Street, Town }

pub fn at(x: Coordinate, y: Coordinate) -> Point { Point { x, y } }

// A course with no barriers.
pub fn bare(route: Route) -> Course { Course { route, barriers: [] } }

// Streets 10 m wide round two blocks. The start and the finish are at the ends of Low Road.
//
//     +----------- High Road -----------+
//     |               |                 |
//   West Lane      Mid Lane         East Lane
//     |               |                 |
//     S----------- Low Road ------------F
pub fn ladder() -> Town {
  Town {
    name: "Ladder",
    streets: [
      Street { name: "Low Road", west: 0, south: 0, east: 21_000, north: 1000 },
      Street { name: "High Road", west: 0, south: 5000, east: 21_000, north: 6000 },
      Street { name: "West Lane", west: 0, south: 0, east: 1000, north: 6000 },
      Street { name: "Mid Lane", west: 10_000, south: 0, east: 11_000, north: 6000 },
      Street { name: "East Lane", west: 20_000, south: 0, east: 21_000, north: 6000 },
    ],
    start: at(500, 500),
    finish: at(20_500, 500),
    landmarks: [],
    target_cm: 25_000,
    max_barriers: 3,
    longest_barrier_cm: 2500,
  }
}

// The ladder, with landmarks at the two ends of High Road.
pub fn ladder_with_sights() -> Town {
  mill = Landmark { name: "Mill", at: at(20_500, 5500) }
  Town { ..ladder(), landmarks: [mill, Landmark { name: "Well", at: at(500, 5500) }] }
}

// Up West Lane, along High Road and down East Lane.
pub fn high_route() -> Route {
  [at(500, 500), at(500, 5500), at(20_500, 5500), at(20_500, 500)]
}

// Closes Low Road.
pub fn across_low_road(x: Coordinate) -> Segment { Segment { from: at(x, 0), to: at(x, 1000) } }

// The high route, with Low Road closed at each of these distances from the west.
pub fn course_closing(xs: [Coordinate]) -> Course {
  Course { route: high_route(), barriers: xs.map(x => across_low_road(x)) }
}

// README.md's town and course. The course's barriers are 1,200 and 1,800 cm long.
pub const example_town_json: Str = embed "../examples/town.json"
const example_course_json: Str = embed "../examples/course.json"

pub fn example_town() -> Town { json.decode<Town>(example_town_json) }

pub fn example_course() -> Course { json.decode<Course>(example_course_json) }

// Two long roads, joined by six cross streets. The start and the finish are at their south ends.
pub fn the_u() -> Town {
  var streets: List<Street> = [
    Street { name: "West Rd", west: 0, south: 0, east: 1000, north: 61_000 },
    Street { name: "East Rd", west: 20_000, south: 0, east: 21_000, north: 61_000 },
  ]

  for k in 1..=6 {
    south = 10_000 * k
    streets.push(Street { name: "Cross {k}", west: 0, south, east: 21_000, north: south + 1000 })
  }

  Town {
    name: "The U",
    streets,
    start: at(500, 500),
    finish: at(20_500, 500),
    landmarks: [],
    target_cm: 138_000,
    max_barriers: 6,
  }
}

// Up West Rd, along the last cross street and down East Rd.
pub fn far_route() -> Route {
  [at(500, 500), at(500, 60_500), at(20_500, 60_500), at(20_500, 500)]
}

// The far route, with one barrier of 410 m that closes the five other cross streets.
pub fn one_barrier_course() -> Course {
  barrier = Segment { from: at(10_000, 10_000), to: at(10_000, 51_000) }
  Course { route: far_route(), barriers: [barrier] }
}

fn landmarks_at(spots: [Point]) -> List<Landmark> {
  spots.map(spot => Landmark { name: "Landmark", at: spot })
}

// The town, with landmarks at just these spots.
pub fn with_landmarks_at(town: Town, spots: [Point]) -> Town {
  Town { ..town, landmarks: landmarks_at(spots) }
}

// A town of these streets, which starts and finishes where the route does.
pub fn town_round(route: [Point], streets: [Street], landmarks: [Point] = []) -> Town {
  Town {
    name: "Town",
    streets: copy streets,
    start: route[0],
    finish: route[route.size - 1],
    landmarks: landmarks_at(landmarks),
    target_cm: 25_000,
    max_barriers: 6,
    longest_barrier_cm: 2500,
  }
}

// One square of 100 m.
pub fn plaza(route: [Point], landmarks: [Point]) -> Town {
  square = Street { name: "Plaza", west: 0, south: 0, east: 10_000, north: 10_000 }
  town_round(route, [square], landmarks)
}
