// Towns that several tests share.
import ./geometry { Coordinate, Point }
import ./town { Landmark, Street, Town }

pub fn at(x: Coordinate, y: Coordinate) -> Point { Point { x, y } }

// Streets 10 m wide round two blocks. The start and the finish are at the ends of Low Road.
//
//     +----------- High Road -----------+
//     |               |                 |
//   West Lane      Mid Lane         East Lane
//     |               |                 |
//     S----------- Low Road ------------F
pub fn ladder() -> Town {
  Town {
    name: "Ladder",
    streets: [
      Street { name: "Low Road", west: 0, south: 0, east: 21_000, north: 1000 },
      Street { name: "High Road", west: 0, south: 5000, east: 21_000, north: 6000 },
      Street { name: "West Lane", west: 0, south: 0, east: 1000, north: 6000 },
      Street { name: "Mid Lane", west: 10_000, south: 0, east: 11_000, north: 6000 },
      Street { name: "East Lane", west: 20_000, south: 0, east: 21_000, north: 6000 },
    ],
    start: at(500, 500),
    finish: at(20_500, 500),
    landmarks: [],
    target_cm: 25_000,
    max_barriers: 3,
  }
}
