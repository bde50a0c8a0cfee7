import random
import ./ground { Ground }
import ./length
import ./model
import ./network { Network }

const place_count = 7

// Works the length out from nothing, by Floyd and Warshall's method.
fn plain_nm(runs: [Run], leg_count: Size) -> Int {
  var nm = List.filled(place_count, List.filled(place_count, out_of_reach))
  for run in runs {
    for (a, b) in [(run.from, run.to), (run.to, run.from)] { nm[a][b] = min(nm[a][b], run.nm) }
  }

  for via in 0..place_count {
    for a in 0..place_count {
      for b in 0..place_count { nm[a][b] = min(nm[a][b], nm[a][via] + nm[via][b]) }
    }
  }

  List.filled_by(leg_count, leg => nm[leg][leg + 1]).sum()
}

test "a maze has the length of the runs that were opened, and not of those tried" (seed: u32) {
  var rng = random.new(seed)
  var maze = Maze(place_count, 3), kept = List<Run>()
  for _ in 0..20 {
    runs = List.filled_by(rng.below(6), _ => {
      Run { from: rng.below(place_count), to: rng.below(place_count), nm: rng.below(20) }
    })

    expect maze.nm_with(runs) == plain_nm(kept + runs, 2)
    if rng.below(3) == 0 {
      maze.open(runs)
      kept.extend(runs)
    }

    expect maze.nm() == plain_nm(kept, 2)
  }
}

test "with all of a network's runs open, a maze has the length of its shortest lines" (seed: u32) {
  set_time_limit(120s)
  var rng = random.new(seed)
  world = model.random_grid(edit rng)
  stops = (world.random_walk(edit rng) else return).last_items(4)
  network = Network(Ground(world.streets, world.barriers))
  (places, runs) = network.runs_among(stops)
  var maze = Maze(places.size, stops.size), nm = 0
  maze.open(runs)
  for i in 1..stops.size {
    nm += length.of_line(network.shortest_line(stops[i - 1], stops[i]) else panic("it was walked"))
  }

  expect (maze.nm() - nm).abs() <= places.size  // Each point of a line may lose a nanometer.
}
