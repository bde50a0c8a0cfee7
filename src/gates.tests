import random
import ./ground { Ground }
import ./model
import ./samples { at, high_route, ladder }

fn lines_of(gates: [Gate]) -> List<Segment> { gates.map(gate => gate.line) }

test "a side street has a gate in its middle, and one at each mouth" {
  gates = closable(ladder().streets, high_route(), [])
  across_mid_lane = gates.filter(gate => gate.line.from.x == 10_000 and gate.line.to.x == 11_000)
  expect across_mid_lane.map(gate => (gate.line.from.y, gate.cm(), gate.is_at_mouth))
    == [(1000, 1000, true), (3000, 1000, false), (5000, 1000, true)]
}

test "a gate may be 30 cm from the route, and no nearer" {
  x = each(9970, 9971)
  gates = closable(ladder().streets, [at(500, 500), at(x, 500)], [])
  expect lines_of(gates).has(Segment { from: at(10_000, 0), to: at(10_000, 1000) }) == (x == 9970)
}

test "a gate goes on over streets that share an edge" {
  verge = Street { name: "Verge", west: 2000, south: 1000, east: 4000, north: 1200 }
  gates = closable(ladder().streets + [verge], high_route(), [])
  expect lines_of(gates).has(Segment { from: at(3000, 0), to: at(3000, 1200) })
}

test "only real gates are found, and each real one stops the same runs as one of them" (seed: u32) {
  set_time_limit(120s)
  var rng = random.new(seed)
  world = model.random_world_or_grid(edit rng, one_in: 2)
  route = (world.random_walk(edit rng) else return).first_items(3)
  (ground, free) = (Ground(world.streets, world.barriers), world.free_points())
  places = List.filled_by(5, _ => free[rng.below(free.size)])
  runs = places
    .flat_map(from => places.map(to => Segment { from, to }))
    .filter(run => ground.is_clear(run))

  (found, real) = (lines_of(closable(world.streets, route, places)), world.gates_beside(route))
  expect found.all(gate => real.has(gate))
  expect effects(found, runs) == effects(real, runs)
}

// Each gate's length, and which of the runs it stops.
fn effects(gates: [Segment], runs: [Segment]) -> Set<(Int, List<Bool>)> {
  Set.of(gates.map(gate => (model.gate_cm(gate), runs.map(run => model.stops(gate, run)))))
}
