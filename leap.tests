import ./budget { Budget }
import ./groups { Groups }
import ./lattice { Cell, Lattice }
import ./moves
import ./network { Node }
import ./tests/model { Few, World, node_count }
import ./traps { Pockets }

test "any guess is corrected to the moves that single tokens make" (
  world: World,
  guess: [Few; node_count],
) {
  var stepped = Ledger.new(Network.new(world.nodes()))
  for (source, count) in world.releases { stepped.release(source, count) }
  var leapt = copy stepped

  pockets = Pockets.new(stepped.network, Groups.new(stepped.network))
  for is_in_pockets in [false, true] {
    held = if is_in_pockets {
      pockets.hold_unadmitted(stepped.census.places)
    } else {
      pockets.hold_all()
    }

    var plan = Plan.new(leapt, held, Budget.unlimited())
    for node, count in guess {
      if not leapt.network.exits(node).is_empty() {
        plan.adjust(leapt.network, node, count, _ => {})
      }
    }

    expect plan.correct(leapt.network, allowed_sweeps: F64.infinity()) == :done
    ranks = plan.take_back_cycles(leapt.network)
    leapt.leap(plan.counts, ranks)
    var budget = Budget.unlimited()
    moves.singly(edit stepped, held, edit budget)
    expect leapt.departures == stepped.departures and leapt.census.places == stepped.census.places
  }
}

test "a guess that sends a token that isn't there into a dead end is taken back" {
  ledger = Ledger.new(Network.new([Node {}, Node { exits: [0] }]))
  var plan = Plan.new(ledger, [0, 0], Budget.unlimited())
  plan.adjust(ledger.network, 1, 1, _ => {})
  expect plan.correct(ledger.network, allowed_sweeps: F64.infinity()) == :done
  _ = plan.take_back_cycles(ledger.network)
  expect plan.counts == [0, 0]
}

test "a plan that has to be estimated again is still exact" {
  // Each of these full cells has a token too many, which the first estimate takes for a small
  // error.
  grid = Lattice.new(30, 30)
  var stepped = Ledger.new(grid.network(_ => Cell {}))
  for node in 0..grid.point_count() { stepped.release(node, 2) }
  var leapt = copy stepped, budget = Budget.unlimited()
  pockets = Pockets.new(stepped.network, Groups.new(stepped.network))
  held = pockets.hold_all()

  var plan = Plan.new(leapt, held, budget)
  spent_sweeps = plan.guess(leapt.network, pockets, 0.0)
  expect plan.correct(leapt.network, allowed_sweeps: spent_sweeps) is :too_slow(_)

  ranks = plan.solve(leapt.network, pockets)
  leapt.leap(plan.counts, ranks)
  moves.singly(edit stepped, held, edit budget)
  expect leapt.departures == stepped.departures and leapt.census.places == stepped.census.places
}
