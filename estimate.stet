// Estimates how many tokens each node will send, by treating them as a fluid that every node shares
// equally among its exits. Rotors stay so close to that flow that the estimate is nearly exact.

import graph { Graph }
import ./network { Network }

// How many tokens the average node's estimate may be out by. Below this, it's quicker to correct
// the error token by token.
const tolerance = 10.0

// Rounding errs by about epsilon times all the fluid that has been moved. A sweep that moves no
// more than this many times that is taken for noise. The margin is wide, since stopping early costs
// only another estimate, and missing the noise would never stop.
const noise_margin = 1000.0

// Whether every link has one that goes back, apart from links to and from nodes that `is_end`
// marks. `flow` is only known to converge if so.
internal fn is_two_way(network: Network, is_end: [Bool]) -> Bool {
  links = Graph.filled_by(network.node_count(), (edit links, from) => {
    if is_end[from] { return }
    for to in network.exits(from) {
      if not is_end[to] { links.add(to) }
    }
  })

  // Reversing a graph sorts each node's edges, so doing it twice only sorts them.
  back = links.reversed()
  forth = back.reversed()
  for node in 0..links.node_count {
    if back.successors(node) != forth.successors(node) { return false }
  }

  true
}

// `changes` is how much more each node has to send, or less if it's negative. If it isn't precise,
// floats ran out of digits, and a second estimate of what's left will do better.
internal data Estimate { changes: List<F64>, is_precise: Bool, spent_sweeps: F64 }

// Finds the changes that leave no node with a surplus, and none that sends with a shortfall.
// `counts` is what each has sent so far. It gives up and returns none if they add up to more than
// `ceiling`. It isn't taken to be precise before `min_sweeps`.
//
// It's projected successive over-relaxation. The best factor for that depends on how far the tokens
// go, which isn't known, so the factor begins at 1 and creeps toward 2.
internal fn flow(
  network: Network,
  surplus: [Int],
  counts: [Int],
  ceiling: F64,
  min_sweeps: F64,
) -> Estimate? {
  var left = surplus.map(count => F64(count)), changes = List.filled(counts.size, 0.0)
  floors = counts.map(count => -F64(count))

  // More tokens need more digits of accuracy, which a slower creep gives.
  patience = 2.0 + (1.0 + left.sum(amount => max(amount, 0.0))).ln()
  var sweeps = 0.0, moved_in_all = 0.0
  loop {
    damping = patience / (patience + sweeps)
    (moved, senders) = sweep(network, edit left, edit changes, floors, 2.0 - damping)
    sweeps += 1.0
    moved_in_all += moved
    if moved_in_all > ceiling and changes.sum() > ceiling { return none }

    // A sweep mends about `damping` of the error, so this says that the rest is within tolerance.
    // That's too hopeful while the factor is well short of the best one, and a thin layer of tokens
    // that has far to go can then pass for a small error.
    is_precise = sweeps >= min_sweeps and moved <= damping * F64(senders) * tolerance

    // Rounding makes up a little fluid, which would flow round a full pocket forever.
    is_noise = moved * damping <= noise_margin * F64.epsilon() * moved_in_all
    if is_precise or is_noise {
      return Estimate { changes, is_precise, spent_sweeps: sweeps }
    }
  }
}

// Has each node in turn send `factor` times its surplus, but keeps its change above its floor.
// Returns the amount that was moved, and the number of nodes that moved it.
fn sweep(
  network: Network,
  edit left: [F64],
  edit changes: [F64],
  floors: [F64],
  factor: F64,
) -> (F64, Int) {
  require left.size == network.node_count(), changes.size == left.size, floors.size == left.size

  var moved = 0.0, senders = 0

  // Even nodes go first, since on a lattice each node would otherwise wait for the one before it.
  half = left.size.ceil_div(2)
  for turn in 0..left.size {
    from = if turn < half { 2 * turn } else { 2 * (turn - half) + 1 }
    least = floors[from] - changes[from]
    if left[from] <= 0.0 and least >= 0.0 { continue }

    wanted = factor * left[from]
    amount = if wanted > least { wanted } else { least }
    changes[from] += amount
    left[from] -= amount
    exits = network.exits(from)
    share = amount * (1.0 / F64(exits.size))
    for to in exits { left[to] += share }
    moved += amount.abs()
    senders += 1
  }

  (moved, senders)
}
