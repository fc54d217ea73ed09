// Measures the correction of a leap's plan as it goes, and says when to stop it.
//
// Time is counted in sweeps of an estimate, so that correcting can be weighed against estimating
// again. The constants here are rough, and decide only how long a leap takes.

import ./network { Network }

// A sweep looks at every node, and at the exits of those that send. It gets through about this many
// exits in the time that it takes to look at one node.
const exits_per_node = 2.0

// A correction's visit to a node takes about as long as a sweep takes to look at this many.
const nodes_per_visit = 16.0

// To carry tokens as far as some rounds of a correction do, an estimate is measured to need about
// this many sweeps, times the square root of the rounds.
const sweeps_per_root_round = 8.0

internal type Meter {
  // The moves that the correction may add to the plan, and those that it has added.
  allowed_moves: F64,
  added_moves: F64 = 0.0,

  // The time that it may take however few its rounds are, and the time that it has taken.
  allowed_sweeps: F64,
  pub readonly spent_sweeps: F64 = 0.0,
  rounds: F64 = 0.0,

  // The nodes that the plan has had send tokens.
  senders: Int,
}

// `counts` is how many tokens each node sends in the plan so far.
internal fn Meter.new(counts: [Int], allowed_moves: F64, allowed_sweeps: F64) -> Meter {
  Meter { allowed_moves, allowed_sweeps, senders: counts.count(count => count > 0) }
}

// Notes that a node which was to send `count` tokens will send `change` more.
internal inline fn Meter.note_change(edit self, count: Int, change: Int) {
  @added_moves += F64(change)
  if count == 0 { @senders += 1 }
}

// Notes the end of a round that has left this many nodes to visit.
internal inline fn Meter.note_round(edit self, network: Network, visits: Int) {
  @rounds += 1.0
  @spent_sweeps += F64(visits) / visits_per_sweep(network, @senders)
}

internal inline fn Meter.is_too_far(self) -> Bool { @added_moves > @allowed_moves }

// A correction may take the time that it was allowed, and as long again as an estimate would to
// carry tokens this far.
internal inline fn Meter.is_too_slow(self) -> Bool {
  @spent_sweeps > @allowed_sweeps + sweeps_per_root_round * @rounds.sqrt()
}

// About how many nodes a correction visits in the time that an estimate takes for one sweep.
fn visits_per_sweep(network: Network, senders: Int) -> F64 {
  nodes = F64(network.node_count())
  senders_exits = F64(network.exit_count()) * F64(senders) / nodes
  (nodes + senders_exits / exits_per_node) / nodes_per_visit
}
