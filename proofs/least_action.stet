// Why the order of moves doesn't matter. Nothing here is compiled.
//
// A token only leaves a node that has more tokens than room. So take any other list of departures,
// one for each node. A ledger can't get ahead of it without first doing so at a node where that
// list would leave a token moving. Two ledgers that have both stopped thus bound each other.

import ../ledger { inflow, traffic }
import ../network { Network }

// How many tokens would be on a node. It's negative if more have left it than have come.
pub spec fn left_at(network: Network, released_at: [Int], departures: [Int], node: Int) -> Int {
  released_at[node] + inflow(network, departures, node) - departures[node]
}

// Whether these departures would leave no token moving at a node.
pub spec fn clears(network: Network, released_at: [Int], departures: [Int], node: Int) -> Bool {
  match network.role(node) {
    :pass => left_at(network, released_at, departures, node) <= 0
    :settle(room) => left_at(network, released_at, departures, node) <= room
    :absorb => true
  }
}

// Whether `other` would leave no token moving at any node where it's behind `ours`.
pub spec fn is_enough(network: Network, released_at: [Int], other: [Int], ours: [Int]) -> Bool {
  released_at.size == network.node_count()
    and other.size == network.node_count()
    and ours.size == network.node_count()
    and every node, count in other {
      count >= 0 and (count >= ours[node] or clears(network, released_at, other, node))
    }
}

pub spec fn is_at_most(fewer: [Int], more: [Int]) -> Bool {
  fewer.size == more.size and every node, count in fewer { count <= more[node] }
}

// Whether every one of these departures has to happen before its node can be clear of moving
// tokens.
pub spec fn is_needed(network: Network, released_at: [Int], departures: [Int]) -> Bool {
  opaque

  every other: List<Int> {
    if is_enough(network, released_at, other, departures) { is_at_most(departures, other) }
  }
}

// Whether a node that has this many tokens on it is left with no room.
pub spec fn fills(network: Network, node: Int, count: Int) -> Bool {
  match network.role(node) {
    :pass => count >= 0
    :settle(room) => count >= room
    :absorb => false
  }
}

// Tokens that a node has no room for have to leave it.
pub proof fn send_keeps_needed(
  network: Network,
  released_at: [Int],
  departures: [Int],
  from: Int,
  count: Int,
) {
  require released_at.size == network.node_count(), departures.size == network.node_count()
  require is_needed(network, released_at, departures), network.has(from), count >= 0
  require fills(network, from, left_at(network, released_at, departures, from) - count)

  spec after = departures.with_item_at(from, departures[from] + count)
  claim is_needed(network, released_at, after)

  prove every other: List<Int> {
    if is_enough(network, released_at, other, after) { is_at_most(after, other) }
  } by {
    inflow_grows(network, departures, other, from)
  }
}

pub proof fn inflow_grows(network: Network, fewer: [Int], more: [Int], to: Int) {
  require is_at_most(fewer, more)
  claim inflow(network, fewer, to) <= inflow(network, more, to)

  // A node that sends more tokens in all never sends fewer by one exit.
  prove every from in 0..fewer.size {
    traffic(network, from, fewer[from], to) <= traffic(network, from, more[from], to)
  }
}
