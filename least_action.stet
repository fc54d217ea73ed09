// Why the order of moves doesn't matter. Nothing here is compiled.
//
// Call a list of departures, one for each node, "enough" if it would leave no token moving. A token
// only leaves a node that has more tokens than room, so a ledger's departures never get ahead of
// any list that's enough. Once its own are enough, they're the least such list, which is unique.

import ./ledger { inflow, traffic }
import ./network { Network }

// How many tokens would be on a node. It's negative if more have left it than have come.
internal spec fn left_at(
  network: Network,
  released_at: [Int],
  departures: [Int],
  node: Int,
) -> Int {
  released_at[node] + inflow(network, departures, node) - departures[node]
}

internal spec fn is_enough(network: Network, released_at: [Int], departures: [Int]) -> Bool {
  released_at.size == network.node_count()
    and departures.size == network.node_count()
    and every node, count in departures {
      count >= 0 and match network.role(node) {
        :pass => left_at(network, released_at, departures, node) <= 0
        :settle(room) => left_at(network, released_at, departures, node) <= room
        :absorb => true
      }
    }
}

internal spec fn is_at_most(fewer: [Int], more: [Int]) -> Bool {
  fewer.size == more.size and every node, count in fewer { count <= more[node] }
}

// Whether every one of these departures has to happen before the tokens can all stop.
internal spec fn is_needed(network: Network, released_at: [Int], departures: [Int]) -> Bool {
  opaque

  every other: List<Int> {
    if is_enough(network, released_at, other) { is_at_most(departures, other) }
  }
}

// Whether a node that has this many tokens on it is left with no room.
internal spec fn fills(network: Network, node: Int, count: Int) -> Bool {
  match network.role(node) {
    :pass => count >= 0
    :settle(room) => count >= room
    :absorb => false
  }
}

// Tokens that a node has no room for have to leave it.
internal proof fn send_keeps_needed(
  network: Network,
  released_at: [Int],
  departures: [Int],
  from: Int,
  count: Int,
) {
  require released_at.size == network.node_count(), departures.size == network.node_count()
  require is_needed(network, released_at, departures), network.has(from)
  require fills(network, from, left_at(network, released_at, departures, from) - count)

  spec after = departures.with_item_at(from, departures[from] + count)
  claim is_needed(network, released_at, after)

  prove every other: List<Int> {
    if is_enough(network, released_at, other) { is_at_most(after, other) }
  } by {
    inflow_grows(network, departures, other, from)
  }
}

proof fn inflow_grows(network: Network, fewer: [Int], more: [Int], to: Int) {
  require is_at_most(fewer, more)
  claim inflow(network, fewer, to) <= inflow(network, more, to)

  // A node that sends more tokens in all never sends fewer by one exit.
  prove every from in 0..fewer.size {
    traffic(network, from, fewer[from], to) <= traffic(network, from, more[from], to)
  }
}
