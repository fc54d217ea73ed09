// The walk of a lone token, which is what a launch is measured against. Nothing here is compiled.

import ../network { Network }
import ../reach { Steps }
import ../rotor

// Where the token is, and how many tokens have left each node.
pub spec data Walker { at: Int, departures: List<Int> }

// Where a token has got to after some steps, each by the exit that its node's rotor points at.
pub spec fn after(network: Network, departures: [Int], source: Int, steps: Int) -> Walker {
  decreases steps

  if steps <= 0 { return Walker { at: source, departures } }

  walker = after(network, departures, source, steps - 1)
  from = walker.at
  if not 0 <= from < min(network.node_count(), walker.departures.size) { return walker }

  exits = network.exits(from)
  if exits.is_empty() { return walker }

  gone = walker.departures[from]
  Walker {
    at: exits[rotor.turned(exits.size, network.first_rotor(from), gone)],
    departures: walker.departures.with_item_at(from, gone + 1),
  }
}

// Whether one token's walk from `source` to `end` is all that turns `before` into `now`.
pub spec fn leads(network: Network, before: [Int], source: Int, now: [Int], end: Int) -> Bool {
  any steps: Steps {
    after(network, before, source, steps.count) == Walker { at: end, departures: now }
  }
}
