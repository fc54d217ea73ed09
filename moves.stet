// Ways to move tokens until they stop.
//
// Each takes `held`, which says for each node how many moving tokens are to be left standing there,
// and moves all the others. The caller has to hold back any token that would never stop.

import ./ledger { Ledger, max_count }

// More than max_count tokens would have left one node.
internal data Overflow {}

// Takes each token all the way before it moves the next.
internal fn singly(edit ledger: Ledger, held: [Int]) fails Overflow {
  require held.size == ledger.network.node_count()
  claim ledger.has_same_releases(old ledger)

  for start in 0..held.size {
    while spare(ledger, held, start) > 0 {
      var at = start
      while spare(ledger, held, at) > 0 {
        if ledger.departures[at] == max_count { fail Overflow {} }
        at = ledger.step(at)
      }
    }
  }
}

// How many tokens at a node are free to leave it, or a number below 1 if none is.
inline fn spare(ledger: Ledger, held: [Int], node: Int) -> Int {
  ledger.census.places[node].moving - held[node]
}
