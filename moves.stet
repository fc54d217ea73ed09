// Ways to move tokens until they stop.
//
// Each takes `held`, which says for each node how many moving tokens are to be left standing there,
// and moves all the others. The caller has to hold back any token that would never stop.

import ./estimate
import ./leap { Plan }
import ./ledger { Ledger, endless, max_count }
import ./rotor
import ./traps { Pockets }

// More than max_count tokens would have left one node.
internal data Overflow {}

// Takes each token all the way before it moves the next.
internal fn singly(edit ledger: Ledger, held: [Int]) fails Overflow {
  require held.size == ledger.network.node_count()
  claim ledger.has_same_releases(old ledger) and ledger.follows(old ledger)

  for start in 0..held.size {
    while spare(ledger, held, start) > 0 {
      var at = start
      while spare(ledger, held, at) > 0 {
        if ledger.departures[at] == max_count { fail Overflow {} }
        at = ledger.step(at)
      }
    }
  }
}

// Visits the nodes that have tokens to move, first come first served, and sends on all of a node's
// tokens at once.
internal fn in_batches(edit ledger: Ledger, held: [Int]) fails Overflow {
  require held.size == ledger.network.node_count()
  claim ledger.has_same_releases(old ledger) and ledger.follows(old ledger)

  var is_queued = List.filled_by(held.size, node => spare(ledger, held, node) > 0)
  var queue = Deque<u32>()
  for node in 0..held.size {
    if is_queued[node] { queue.push_back(u32(node)) }
  }

  while queue.pop_front() is some(from) {
    is_queued[from] = false
    count = spare(ledger, held, from)
    if count > max_count - ledger.departures[from] { fail Overflow {} }

    // It's quicker to follow a lone token until it meets others than to queue it at every node.
    if count == 1 {
      var to = Int(from)
      while not is_queued[to] and spare(ledger, held, to) > 0 {
        if ledger.departures[to] == max_count { fail Overflow {} }
        to = ledger.step(to)
      }

      continue
    }

    var at = Int(ledger.rotors[from])
    ledger.send(from, count)

    // A small batch at a large hub uses only a few of its exits.
    exits = ledger.network.exits(from)
    for _ in 0..min(count, exits.size) {
      to = exits[at]
      if not is_queued[to] and spare(ledger, held, to) > 0 {
        is_queued[to] = true
        queue.push_back(to)
      }

      at = rotor.next(exits.size, at)
    }
  }
}

// Goes straight to the end, and returns true. If the network has one-way links, or a count might
// overflow, it does nothing and returns false.
internal fn in_one_leap(edit ledger: Ledger, held: [Int], pockets: Pockets) -> Bool {
  require held.size == ledger.network.node_count()
  claim ledger.has_same_releases(old ledger) and ledger.follows(old ledger)

  is_end =
    List.filled_by(held.size, node => ledger.census.places[node].absorbs or held[node] == endless)
  if not estimate.is_two_way(ledger.network, is_end) { return false }

  var plan = Plan.new(ledger, held)
  if not plan.guess(ledger.network, pockets) { return false }

  ranks = plan.correct(ledger.network)
  for node, count in plan.counts {
    if count > max_count - ledger.departures[node] { return false }
  }

  ledger.leap(plan.counts, ranks)
  true
}

// Whether no token is free to move.
internal fn are_done(ledger: Ledger, held: [Int]) -> Bool {
  for node in 0..held.size {
    if spare(ledger, held, node) > 0 { return false }
  }

  true
}

// How many tokens at a node are free to leave it, or a number below 1 if none is.
inline fn spare(ledger: Ledger, held: [Int], node: Int) -> Int {
  ledger.census.places[node].moving - held[node]
}
