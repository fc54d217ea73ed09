// Ways to move tokens until they stop.
//
// Each takes `held`, which says for each node how many moving tokens are to be left standing there,
// and moves all the others. The caller has to hold back any token that would never stop.
//
// Each also counts its moves off a budget, and stops early once that's spent. The loops are inlined
// all the way into Router.run, so that a run with no limit does no counting.
//
// A run has to stop in the same place at every pace. So the moves of one that stops early are
// always those of `in_batches`, and the other paces go to the end or do nothing.

import ./budget { Budget }
import ./estimate
import ./groups { Groups }
import ./leap { Plan }
import ./ledger { Ledger, endless, max_count }
import ./rotor
import ./traps { Pockets }

// More than max_count tokens would have left one node.
internal data Overflow {}

// Takes each token as far as it may go before it moves the next.
internal inline fn singly(edit ledger: Ledger, held: [Int], edit budget: Budget) fails Overflow {
  require held.size == ledger.network.node_count()
  proved require every count in held { count >= 0 }
  claim ledger.has_same_releases(old ledger) and ledger.follows(old ledger)
  claim budget.has_spent(old budget, ledger.moves() - (old ledger).moves())
  claim if succeeds { budget.is_spent() or ledger.has_stopped(held) }
  claim if fails { ledger.would_pass_max_count(budget.left) }

  for start in 0..held.size {
    while spare(ledger, held, start) > 0 {
      var at = start
      while spare(ledger, held, at) > 0 {
        invariant every node in 0..start {
          ledger.census.places[node].moving <= held[node] + Int(node == at)
        }

        if budget.is_spent() { return }
        if ledger.departures[at] == max_count { fail Overflow {} }
        at = ledger.step(at)
        budget.spend(1)
      }
    }
  }
}

// Moves tokens singly if that gets to the end, and otherwise does nothing. Returns whether it did.
internal inline fn singly_to_end(edit ledger: Ledger, held: [Int], edit budget: Budget) -> Bool
    fails Overflow {
  require held.size == ledger.network.node_count()
  proved require every count in held { count >= 0 }
  claim ledger.has_same_releases(old ledger) and ledger.follows(old ledger)
  claim budget.has_spent(old budget, ledger.moves() - (old ledger).moves())
  claim if succeeds and result { ledger.has_stopped(held) }
  claim if fails { ledger.would_pass_max_count(budget.left) }

  // Only max_count could stop this run, and half that many single moves would take over a century.
  // So it can do without a copy.
  if not budget.has_limit and ledger.departures.all(count => count < max_count / 2) {
    singly(edit ledger, held, edit budget)
    return true
  }

  var trial = copy ledger, left = copy budget
  singly(edit trial, held, edit left) catch _ { return false }
  if left.is_spent() and not are_done(trial, held) { return false }

  ledger = trial
  budget = left
  true
}

// Sends on all of a node's tokens at once. It clears one group at a time, upstream first, so a node
// that's on no cycle sends only one batch. Within a group, it's first come first served.
internal inline fn in_batches(edit ledger: Ledger, held: [Int], groups: Groups, edit budget: Budget)
    fails Overflow {
  require held.size == ledger.network.node_count(), groups.order.size == held.size
  proved require every count in held { count >= 0 }
  claim ledger.has_same_releases(old ledger) and ledger.follows(old ledger)
  claim budget.has_spent(old budget, ledger.moves() - (old ledger).moves())
  claim if succeeds { budget.is_spent() or ledger.has_stopped(held) }
  claim if fails { ledger.would_pass_max_count(budget.left) }

  // The nodes from `next` on in the groups' order count as queued, so tokens wait there for them.
  var is_queued = List.filled(held.size, true), queue = Deque<u32>(), next = 0
  loop {
    invariant budget.has_spent(old budget, ledger.moves() - (old ledger).moves())
    invariant 0 <= next <= held.size and is_in_queue(is_queued, queue.items(), groups.order, next)
    invariant every node, place in ledger.census.places {
      is_queued[node] or place.moving <= held[node]
    }

    from = queue.pop_front() else {
      if next == held.size { return }

      end = groups.end_of(next)
      for turn in next..end {
        invariant is_in_queue(is_queued, queue.items(), groups.order, turn)

        node = groups.order[turn]
        is_queued[node] = spare(ledger, held, node) > 0
        if is_queued[node] { queue.push_back(node) }
      }

      next = end
      continue
    }

    if budget.is_spent() { return }

    is_queued[from] = false
    proof ledger.census.total_bounds_each_place()
    waiting = spare(ledger, held, from)
    count = budget.share_of(waiting)
    if count > max_count - ledger.departures[from] { fail Overflow {} }

    // It's quicker to follow a lone token until it meets others than to queue it at every node.
    if waiting == 1 {
      var to = Int(from)
      while not is_queued[to] and spare(ledger, held, to) > 0 {
        invariant every node, place in ledger.census.places {
          is_queued[node] or place.moving <= held[node] + Int(node == to)
        }

        if budget.is_spent() { return }
        if ledger.departures[to] == max_count { fail Overflow {} }
        to = ledger.step(to)
        budget.spend(1)
      }

      continue
    }

    var at = Int(ledger.rotors[from])
    spec first = at
    ledger.send(from, count)
    budget.spend(count)
    if count < waiting { return }

    // A small batch at a large hub uses only a few of its exits.
    exits = ledger.network.exits(from)
    prove every node, place in ledger.census.places {
      is_queued[node]
        or place.moving <= held[node]
        or rotor.sent(exits, first, min(count, exits.size), node) > 0
    } by {
      rotor.first_lap_reaches_all(exits, first, count, node)
    }

    for turn in 0..min(count, exits.size) {
      invariant at == rotor.turned(exits.size, first, turn)
      invariant every node, place in ledger.census.places {
        is_queued[node]
          or place.moving <= held[node]
          or (rotor.sent(exits, first, min(count, exits.size), node) > 0
            and rotor.sent(exits, first, turn, node) == 0)
      }

      to = exits[at]
      if not is_queued[to] and spare(ledger, held, to) > 0 {
        is_queued[to] = true
        queue.push_back(to)
      }

      at = rotor.next(exits.size, at)
    }
  }
}

spec fn is_in_queue(is_queued: [Bool], queue: [u32], order: [u32], next: Int) -> Bool {
  every node, flag in is_queued {
    not flag
      or (any queued in queue { queued == node })
      or any turn, later in order { turn >= next and later == node }
  }
}

internal type Leap =
  | made
  | declined  // The network has one-way links, or a count might overflow.
  | too_far   // The end is beyond the budget, or an estimate of it is far beyond.

// Goes straight to the end, or else does nothing and says why.
internal fn in_one_leap(
  edit ledger: Ledger,
  held: [Int],
  pockets: Pockets,
  edit budget: Budget,
) -> Leap {
  require held.size == ledger.network.node_count()
  claim ledger.has_same_releases(old ledger) and ledger.follows(old ledger)
  claim budget.has_spent(old budget, ledger.moves() - (old ledger).moves())
  claim if result == :made { ledger.has_stopped(held) } else { identical(ledger, old ledger) }

  is_end =
    List.filled_by(held.size, node => ledger.census.places[node].absorbs or held[node] == endless)
  if not estimate.is_two_way(ledger.network, is_end) { return :declined }

  var plan = Plan.new(ledger, held, budget)
  ranks = plan.solve(ledger.network, pockets) catch reason {
    return match reason {
      :too_far => :too_far
      :too_large => :declined
    }
  }

  for node, count in plan.counts {
    if count > max_count - ledger.departures[node] { return :declined }
  }

  skipped = plan.counts.sum(count => i128(count))
  if not budget.covers(skipped) { return :too_far }

  ledger.leap(plan.counts, ranks)
  budget.spend(skipped)

  // The ledger has checked that the leap didn't go too far, but not that it went far enough.
  if not are_done(ledger, held) { panic("a leap stops short") }
  :made
}

// Whether no token is free to move.
internal fn are_done(ledger: Ledger, held: [Int]) -> Bool {
  proved require held.size == ledger.network.node_count()
  claim result == ledger.has_stopped(held)

  for node in 0..held.size {
    if spare(ledger, held, node) > 0 { return false }
  }

  true
}

// How many tokens at a node are free to leave it, or a number below 1 if none is.
inline fn spare(ledger: Ledger, held: [Int], node: Int) -> Int {
  ledger.census.places[node].moving - held[node]
}
