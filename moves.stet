// Ways to move tokens until they stop.
//
// Each takes `held`, which says for each node how many moving tokens are to be left standing there,
// and moves all the others. The caller has to hold back any token that would never stop.
//
// Each also counts its moves off a budget, and stops early once that's spent. All that edit the
// budget are inlined all the way into Router.run, so that a run with no limit does no counting.
//
// A run has to stop in the same place at every pace. So the moves of one that stops early are
// always those of `in_batches`, and the other paces go to the end or do nothing.

import ./budget { Budget }
import ./estimate
import ./groups { Groups }
import ./leap { Plan }
import ./ledger { Ledger, endless, max_count }
import ./schedule { Schedule }
import ./traps { Pockets }

// More than max_count tokens would have left one node.
internal data Overflow {}

// Takes each token as far as it may go before it moves the next.
internal inline fn singly(edit ledger: Ledger, held: [Int], edit budget: Budget) fails Overflow {
  require held.size == ledger.network.node_count()
  proved require every count in held { count >= 0 }
  claim ledger.has_same_releases(old ledger) and ledger.follows(old ledger)
  claim budget.has_spent(old budget, ledger.moves() - (old ledger).moves())
  claim if succeeds { budget.is_spent() or ledger.has_stopped(held) }
  claim if fails { ledger.would_pass_max_count(budget.left) }

  for start in 0..held.size {
    while ledger.spare(held, start) > 0 {
      var at = start
      while ledger.spare(held, at) > 0 {
        invariant every node in 0..start {
          ledger.census.places[node].moving <= held[node] + Int(node == at)
        }

        if budget.is_spent() { return }
        if ledger.departures[at] == max_count { fail Overflow {} }
        at = ledger.step(at)
        budget.spend(1)
      }
    }
  }
}

// Moves tokens singly if that gets to the end, and otherwise does nothing. Returns whether it did.
internal inline fn singly_to_end(edit ledger: Ledger, held: [Int], edit budget: Budget) -> Bool
    fails Overflow {
  require held.size == ledger.network.node_count()
  proved require every count in held { count >= 0 }
  claim ledger.has_same_releases(old ledger) and ledger.follows(old ledger)
  claim budget.has_spent(old budget, ledger.moves() - (old ledger).moves())
  claim if succeeds and result { ledger.has_stopped(held) }
  claim if fails { ledger.would_pass_max_count(budget.left) }

  // Only max_count could stop this run, and half that many single moves would take over a century.
  // So it can do without a copy.
  if not budget.has_limit and ledger.departures.all(count => count < max_count / 2) {
    singly(edit ledger, held, edit budget)
    return true
  }

  var trial = copy ledger, left = copy budget
  singly(edit trial, held, edit left) catch _ { return false }
  if left.is_spent() and not are_done(trial, held) { return false }

  ledger = trial
  budget = left
  true
}

// Has each node send on all of its tokens at once, in the order that a Schedule gives.
internal inline fn in_batches(edit ledger: Ledger, held: [Int], groups: Groups, edit budget: Budget)
    fails Overflow {
  require held.size == ledger.network.node_count(), groups.order.size == held.size
  proved require every count in held { count >= 0 }
  claim ledger.has_same_releases(old ledger) and ledger.follows(old ledger)
  claim budget.has_spent(old budget, ledger.moves() - (old ledger).moves())
  claim if succeeds { budget.is_spent() or ledger.has_stopped(held) }
  claim if fails { ledger.would_pass_max_count(budget.left) }

  var schedule = Schedule.new(groups)
  while not budget.is_spent() {
    invariant schedule.is_sound(groups) and (budget.is_spent() or schedule.covers(ledger, held))

    from = schedule.take_turn(groups, ledger, held) else return
    if ledger.spare(held, from) == 1 {
      follow_lone_token(edit ledger, held, schedule, from, edit budget)
    } else {
      send_batch(edit ledger, held, groups, edit schedule, from, edit budget)
    }
  }
}

// Sends the tokens that are free to leave a node, and gives a turn to the nodes that they come to.
inline fn send_batch(
  edit ledger: Ledger,
  held: [Int],
  groups: Groups,
  edit schedule: Schedule,
  from: Int,
  edit budget: Budget,
) fails Overflow {
  proved require ledger.network.has(from) and every count in held { count >= 0 }
  proved require schedule.is_sound(groups) and schedule.covers_all_but(ledger, held, from)
  claim ledger.has_same_releases(old ledger) and ledger.follows(old ledger)
  claim budget.has_spent(old budget, ledger.moves() - (old ledger).moves())
  claim if succeeds {
    schedule.is_sound(groups) and (budget.is_spent() or schedule.covers(ledger, held))
  }

  claim if fails { ledger.would_pass_max_count(budget.left) }

  proof ledger.census.total_bounds_each_place()
  waiting = ledger.spare(held, from)
  count = budget.share_of(waiting)
  if count > max_count - ledger.departures[from] { fail Overflow {} }

  first = Int(ledger.rotors[from])
  ledger.send(from, count)
  budget.spend(count)
  if count == waiting {
    schedule.add_targets(groups, ledger, held, ledger.network.exits(from), first, count)
  }
}

// Moves the one token that's free to leave a node until it stops, or comes to a node that has a
// turn coming. That's quicker than queuing it at every node.
inline fn follow_lone_token(
  edit ledger: Ledger,
  held: [Int],
  schedule: Schedule,
  from: Int,
  edit budget: Budget,
) fails Overflow {
  proved require every count in held { count >= 0 }
  proved require schedule.covers_all_but(ledger, held, from)
  proved require ledger.network.has(from) and ledger.spare(held, from) == 1
  claim ledger.has_same_releases(old ledger) and ledger.follows(old ledger)
  claim budget.has_spent(old budget, ledger.moves() - (old ledger).moves())
  claim if succeeds { budget.is_spent() or schedule.covers(ledger, held) }
  claim if fails { ledger.would_pass_max_count(budget.left) }

  var at = from
  while schedule.misses(ledger, held, at) {
    invariant every node, place in ledger.census.places {
      schedule.has_turn_coming[node] or place.moving <= held[node] + Int(node == at)
    }

    if budget.is_spent() { return }
    if ledger.departures[at] == max_count { fail Overflow {} }
    at = ledger.step(at)
    budget.spend(1)
  }
}

internal type Leap =
  | made
  | declined  // The network has one-way links, or a count might overflow.
  | too_far   // The end is beyond the budget, or an estimate of it is far beyond.

// Goes straight to the end, or else does nothing and says why.
internal inline fn in_one_leap(
  edit ledger: Ledger,
  held: [Int],
  pockets: Pockets,
  edit budget: Budget,
) -> Leap {
  require held.size == ledger.network.node_count()
  claim ledger.has_same_releases(old ledger) and ledger.follows(old ledger)
  claim budget.has_spent(old budget, ledger.moves() - (old ledger).moves())
  claim if result == :made { ledger.has_stopped(held) } else { identical(ledger, old ledger) }

  is_end =
    List.filled_by(held.size, node => ledger.census.places[node].absorbs or held[node] == endless)
  if not estimate.is_two_way(ledger.network, is_end) { return :declined }

  var plan = Plan.new(ledger, held, budget)
  ranks = plan.solve(ledger.network, pockets) catch reason {
    return match reason {
      :too_far => :too_far
      :too_large => :declined
    }
  }

  for node, count in plan.counts {
    if count > max_count - ledger.departures[node] { return :declined }
  }

  skipped = plan.counts.sum(count => i128(count))
  if not budget.covers(skipped) { return :too_far }

  ledger.leap(plan.counts, ranks)
  budget.spend(skipped)

  // The ledger has checked that the leap didn't go too far, but not that it went far enough.
  if not are_done(ledger, held) { panic("a leap stops short") }
  :made
}

// Whether no token is free to move.
internal fn are_done(ledger: Ledger, held: [Int]) -> Bool {
  proved require held.size == ledger.network.node_count()
  claim result == ledger.has_stopped(held)

  for node in 0..held.size {
    if ledger.spare(held, node) > 0 { return false }
  }

  true
}
