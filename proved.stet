// Laws about more than one Router. Nothing here is compiled into a user's program.
//
// It isn't in proofs/, since Stet takes a proved.stet to stand for the modules in its own folder.

import ./proofs/closed_sets
import ./reach
import ./rotors { Pace, Router }
import ./proofs/same_end

// Once every token is resting or trapped, it makes no difference how they were moved, or in what
// order they were released, except at the nodes that only trapped tokens can visit.
pub proof fn finished_routers_agree(a: Router, b: Router) {
  require have_same_start(a, b), a.has_finished(), b.has_finished()
  claim agree(a, b)

  same_end.end_alike(a.ledger, b.ledger)
}

// With no token moving, that's everywhere.
pub proof fn stopped_routers_agree(a: Router, b: Router) {
  require have_same_start(a, b), a.moving() == 0, b.moving() == 0
  claim agree(a, b) and every node in 0..a.network().node_count() { have_same_moves(a, b, node) }

  finished_routers_agree(a, b)
}

// The same, of the calls that a user would make.
pub fn paces_agree(start: Router, pace: Pace) -> ProofOnly<Bool> {
  claim if succeeds { result }

  var singly = copy start, other = copy start
  singly.run(:singly)
  other.run(pace)
  proof finished_routers_agree(singly, other)
  proof_only(agree(singly, other))
}

// Nor does it matter if a run is stopped at a limit on the way, and carried on at any pace.
pub fn pieces_agree(start: Router, limit: Int, first: Pace, second: Pace) -> ProofOnly<Bool> {
  claim if succeeds { result }

  var whole = copy start, pieces = copy start
  whole.run(:singly)
  if not pieces.run_for(limit, first).is_finished { pieces.run(second) }
  proof finished_routers_agree(whole, pieces)
  proof_only(agree(whole, pieces))
}

// Whether two routers stood alike when they were built or last changed, and have had as many tokens
// released at each node.
pub spec fn have_same_start(a: Router, b: Router) -> Bool {
  a.ledger.has_same_releases(b.ledger) and identical(a.wiring, b.wiring)
}

// Whether two routers have the same totals and resting tokens, and have made the same moves. If
// tokens are trapped, that leaves out the moves at nodes from which none can rest.
pub spec fn agree(a: Router, b: Router) -> Bool {
  size = a.network().node_count()
  b.network().node_count() == size
    and a.settled() == b.settled()
    and a.absorbed() == b.absorbed()
    and a.moving() == b.moving()
    and every node in 0..size {
      a.resting_at(node) == b.resting_at(node)
        and ((a.moving() > 0 and not a.can_rest_from(node)) or have_same_moves(a, b, node))
    }
}

// `rotor`, `traffic` and `exit_traffic` each claim to return what `turned`, `sent` and `taken`
// give.
pub spec fn have_same_moves(a: Router, b: Router, node: Int) -> Bool {
  gone = a.departures(node)
  a.arrivals(node) == b.arrivals(node)
    and gone == b.departures(node)
    and a.wiring.turned(node, gone) == b.wiring.turned(node, gone)
    and (every to in 0..a.network().node_count() {
      a.wiring.sent(node, gone, to) == b.wiring.sent(node, gone, to)
    })
    and every exit in 0..a.network().exits(node).size {
      a.wiring.taken(node, gone, exit) == b.wiring.taken(node, gone, exit)
    }
}

// A token that's reported as trapped never comes to rest. Until the network is changed, no fewer
// tokens are moving at the nodes from which none could rest.
pub proof fn trapped_tokens_stay(now: Router, later: Router) {
  require later.ledger.follows(now.ledger)

  spec nodes = range_list(0, now.network().node_count())
  claim nodes.sum(node => if now.can_rest_from(node) {
    0
  } else {
    later.moving_at(node) - now.moving_at(node)
  }) >= 0

  spec trap = reach.cannot_rest(now.ledger.network, now.ledger.census.places)
  reach.cannot_rest_is_trap(now.ledger.network, now.ledger.census.places)
  closed_sets.keeps_its_tokens(trap, now.ledger, later.ledger)
  sum_same(
    nodes,
    node => if now.can_rest_from(node) { 0 } else { later.moving_at(node) - now.moving_at(node) },
    node => closed_sets.gain(trap, now.ledger.census.places, later.ledger.census.places, node),
  )
}
