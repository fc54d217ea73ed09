// Why two ledgers with the same releases end alike, even if tokens are trapped. Nothing here is
// compiled.
//
// No token gets out of the nodes where tokens are trapped, so more moves among them would change
// nothing elsewhere. Give one ledger as many of those moves as the other has made. Its departures
// are then enough, so the other can't be ahead anywhere else. The same goes the other way round.

import ./least_action
import ../ledger { Ledger, inflow, traffic }
import ../reach
import ../rotor

spec fn can_rest(ledger: Ledger, node: Int) -> Bool {
  reach.can_rest(ledger.network, ledger.census.places, node)
}

// Whether every token is resting or trapped.
pub spec fn has_finished(ledger: Ledger) -> Bool {
  every node, place in ledger.census.places { place.moving == 0 or not can_rest(ledger, node) }
}

// Whether as many tokens have come to a node and left it in two ledgers.
spec fn has_same_moves(a: Ledger, b: Ledger, node: Int) -> Bool {
  a.departures[node] == b.departures[node] and a.census.places[node] == b.census.places[node]
}

pub proof fn end_alike(a: Ledger, b: Ledger) {
  require a.has_same_releases(b), has_finished(a), has_finished(b)
  claim a.census.settled == b.census.settled and a.census.absorbed == b.census.absorbed
  claim every node, place in a.census.places {
    place.resting == b.census.places[node].resting
      and can_rest(a, node) == can_rest(b, node)
      and (has_same_moves(a, b, node) or (a.census.moving > 0 and not can_rest(a, node)))
  }

  is_never_behind(a, b)
  is_never_behind(b, a)
  prove every node, place in a.census.places { place.resting == b.census.places[node].resting }
  prove a.census.places.map(place => if place.absorbs { 0 } else { place.resting })
    == b.census.places.map(place => if place.absorbs { 0 } else { place.resting })
  prove a.census.places.map(place => if place.absorbs { place.resting } else { 0 })
    == b.census.places.map(place => if place.absorbs { place.resting } else { 0 })
  prove a.census.moving == b.census.moving
  fuller_rests_from_no_more(a, b)
  fuller_rests_from_no_more(b, a)
}

proof fn fuller_rests_from_no_more(a: Ledger, b: Ledger) {
  require a.has_same_releases(b)
  require every node, place in a.census.places { place.resting <= b.census.places[node].resting }
  claim every node in 0..a.network.node_count() { can_rest(a, node) or not can_rest(b, node) }

  reach.cannot_rest_is_trap(a.network, a.census.places)
  reach.none_rests_in_trap(
    b.network,
    b.census.places,
    reach.cannot_rest(a.network, a.census.places),
  )
}

proof fn is_never_behind(finished: Ledger, other: Ledger) {
  spec (network, places) = (finished.network, finished.census.places)

  require finished.has_same_releases(other), has_finished(finished)

  claim every node, place in places {
    place.resting >= other.census.places[node].resting
      and (other.recent()[node] <= finished.recent()[node]
        or (finished.census.moving > 0 and not can_rest(finished, node)))
  }

  reach.cannot_rest_is_trap(network, places)
  spec trap = if finished.census.moving > 0 {
    reach.cannot_rest(network, places)
  } else {
    places.map(_ => false)
  }

  prove reach.is_trap(network, places, trap)
  prove every node, place in places { trap[node] or place.moving == 0 }
  bounds_outside(finished, other, trap)
}

proof fn bounds_outside(finished: Ledger, other: Ledger, trap: [Bool]) {
  spec (network, places) = (finished.network, finished.census.places)

  require finished.has_same_releases(other), reach.is_trap(network, places, trap)
  require every node, place in places { trap[node] or place.moving == 0 }

  claim every node, place in places {
    place.resting >= other.census.places[node].resting
      and (trap[node] or other.recent()[node] <= finished.recent()[node])
  }

  prove other.recent().size == places.size and finished.recent().size == places.size
  spec padded = range_list(0, places.size)
    .map(node => if trap[node] { other.recent()[node] } else { finished.recent()[node] })
  prove every to in 0..places.size {
    trap[to] or inflow(network, padded, to) == inflow(network, finished.recent(), to)
  } by {
    if not trap[to] {
      prove every from in 0..places.size {
        not trap[from]
          or (traffic(network, from, padded[from], to) == 0
            and traffic(network, from, finished.recent()[from], to) == 0)
      } by {
        if trap[from] {
          rotor.sends_only_by_exits(
            network.exits(from),
            network.first_rotor(from),
            padded[from],
            to,
          )
          rotor.sends_only_by_exits(
            network.exits(from),
            network.first_rotor(from),
            finished.recent()[from],
            to,
          )
        }
      }

      sum_same(
        range_list(0, places.size),
        from => traffic(network, from, padded[from], to),
        from => traffic(network, from, finished.recent()[from], to),
      )
    }
  }

  prove least_action.is_enough(network, other.released_at, padded, other.recent())
  prove every to in 0..places.size {
    inflow(network, other.recent(), to) <= inflow(network, padded, to)
  } by {
    least_action.inflow_grows(network, other.recent(), padded, to)
  }
}
