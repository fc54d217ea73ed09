// Which tokens could still reach a resting place.

import ./census { Place }
import ./inlets { Inlets }
import ./network { Network }

internal spec data Steps { count: Int }

// Whether some path of exits leads from a node to a sink, or to a place with room. A token is
// trapped if it's moving at a node of which this is false.
internal spec fn can_rest(network: Network, places: [Place], node: Int) -> Bool {
  opaque

  any steps: Steps { rests_within(network, places, node, steps.count) }
}

spec fn rests_within(network: Network, places: [Place], node: Int, steps: Int) -> Bool {
  decreases steps

  if not 0 <= node < min(network.node_count(), places.size) { return false }
  if not places[node].is_full() { return true }
  steps > 0 and any to in network.exits(node) { rests_within(network, places, to, steps - 1) }
}

// Whether no exit leads out of a set of nodes.
internal spec fn is_closed(network: Network, members: [Bool]) -> Bool {
  members.size == network.node_count() and every node, is_member in members {
    if is_member {
      every to in network.exits(node) { members[to] }
    }
  }
}

// Whether a set of nodes has no way out and no room.
internal spec fn is_trap(network: Network, places: [Place], members: [Bool]) -> Bool {
  is_closed(network, members) and places.size == members.size and every node, place in places {
    if members[node] { place.is_full() }
  }
}

// A flag for each node, which is set if no token there can come to rest as the places now stand.
internal spec fn cannot_rest(network: Network, places: [Place]) -> List<Bool> {
  range_list(0, places.size).map(node => not can_rest(network, places, node))
}

// Works out `can_rest` for every node, by searching backward from those that have room. The graph
// library's `ancestors` does the same, but claims nothing about its answer.
internal fn can_reach_rest(network: Network, places: [Place]) -> List<Bool> {
  proved require places.size == network.node_count()
  claim result.size == places.size
  claim every node, is_found in result { is_found == can_rest(network, places, node) }

  inlets = Inlets.new(network)
  var is_found = places.map(place => place.has_room())
  var found = List<u32>()
  for node, has_room in is_found {
    invariant every done in 0..node {
      if is_found[done] {
        any each in found { each == done }
      }
    }

    invariant every each in found { each < places.size and is_found[each] }

    if has_room { found.push(u32(node)) }
  }

  while found.pop() is some(to) {
    invariant every node, flag in is_found {
      if flag { can_rest(network, places, node) } else { places[node].is_full() }
    }

    // Every link into a node that was found has been followed back, or is still to be.
    invariant every at, link in inlets.links {
      if is_found[inlets.targets[at]] { is_found[link.from] or found.has(inlets.targets[at]) }
    }

    var next = inlets.latest[to]
    while next > 0 {
      invariant is_found.size == places.size and is_found[to]
      invariant next == 0 or (next <= inlets.links.size and inlets.targets[next - 1] == to)
      invariant every each in found { each < places.size and is_found[each] }

      invariant every at, link in inlets.links {
        if is_found[inlets.targets[at]] {
          is_found[link.from]
            or found.has(inlets.targets[at])
            or (inlets.targets[at] == to and at < next)
        }
      }

      link = inlets.links[next - 1]
      proof rest_spreads_back(network, places, link.from)
      if not is_found[link.from] {
        is_found[link.from] = true
        found.push(link.from)
      }

      next = link.earlier
    }
  }

  // No node that the search missed has room, or an exit to one that it found.
  spec missed = is_found.map(flag => not flag)
  proof none_rests_in_trap(network, places, missed)
  is_found
}

// A token can rest if its node has room, or has an exit to a node from which one can.
internal proof fn rest_spreads_back(network: Network, places: [Place], node: Int) {
  require places.size == network.node_count(), network.has(node)
  claim if not places[node].is_full() { can_rest(network, places, node) } by {
    shows_rest(network, places, node, Steps { count: 0 })
  }

  claim every to in network.exits(node) {
    if can_rest(network, places, to) { can_rest(network, places, node) }
  } by {
    prove every steps: Steps {
      if rests_within(network, places, to, steps.count) { can_rest(network, places, node) }
    } by {
      shows_rest(network, places, node, Steps { count: max(steps.count, 0) + 1 })
    }
  }
}

proof fn shows_rest(network: Network, places: [Place], node: Int, steps: Steps) {
  claim if rests_within(network, places, node, steps.count) { can_rest(network, places, node) }
}

internal proof fn cannot_rest_is_trap(network: Network, places: [Place]) {
  require places.size == network.node_count()
  claim is_trap(network, places, cannot_rest(network, places))

  prove every node in 0..places.size {
    can_rest(network, places, node)
      or (places[node].is_full()
        and every to in network.exits(node) { not can_rest(network, places, to) })
  } by {
    rest_spreads_back(network, places, node)
  }
}

internal proof fn none_rests_in_trap(network: Network, places: [Place], members: [Bool]) {
  require is_trap(network, places, members)
  claim every node, is_member in members {
    if is_member { not can_rest(network, places, node) }
  } by {
    prove every steps: Steps { not rests_within(network, places, node, steps.count) } by {
      none_rests_within(network, places, members, steps.count)
    }
  }
}

proof fn none_rests_within(network: Network, places: [Place], members: [Bool], steps: Int) {
  require is_trap(network, places, members)
  decreases steps
  claim every node, is_member in members {
    if is_member { not rests_within(network, places, node, steps) }
  }

  if steps > 0 { none_rests_within(network, places, members, steps - 1) }
}
