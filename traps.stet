// Finds where tokens would wander forever.
//
// A pocket is a group of nodes that all lead to each other, with no way out and no sink. Since
// nodes use all of their exits in turn, every token comes to rest or enters a pocket, and one
// that's in a pocket visits all of it. So a token fails to stop only if it's in a full pocket.

import graph { Graph }
import ./census { Place }
import ./ledger { endless }
import ./network { Network }

internal type Pockets {
  // Each node's pocket, if it's in one.
  pub readonly pocket_of: List<u32?>,

  // For each pocket, the members that weren't yet full when it was last looked at.
  unfilled: List<List<u32>>,
}

internal fn Pockets.new(network: Network) -> Pockets {
  links = links_of(network)
  components = links.strongly_connected_components()
  var pocket_of = List<u32?>.filled(network.node_count(), none), unfilled = List<List<u32>>()
  for component in 0..components.count {
    members = components.members(component)
    is_pocket = members.all(node => {
      network.role(node) != :absorb
        and links.successors(node).all(to => components.labels[to] == component)
    })

    if not is_pocket { continue }
    for node in members { pocket_of[node] = u32(unfilled.size) }
    unfilled.push(copy members)
  }

  Pockets { pocket_of, unfilled }
}

// Returns the links that a token could take, which leaves out the exits of sinks.
fn links_of(network: Network) -> Graph {
  Graph.filled_by(network.node_count(), (edit links, node) => {
    if network.role(node) == :absorb { return }
    for to in network.exits(node) { links.add(to) }
  })
}

internal fn Pockets.count(self) -> Size { @unfilled.size }

// For each node, how many tokens to hold there so that none moves within a pocket.
internal fn Pockets.hold_all(self) -> List<Int> {
  @pocket_of.map(pocket => if pocket is none { 0 } else { endless })
}

// For each node, how many of its moving tokens its pocket has no room for. The room goes first to
// the tokens at the nodes with the lowest numbers.
internal fn Pockets.hold_surplus(self, places: [Place]) -> List<Int> {
  // Several places could together have more room than an Int can count.
  var room = @unfilled.map(members => members.sum(node => i128(places[node].room())))
  var held = List.filled(places.size, 0)
  for node, place in places {
    pocket = @pocket_of[node] else continue
    admitted = Int(min(i128(place.moving), room[pocket]))
    room[pocket] -= admitted
    held[node] = place.moving - admitted
  }

  held
}

// Whether a node is in a pocket that has no room left. A full place never has room again, so each
// is passed over only once, however often this is asked.
internal fn Pockets.is_full_at(edit self, node: Int, places: [Place]) -> Bool {
  pocket = @pocket_of[node] else return false
  edit unfilled = @unfilled[pocket]
  while unfilled.last() is some(member) and not places[member].has_room() { _ = unfilled.pop() }
  unfilled.is_empty()
}
