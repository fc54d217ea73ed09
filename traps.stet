// Finds where tokens would wander forever.
//
// A pocket is a group of nodes that all lead to each other, with no way out and no sink. Since
// nodes use all of their exits in turn, every token comes to rest or enters a pocket, and one
// that's in a pocket visits all of it. So a token fails to stop only if it's in a full pocket.
//
// The nodes from which no token could ever rest, even in an empty network, make one more pocket
// between them. It never has room, so a token stops as soon as it comes to one of them.
//
// All of this is about a ledger's network, which has only the open exits. A change finds the
// pockets afresh.

part proofs/traps

import ./census { Census, Place }
import ./proofs/closed_sets
import ./groups { Groups }
import ./ledger { Ledger, endless }
import ./network { Network }
import ./reach

internal type Pockets {
  // Each node's pocket, if it's in one.
  pub readonly pocket_of: List<u32?>,

  // For each pocket, the members that weren't yet full when it was last looked at.
  unfilled: List<List<u32>>,
}
  claim every pocket in @pocket_of {
    if pocket is some(number) { number < @unfilled.size }
  }
  claim every number, members in @unfilled {
    every node in members { @is_in(node, number) }
  }

internal spec fn Pockets.is_in(self, node: Int, pocket: Int) -> Bool {
  0 <= node < @pocket_of.size and @pocket_of[node] is some(number) and number == pocket
}

// Whether no pocket has a way out or a sink, and none has lost sight of a member that has room.
internal spec fn Pockets.fit(self, network: Network, places: [Place]) -> Bool {
  @pocket_of.size == network.node_count()
    and places.size == network.node_count()
    and every node, pocket in @pocket_of {
      if pocket is some(number) {
        network.role(node) != :absorb
          and (places[node].is_full() or any member in @unfilled[number] { member == node })
          and every to in network.exits(node) { @is_in(to, number) }
      }
    }
}

internal fn Pockets.new(network: Network, groups: Groups) -> Pockets {
  proved require groups.labels.size == network.node_count()
  claim every places: List<Place> {
    if places.size == network.node_count() { result.fit(network, places) }
  }

  (regions, region_count) = regions_of(network, groups)
  var has_way_out = List.filled(region_count, false)
  for node, region in regions {
    invariant every done in 0..node {
      has_way_out[regions[done]] or is_enclosed(network, regions, done)
    }

    if network.role(node) == :absorb or network.exits(node).any(to => regions[to] != region) {
      has_way_out[region] = true
    }
  }

  // The regions with no way out are the pockets. A sink counts as a way out.
  var numbers = List<u32?>(), unfilled = List<List<u32>>()
  for region in 0..has_way_out.size {
    invariant numbers.size == region
    invariant every members in unfilled { members.is_empty() }
    invariant every done, pocket in numbers {
      if pocket is some(number) { number < unfilled.size and not has_way_out[done] }
    }

    if has_way_out[region] {
      numbers.push(none)
    } else {
      numbers.push(u32(unfilled.size))
      unfilled.push([])
    }
  }

  pocket_of = regions.map(region => numbers[region])
  for node, pocket in pocket_of {
    invariant every done in 0..node {
      if pocket_of[done] is some(number) {
        any member in unfilled[number] { member == done }
      }
    }

    if pocket is some(number) { unfilled[number].push(u32(node)) }
  }

  Pockets { pocket_of, unfilled }
}

// Returns each node's region, and a number that they're all below. A region is what may be a
// pocket: one of the groups, or else all of the nodes from which no token could ever rest.
fn regions_of(network: Network, groups: Groups) -> (List<u32>, Size) {
  claim result.0.size == network.node_count()

  can_rest = could_ever_rest(network)
  could_never_rest = u32(groups.count)
  regions = List.filled_by(can_rest.size, node => if can_rest[node] {
    groups.labels[node]
  } else {
    could_never_rest
  })

  (regions, groups.count + 1)
}

// For each node, whether a token there could come to rest if every place were empty.
fn could_ever_rest(network: Network) -> List<Bool> {
  empty = Census.new(List.filled_by(network.node_count(), node => network.role(node)))
  reach.can_reach_rest(network, empty.places)
}

// Whether a node isn't a sink, and its exits all stay in its own region.
spec fn is_enclosed(network: Network, regions: [u32], node: Int) -> Bool {
  network.has(node)
    and regions.size == network.node_count()
    and network.role(node) != :absorb
    and every to in network.exits(node) { regions[to] == regions[node] }
}

internal fn Pockets.count(self) -> Size { @unfilled.size }

// For each node, how many tokens to hold there so that none moves within a pocket.
internal fn Pockets.hold_all(self) -> List<Int> {
  claim result.size == @pocket_of.size and every count in result { count >= 0 }

  @pocket_of.map(pocket => if pocket is none { 0 } else { endless })
}

// For each node, how many of its moving tokens its pocket has no room for. The others are admitted
// to its room, beginning with those at the nodes with the lowest numbers.
internal fn Pockets.hold_unadmitted(self, places: [Place]) -> List<Int> {
  proved require places.size == @pocket_of.size and every place in places { place.is_sound() }
  proved require every node, place in places { @pocket_of[node] is none or not place.absorbs }
  claim @admits_enough(places, result)

  // Several places could together have more room than an Int can count.
  var room = List.filled(@count(), i128(0))
  for node, place in places {
    invariant every pocket, left in room { left >= 0 and left == @room_in(pocket, places, node) }

    if @pocket_of[node] is some(pocket) { room[pocket] += place.room() }
  }

  var held = List.filled(places.size, 0)
  for node, place in places {
    invariant every pocket, left in room {
      left >= 0
        and left == @room_in(pocket, places, places.size) - @admitted_to(pocket, places, held, node)
    }

    invariant every at, count in held {
      count == 0
        or (count > 0 and at < node and @pocket_of[at] is some(pocket) and room[pocket] == 0)
    }

    pocket = @pocket_of[node] else continue
    admitted = Int(min(i128(place.moving), room[pocket]))
    room[pocket] -= admitted
    held[node] = place.moving - admitted
  }

  held
}

// Whether tokens are held only in pockets, and only where the others are enough to fill the pocket.
internal spec fn Pockets.admits_enough(self, places: [Place], held: [Int]) -> Bool {
  held.size == places.size and @pocket_of.size == places.size and every node, count in held {
    count == 0
      or (count > 0
        and @pocket_of[node] is some(pocket)
        and @admitted_to(pocket, places, held, places.size)
          >= @room_in(pocket, places, places.size))
  }
}

// A pocket's room, at the nodes below `end`.
spec fn Pockets.room_in(self, pocket: Int, places: [Place], end: Int) -> Int {
  range_list(0, end).sum(node => @room_at(pocket, places, node))
}

spec fn Pockets.room_at(self, pocket: Int, places: [Place], node: Int) -> Int {
  if @is_in(node, pocket) and node < places.size {
    places[node].capacity - places[node].resting
  } else {
    0
  }
}

// A pocket's moving tokens that aren't held, at the nodes below `end`.
spec fn Pockets.admitted_to(self, pocket: Int, places: [Place], held: [Int], end: Int) -> Int {
  range_list(0, end).sum(node => @admitted_at(pocket, places, held, node))
}

spec fn Pockets.admitted_at(self, pocket: Int, places: [Place], held: [Int], node: Int) -> Int {
  if @is_in(node, pocket) and node < min(places.size, held.size) {
    places[node].moving - held[node]
  } else {
    0
  }
}

// Whether a node is in a pocket that has no room left. A full place never has room again, so each
// is passed over only once, however often this is asked.
internal fn Pockets.is_full_at(edit self, node: Int, network: Network, places: [Place]) -> Bool {
  proved require @fit(network, places) and network.has(node)
  claim @fit(network, places)
  claim if result { not reach.can_rest(network, places, node) }

  pocket = @pocket_of[node] else return false
  edit unfilled = @unfilled[pocket]
  while unfilled.last() is some(member) and not places[member].has_room() { _ = unfilled.pop() }

  if not unfilled.is_empty() { return false }

  proof reach.none_rests_in_trap(network, places, @members(pocket))
  true
}

// A flag for each node, which is set if it's in this pocket.
internal spec fn Pockets.members(self, pocket: Int) -> List<Bool> {
  @pocket_of.map(own => own is some(number) and number == pocket)
}
