// Counts the tokens at each node, and decides which of them come to rest.

import ./network { Role }
import ./proofs/refills

// `capacity` is the number of tokens that may settle here. `resting` counts those that have settled
// or been absorbed.
internal data Place { capacity: Int, absorbs: Bool, resting: Int = 0, moving: Int = 0 }

internal fn Place.has_room(self) -> Bool { @absorbs or @resting < @capacity }

// How many more tokens can settle here. It's not for a sink.
internal fn Place.room(self) -> Int { @capacity - @resting }

// Whether this belongs in the fill order. Unlike `is_full`, it's false where there never was room.
internal fn Place.has_filled(self) -> Bool { @capacity > 0 and @resting == @capacity }

// Whether no more tokens can rest here. Claims use this, so that they don't trust `has_room`.
internal spec fn Place.is_full(self) -> Bool { not @absorbs and @resting >= @capacity }

internal spec fn Place.tokens(self) -> Int { @resting + @moving }

// A place is never over its capacity, and a token only moves on from one that has no room.
internal spec fn Place.is_sound(self) -> Bool {
  @capacity >= 0
    and @resting >= 0
    and @moving >= 0
    and if @absorbs {
      @capacity == 0 and @moving == 0
    } else {
      @resting <= @capacity and (@moving == 0 or @resting == @capacity)
    }
}

internal spec fn Place.plays(self, role: Role) -> Bool {
  match role {
    :pass => @capacity == 0 and not @absorbs
    :settle(room) => @capacity == room and not @absorbs
    :absorb => @absorbs
  }
}

// Returns a place that has this role and these tokens. As many as it has room for come to rest.
internal fn Place.new(role: Role, tokens: Int) -> Place {
  proved require tokens >= 0 and not (role is :settle(room) and room < 0)
  claim result.plays(role) and result.is_sound() and result.tokens() == tokens

  match role {
    :pass => Place { capacity: 0, absorbs: false, moving: tokens }
    :settle(room) => {
      resting = min(tokens, room)
      Place { capacity: room, absorbs: false, resting, moving: tokens - resting }
    }
    :absorb => Place { capacity: 0, absorbs: true, resting: tokens }
  }
}

internal type Census {
  pub readonly places: List<Place>,
  pub readonly settled: Int = 0,
  pub readonly absorbed: Int = 0,
  pub readonly moving: Int = 0,
  pub readonly fill_order: List<Int> = [],
}
  claim every place in @places { place.is_sound() }
  claim @settled == @places.sum(place => if place.absorbs { 0 } else { place.resting })
  claim @absorbed == @places.sum(place => if place.absorbs { place.resting } else { 0 })
  claim @moving == @places.sum(place => place.moving)
  claim every node in @fill_order { 0 <= node < @places.size }
  claim every node, place in @places { @fill_order.count_of(node) == Int(place.has_filled()) }
  claim every method { @follows(old self) }

internal fn Census.new(roles: [Role]) -> Census {
  proved require every role in roles {
    if role is :settle(room) { room >= 0 }
  }

  claim result.places.size == roles.size and result.total() == 0
  claim every node, place in result.places { place.plays(roles[node]) and place.tokens() == 0 }

  Census { places: roles.map(role => Place.new(role, 0)) }
}

// Counts places that already have tokens. `filled` has a place for each time that it became full,
// and one that's full now is listed by the last of those.
internal fn Census.of(take places: List<Place>, filled: [Int]) -> Census {
  proved require every place in places { place.is_sound() }
  proved require every node in filled { 0 <= node < places.size }
  proved require every node, place in places { not place.has_filled() or filled.has(node) }
  claim result.places == old places and result.fill_order == refills.tidied(filled, result.places)

  var fill_order = List<Int>(), is_listed = List.filled(places.size, false)
  for at, node in reverse filled {
    invariant fill_order.reversed() == refills.tidied(filled[at..], places)
    invariant every each, flag in is_listed { not flag or filled[at..].has(each) }
    invariant every each, flag in is_listed {
      fill_order.count_of(each) == Int(flag) and (not flag or places[each].has_filled())
    }

    invariant every done in at..filled.size {
      is_listed[filled[done]] or not places[filled[done]].has_filled()
    }

    if places[node].has_filled() and not is_listed[node] {
      is_listed[node] = true
      fill_order.push(node)
    }
  }

  fill_order.reverse()
  settled = places.sum(place => if place.absorbs { 0 } else { place.resting })
  absorbed = places.sum(place => if place.absorbs { place.resting } else { 0 })
  moving = places.sum(place => place.moving)
  Census { places, settled, absorbed, moving, fill_order }
}

// Puts tokens on a node. As many as it has room for come to rest there.
internal inline fn Census.add(edit self, node: Int, count: Int) {
  proved require 0 <= node < @places.size and count >= 0
  claim @has_gained(old self, node, count)

  // A place joins the end of the fill order at the moment that it fills.
  claim if @places[node].has_filled() and not (old @places)[node].has_filled() {
    @fill_order == old @fill_order + [node]
  } else {
    @fill_order == old @fill_order
  }

  proof @total_bounds_each_place()
  edit place = @places[node]
  if place.absorbs {
    place.resting += count
    @absorbed += count
  } else if place.resting == place.capacity {
    place.moving += count
    @moving += count
  } else {
    staying = min(count, place.room())
    place.resting += staying
    @settled += staying
    place.moving += count - staying
    @moving += count - staying
    if place.resting == place.capacity { @fill_order.push(node) }
  }
}

// Takes moving tokens off a node.
internal inline fn Census.remove(edit self, node: Int, count: Int) {
  proved require 0 <= node < @places.size and 0 <= count <= @places[node].moving
  claim @has_gained(old self, node, -count)
  claim @fill_order == old @fill_order

  @places[node].moving -= count
  @moving -= count
}

// Adds tokens to every node and takes others off it. It panics if a node doesn't have enough that
// are moving.
internal fn Census.exchange(edit self, incoming: [Int], outgoing: [Int]) {
  proved require incoming.size == @places.size and every count in incoming { count >= 0 }
  proved require outgoing.size == @places.size and every count in outgoing { count >= 0 }
  claim @has_places_of(old self)
  claim @total() == (old self).total() + incoming.sum() - outgoing.sum()
  claim every node, place in @places {
    place.tokens() == (old @places)[node].tokens() + incoming[node] - outgoing[node]
      and (outgoing[node] == 0 or not place.has_room())
  }

  for node in 0..incoming.size {
    invariant every at, place in @places {
      if at < node {
        place.tokens() == (old @places)[at].tokens() + incoming[at] - outgoing[at]
          and (outgoing[at] == 0 or not place.has_room())
      } else {
        place.tokens() == (old @places)[at].tokens()
      }
    }

    @add(node, incoming[node])
    if outgoing[node] > @places[node].moving { panic("a node sends tokens that it doesn't have") }
    @remove(node, outgoing[node])
  }
}

internal spec fn Census.total(self) -> Int { @settled + @absorbed + @moving }

// Whether every token that was resting still is, and the fill order has only grown at its end.
internal spec fn Census.follows(self, before: Census) -> Bool {
  @has_places_of(before)
    and before.fill_order.is_prefix_of(@fill_order)
    and every at, place in @places { place.resting >= before.places[at].resting }
}

// Whether this is `before` with `count` more tokens on one node.
internal spec fn Census.has_gained(self, before: Census, node: Int, count: Int) -> Bool {
  @has_places_of(before) and @total() == before.total() + count and every at, place in @places {
    place.tokens() == before.places[at].tokens() + if at == node { count } else { 0 }
  }
}

internal spec fn Census.has_places_of(self, other: Census) -> Bool {
  @places.size == other.places.size and every at, place in @places {
    place.capacity == other.places[at].capacity and place.absorbs == other.places[at].absorbs
  }
}

internal proof fn Census.total_bounds_each_place(self) {
  claim every place in @places { place.tokens() <= @total() }
  claim @settled >= 0 and @absorbed >= 0 and @moving >= 0
}

// One more token on a node rests there if it had room, and is moving otherwise.
internal proof fn Census.gains_one(self, before: Census, node: Int) {
  require 0 <= node < @places.size, @has_gained(before, node, 1)

  spec rests = not before.places[node].is_full()
  claim every at, place in @places {
    place.resting == before.places[at].resting + Int(at == node and rests)
      and place.moving == before.places[at].moving + Int(at == node and not rests)
  }

  claim @moving == before.moving + Int(not rests)
}

internal proof fn Census.has_total_of(self, other: Census) {
  require @places.size == other.places.size
  require every node, place in @places { place.tokens() == other.places[node].tokens() }
  claim @total() == other.total()

  prove @total() == @places.map(place => place.tokens()).sum()
  prove other.total() == other.places.map(place => place.tokens()).sum()
}
