// Why the tokens that a run holds back are trapped by the time that it ends.

part of traps

// Once all the other tokens have stopped, the ones that were held are trapped.
internal proof fn Pockets.held_are_trapped(self, held: [Int], ledger: Ledger) {
  spec (network, places) = (ledger.network, ledger.census.places)

  require @fit(network, places), @admits_enough(places, held), ledger.has_stopped(held)

  claim every node, place in places {
    place.moving == 0 or not reach.can_rest(network, places, node)
  } by {
    if held[node] > 0 and @pocket_of[node] is some(pocket) {
      @fills_up(pocket, held, ledger)
      reach.none_rests_in_trap(network, places, @members(pocket))
    }
  }
}

// There were enough tokens to fill a pocket, and none is still moving, so it has no room left.
proof fn Pockets.fills_up(self, pocket: Int, held: [Int], ledger: Ledger) {
  spec places = ledger.census.places
  spec nodes = range_list(0, places.size)

  require @fit(ledger.network, places), ledger.has_stopped(held)
  require @admitted_to(pocket, places, held, places.size) >= @room_in(pocket, places, places.size)

  claim reach.is_trap(ledger.network, places, @members(pocket))

  prove every node in nodes { @room_at(pocket, places, node) >= 0 }
  prove every node in nodes { @room_at(pocket, places, node) <= 0 }
}

// Tokens that were too many for a pocket still are after any moves.
internal proof fn Pockets.still_admits_enough(self, held: [Int], before: Ledger, after: Ledger) {
  spec (was, now) = (before.census.places, after.census.places)

  require @fit(before.network, was), @admits_enough(was, held), after.follows(before)

  claim @admits_enough(now, held)

  prove every pocket in 0..@unfilled.size {
    @excess(pocket, now, held) >= @excess(pocket, was, held)
  } by {
    @keeps_excess(pocket, held, before, after)
  }
}

spec fn Pockets.excess(self, pocket: Int, places: [Place], held: [Int]) -> Int {
  @admitted_to(pocket, places, held, places.size) - @room_in(pocket, places, places.size)
}

// The tokens that were admitted to a pocket can't leave it, so each is moving or has taken some
// room.
proof fn Pockets.keeps_excess(self, pocket: Int, held: [Int], before: Ledger, after: Ledger) {
  spec (was, now) = (before.census.places, after.census.places)

  require @fit(before.network, was), after.follows(before), held.size == was.size

  claim @excess(pocket, now, held) >= @excess(pocket, was, held)

  spec members = @members(pocket)
  closed_sets.keeps_its_tokens(members, before, after)
  sums_compare(
    was.size,
    node => @room_at(pocket, now, node),
    node => closed_sets.gain(members, was, now, node),
    node => @room_at(pocket, was, node),
    node => @admitted_at(pocket, was, held, node),
    node => @admitted_at(pocket, now, held, node),
  )
}

proof fn sums_compare(
  count: Int,
  a: fn(Int) -> Int,
  b: fn(Int) -> Int,
  c: fn(Int) -> Int,
  d: fn(Int) -> Int,
  e: fn(Int) -> Int,
) {
  spec nodes = range_list(0, count)

  require every node in 0..count { a(node) + b(node) <= c(node) - d(node) + e(node) }
  decreases count

  claim nodes.sum(a) + nodes.sum(b) <= nodes.sum(c) - nodes.sum(d) + nodes.sum(e)

  if count > 0 { sums_compare(count - 1, a, b, c, d, e) }
}
