// Why the tokens that a run holds back are trapped by the time that it ends.

part of traps

// Once all the other tokens have stopped, the ones that were held are trapped.
internal proof fn Pockets.surplus_is_trapped(self, held: [Int], before: Ledger, after: Ledger) {
  require @fit(before.network, before.census.places),
    @holds_only_surplus(before.census.places, held)
  require after.follows(before), after.has_stopped(held)
  claim every node, place in after.census.places {
    place.moving == 0 or not reach.can_rest(after.network, after.census.places, node)
  } by {
    if held[node] > 0 and @pocket_of[node] is some(pocket) {
      @fills_up(pocket, held, before, after)
      reach.none_rests_in_trap(after.network, after.census.places, @members(pocket))
    }
  }
}

// The tokens that were admitted to a pocket can't have left it, so they've taken all of its room.
proof fn Pockets.fills_up(self, pocket: Int, held: [Int], before: Ledger, after: Ledger) {
  spec (was, now) = (before.census.places, after.census.places)
  spec nodes = range_list(0, was.size)

  require @fit(before.network, was), after.follows(before), after.has_stopped(held)
  require @admitted_to(pocket, was, held, was.size) == @room_in(pocket, was, was.size)

  claim reach.is_trap(after.network, now, @members(pocket))

  spec group = @members(pocket)
  closed_groups.keeps_its_tokens(group, before, after)
  sums_compare(
    was.size,
    node => @room_at(pocket, now, node),
    node => closed_groups.gain(group, was, now, node),
    node => @room_at(pocket, was, node),
    node => @admitted_at(pocket, was, held, node),
  )
  prove @room_in(pocket, now, was.size) <= 0
  prove every node in nodes { @room_at(pocket, now, node) <= 0 } by {
    sum_without(nodes, node, each => @room_at(pocket, now, each))
  }
}

proof fn sums_compare(
  count: Int,
  a: fn(Int) -> Int,
  b: fn(Int) -> Int,
  c: fn(Int) -> Int,
  d: fn(Int) -> Int,
) {
  spec nodes = range_list(0, count)

  require every node in 0..count { a(node) + b(node) <= c(node) - d(node) }
  decreases count

  claim nodes.sum(a) + nodes.sum(b) <= nodes.sum(c) - nodes.sum(d)

  if count > 0 { sums_compare(count - 1, a, b, c, d) }
}
