// Why the counts that a wiring gives are those of the moves that its ledger has made.

part of wiring

internal proof fn Wiring.carries_on(self, ledger: Ledger, node: Int) {
  require @fits(ledger), @network.has(node)
  claim @agrees_at(ledger, node)

  spec degree = @network.exits(node).size
  if degree > 0 {
    rotor.turns_add_up(
      degree,
      @network.first_rotor(node),
      ledger.earlier[node],
      ledger.recent()[node],
    )
  }
}

// The token that leaves a node after `count` others have in a ledger takes the next open exit.
internal proof fn Wiring.one_more_token(self, open: Network, node: Int, earlier: Int, count: Int) {
  require @fits_at(open, node, earlier), not open.exits(node).is_empty(), earlier >= 0, count >= 0

  spec (exits, gone) = (@network.exits(node), earlier + count)
  spec exit = open_turns.next_exit(@flags(node), @turned(node, gone))
  claim 0 <= exit < exits.size and @flags(node)[exit]
  claim exits[exit]
    == open.exits(node)[rotor.turned(open.exits(node).size, open.first_rotor(node), count)]
  claim @turned(node, gone + 1) == if exit + 1 == exits.size { 0 } else { exit + 1 }
  claim every each in 0..exits.size {
    @taken(node, gone + 1, each) == @taken(node, gone, each) + Int(each == exit)
  }

  if @switches.get(node) is some(switch) {
    switch.turns_alike(gone - switch.departures)
    rotor.turns_add_up(switch.open.size, switch.first_turn(), earlier - switch.departures, count)
  } else {
    prove exit == @turned(node, gone)
    rotor.one_more_turn(exits.size, @network.first_rotor(node), gone)
    rotor.turns_add_up(exits.size, @network.first_rotor(node), earlier, count)
  }
}

// A link's traffic grows by just the tokens that the ledger sends along it.
internal proof fn Wiring.sends_alike(
  self,
  open: Network,
  from: Int,
  earlier: Int,
  count: Int,
  to: Int,
) {
  require @fits_at(open, from, earlier), earlier >= 0, count >= 0
  require count == 0 or not open.exits(from).is_empty()
  decreases count
  claim @sent(from, earlier + count, to)
    == @sent(from, earlier, to) + ledger.traffic(open, from, count, to)

  if count > 0 {
    spec gone = earlier + count - 1
    @sends_alike(open, from, earlier, count - 1, to)
    @one_more_token(open, from, earlier, count - 1)
    if @switches.get(from) is some(switch) {
      sum_differs_at(
        range_list(0, switch.exits.targets.size),
        open_turns.next_exit(@flags(from), @turned(from, gone)),
        exit => switch.sent_by(gone + 1, to, exit),
        exit => switch.sent_by(gone, to, exit),
      )
    }
  }
}

spec fn Wiring.sent_by(self, from: Int, departures: Int, to: Int, exit: Int) -> Int {
  if @network.has(from)
      and 0 <= exit < @network.exits(from).size
      and @network.exits(from)[exit] == to {
    @taken(from, departures, exit)
  } else {
    0
  }
}

// A link's traffic is that of the exits that make it up.
proof fn Wiring.exits_add_up(self, from: Int, departures: Int, to: Int) {
  require @network.has(from)
  decreases departures

  spec positions = range_list(0, @network.exits(from).size)
  claim @sent(from, departures, to) == positions.sum(exit => @sent_by(from, departures, to, exit))

  if @switches.get(from) is some(switch) {
    sum_same(
      positions,
      exit => switch.sent_by(departures, to, exit),
      exit => @sent_by(from, departures, to, exit),
    )
  } else if departures > 0 and positions.size > 0 {
    @exits_add_up(from, departures - 1, to)
    sum_differs_at(
      positions,
      @turned(from, departures - 1),
      exit => @sent_by(from, departures, to, exit),
      exit => @sent_by(from, departures - 1, to, exit),
    )
  }
}

// A new switch starts with the traffic that each link already had.
internal proof fn Wiring.hands_over_links(
  self,
  from: Int,
  departures: Int,
  switch: Switch,
  to: Int,
) {
  require @hands_over(from, departures, switch),
    @network.exits(from).is_prefix_of(switch.exits.targets)
  claim switch.sent(departures, to) == @sent(from, departures, to)

  spec (degree, new_degree) = (@network.exits(from).size, switch.exits.targets.size)
  @exits_add_up(from, departures, to)
  sum_same(
    range_list(0, new_degree),
    exit => switch.sent_by(departures, to, exit),
    exit => @sent_by(from, departures, to, exit),
  )
  range_list_join(0, degree, new_degree)
}
