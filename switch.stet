// The rule for a node whose exits have been changed: it uses the open ones in turn.

import ./rotor

// A node's exits, some of which may be closed.
internal type Exits {
  pub readonly targets: List<u32>,

  // For each target, the position below which the exits that lead there are closed. A link is
  // closed as a whole and new exits come last, so that's all there is to know. Closing a link then
  // takes no longer at a large hub.
  closed_below: Map<Int, Int>,
}

// Starts with every exit open.
internal fn Exits.new(targets: [u32]) -> Exits {
  var exits = Exits { targets: [], closed_below: Map() }
  for to in targets { exits.add(to) }
  exits
}

internal fn Exits.add(edit self, to: u32) {
  @targets.push(to)
  if not @closed_below.has(to) { @closed_below[to] = 0 }
}

// Opens or closes every exit that leads to a node. Returns false if there's none.
internal fn Exits.set_link(edit self, to: Int, is_open: Bool) -> Bool {
  if not @closed_below.has(to) { return false }
  @closed_below[to] = if is_open { 0 } else { @targets.size }
  true
}

internal fn Exits.is_open(self, exit: Int) -> Bool {
  require 0 <= exit < @targets.size

  exit >= @closed_below[@targets[exit]]
}

// A node as it stood when its exits were last changed. Its rotor and its traffic at any later time
// follow from that, and from how many tokens have left it by then.
internal type Switch {
  pub readonly exits: Exits,
  pub readonly rotor: Int,
  pub readonly departures: Int,

  // The traffic on each exit.
  pub readonly carried: List<Int>,

  // The positions of the open exits, and for each exit, how many open ones come before it.
  pub readonly open: List<Int>,
  ranks: List<Int>,
}

internal fn Switch.new(
  take exits: Exits,
  rotor: Int,
  departures: Int,
  take carried: List<Int>,
) -> Switch {
  var open = List<Int>(), ranks = List<Int>()
  for exit in 0..exits.targets.size {
    ranks.push(open.size)
    if exits.is_open(exit) { open.push(exit) }
  }

  Switch { exits, rotor, departures, carried, open, ranks }
}

// Where the open exits lead. They and `turn_at` make an ordinary node that moves tokens alike.
internal fn Switch.open_targets(self) -> List<Int> { @open.map(exit => Int(@exits.targets[exit])) }

// Which of the open exits is taken first.
fn Switch.first_turn(self) -> Int {
  if @ranks[@rotor] < @open.size { @ranks[@rotor] } else { 0 }
}

// Which of them is next once the node has had this many departures in all, or 0 if none is open.
internal fn Switch.turn_at(self, departures: Int) -> Int {
  if @open.is_empty() { 0 } else { (@first_turn() + departures - @departures) % @open.size }
}

// Where the rotor points by then.
internal fn Switch.rotor_at(self, departures: Int) -> Int {
  if departures == @departures { return @rotor }
  rotor.next(@exits.targets.size, @open[@turn_at(departures - 1)])
}

// The traffic on one exit by then.
internal fn Switch.traffic_at(self, departures: Int, exit: Int) -> Int {
  if not @exits.is_open(exit) { return @carried[exit] }

  count = departures - @departures
  @carried[exit] + rotor.exit_share(@open.size, @first_turn(), count, @ranks[exit])
}

// The traffic on all of the exits that lead to one node.
internal fn Switch.traffic_to(self, departures: Int, to: Int) -> Int {
  var total = 0
  for exit, target in @exits.targets {
    if target == to { total += @traffic_at(departures, exit) }
  }

  total
}
