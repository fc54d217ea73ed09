// The rule for a node whose exits have been changed: it uses the open ones in turn.

import ./specs/open_turns
import ./rotor

// A node's exits, some of which may be closed.
internal type Exits {
  pub readonly targets: List<u32>,

  // For each target, the position below which the exits that lead there are closed. A link is
  // closed as a whole and new exits come last, so that's all there is to know. Closing a link then
  // takes no longer at a large hub.
  closed_below: Map<Int, Int>,
}
  claim every to in @targets { @closed_below.has(to) }
  claim every to, end in @closed_below {
    0 <= end <= @targets.size and any target in @targets { target == to }
  }

// A flag for each exit, which is set if it's open.
internal spec fn Exits.flags(self) -> List<Bool> {
  range_list(0, @targets.size).map(exit => exit >= (@closed_below.get(@targets[exit]) else 0))
}

// Starts with every exit open.
internal fn Exits.new(targets: [u32]) -> Exits {
  claim result.targets == targets and every flag in result.flags() { flag }

  var exits = Exits { targets: [], closed_below: Map() }
  for to in targets { exits.add(to) }

  exits
}

internal fn Exits.add(edit self, to: u32) {
  claim @targets == old @targets + [to] and @flags() == (old self).flags() + [true]

  @targets.push(to)
  if not @closed_below.has(to) { @closed_below[to] = 0 }
}

// Opens or closes every exit that leads to a node. Returns false if there's none.
internal fn Exits.set_link(edit self, to: Int, is_open: Bool) -> Bool {
  claim @targets == old @targets and result == any target in @targets { target == to }
  claim every exit, flag in @flags() {
    flag == if @targets[exit] == to { is_open } else { (old self).flags()[exit] }
  }

  if not @closed_below.has(to) { return false }
  @closed_below[to] = if is_open { 0 } else { @targets.size }
  true
}

internal fn Exits.is_open(self, exit: Int) -> Bool {
  require 0 <= exit < @targets.size
  claim result == @flags()[exit]

  exit >= @closed_below[@targets[exit]]
}

// A node as it stood when its exits were last changed. Its rotor and its traffic at any later time
// follow from that, and from how many tokens have left it by then.
internal type Switch {
  pub readonly exits: Exits,
  pub readonly rotor: Int,
  pub readonly departures: Int,

  // The traffic on each exit.
  pub readonly carried: List<Int>,

  // The positions of the open exits, and for each exit, how many open ones come before it.
  pub readonly open: List<Int>,
  ranks: List<Int>,
}
  claim @carried.size == @exits.targets.size and @ranks.size == @exits.targets.size
  claim @departures >= 0 and (@rotor == 0 or 0 <= @rotor < @exits.targets.size)
  claim are_ranked(@exits.flags(), @open, @ranks)

// Whether `open` and `ranks` are right for the exits that have a rank so far.
spec fn are_ranked(is_open: [Bool], open: [Int], ranks: [Int]) -> Bool {
  ranks.size <= is_open.size
    and (every turn, exit in open {
      0 <= exit < ranks.size and is_open[exit] and ranks[exit] == turn
    })
    and every exit, rank in ranks {
      0 <= rank <= open.size
        and (not is_open[exit] or (rank < open.size and open[rank] == exit))
        and every turn, other in open { (other < exit) == (turn < rank) }
    }
}

// Whether the node could come to have this many departures.
internal spec fn Switch.allows(self, departures: Int) -> Bool {
  departures == @departures or (departures > @departures and @open.size > 0)
}

// Its rotor by then, if tokens leave one at a time.
internal spec fn Switch.turned(self, departures: Int) -> Int {
  open_turns.turned(@exits.flags(), @rotor, departures - @departures)
}

// The same, for the traffic on one exit.
internal spec fn Switch.taken(self, departures: Int, exit: Int) -> Int {
  (@carried.get(exit) else 0)
    + open_turns.taken(@exits.flags(), @rotor, departures - @departures, exit)
}

// The same, for all of the exits that lead to one node.
internal spec fn Switch.sent(self, departures: Int, to: Int) -> Int {
  range_list(0, @exits.targets.size).sum(exit => @sent_by(departures, to, exit))
}

internal spec fn Switch.sent_by(self, departures: Int, to: Int, exit: Int) -> Int {
  if 0 <= exit < @exits.targets.size and @exits.targets[exit] == to {
    @taken(departures, exit)
  } else {
    0
  }
}

internal fn Switch.new(
  take exits: Exits,
  rotor: Int,
  departures: Int,
  take carried: List<Int>,
) -> Switch {
  proved require carried.size == exits.targets.size and departures >= 0
  proved require rotor == 0 or 0 <= rotor < exits.targets.size
  claim identical(result.exits, old exits) and result.carried == old carried
  claim result.rotor == rotor and result.departures == departures

  var open = List<Int>(), ranks = List<Int>()
  for exit in 0..exits.targets.size {
    ranks.push(open.size)
    if exits.is_open(exit) { open.push(exit) }
  }

  Switch { exits, rotor, departures, carried, open, ranks }
}

// Where the open exits lead. They and `turn_at` make an ordinary node that moves tokens alike.
internal fn Switch.open_targets(self) -> List<Int> { @open.map(exit => Int(@exits.targets[exit])) }

// Which of the open exits is taken first.
internal fn Switch.first_turn(self) -> Int {
  if not @open.is_empty() and @ranks[@rotor] < @open.size { @ranks[@rotor] } else { 0 }
}

// Which of them is next once the node has had this many departures in all, or 0 if none is open.
internal fn Switch.turn_at(self, departures: Int) -> Int {
  claim result == rotor.turned(@open.size, @first_turn(), departures - @departures)

  if @open.is_empty() {
    0
  } else {
    (@first_turn() + departures - @departures).floor_mod(@open.size)
  }
}

// Where the rotor points by then.
internal fn Switch.rotor_at(self, departures: Int) -> Int {
  proved require @allows(departures)
  claim result == @turned(departures)
  claim result == 0 or 0 <= result < @exits.targets.size

  if departures == @departures { return @rotor }

  proof @turns_alike(departures - @departures - 1)
  rotor.next(@exits.targets.size, @open[@turn_at(departures - 1)])
}

// The traffic on one exit by then.
internal fn Switch.traffic_at(self, departures: Int, exit: Int) -> Int {
  proved require @allows(departures) and 0 <= exit < @exits.targets.size
  claim result == @taken(departures, exit)

  if not @exits.is_open(exit) { return @carried[exit] }

  count = departures - @departures
  proof @takes_alike(count, exit)
  @carried[exit] + rotor.exit_share(@open.size, @first_turn(), count, @ranks[exit])
}

// The traffic on all of the exits that lead to one node.
internal fn Switch.traffic_to(self, departures: Int, to: Int) -> Int {
  proved require @allows(departures)
  claim result == @sent(departures, to)

  var total = 0
  for exit, target in @exits.targets {
    if target == to { total += @traffic_at(departures, exit) }
  }

  total
}

// Passing over the closed exits is the same as having only the open ones.
internal proof fn Switch.turns_alike(self, count: Int) {
  require count >= 0, @open.size > 0
  decreases count

  spec at = open_turns.turned(@exits.flags(), @rotor, count)
  claim 0 <= at < @exits.targets.size
  claim open_turns.next_exit(@exits.flags(), at)
    == @open[rotor.turned(@open.size, @first_turn(), count)]

  if count > 0 { @turns_alike(count - 1) }
}

proof fn Switch.takes_alike(self, count: Int, exit: Int) {
  require 0 <= exit < @exits.targets.size, @exits.flags()[exit]
  decreases count
  claim open_turns.taken(@exits.flags(), @rotor, count, exit)
    == rotor.taken(@open.size, @first_turn(), count, @ranks[exit])

  if count > 0 {
    @takes_alike(count - 1, exit)
    @turns_alike(count - 1)
  }
}
