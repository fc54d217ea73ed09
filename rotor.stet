// The rule for a single node: it uses its exits in turn.

// Where a rotor points after `count` more tokens have left.
internal spec fn turned(degree: Int, rotor: Int, count: Int) -> Int {
  claim if degree > 0 { 0 <= result < degree }

  if degree > 0 { (rotor + count).floor_mod(degree) } else { 0 }
}

// How many of the next `count` tokens go to the node `to`, when they leave one at a time. The
// package's claims are all measured against this definition.
internal spec fn sent(exits: [u32], rotor: Int, count: Int, to: Int) -> Int {
  claim 0 <= result <= max(count, 0)

  if count <= 0 or exits.is_empty() { return 0 }
  sent(exits, rotor, count - 1, to) + Int(exits[turned(exits.size, rotor, count - 1)] == to)
}

// How many of the next `count` tokens take the exit at one position, when they leave one at a time.
internal spec fn taken(degree: Int, rotor: Int, count: Int, exit: Int) -> Int {
  if count <= 0 { return 0 }
  taken(degree, rotor, count - 1, exit) + Int(turned(degree, rotor, count - 1) == exit)
}

internal inline fn next(degree: Int, rotor: Int) -> Int {
  if rotor + 1 == degree { 0 } else { rotor + 1 }
}

internal inline fn previous(degree: Int, rotor: Int) -> Int {
  if rotor == 0 { degree - 1 } else { rotor - 1 }
}

// Works out `sent` without taking every turn.
internal fn share(exits: [u32], rotor: Int, count: Int, to: Int) -> Int {
  proved require exits.is_empty() or 0 <= rotor < exits.size
  proved require count >= 0
  claim result == sent(exits, rotor, count, to)

  if exits.is_empty() { return 0 }

  laps = count / exits.size
  extra = count % exits.size
  var total = 0, at = rotor
  for turn in 0..exits.size {
    invariant at == turned(exits.size, rotor, turn)
    invariant total
      == laps * sent(exits, rotor, turn, to) + sent(exits, rotor, min(turn, extra), to)

    if exits[at] == to { total += laps + Int(turn < extra) }
    at = next(exits.size, at)
  }

  proof whole_laps(exits, rotor, laps, extra, to)
  total
}

// Works out `taken` without taking any turns.
internal fn exit_share(degree: Int, rotor: Int, count: Int, exit: Int) -> Int {
  proved require 0 <= rotor < degree and 0 <= exit < degree and count >= 0
  claim result == taken(degree, rotor, count, exit)

  proof once_a_lap(degree, rotor, count, exit)
  count / degree + Int((exit - rotor).floor_mod(degree) < count % degree)
}

// Adds each node's share of `count` tokens to its total, and returns where that leaves the rotor.
internal fn add_shares(edit totals: [Int], exits: [u32], rotor: Int, count: Int) -> Int {
  proved require 0 <= rotor < exits.size and count >= 0
  proved require every to in exits { to < totals.size }
  claim result == turned(exits.size, rotor, count)
  claim totals.sum() == (old totals).sum() + count
  claim every to, total in totals { total == (old totals)[to] + sent(exits, rotor, count, to) }

  laps = count / exits.size
  extra = count % exits.size
  var at = rotor
  for turn in 0..exits.size {
    invariant at == turned(exits.size, rotor, turn)
    invariant totals.sum() == (old totals).sum() + laps * turn + min(turn, extra)
    invariant every to, total in totals {
      total
        == (old totals)[to]
          + laps * sent(exits, rotor, turn, to)
          + sent(exits, rotor, min(turn, extra), to)
    }

    totals[exits[at]] += laps + Int(turn < extra)
    at = next(exits.size, at)
  }

  prove every to in 0..totals.size {
    sent(exits, rotor, count, to)
      == laps * sent(exits, rotor, exits.size, to) + sent(exits, rotor, extra, to)
  } by {
    whole_laps(exits, rotor, laps, extra, to)
  }

  (rotor + extra) % exits.size
}

internal proof fn one_more_turn(degree: Int, rotor: Int, count: Int) {
  require degree > 0

  spec at = turned(degree, rotor, count)
  claim turned(degree, rotor, count + 1) == if at + 1 == degree { 0 } else { at + 1 }
}

// Sending some tokens and then some more is the same as sending them all.
internal proof fn in_two_parts(exits: [u32], rotor: Int, first: Int, second: Int, to: Int) {
  require first >= 0, second >= 0
  decreases second

  spec between = turned(exits.size, rotor, first)
  claim sent(exits, rotor, first + second, to)
    == sent(exits, rotor, first, to) + sent(exits, between, second, to)

  if second > 0 and not exits.is_empty() {
    in_two_parts(exits, rotor, first, second - 1, to)
    turns_add_up(exits.size, rotor, first, second - 1)
  }
}

internal proof fn turns_add_up(degree: Int, rotor: Int, first: Int, second: Int) {
  require degree > 0, second >= 0
  decreases second

  spec between = turned(degree, rotor, first)
  claim turned(degree, between, second) == turned(degree, rotor, first + second)

  if second > 0 { turns_add_up(degree, rotor, first, second - 1) }
}

// Every lap of the rotor sends the same tokens the same way.
internal proof fn whole_laps(exits: [u32], rotor: Int, laps: Int, extra: Int, to: Int) {
  require 0 <= rotor < exits.size, laps >= 0, extra >= 0
  decreases laps
  claim sent(exits, rotor, laps * exits.size + extra, to)
    == laps * sent(exits, rotor, exits.size, to) + sent(exits, rotor, extra, to)

  if laps > 0 {
    whole_laps(exits, rotor, laps - 1, extra, to)
    in_two_parts(exits, rotor, exits.size, (laps - 1) * exits.size + extra, to)
  }
}

// A node that gets any of a batch gets some in the rotor's first lap.
internal proof fn first_lap_reaches_all(exits: [u32], rotor: Int, count: Int, to: Int) {
  require 0 <= rotor < exits.size, count >= 0
  decreases count
  claim sent(exits, rotor, count, to) == 0 or sent(exits, rotor, min(count, exits.size), to) > 0

  if count > exits.size { first_lap_reaches_all(exits, rotor, count - exits.size, to) }
}

// An exit is taken once in each whole lap, and once more if the last part of a lap gets to it.
proof fn once_a_lap(degree: Int, rotor: Int, count: Int, exit: Int) {
  require 0 <= rotor < degree, 0 <= exit < degree, count >= 0
  decreases count
  claim taken(degree, rotor, count, exit)
    == count / degree + Int((exit - rotor).floor_mod(degree) < count % degree)

  if count > 0 { once_a_lap(degree, rotor, count - 1, exit) }
}

internal proof fn sends_only_by_exits(exits: [u32], rotor: Int, count: Int, to: Int) {
  require every target in exits { target != to }
  decreases count
  claim sent(exits, rotor, count, to) == 0

  if count > 0 { sends_only_by_exits(exits, rotor, count - 1, to) }
}
