// What it means to use the open exits in turn. Nothing here is compiled.
//
// `is_open` has a flag for each of a node's exits. The claims about closed exits are all measured
// against these definitions.

// The exit that a token takes: the first open one at or after the rotor, going round.
pub spec fn next_exit(is_open: [Bool], rotor: Int) -> Int {
  later = open_from(is_open, rotor)
  if later < is_open.size { later } else { open_from(is_open, 0) }
}

// The first open exit at or after a position, or the number of exits if there's none.
pub spec fn open_from(is_open: [Bool], start: Int) -> Int {
  decreases is_open.size - start
  claim 0 <= result <= is_open.size and (result == is_open.size or is_open[result])
  claim if 0 <= start <= is_open.size {
    result >= start and every exit in start..result { not is_open[exit] }
  }

  if not 0 <= start < is_open.size { return is_open.size }
  if is_open[start] { start } else { open_from(is_open, start + 1) }
}

// Where a rotor points after `count` more tokens have left. Each leaves it just past its own exit.
pub spec fn turned(is_open: [Bool], rotor: Int, count: Int) -> Int {
  if count <= 0 { return rotor }

  past = next_exit(is_open, turned(is_open, rotor, count - 1)) + 1
  if past == is_open.size { 0 } else { past }
}

// How many of the next `count` tokens take the exit at one position.
pub spec fn taken(is_open: [Bool], rotor: Int, count: Int, exit: Int) -> Int {
  claim 0 <= result <= max(count, 0)

  // No token takes a closed exit.
  claim if 0 <= exit < is_open.size and not is_open[exit] { result == 0 }

  if count <= 0 { return 0 }
  taken(is_open, rotor, count - 1, exit)
    + Int(next_exit(is_open, turned(is_open, rotor, count - 1)) == exit)
}
