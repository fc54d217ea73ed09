fn flags(exits: Exits) -> List<Bool> {
  List.filled_by(exits.targets.size, exit => exits.is_open(exit))
}

test "a link is closed and reopened as a whole, and an exit that's added to it is open" {
  var exits = Exits.new([7, 8, 7])
  expect not exits.set_link(9, false) and flags(exits) == [true, true, true]
  expect exits.set_link(7, false) and flags(exits) == [false, true, false]

  exits.add(7)
  expect flags(exits) == [false, true, false, true]
  expect exits.set_link(7, false) and flags(exits) == [false, true, false, false]
  expect exits.set_link(7, true) and flags(exits) == [true, true, true, true]
}

test "each token takes the first open exit at or after the rotor, whichever exits are closed" {
  var exits = Exits.new([0, 1, 2, 3])
  for to in 0..4 { _ = exits.set_link(to, each(true, false)) }

  var at = each(0..4), traffic: List<Int> = [5, 0, 3, 2]
  switch = Switch.new(exits, at, 10, traffic)
  for departures in 10..20 {
    expect switch.rotor_at(departures) == at
    expect List.filled_by(4, exit => switch.traffic_at(departures, exit)) == traffic
    if not flags(exits).has(true) { return }

    while not exits.is_open(at) { at = (at + 1) % 4 }
    expect switch.open_targets()[switch.turn_at(departures)] == at
    traffic[at] += 1
    at = (at + 1) % 4
  }
}
