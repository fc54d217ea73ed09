test "a network keeps each node as it was given" {
  network = Network.new([
    Node { exits: [1, 2, 1], rotor: 2 },
    Node { exits: [1], role: :settle(3) },
    Node { role: :absorb },
  ])

  expect network.node_count() == 3
  expect network.exits(0) == [1, 2, 1] and network.exits(1) == [1] and network.exits(2).is_empty()
  expect network.first_rotor(0) == 2 and network.first_rotor(1) == 0
  expect network.role(0) == :pass and network.role(1) == :settle(3) and network.role(2) == :absorb
}

expect Network.new([]).node_count() == 0

test "a bad node is refused by its number" {
  expect Network.new([Node {}, Node { exits: [0, each(-1, 2, 1 << 32)] }]) fails :exit_to_nowhere(1)
  expect Network.new([Node { exits: [0, 0], rotor: each(-1, 2) }]) fails :rotor_out_of_range(0)
  expect Network.new([Node { rotor: 1 }]) fails :rotor_out_of_range(0)
  expect Network.new([Node { role: :settle(-1) }]) fails :negative_room(0)
}

expect Network.filled_by(max_size + 1, _ => Node {}) fails :too_large
