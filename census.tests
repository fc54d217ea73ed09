test "tokens settle until a place is full, and the rest keep moving" {
  var census = Census.new([:settle(3)])
  census.add(0, 2)
  expect census.settled == 2 and census.moving == 0 and census.fill_order.is_empty()

  census.add(0, 5)
  expect census.settled == 3 and census.moving == 4 and census.fill_order == [0]

  census.remove(0, 4)
  expect census.settled == 3 and census.moving == 0 and census.fill_order == [0]
}

test "only places where tokens settle ever fill" {
  var census = Census.new([:absorb, :pass, :settle(0), :settle(1), :settle(1)])
  for node in reverse 0..5 { census.add(node, 10) }
  expect census.absorbed == 10 and census.settled == 2 and census.moving == 38
  expect census.fill_order == [4, 3]
}

test "places that already have tokens are counted, and listed by when they last filled" {
  roles: List<Role> = [:settle(2), :settle(5), :settle(3), :absorb, :pass]
  census = Census.of(roles.map(role => Place.new(role, 3)), [0, 1, 2, 3, 0, 4])
  expect census.settled == 8 and census.absorbed == 3 and census.moving == 4
  expect census.fill_order == [2, 0]
}
