// Changing a network while tokens are on it.

import rotors { Change, ChangeError, Network, Node, Pace, Role, Router, Trapped, max_count }
import ../lattice { Cell, Edge, Lattice }
import ./helpers { counts, fan, readme_example }

fn totals(router: Router) -> (Int, Int, Int) {
  (router.settled(), router.absorbed(), router.moving())
}

test "a node's tokens are sorted afresh as soon as its role is set" {
  var router = readme_example()
  router.run()
  expect router.trapped() == [Trapped { node: 3, count: 495 }]

  router.change([:set_role(1, :settle(4)), :set_role(3, :settle(500))])
  expect totals(router) == (499, 495, 6) and router.trapped().is_empty()
  expect router.moving_at(1) == 6 and router.arrivals(1) == 990
  expect router.network().role(1) == :settle(4) and router.released() == 1000

  router.run(each(Pace.all))
  expect totals(router) == (502, 498, 0) and router.resting_at(3) == 498
  expect router.fill_order() == [1]
}

// Nodes 0, 1 and 2 have filled in that order, and one token has gone on to the sink.
fn full_row() -> Router {
  var router = Router.new(Network.new([
    Node { exits: [1], role: :settle(1) },
    Node { exits: [2], role: :settle(2) },
    Node { exits: [3], role: :settle(1) },
    Node { role: :absorb },
  ]))

  for _ in 0..5 { _ = router.launch(0) }
  router
}

test "a place keeps its position in the fill order for as long as it's full" {
  var router = full_row()
  expect router.fill_order() == [0, 1, 2]

  router.change([:set_role(0, :settle(2))])
  expect router.fill_order() == [1, 2]
  expect router.launch(0) == :settled(0) and router.fill_order() == [1, 2, 0]

  router.change([:set_role(1, :settle(1))])
  expect router.fill_order() == [1, 2, 0] and router.moving_at(1) == 1

  router.change([:set_role(1, :absorb)])
  expect router.fill_order() == [2, 0] and router.released() == 6 and totals(router) == (3, 3, 0)
}

test "a place that stops being full and fills again within one list goes to the end" {
  var router = full_row()
  between: Role = each(:pass, :settle(0), :settle(2))
  router.change([:set_role(0, between), :set_role(0, :settle(1))])
  expect router.fill_order() == [1, 2, 0]
}

test "a fill order that was lost in a leap stays lost" {
  grid = Lattice.new(5, 5)
  var router = Router.new(grid.network(_ => Cell {}))
  router.release(grid.center(), 6)
  router.run(:in_one_leap)
  router.change(List.filled_by(25, node => :set_role(node, :pass)))
  expect router.settled() == 0
  expect router.fill_order() fails rotors.OrderSkipped {}
}

test "a role is refused for a node that doesn't exist, for negative room and for a sink" {
  var router = full_row()
  expect router.change([:set_role(4, :pass)]) fails ChangeError {
    index: 0,
    reason: :no_such_node(4),
  }

  expect router.change([:set_role(0, :pass), :set_role(1, :settle(-1))]) fails ChangeError {
    index: 1,
    reason: :negative_room(1),
  }

  expect router.change([
    :set_role(0, :absorb),
    :set_role(0, :absorb),
    :set_role(0, :pass),
  ]) fails ChangeError { index: 2, reason: :is_sink(0) }
  expect router.network().role(0) == :settle(1) and totals(router) == (4, 1, 0)
  expect router.fill_order() == [0, 1, 2]
}

expect "{ChangeError { index: 1, reason: :is_sink(2) }}"
  == "the change at index 1 is refused: node 2 is a sink, so it can't be given another role"

test "max_count covers a router's whole life" {
  var router = Router.new(Network.new([Node { exits: [0, 1] }, Node { role: :absorb }]))
  router.release(0, max_count / 2)
  router.run()
  router.change([:set_role(0, :settle(1))])
  expect router.departures(0) == max_count
  expect router.release(0, max_count / 2 + 1) fails :count_too_large

  router.release(0, 3)
  expect router.step(0) fails :count_too_large
  expect router.send(0, 2) fails :count_too_large
  expect router.run(each(Pace.all)) fails :count_too_large
  expect router.launch(0) fails :count_too_large
}

// What each exit of node 0 has carried, and its rotor.
fn turns(router: Router) -> (List<Int>, Int) {
  degree = router.network().exits(0).size
  (List.filled_by(degree, exit => router.exit_traffic(0, exit)), router.rotor(0))
}

fn openings(router: Router) -> List<Bool> {
  List.filled_by(router.network().exits(0).size, exit => router.is_open(0, exit))
}

test "a closed exit is passed over, and keeps its position and its traffic" {
  var router = fan()
  (pace, times) = (each(Pace.all), each(1, 2))
  router.release(0, 4)
  router.run(pace)
  expect turns(router) == ([2, 1, 1], 1)

  for _ in 0..times { router.change([:close(0, 2)]) }
  expect turns(router) == ([2, 1, 1], 1)
  router.release(0, 3)
  router.run(pace)
  expect turns(router) == ([3, 1, 3], 0)

  for _ in 0..times { router.change([:reopen(0, 2)]) }
  router.release(0, 2)
  router.run(pace)
  expect turns(router) == ([4, 2, 3], 2)
}

test "a huge batch is shared among the open exits at once" {
  var router = fan()
  router.change([:close(0, 2)])
  router.release(0, 1_000_000_000_000_001)
  router.run(each(:in_batches, :in_one_leap))
  expect turns(router) == ([500_000_000_000_001, 0, 500_000_000_000_000], 1)
}

test "a new exit frees trapped tokens" {
  var router = readme_example()
  router.run()
  expect totals(router) == (10, 495, 495)

  router.change([:add_exit(3, 2)])
  expect router.moving() == 495 and router.trapped().is_empty()
  router.run(each(Pace.all))
  expect totals(router) == (10, 990, 0)
  expect router.arrivals(3) == 495 and router.departures(3) == 495 and router.traffic(0, 1) == 990
}

test "a node with no open exit is a dead end" {
  var router = Router.new(Network.new([Node { exits: [1, 1] }, Node { role: :absorb }]))
  pace = each(Pace.all)
  router.release(0, 3)
  router.change([:close(0, 1)])
  router.run(pace)
  expect openings(router) == [false, false] and router.trapped() == [Trapped { node: 0, count: 3 }]
  expect router.step(0) fails :no_exits(0)
  expect router.launch(0) == :trapped(0)

  router.change([:reopen(0, 1)])
  router.run(pace)
  expect router.absorbed() == 4 and turns(router) == ([2, 2], 0)
}

test "a list is refused as a whole, and each change sees those before it" {
  var router = fan()
  expect router.change([:close(0, 1), :set_role(2, :settle(5))]) fails ChangeError {
    index: 1,
    reason: :is_sink(2),
  }

  expect openings(router) == [true, true, true]
  expect router.change([:close(1, 0)]) fails ChangeError { index: 0, reason: :no_such_link(1, 0) }

  router.change([:add_exit(0, 0), :close(0, 0)])
  expect router.network().exits(0) == [1, 2, 3, 0] and openings(router) == [true, true, true, false]
}

test "a link or an exit is refused if either of its nodes doesn't exist" {
  var router = fan()
  bad = each(-1, 4, 1 << 32, Int.min_value())
  (from, to) = each((bad, 1), (0, bad))
  change = each(Change.close(from, to), :reopen(from, to), :add_exit(from, to))
  expect router.change([change]) fails ChangeError { index: 0, reason: :no_such_node(bad) }
}

test "a rotor that has come round to the first exit stays there when one is added" {
  var router = fan()
  router.release(0, 7)
  router.send(0, 3)
  router.change([:add_exit(0, 2)])
  expect List.filled_by(4, _ => router.step(0)) == [1, 2, 3, 2]
  expect router.traffic(0, 2) == 3
}

test "a router that's built from a changed one's network has its first rotors, and no closed exit" {
  sink = Node { role: :absorb }
  var changed = Router.new(Network.new([Node { exits: [1, 2], rotor: 1 }, sink, sink]))
  changed.release(0, 3)
  changed.run(each(Pace.all))
  changed.change([:close(0, 2), :add_exit(0, 1), :set_role(0, :settle(1))])
  expect changed.rotor(0) == 0

  var router = Router.new(changed.network())
  expect router.released() == 0 and router.network().exits(0) == [1, 2, 1]
  expect openings(router) == [true, true, true] and router.rotor(0) == 1
  expect List.filled_by(4, _ => router.launch(0))
    == [:settled(0), :absorbed(2), :absorbed(1), :absorbed(1)]
}

// Closes the links between (x, y) and (x + 1, y) in both directions, for each y from `top` to
// `bottom`.
fn wall(grid: Lattice, x: Int, top: Int, bottom: Int) -> List<Change> {
  var changes = List<Change>()
  for y in top..=bottom {
    (left, right) = (grid.node(x, y), grid.node(x + 1, y))
    changes.extend([:close(left, right), :close(right, left)])
  }

  changes
}

fn settled_from_column_12(router: Router) -> Int {
  List.filled_by(21 * 21, node => if node % 21 >= 12 { router.resting_at(node) } else { 0 }).sum()
}

test "a cluster grows round a wall" {
  grid = Lattice.new(21, 21)
  pace = each(Pace.all)
  var router = Router.new(grid.network(_ => Cell {}))
  router.release(grid.center(), 50)
  router.run(pace)
  expect settled_from_column_12(router) == 16
  expect router.traffic(grid.node(11, 10), grid.node(12, 10)) == 8

  router.change(wall(grid, 11, 5, 15))
  router.release(grid.center(), 200)
  router.run(pace)
  expect totals(router) == (248, 2, 0) and settled_from_column_12(router) == 46
  expect router.traffic(grid.node(11, 10), grid.node(12, 10)) == 8
  expect router.arrivals(grid.center()) == 683
}

// Falling back on batches gives the same counts, so only the lost fill order shows a leap was made.
test "a leap is still taken on a lattice with a wall, and a cell that's walled in" {
  grid = Lattice.new(9, 9, edge: each(Edge.all))
  var batched = Router.new(grid.network(_ => Cell {}))
  batched.release(grid.node(2, 2), 10)
  batched.run()

  var changes = wall(grid, 4, 0, each(6, 8))
  cell = grid.node(2, 3)
  for to in batched.network().exits(cell) { changes.extend([:close(cell, to), :close(to, cell)]) }
  batched.change(changes)
  batched.release(cell, 3)
  batched.release(grid.center(), each(20, 1_000_000_000_000))

  var leapt = copy batched
  batched.run(:in_batches)
  leapt.run(:in_one_leap)
  expect leapt.fill_order() fails rotors.OrderSkipped {}
  expect counts(leapt) == counts(batched)
}
