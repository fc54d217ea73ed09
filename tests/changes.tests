// Changing a network while tokens are on it.

import rotors { ChangeError, Network, Node, Pace, Role, Router, Trapped, max_count }
import ../lattice { Cell, Lattice }

// The README's first example, after its run.
fn example() -> Router {
  var router = Router.new(Network.new([
    Node { exits: [1, 2, 1, 3] },
    Node { exits: [0], role: :settle(10) },
    Node { role: :absorb },
    Node {},
  ]))

  router.release(0, 1000)
  router.run()
  router
}

fn totals(router: Router) -> (Int, Int, Int) {
  (router.settled(), router.absorbed(), router.moving())
}

test "a node's tokens are sorted afresh as soon as its role is set" {
  var router = example()
  expect router.trapped() == [Trapped { node: 3, count: 495 }]

  router.change([:set_role(1, :settle(4)), :set_role(3, :settle(500))])
  expect totals(router) == (499, 495, 6) and router.trapped().is_empty()
  expect router.moving_at(1) == 6 and router.arrivals(1) == 990
  expect router.network().role(1) == :settle(4) and router.released() == 1000

  router.run(each(Pace.all))
  expect totals(router) == (502, 498, 0) and router.resting_at(3) == 498
  expect router.fill_order() == [1]
}

// Nodes 0, 1 and 2 have filled in that order, and one token has gone on to the sink.
fn full_row() -> Router {
  var router = Router.new(Network.new([
    Node { exits: [1], role: :settle(1) },
    Node { exits: [2], role: :settle(2) },
    Node { exits: [3], role: :settle(1) },
    Node { role: :absorb },
  ]))

  for _ in 0..5 { _ = router.launch(0) }
  router
}

test "a place keeps its position in the fill order for as long as it's full" {
  var router = full_row()
  expect router.fill_order() == [0, 1, 2]

  router.change([:set_role(0, :settle(2))])
  expect router.fill_order() == [1, 2]
  expect router.launch(0) == :settled(0) and router.fill_order() == [1, 2, 0]

  router.change([:set_role(1, :settle(1))])
  expect router.fill_order() == [1, 2, 0] and router.moving_at(1) == 1

  router.change([:set_role(1, :absorb)])
  expect router.fill_order() == [2, 0] and router.released() == 6 and totals(router) == (3, 3, 0)
}

test "a place that stops being full and fills again within one list goes to the end" {
  var router = full_row()
  between: Role = each(:pass, :settle(0), :settle(2))
  router.change([:set_role(0, between), :set_role(0, :settle(1))])
  expect router.fill_order() == [1, 2, 0]
}

test "a fill order that was lost in a leap stays lost" {
  grid = Lattice.new(5, 5)
  var router = Router.new(grid.network(_ => Cell {}))
  router.release(grid.center(), 6)
  router.run(:in_one_leap)
  router.change(List.filled_by(25, node => :set_role(node, :pass)))
  expect router.settled() == 0
  expect router.fill_order() fails rotors.OrderSkipped {}
}

test "a role is refused for a node that doesn't exist, for negative room and for a sink" {
  var router = full_row()
  expect router.change([:set_role(4, :pass)]) fails ChangeError {
    index: 0,
    reason: :no_such_node(4),
  }

  expect router.change([:set_role(0, :pass), :set_role(1, :settle(-1))]) fails ChangeError {
    index: 1,
    reason: :negative_room(1),
  }

  expect router.change([
    :set_role(0, :absorb),
    :set_role(0, :absorb),
    :set_role(0, :pass),
  ]) fails ChangeError { index: 2, reason: :is_sink(0) }
  expect router.network().role(0) == :settle(1) and totals(router) == (4, 1, 0)
  expect router.fill_order() == [0, 1, 2]
}

expect "{ChangeError { index: 1, reason: :is_sink(2) }}"
  == "the change at index 1 is refused: node 2 is a sink, so it can't be given another role"

test "the limits cover a router's whole life" {
  var router = Router.new(Network.new([Node { exits: [0, 1] }, Node { role: :absorb }]))
  router.release(0, max_count / 2)
  router.run()
  router.change([:set_role(0, :settle(1))])
  expect router.departures(0) == max_count
  expect router.release(0, max_count / 2 + 1) fails :count_too_large

  router.release(0, 3)
  expect router.step(0) fails :count_too_large
  expect router.send(0, 2) fails :count_too_large
  expect router.run(each(Pace.all)) fails :count_too_large
  expect router.launch(0) fails :count_too_large
}
