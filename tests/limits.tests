// Runs that have a limit on their moves.

import rotors { BadLimit, Network, Node, Pace, Progress, Router, Trapped, max_count }
import ../lattice { Cell, Lattice }
import ./helpers { fan, readme_example }

fn finished(moves: Int) -> Progress { Progress { moves, is_finished: true } }
fn cut_short(moves: Int) -> Progress { Progress { moves, is_finished: false } }

fn carried(router: Router) -> List<Int> { [0, 1, 2].map(exit => router.exit_traffic(0, exit)) }

test "a run stops at its limit, and the next one carries on" {
  var router = fan(10)
  pace = each(Pace.all)
  expect router.run_for(4, pace) == cut_short(4)
  expect carried(router) == [2, 1, 1] and router.rotor(0) == 1 and router.moving() == 6
  expect router.run_for(6, pace) == finished(6) and carried(router) == [4, 3, 3]
  expect router.run_for(5, pace) == finished(0)
}

test "the network can be changed after a run is cut short" {
  var router = fan(10)
  pace = each(Pace.all)
  expect router.run_for(4, pace) == cut_short(4)
  router.change([:close(0, 2)])
  expect router.run_for(100, pace) == finished(6)
  expect carried(router) == [5, 1, 4] and router.rotor(0) == 1
}

test "a huge batch is cut short at once" {
  var router = fan(10.pow(15))
  expect router.run_for(10.pow(14), each(:in_batches, :in_one_leap)) == cut_short(10.pow(14))
  expect carried(router) == [33_333_333_333_334, 33_333_333_333_333, 33_333_333_333_333]
  expect router.moving() == 9 * 10.pow(14)
}

test "a limit of 0 only says whether there's a move to make" {
  var router = fan(0)
  pace = each(Pace.all)
  expect router.run_for(0, pace) == finished(0)
  router.release(0)
  before = router
  expect router.run_for(0, pace) == cut_short(0) and router == before
}

test "a bad limit is refused, and changes nothing" {
  var router = fan(each(0, 1))
  before = router
  limit = each(-1, max_count + 1, Int.min_value(), Int.max_value())
  expect router.run_for(limit, each(Pace.all)) fails BadLimit { limit }
  expect router == before
}

test "a limit stops a run that would never come back" {
  var nodes = List.filled_by(64, node => Node { exits: [0, node + 1] })
  nodes.push(Node { role: :absorb })
  var router = Router.new(Network.new(nodes))
  router.release(0)
  expect router.run_for(1_000_000, each(Pace.all)) == cut_short(1_000_000)
  expect router.moving_at(0) == 1 and router.trapped().is_empty()
  expect router.departures(0) == 500_004 and router.arrivals(18) > 0
  for node in 19..=64 { expect router.arrivals(node) == 0 }
}

test "a run hasn't finished while a trapped token is on its way to a pocket" {
  var router =
    Router.new(Network.new([Node { exits: [1] }, Node { exits: [2], role: :settle(1) }, Node {}]))
  pace = each(Pace.all)
  expect router.launch(0) == :settled(1)
  router.release(0)
  expect router.run_for(1, pace) == cut_short(1)
  expect router.trapped() == [Trapped { node: 1, count: 1 }]
  expect router.run_for(5, pace) == finished(1)
  expect router.trapped() == [Trapped { node: 2, count: 1 }]
}

test "a run has finished even if it used its whole limit" {
  var router = readme_example()
  expect router.run_for(each(2960, max_count), each(Pace.all)) == finished(2960)
  expect router.settled() == 10 and router.absorbed() == 495
  expect router.trapped() == [Trapped { node: 3, count: 495 }]
}

test "a leap that ends within its limit still leaps, and counts the moves that it skips" {
  grid = Lattice.new(21, 21)
  var router = Router.new(grid.network(_ => Cell {}))
  router.release(grid.center(), 250)
  expect router.run_for(each(9899, 10_000), :in_one_leap) == finished(9899)
  expect router.settled() == 250 and router.arrivals(grid.center()) == 526
  expect router.fill_order() fails rotors.OrderSkipped {}
}

test "a run fails at max_count only if the moves that it has left would pass it" {
  var router = Router.new(Network.new([Node { exits: [0, 1] }, Node { role: :absorb }]))
  router.release(0, max_count)
  router.send(0, max_count - 3)
  pace = each(Pace.all)

  var greedy = copy router
  expect greedy.run_for(4, pace) fails rotors.MoveError.count_too_large
  expect router.run_for(3, pace) == cut_short(3) and router.departures(0) == max_count
  expect router.run_for(0, pace) == cut_short(0)
  expect router.run_for(1, pace) fails rotors.MoveError.count_too_large
}

test "only a run with no limit can make more moves than an Int can count" {
  // The links go both ways, so that a leap is planned. Each token takes about 400 moves.
  path = Lattice.new(39)
  var router = Router.new(path.network(_ => Cell { steps: lattice.line, role: :pass }))
  router.release(path.center(), max_count / 25)
  pace = each(Pace.in_batches, :in_one_leap)
  expect router.run_for(max_count, pace) == cut_short(max_count)
  router.run(pace)
  expect router.absorbed() == max_count / 25
  expect List.filled_by(39, node => i128(router.departures(node))).sum() > 15 * i128(max_count)
}

test "a leap that's cut short doesn't first plan all of its moves" {
  // The token turns back at every node that's new to it, and so takes 10^8 moves to get out.
  path = Lattice.new(20_001)
  var router = Router.new(path.network(point => {
    Cell { steps: lattice.line, role: :pass, rotor: Int(point.x > 10_000) }
  }))

  router.release(path.center(), each(1, max_count))
  expect router.run_for(1000, :in_one_leap) == cut_short(1000)
}

test "a leap that ends far sooner than its estimate answers as it does with no limit" {
  // The tokens take the first of node 0's exits, and the estimate takes all of them alike.
  var router = Router.new(Network.new([
    Node { exits: List.filled(100, 1) + List.filled(9900, 0) },
    Node { exits: List.filled(100, 0), role: :settle(100) },
  ]))

  router.release(0, 100)
  var unlimited = copy router
  unlimited.run(:in_one_leap)
  expect router.run_for(100, :in_one_leap) == finished(100) and router == unlimited
  expect router.fill_order() fails rotors.OrderSkipped {}
}

// Three nodes in a one-way ring. The tokens are at node 0, and the only room is at node 2.
fn ring(room: Int, count: Int) -> Router {
  var router = Router.new(Network.new([
    Node { exits: [1] },
    Node { exits: [2] },
    Node { exits: [0], role: :settle(room) },
  ]))

  router.release(0, count)
  router
}

fn arrivals(router: Router) -> List<Int> { [0, 1, 2].map(node => router.arrivals(node)) }

test "a run that's carried on in an overfilled pocket leaves the same tokens trapped" {
  var router = ring(2, 3)
  expect router.run_for(2, each(Pace.all)) == cut_short(2)
  expect router.release(9) fails rotors.MoveError.no_such_node(9)
  expect router.run_for(100, each(Pace.all)) == finished(2)
  expect arrivals(router) == [3, 2, 2] and router.trapped() == [Trapped { node: 0, count: 1 }]
}

test "a release or a batch of 0, or an empty list of changes, keeps the shares of a pocket's room" {
  var router = ring(2, 3)
  expect router.run_for(2, each(Pace.all)) == cut_short(2)
  router.release(0, 0)
  router.send(1, 0)
  router.change([])
  expect router.run_for(100, each(Pace.all)) == finished(2)
  expect arrivals(router) == [3, 2, 2] and router.trapped() == [Trapped { node: 0, count: 1 }]
}

test "reopening a link that was never closed still has a pocket's room shared out afresh" {
  var router = ring(2, 3)
  expect router.run_for(2, each(Pace.all)) == cut_short(2)
  router.change([:reopen(0, 1)])
  expect router.run_for(100, each(Pace.all)) == finished(3)
  expect arrivals(router) == [3, 3, 2] and router.trapped() == [Trapped { node: 1, count: 1 }]
}

test "after a change, a pocket's room is shared out afresh" {
  var router = ring(2, 3)
  expect router.run_for(2, each(Pace.all)) == cut_short(2)
  router.change([:set_role(2, :settle(3))])
  expect router.run_for(100, each(Pace.all)) == finished(4)
  expect arrivals(router) == [3, 3, 3] and router.settled() == 3
}

test "after a release, a launch or a move by hand, a pocket's room is shared out afresh" {
  // The three tokens that were given room are at node 1, and the one that wasn't is at node 0.
  var router = ring(3, 4)
  expect router.run_for(3, :in_batches) == cut_short(3)
  match each(0..4) {
    0 => router.release(2)
    1 => _ = router.launch(2)
    2 => _ = router.step(1)
    else => router.send(1, 1)
  }

  router.run(each(Pace.all))
  expect router.settled() == 3 and router.trapped().map(trap => trap.node) == [1]
}

test "the tokens that don't fit in a pocket add no moves to a run that's carried on" {
  var router = ring(1, 10.pow(12))
  expect router.run_for(1, each(Pace.all)) == cut_short(1)
  expect router.run_for(1, each(Pace.all)) == finished(1)
  expect router.settled() == 1
  expect router.trapped() == [Trapped { node: 0, count: 999_999_999_999 }]
}

test "an overfilled lattice ends alike, however often its run is stopped" {
  grid = Lattice.new(21, 21, edge: :bounce)
  var often = Router.new(grid.network(_ => Cell {}))
  often.release(grid.center(), 500)
  var once = copy often
  (first, second) = (each(Pace.all), each(Pace.all))
  for _ in 0..7 {
    for pace in [first, second] { expect often.run_for(4000, pace) == cut_short(4000) }
  }

  expect often.run_for(4000, first) == finished(1444)
  expect often.settled() == 441 and often.trapped() == [Trapped { node: grid.center(), count: 59 }]

  expect once.run_for(4000, first) == cut_short(4000)
  once.run(second)
  expect once.trapped() == often.trapped()
  for node in 0..441 { expect once.arrivals(node) == often.arrivals(node) }
}

test "a run stops in the same place at every pace" {
  sink = Node { role: :absorb }
  var batched = Router.new(Network.new([Node { exits: [1] }, Node { exits: [2, 3] }, sink, sink]))
  batched.release(0, 2)
  var other = copy batched
  pace = each(Pace.all)
  expect batched.run_for(2) == cut_short(2) and other.run_for(2, pace) == cut_short(2)
  expect arrivals(other) == arrivals(batched) and other.rotor(1) == batched.rotor(1)

  other.change([:close(1, 2)])
  other.run(pace)
  expect other.resting_at(2) == 0 and other.resting_at(3) == 2
}

test "a run that fails at max_count stops in the same place at every pace" {
  // Node 1 has all but one of its departures behind it.
  var batched =
    Router.new(Network.new([Node { exits: [1] }, Node { exits: [1, 2] }, Node { role: :absorb }]))

  batched.release(1, max_count / 2)
  _ = batched.run_for(max_count - 1)
  batched.release(0, 5)
  var other = copy batched
  expect batched.run() fails rotors.MoveError.count_too_large
  expect other.run(each(Pace.all)) fails rotors.MoveError.count_too_large
  expect arrivals(other) == arrivals(batched)
}

test "a run that's stopped in one of two pockets carries on in both" {
  var router = Router.new(Network.new([
    Node { exits: [1, 4] },
    Node { exits: [2] },
    Node { exits: [3] },
    Node { exits: [1], role: :settle(2) },
    Node { exits: [5] },
    Node { exits: [4], role: :settle(1) },
  ]))

  router.release(0, 6)
  expect router.run_for(8, each(Pace.all)) == cut_short(8) and router.trapped().is_empty()
  expect List.filled_by(6, node => router.departures(node)) == [6, 2, 0, 0, 0, 0]
  expect router.run_for(100, each(Pace.all)) == finished(3) and router.settled() == 3
  expect router.trapped() == [Trapped { node: 1, count: 1 }, Trapped { node: 4, count: 2 }]
}

test "a run of single tokens has the fill order of batches only if it's cut short" {
  place = Node { exits: [4], role: :settle(1) }
  var enough = Router.new(Network.new([
    Node { exits: [1, 3] },
    Node { exits: [2] },
    place,
    place,
    Node { role: :absorb },
  ]))

  enough.release(0, 3)
  var short = copy enough
  expect enough.run_for(6, :singly) == finished(6) and enough.fill_order() == [2, 3]
  expect short.run_for(5, :singly) == cut_short(5) and short.fill_order() == [3, 2]
}

test "a run that's cut short spends its moves upstream first" {
  var router = Router.new(Network.new([
    Node { role: :absorb },
    Node { exits: [0] },
    Node { exits: [1] },
    Node { exits: [1, 2] },
  ]))

  router.release(1, 3)
  router.release(3, 4)
  expect router.run_for(6, each(Pace.all)) == cut_short(6)
  expect router.absorbed() == 0 and router.moving_at(1) == 7
  expect router.run_for(100, each(Pace.all)) == finished(7) and router.absorbed() == 7
}

test "a network with no nodes has no moves to make, and refuses a release or a bad limit" {
  var router = Router.new(Network.new([]))
  pace = each(Pace.all)
  expect router.run_for(each(0, 5), pace) == finished(0)
  expect router.trapped().is_empty() and router.fill_order().is_empty()
  expect router.release(0) fails rotors.MoveError.no_such_node(0)
  expect router.run_for(-1, pace) fails BadLimit { limit: -1 }
}

expect "{BadLimit { limit: -1 }}"
  == "a run's limit has to be from 0 to 1000000000000000000 moves, not -1"
