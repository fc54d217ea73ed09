// What the package is known for: round clusters and even spreads.

import rotors { Pace, Router }
import ../lattice { Cell, Edge, Lattice }
import ./helpers { counts }

fn grown(grid: Lattice, count: Int, pace: Pace) -> Router {
  var router = Router.new(grid.network(_ => Cell {}))
  router.release(grid.center(), count)
  router.run(pace)
  router
}

test "the first tokens settle clockwise around the source" {
  grid = Lattice.new(5, 5)
  points = [(2, 2), (2, 1), (3, 2), (2, 3), (1, 2), (2, 0)]
  expect grown(grid, 6, :singly).fill_order() == points.map(((x, y)) => grid.node(x, y))
}

test "a cluster is within one cell of a perfect disk" {
  // This is the area of a disk of radius 20.
  grid = Lattice.new(47, 47)
  router = grown(grid, 1257, each(Pace.all))
  expect router.settled() == 1257
  for y in 0..47 {
    for x in 0..47 {
      squared = (x - 23).pow(2) + (y - 23).pow(2)
      if squared < 19 * 19 { expect router.resting_at(grid.node(x, y)) == 1 }
      if squared > 21 * 21 { expect router.resting_at(grid.node(x, y)) == 0 }
    }
  }
}

test "tokens between two sinks split as a random walk would, to within one token" {
  // A random walk from 3 reaches 10 before 0 three times in ten.
  path = Lattice.new(11)
  var router = Router.new(path.network(point => {
    Cell { steps: lattice.line, role: if point.x % 10 == 0 { :absorb } else { :pass } }
  }))

  count = each(1000, 1_000_000_000_000_000)
  router.release(3, count)
  router.run(each(:in_batches, :in_one_leap))
  expect (router.resting_at(10) - count / 10 * 3).abs() <= 1 and router.absorbed() == count
}

test "a closed grid fills up, and traps the tokens that are left" {
  grid = Lattice.new(9, 7, edge: each(:bounce, :wrap))
  pace = each(Pace.all)
  router = grown(grid, 100, pace)
  expect router.settled() == 63
  if pace != :in_one_leap { expect router.fill_order().size == 63 }
  expect router.trapped() == [rotors.Trapped { node: grid.center(), count: 37 }]
}

test "a leap grows the same cluster as single tokens, from two sources and in two stages" {
  grid = Lattice.new(31, 27, edge: each(Edge.all))
  steps = each(lattice.square, lattice.triangular)
  var singly = Router.new(grid.network(point => Cell { steps, rotor: point.x * point.y % 4 }))
  var leapt = copy singly
  for (source, count) in [(grid.center(), 400), (grid.node(3, 4), 300)] {
    for _ in 0..count { _ = singly.launch(source) }
    leapt.release(source, count)
    leapt.run(:in_one_leap)
    expect counts(leapt) == counts(singly)
  }
}

test "a leap fills a closed grid that has just enough room for a huge batch" {
  room = 1_000_000_000_000_001
  grid = Lattice.new(5, 4, edge: each(:bounce, :wrap))
  var batched =
    Router.new(grid.network(_ => Cell { steps: lattice.triangular, role: :settle(room) }))
  batched.release(0, 20 * room + each(-1, 0, 1))
  var leapt = copy batched
  batched.run(:in_batches)
  leapt.run(:in_one_leap)
  expect counts(leapt) == counts(batched)
}

test "there's no fill order once a leap has filled places" {
  expect grown(Lattice.new(5, 5), 6, :in_one_leap).fill_order() fails rotors.OrderSkipped {}
  expect grown(Lattice.new(5, 5), 1, :in_one_leap).fill_order() == [12]
}

// Falling back on batches gives the same counts, so only the lost fill order shows a leap was made.
test "a leap is really taken on each common lattice, with any edge" {
  steps = each(lattice.line, lattice.square, lattice.triangular, lattice.cubic)
  block = Lattice.new(5, 4, 3, edge: each(Edge.all))
  var router = Router.new(block.network(_ => Cell { steps }))
  router.release(block.center(), each(4, 1000))
  router.run(:in_one_leap)
  expect router.fill_order() fails rotors.OrderSkipped {}
}
