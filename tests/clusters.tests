// What the package is known for: round clusters and even spreads.

import rotors { Pace, Router }
import ../lattice { Cell, Lattice }

fn grown(grid: Lattice, count: Int, pace: Pace) -> Router {
  var router = Router.new(grid.network(_ => Cell {}))
  router.release(grid.center(), count)
  router.run(pace)
  router
}

test "the first tokens settle clockwise around the source" {
  grid = Lattice.new(5, 5)
  points = [(2, 2), (2, 1), (3, 2), (2, 3), (1, 2), (2, 0)]
  expect grown(grid, 6, :singly).fill_order() == points.map(((x, y)) => grid.node(x, y))
}

test "a cluster is within one cell of a perfect disk" {
  // This is the area of a disk of radius 20.
  grid = Lattice.new(47, 47)
  router = grown(grid, 1257, each(Pace.all))
  expect router.settled() == 1257
  for y in 0..47 {
    for x in 0..47 {
      squared = (x - 23).pow(2) + (y - 23).pow(2)
      if squared < 19 * 19 { expect router.resting_at(grid.node(x, y)) == 1 }
      if squared > 21 * 21 { expect router.resting_at(grid.node(x, y)) == 0 }
    }
  }
}

test "tokens between two sinks split as a random walk would, to within one token" {
  // A random walk from 3 reaches 10 before 0 three times in ten.
  path = Lattice.new(11)
  var router = Router.new(path.network(point => {
    Cell { steps: lattice.line, role: if point.x % 10 == 0 { :absorb } else { :pass } }
  }))

  count = each(1000, 1_000_000_000_000_000)
  router.release(3, count)
  router.run()
  expect (router.resting_at(10) - count / 10 * 3).abs() <= 1 and router.absorbed() == count
}

test "a closed grid fills up, and traps the tokens that are left" {
  grid = Lattice.new(9, 7, edge: each(:bounce, :wrap))
  router = grown(grid, 100, each(Pace.all))
  expect router.settled() == 63 and router.fill_order().size == 63
  expect router.trapped() == [rotors.Trapped { node: grid.center(), count: 37 }]
}
