// Times runs against others that are about as much work, so that it suits any machine. It panics if
// one takes much longer than it should.

import random { Rng }
import ../lattice { Cell, Edge, Lattice, Point }
import ../rotors { Network, Node, Pace, Role, Router, max_count }
import ./checks { ensure, ensure_near }

fn main() {
  var rng = random.new(1)
  for pace in [Pace.in_batches, :in_one_leap] {
    drain_drawn_networks(edit rng, pace)
    drain_line(edit rng, pace)
    drain_north_and_west(pace)
  }

  leap_from_drawn_starts(edit rng, Lattice.new(160, 160), lattice.square)
  leap_from_drawn_starts(edit rng, Lattice.new(110, 110), lattice.triangular)
  leap_from_drawn_starts(edit rng, Lattice.new(1500), lattice.line)
  leap_from_drawn_starts(edit rng, Lattice.new(36, 36, 36), lattice.cubic)
  leap_from_thin_spread()
  leap_after_looking()
  leap_few_tokens()
}

data Timed { moves: Int, time: Duration }

fn finish(edit router: Router, pace: Pace, limit: Int = max_count) -> Timed {
  start = Clock.monotonic()
  progress = router.run_for(limit, pace)
  ensure(progress.is_finished, "the run fits its limit")
  Timed { moves: progress.moves, time: Clock.monotonic() - start }
}

fn covered(grid: Lattice, count: Int) -> Router {
  var router = Router.new(grid.network(_ => Cell {}))
  for node in 0..grid.point_count() { router.release(node, count) }
  router
}

fn leap_from_thin_spread() {
  grid = Lattice.new(300, 300)
  var thick = covered(grid, 7)
  quick = finish(edit thick, :in_one_leap)
  for (count, moves) in [(2, 1_153_585_810), (6, 5_769_296_120)] {
    var thin = covered(grid, count)
    leap = finish(edit thin, :in_one_leap)
    ensure(leap.moves == moves, "a leap counts what it skips")
    ensure(thin.settled() == 90_000, "every cell is full")
    ensure(thin.absorbed() == (count - 1) * 90_000, "the other tokens are absorbed")
    ensure_near(leap.time, quick.time, "a leap from {count} on each cell")
  }
}

fn leap_after_looking() {
  grid = Lattice.new(365, 365)
  var unbroken = Router.new(grid.network(_ => Cell {}))
  unbroken.release(grid.center(), 100_000)
  var stopped = copy unbroken
  quick = finish(edit unbroken, :in_one_leap)
  _ = stopped.run_for(300_000_000)
  leap = finish(edit stopped, :in_one_leap)
  ensure(leap.moves == 1_291_322_728 and stopped.settled() == 100_000, "the whole cluster settles")
  ensure_near(leap.time, quick.time, "a leap from a run that was stopped")
}

// A stretch of the lattice is full, and some of its cells have a few tokens more. There may be a
// pile at one corner too, and a run may have been started.
fn draw_start(edit rng: Rng, grid: Lattice, steps: [Point]) -> Router {
  turns = 1 + rng.below(steps.size)
  first = List.filled_by(grid.point_count(), _ => rng.below(turns))
  var router =
    Router.new(grid.network(at => Cell { steps, rotor: first[grid.node(at.x, at.y, at.z)] }))
  margin = if grid.edge == :absorb { rng.below(4) } else { 2 + rng.below(3) }
  (one_in, most) = (1 << rng.below(6), 1 + rng.below(5))
  for node in grid.point_count() * margin / 10..grid.point_count() * (10 - margin) / 10 {
    router.release(node, 1 + if rng.below(one_in) == 0 { 1 + rng.below(most) } else { 0 })
  }

  if rng.below(3) == 0 { router.release(0, grid.point_count() / 10) }
  if rng.below(3) == 0 { _ = router.run_for(10_000_000) }
  router
}

// However the tokens lie, a leap takes about as long as one from a pile that floods the lattice.
fn leap_from_drawn_starts(edit rng: Rng, size: Lattice, steps: [Point]) {
  for edge in Edge.all {
    grid = Lattice.new(size.width, size.height, size.depth, edge)
    var flooded = Router.new(grid.network(_ => Cell { steps }))
    flooded.release(grid.center(), 1000 * grid.point_count())
    quick = finish(edit flooded, :in_one_leap).time

    for number in 0..3 {
      var router = draw_start(edit rng, grid, steps)
      var limited = copy router
      run = "leap {number}, with {steps.size} exits and an edge of {edge}"
      leap = finish(edit router, :in_one_leap)
      ensure_near(leap.time, quick, run)
      ensure_near(finish(edit limited, :in_one_leap, leap.moves).time, quick, "{run}, just fitting")
    }
  }
}

// It would take about a hundred times as long as building to estimate the moves of these few.
fn leap_few_tokens() {
  grid = Lattice.new(700, 700)
  start = Clock.monotonic()
  var router = covered(grid, 1)
  building = Clock.monotonic() - start
  router.release(grid.center(), 3)
  ensure_near(finish(edit router, :in_one_leap).time, building, "a leap of three tokens")
}

fn shuffled(edit rng: Rng, count: Int) -> List<Int> {
  var numbers = List.filled_by(count, number => number)
  rng.shuffle(edit numbers)
  numbers
}

// Builds a router in which each node has its new number, and releases its tokens. Returns how many
// moves it makes, if they take no longer than a few times what building did.
fn drain(nodes: [Node], tokens: [Int], numbers: [Int], pace: Pace, run: Str) -> Int {
  var renumbered = List.filled(nodes.size, Node {})
  for at, node in nodes {
    renumbered[numbers[at]] = Node { ..node, exits: node.exits.map(to => numbers[to]) }
  }

  start = Clock.monotonic()
  var router = Router.new(Network.new(renumbered))
  building = Clock.monotonic() - start
  for at, count in tokens { router.release(numbers[at], count) }

  timed = finish(edit router, pace)
  ensure_near(timed.time, building, "{run}, {pace}")
  timed.moves
}

fn drain_line(edit rng: Rng, pace: Pace) {
  long = 100_000
  var nodes = List.filled_by(long, node => Node { exits: [if node > 0 { node - 1 } else { long }] })
  nodes.push(Node { role: :absorb })
  for numbers in [List.filled_by(long + 1, node => node), shuffled(edit rng, long + 1)] {
    moves = drain(nodes, List.filled(long, 2), numbers, pace, "draining a line")
    ensure(moves == 10_000_100_000, "every token goes to the end of the line")
  }
}

fn drain_north_and_west(pace: Pace) {
  grid = Lattice.new(1000, 1000)
  start = Clock.monotonic()
  var router = Router.new(grid.network(_ => Cell { steps: [lattice.north, lattice.west] }))
  building = Clock.monotonic() - start
  for node in 0..grid.point_count() { router.release(node, 100) }
  ensure_near(finish(edit router, pace).time, building, "draining north and west, {pace}")
  ensure(router.absorbed() == 99_000_000, "each cell keeps one token")
}

// Every link leads a little way ahead, so there's no cycle, and paths are long and of many lengths.
// The tokens are lone ones, small batches or large ones, and are on every node or only on a few.
fn drain_drawn_networks(edit rng: Rng, pace: Pace) {
  size = 60_000
  for number in 0..10 {
    (span, degree) = (2 << rng.below(4), 1 + rng.below(3))
    var nodes = List.filled_by(size, at => {
      exits = List.filled_by(1 + rng.below(degree), _ => min(at + 1 + rng.below(span), size))
      Node { exits, role: if rng.below(50) == 0 { Role.settle(1) } else { :pass } }
    })

    nodes.push(Node { role: if rng.below(2) == 0 { :absorb } else { :settle(1000) } })

    (most, one_in) = (1000.pow(rng.below(3)), 8.pow(rng.below(4)))
    tokens = List.filled_by(size, _ => if rng.below(one_in) == 0 { 1 + rng.below(most) } else { 0 })
    upward = List.filled_by(size + 1, at => at)
    moves = drain(nodes, tokens, upward, pace, "network {number}")
    for numbers in [upward.reversed(), shuffled(edit rng, size + 1)] {
      again = drain(nodes, tokens, numbers, pace, "network {number}, renumbered")
      ensure(again == moves, "renumbering changes no moves")
    }
  }
}
