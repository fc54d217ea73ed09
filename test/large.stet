// Runs networks of real size, which the tests are too small to show. It would panic on a wrong
// answer, and wouldn't finish if a search, a run or reading its results took quadratic time.

import ../lattice { Cell, Lattice }
import ../rotors { Network, Node, Pace, Router, Trapped }

const long = 1_000_000

fn main() {
  grow_cluster()
  drain_grid()
  for pace in Pace.all { follow_chain(pace) }
  fill_ring()
  for pace in Pace.all { spread_from_hub(pace) }
}

fn ensure(holds: Bool, rule: Str) {
  if not holds { panic("it isn't so that {rule}") }
}

// Reads the counts of every node and every link, and sees that they add up.
fn read_results(router: Router) {
  start = Clock.monotonic()
  network = router.network()
  var unexplained = List.filled_by(network.node_count(), node => router.arrivals(node))
  for from in 0..network.node_count() {
    var sent = 0
    for exit, to in network.exits(from) {
      count = router.exit_traffic(from, exit)
      sent += count
      unexplained[to] -= count
      ensure(Clock.monotonic() - start < 20s, "the results can be read in 20 seconds")
    }

    ensure(sent == router.departures(from), "a node's links carry its departures")
    turns = network.first_rotor(from) + sent
    ensure(router.rotor(from) == turns % max(network.exits(from).size, 1), "its rotor has turned")
    stayed = router.resting_at(from) + router.moving_at(from)
    ensure(router.arrivals(from) == sent + stayed, "its other arrivals are still there")
  }

  ensure(
    unexplained.all(count => count >= 0) and unexplained.sum() == router.released(),
    "every arrival came by a link or was released",
  )
}

fn grow_cluster() {
  // A disk of this area has a radius of 178.4.
  grid = Lattice.new(365, 365)
  var router = Router.new(grid.network(_ => Cell {}))
  router.release(grid.center(), 100_000)
  router.run(:in_one_leap)
  ensure(router.settled() == 100_000, "the whole cluster settles")
  for y in 0..365 {
    for x in 0..365 {
      radius = F64((x - 182).pow(2) + (y - 182).pow(2)).sqrt()
      is_filled = router.resting_at(grid.node(x, y)) == 1
      ensure(if is_filled { radius < 179.4 } else { radius > 177.4 }, "the cluster is round")
    }
  }

  read_results(router)
}

fn drain_grid() {
  count = 1_000_000_000_000
  grid = Lattice.new(101, 101)
  var router = Router.new(grid.network(_ => Cell {}))
  router.release(grid.center(), count)
  router.run(:in_one_leap)
  ensure(router.settled() == 101 * 101 and router.moving() == 0, "a grid fills and then drains")
  ensure(router.absorbed() == count - 101 * 101, "the other tokens are absorbed")
  read_results(router)
}

// The chain ends at a place with room for two of its five tokens.
fn follow_chain(pace: Pace) {
  end = long - 1
  var router = Router.new(Network.filled_by(long, node => {
    if node < end { Node { exits: [node + 1] } } else { Node { role: :settle(2) } }
  }))

  router.release(0, 5)
  ensure(router.trapped().is_empty(), "a distant place counts as a way to rest")
  router.run(pace)
  ensure(router.trapped() == [Trapped { node: end, count: 3 }], "a chain's end traps the others")
  read_results(router)
}

// The ring is one pocket, so every launch asks whether it's full.
fn fill_ring() {
  var router = Router.new(Network.filled_by(long, node => {
    Node { exits: [(node + 1) % long], role: :settle(1) }
  }))

  router.release(long - 1)
  for node in reverse 1..long - 1 { router.release(node) }
  ensure(router.launch(1) == :settled(0), "a token goes round a ring to its last place")
  for node in 0..long {
    ensure(router.launch(node) == :trapped(node), "a full ring traps tokens")
  }

  ensure(router.trapped().size == long, "each of them is reported")
  read_results(router)
}

// The hub is linked both ways to each of the other nodes, which have room for seven tokens.
fn spread_from_hub(pace: Pace) {
  var router = Router.new(Network.filled_by(long + 1, node => {
    if node == long { return Node { exits: List.filled_by(long, to => to) } }
    Node { exits: [long], role: :settle(7) }
  }))

  router.release(long, 6 * long + 3)
  router.run(pace)
  for node in 0..long {
    ensure(router.resting_at(node) == 6 + Int(node < 3), "a hub spreads its tokens evenly")
  }

  read_results(router)
}
