// Runs networks of real size, which the tests are too small to show. It would panic on a wrong
// answer, and wouldn't finish if a search, a run, a change or reading results took quadratic time.

import ../lattice { Cell, Lattice }
import ../rotors { Change, Network, Node, Pace, Progress, Router, Trapped, max_count }
import ./checks { ensure, ensure_near }

const long = 1_000_000

fn main() {
  grow_cluster()
  flood_grid()
  for pace in Pace.all { follow_chain(pace) }
  fill_ring()
  for pace in Pace.all { spread_from_hub(pace) }
  change_grid()
  grow_round_wall()
  change_hub()
  for pace in Pace.all { cut_short(pace) }
  leap_within_limit()
  for pace in Pace.all { overfill_in_pieces(pace) }
}

// Reads the counts of every node and every link, and sees that they add up.
fn read_results(router: Router, is_rewired: Bool = false) {
  start = Clock.monotonic()
  network = router.network()
  var unexplained = List.filled_by(network.node_count(), node => router.arrivals(node))
  for from in 0..network.node_count() {
    var sent = 0
    for exit, to in network.exits(from) {
      count = router.exit_traffic(from, exit)
      sent += count
      unexplained[to] -= count
      ensure(Clock.monotonic() - start < 20s, "the results can be read in 20 seconds")
    }

    ensure(sent == router.departures(from), "a node's links carry its departures")
    turns = network.first_rotor(from) + sent
    ensure(
      is_rewired or router.rotor(from) == turns % max(network.exits(from).size, 1),
      "its rotor has turned",
    )
    stayed = router.resting_at(from) + router.moving_at(from)
    ensure(router.arrivals(from) == sent + stayed, "its other arrivals are still there")
  }

  ensure(
    unexplained.all(count => count >= 0) and unexplained.sum() == router.released(),
    "every arrival came by a link or was released",
  )
}

fn grow_cluster() {
  // A disk of this area has a radius of 178.4.
  grid = Lattice.new(365, 365)
  var router = Router.new(grid.network(_ => Cell {}))
  router.release(grid.center(), 100_000)
  router.run(:in_one_leap)
  ensure(router.settled() == 100_000, "the whole cluster settles")
  for y in 0..365 {
    for x in 0..365 {
      radius = F64((x - 182).pow(2) + (y - 182).pow(2)).sqrt()
      is_filled = router.resting_at(grid.node(x, y)) == 1
      ensure(if is_filled { radius < 179.4 } else { radius > 177.4 }, "the cluster is round")
    }
  }

  read_results(router)
}

fn flood_grid() {
  count = 1_000_000_000_000
  grid = Lattice.new(101, 101)
  var router = Router.new(grid.network(_ => Cell {}))
  router.release(grid.center(), count)
  router.run(:in_one_leap)
  ensure(router.settled() == 101 * 101 and router.moving() == 0, "a grid fills and then drains")
  ensure(router.absorbed() == count - 101 * 101, "the other tokens are absorbed")
  read_results(router)
}

// The chain ends at a place with room for two of its five tokens.
fn follow_chain(pace: Pace) {
  end = long - 1
  var router = Router.new(Network.filled_by(long, node => {
    if node < end { Node { exits: [node + 1] } } else { Node { role: :settle(2) } }
  }))

  router.release(0, 5)
  ensure(router.trapped().is_empty(), "a distant place counts as a way to rest")
  router.run(pace)
  ensure(router.trapped() == [Trapped { node: end, count: 3 }], "a chain's end traps the others")
  read_results(router)
}

// The ring is one pocket, so every launch asks whether it's full.
fn fill_ring() {
  var router = Router.new(Network.filled_by(long, node => {
    Node { exits: [(node + 1) % long], role: :settle(1) }
  }))

  router.release(long - 1)
  for node in reverse 1..long - 1 { router.release(node) }
  ensure(router.launch(1) == :settled(0), "a token goes round a ring to its last place")
  for node in 0..long {
    ensure(router.launch(node) == :trapped(node), "a full ring traps tokens")
  }

  ensure(router.trapped().size == long, "each of them is reported")
  read_results(router)
}

// The hub is linked both ways to each of the other nodes, which have room for seven tokens.
fn spread_from_hub(pace: Pace) {
  var router = Router.new(Network.filled_by(long + 1, node => {
    if node == long { return Node { exits: List.filled_by(long, to => to) } }
    Node { exits: [long], role: :settle(7) }
  }))

  router.release(long, 6 * long + 3)
  router.run(pace)
  for node in 0..long {
    ensure(router.resting_at(node) == 6 + Int(node < 3), "a hub spreads its tokens evenly")
  }

  read_results(router)
}

// Every cell is full, so each new role takes a place out of a fill order of a million.
fn change_grid() {
  grid = Lattice.new(1000, 1000)
  start = Clock.monotonic()
  var router = Router.new(grid.network(_ => Cell {}))
  building = Clock.monotonic() - start
  for node in 0..long { router.release(node) }

  var changes = List<Change>()
  for node in 0..long by 400 {
    changes.extend([:close(node, node + 1), :add_exit(node, node + 2), :reopen(node + 1, node)])
    changes.push(:set_role(node + 2, :settle(2)))
  }

  before = Clock.monotonic()
  router.change(changes)
  changing = Clock.monotonic() - before
  ensure_near(changing, building, "making 10,000 changes", slack: 1s)
  ensure(router.fill_order().size == long - 2500, "places that are given room leave the order")

  for node in 0..long by 400 { router.release(node + 2) }
  router.release(400, 1000)
  router.run()
  ensure(router.fill_order()[long - 2500] == 2, "they join its end when they fill again")
  ensure(router.traffic(400, 401) == 0 and router.traffic(400, 402) > 0, "the new exits are used")
  read_results(router, is_rewired: true)
}

fn grow_round_wall() {
  grid = Lattice.new(421, 421)
  var router = Router.new(grid.network(_ => Cell {}))
  router.release(grid.center(), 10_000)
  router.run()

  var wall = List<Change>()
  for y in 110..=310 {
    (left, right) = (grid.node(230, y), grid.node(231, y))
    wall.extend([:close(left, right), :close(right, left)])
  }

  crossed = router.traffic(grid.node(230, 210), grid.node(231, 210))
  router.change(wall)
  router.release(grid.center(), 90_000)
  router.run(:in_one_leap)
  ensure(router.moving() == 0, "a cluster grows round a wall")
  ensure(router.traffic(grid.node(230, 210), grid.node(231, 210)) == crossed, "none crosses it")
  read_results(router, is_rewired: true)
  _ = router.fill_order() catch _ { return }
  panic("no leap was taken")
}

// The hub leads to a million sinks, and the links to the even ones are closed.
fn change_hub() {
  var router = Router.new(Network.filled_by(long + 1, node => {
    if node == long {
      Node { exits: List.filled_by(long, to => to) }
    } else {
      Node { role: :absorb }
    }
  }))

  router.release(long, long)
  router.run()
  router.change(List.filled_by(long / 2, half => Change.close(long, 2 * half)))
  router.release(long, 1_000_000 * long)
  router.run()
  for node in 0..long {
    ensure(router.resting_at(node) == 1 + node % 2 * 2_000_000, "a hub uses only its open exits")
  }

  read_results(router, is_rewired: true)
}

fn moves_made(router: Router) -> Int {
  List.filled_by(router.network().node_count(), node => router.departures(node)).sum()
}

// With no limit, just planning a leap on this grid would take about 40 seconds.
fn cut_short(pace: Pace) {
  grid = Lattice.new(1000, 1000)
  var router = Router.new(grid.network(_ => Cell {}))
  router.release(grid.center(), max_count)
  limit = if pace == :singly { 10 * long } else { max_count }
  start = Clock.monotonic()
  progress = router.run_for(limit, pace)
  ensure(Clock.monotonic() - start < 20s, "a run that's cut short comes back")
  ensure(progress == Progress { moves: limit, is_finished: false }, "it uses its whole limit")
  ensure(moves_made(router) == limit, "those are the moves that it made")
  read_results(router)
}

fn leap_within_limit() {
  grid = Lattice.new(365, 365)
  var router = Router.new(grid.network(_ => Cell {}))
  router.release(grid.center(), 100_000)
  var unlimited = copy router
  start = Clock.monotonic()
  unlimited.run(:in_one_leap)
  leaping = Clock.monotonic() - start

  // Batches would take about 40 times as long.
  needed = moves_made(unlimited)
  before = Clock.monotonic()
  progress = router.run_for(needed, :in_one_leap)
  ensure_near(Clock.monotonic() - before, leaping, "a leap that just fits its limit", slack: 2s)
  ensure(progress == Progress { moves: needed, is_finished: true }, "it counts what it skips")
  ensure(router == unlimited, "it ends as it does with no limit")
}

fn overfill_in_pieces(pace: Pace) {
  count = 1_000_000_000_000
  grid = Lattice.new(101, 101, edge: :bounce)
  var router = Router.new(grid.network(_ => Cell {}))
  router.release(0, count)
  for _ in 0..917 {
    ensure(not router.run_for(100_000, pace).is_finished, "917 runs are too few")
  }

  progress = router.run_for(100_000, pace)
  ensure(progress == Progress { moves: 74_586, is_finished: true }, "stopping adds no moves")
  ensure(
    router.trapped() == [Trapped { node: 0, count: count - 101 * 101 }],
    "the tokens that don't fit stay where they were released",
  )
  read_results(router)
}
