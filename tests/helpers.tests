// Routers that several tests start from, and the way that they compare two routers.

import rotors { Network, Node, Router }

// Node 0 has this many tokens, and passes them to three sinks.
pub fn fan(count: Int = 0) -> Router {
  sink = Node { role: :absorb }
  var router = Router.new(Network.new([Node { exits: [1, 2, 3] }, sink, sink, sink]))
  router.release(0, count)
  router
}

// README.md's first example, with its tokens released and none of them moved.
pub fn readme_example() -> Router {
  var router = Router.new(Network.new([
    Node { exits: [1, 2, 1, 3] },
    Node { exits: [0], role: :settle(10) },
    Node { role: :absorb },
    Node {},
  ]))

  router.release(0, 1000)
  router
}

pub data NodeCounts {
  arrivals: Int,
  departures: Int,
  resting: Int,
  moving: Int,
  rotor: Int,
  traffic_by_link: List<Int>,
  traffic_by_exit: List<Int>,
}

// All that a router counts at each node.
pub fn counts(router: Router) -> List<NodeCounts> {
  network = router.network()
  List.filled_by(network.node_count(), at => NodeCounts {
    arrivals: router.arrivals(at),
    departures: router.departures(at),
    resting: router.resting_at(at),
    moving: router.moving_at(at),
    rotor: router.rotor(at),
    traffic_by_link: List.filled_by(network.node_count(), to => router.traffic(at, to)),
    traffic_by_exit: List.filled_by(network.exits(at).size, exit => router.exit_traffic(at, exit)),
  })
}
