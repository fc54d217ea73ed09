// A slow and plain router, written from SPEC.md, and small networks to try it on.

import rotors { Network, Node, Role, Router }

pub data Model {
  nodes: List<Node>,
  arrivals: List<Int>,
  resting: List<Int>,
  traffic: Map<(Int, Int), Int> = Map(),
  fill_order: List<Int> = [],
  trapped: Int = 0,
}

pub fn Model.new(nodes: [Node]) -> Model {
  Model { nodes, arrivals: List.filled(nodes.size, 0), resting: List.filled(nodes.size, 0) }
}

// Walks a new token until it rests, or has no path to a node where it could.
pub fn Model.launch(edit self, source: Int) {
  var at = source
  @arrivals[at] += 1
  while not @has_room(at) {
    if not @can_rest(at) {
      @trapped += 1
      return
    }

    edit node = @nodes[at]
    to = node.exits[node.rotor]
    node.rotor = (node.rotor + 1) % node.exits.size
    @traffic.increment((at, to))
    @arrivals[to] += 1
    at = to
  }

  @resting[at] += 1
  if not @has_room(at) { @fill_order.push(at) }
}

fn Model.has_room(self, at: Int) -> Bool {
  match @nodes[at].role {
    :pass => false
    :settle(room) => @resting[at] < room
    :absorb => true
  }
}

pub fn Model.can_rest(self, from: Int) -> Bool {
  var found: List<Int> = [from], done = 0
  while done < found.size {
    if @has_room(found[done]) { return true }
    for to in @nodes[found[done]].exits { found.push_unique(to) }
    done += 1
  }

  false
}

// The model abandons a token as soon as it's trapped, and a Router may take it further. So the two
// needn't agree on the moves at nodes that only trapped tokens are left to visit.
pub fn Model.expect_same_as(self, router: Router) {
  expect router.moving() == @trapped and router.trapped().sum(each => each.count) == @trapped
  expect router.settled() + router.absorbed() == @resting.sum()
  for at, node in @nodes {
    expect router.resting_at(at) == @resting[at]
    if @trapped > 0 and not @can_rest(at) { continue }

    expect router.arrivals(at) == @arrivals[at] and router.rotor(at) == node.rotor
    for to in 0..@nodes.size {
      expect router.traffic(at, to) == (@traffic.get((at, to)) else 0)
    }
  }
}

// There are few nodes, so that generated exits often form loops and pockets.
pub const node_count = 6

pub type NodeNumber = Int where 0 <= it < node_count
pub type Few = Int where 0 <= it <= 40
pub type Kind = pass | settle_one | settle(Few) | absorb
pub data Sketch { exits: List<NodeNumber>, degree: NodeNumber, kind: Kind, rotor: Few }
pub data World { sketches: [Sketch; node_count], releases: List<(NodeNumber, Few)> }

pub fn World.nodes(self) -> List<Node> {
  @sketches.map(sketch => {
    exits = sketch.exits.first_items(sketch.degree).map(to => Int(to))
    role: Role = match sketch.kind {
      :pass => :pass
      :settle_one => :settle(1)
      :settle(room) => :settle(room)
      :absorb => :absorb
    }

    Node { exits, role, rotor: sketch.rotor % max(exits.size, 1) }
  })
}

// Returns a Router with all of the tokens released, and none of them moved.
pub fn World.router(self) -> Router {
  var router = Router.new(Network.new(@nodes()))
  for (source, count) in @releases { router.release(source, count) }
  router
}

// Returns a Model in which all of the tokens have been launched.
pub fn World.model(self) -> Model {
  var model = Model.new(@nodes())
  for (source, count) in @releases {
    for _ in 0..count { model.launch(source) }
  }

  model
}
