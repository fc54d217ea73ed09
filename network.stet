// The nodes, their exits, and where tokens may rest. A change to a network builds a new one.

// The most nodes, and the most exits in all, that the graph library can search.
internal const max_size = 1 << 30

// What a node does with a token that comes to it.
pub type Role =
  | pass         // Sends it on.
  | settle(Int)  // Keeps this many tokens, and sends the rest on.
  | absorb       // Keeps every token.

// Nodes are numbered from 0. `exits` has the nodes that this one sends to, in turn, and may repeat
// one to give it a larger share. `rotor` is the position in `exits` of the exit that's used first.
pub data Node { exits: List<Int> = [], role: Role = :pass, rotor: Int = 0 }

pub type NetworkError =
  | exit_to_nowhere(Int)
  | rotor_out_of_range(Int)
  | negative_room(Int)
  | too_large

NetworkError is Shown {
  fn text(self) -> Text {
    match self {
      :exit_to_nowhere(node) => "node {node} has an exit to a node that doesn't exist"
      :rotor_out_of_range(node) => "the rotor of node {node} doesn't point at one of its exits"
      :negative_room(node) => "node {node} has room for a negative number of tokens"
      :too_large => "a network can have at most {max_size} nodes and {max_size} exits"
    }
  }
}

// A node's exits are `degree` items of its network's `targets`, beginning at `first`.
type Junction { first: u32, degree: u32, rotor: u32 } where rotor < degree or rotor == 0

pub type Network { junctions: List<Junction>, roles: List<Role>, targets: List<u32> }
  claim @roles.size == @junctions.size
  claim every junction in @junctions { junction.first + junction.degree <= @targets.size }
  claim every target in @targets { target < @junctions.size }
  claim every role in @roles {
    if role is :settle(room) { room >= 0 }
  }

pub fn Network.new(nodes: [Node]) -> Network fails NetworkError {
  claim succeeds
    == (nodes.size <= max_size
      and nodes.sum(node => node.exits.size) <= max_size
      and every node in nodes { node.is_valid(nodes.size) })
  claim if succeeds {
    result.node_count() == nodes.size and every number, node in nodes { result.keeps(number, node) }
  }

  Network.filled_by(nodes.size, number => nodes[number])
}

// Builds a network without holding all of its Nodes in memory at once.
pub fn Network.filled_by(node_count: Size, node_at: fn(Int) -> Node) -> Network fails NetworkError {
  claim if succeeds {
    result.node_count() == node_count
      and every number in 0..node_count { result.keeps(number, node_at(number)) }
  }

  if node_count > max_size { fail :too_large }

  var junctions = List<Junction>(), roles = List<Role>(), targets = List<u32>()
  for number in 0..node_count {
    invariant junctions.size == number and roles.size == number
    invariant targets.size == range_list(0, number).sum(done => node_at(done).exits.size)
      and targets.size <= max_size
    invariant every done in 0..number { node_at(done).is_valid(node_count) }
    invariant every target in targets { target < node_count }
    invariant every done in 0..number {
      is_stored(node_at(done), junctions[done], roles[done], targets)
    }

    node = node_at(number)
    check(node, number, node_count)
    if targets.size + node.exits.size > max_size { fail :too_large }

    first = u32(targets.size)
    targets.append(node.exits.map(target => u32(target)))
    junctions.push(Junction { first, degree: u32(node.exits.size), rotor: u32(node.rotor) })
    roles.push(node.role)
  }

  Network { junctions, roles, targets }
}

fn check(node: Node, number: Int, node_count: Int) fails NetworkError {
  if not node.exits.all(target => 0 <= target < node_count) { fail :exit_to_nowhere(number) }
  if not 0 <= node.rotor < max(node.exits.size, 1) { fail :rotor_out_of_range(number) }
  if node.role is :settle(room) and room < 0 { fail :negative_room(number) }
}

pub fn Network.node_count(self) -> Size { @junctions.size }

internal fn Network.exit_count(self) -> Size { @targets.size }

pub fn Network.has(self, node: Int) -> Bool { 0 <= node < @junctions.size }

pub fn Network.exits(self, node: Int) -> [u32] {
  require @has(node)
  claim every target in result { @has(target) }

  junction = @junctions[node]
  @targets[junction.first..Int(junction.first) + junction.degree]
}

pub fn Network.role(self, node: Int) -> Role {
  require @has(node)

  @roles[node]
}

// Where a node's rotor points before any token has left it.
pub fn Network.first_rotor(self, node: Int) -> Int {
  require @has(node)

  @junctions[node].rotor
}

// Whether a node can be part of a network that has this many.
pub spec fn Node.is_valid(self, node_count: Int) -> Bool {
  (@rotor == 0 or 0 <= @rotor < @exits.size)
    and not (@role is :settle(room) and room < 0)
    and every target in @exits { 0 <= target < node_count }
}

// Whether a node has just the exits, the role and the rotor that it was given.
pub spec fn Network.keeps(self, number: Int, node: Node) -> Bool {
  @role(number) == node.role
    and @first_rotor(number) == node.rotor
    and @exits(number).size == node.exits.size
    and every at, target in node.exits { @exits(number)[at] == target }
}

spec fn is_stored(node: Node, junction: Junction, role: Role, targets: [u32]) -> Bool {
  role == node.role
    and junction.rotor == node.rotor
    and junction.degree == node.exits.size
    and junction.first + junction.degree <= targets.size
    and every at, target in node.exits { targets[junction.first + at] == target }
}
