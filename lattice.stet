// Builds networks whose nodes are the points of a line, a grid or a block.

pub module

import ./network
import ./rotors { Network, NetworkError, Node, Role }

// A point of a lattice, or a step from one point to another. As in a picture, y grows downward.
pub data Point { x: Int, y: Int = 0, z: Int = 0 }

pub const north: Point = Point { x: 0, y: -1 }
pub const east: Point = Point { x: 1, y: 0 }
pub const south: Point = Point { x: 0, y: 1 }
pub const west: Point = Point { x: -1, y: 0 }

// Some common exit sequences. The flat ones turn clockwise.
pub const line: List<Point> = [east, west]
pub const square: List<Point> = [north, east, south, west]
pub const cubic: List<Point> = square + [Point { x: 0, z: 1 }, Point { x: 0, z: -1 }]

// Each point has six neighbors. Draw each row half a cell to the right of the row above it.
pub const triangular: List<Point> = [
  north,
  Point { x: 1, y: -1 },
  east,
  south,
  Point { x: -1, y: 1 },
  west,
]

// What happens to a token that steps off the lattice.
pub type Edge =
  | absorb  // It goes to the node `outside`, which is a sink.
  | bounce  // It stays where it is, having used that exit's turn.
  | wrap    // It comes back on the opposite side.

// One point's part in the network. It's like a Node, but its exits are steps from that point.
pub data Cell { steps: List<Point> = square, role: Role = :settle(1), rotor: Int = 0 }

// The points run from 0 up to but not including each size.
pub type Lattice {
  pub readonly width: Int,
  pub readonly height: Int,
  pub readonly depth: Int,
  pub readonly edge: Edge,
}
  claim @width >= 1 and @height >= 1 and @depth >= 1
  claim @width * @height * @depth < network.max_size

pub data BadSize { width: Int, height: Int, depth: Int }

BadSize is Shown {
  fn text(self) -> Text { "a lattice can't be {@width} by {@height} by {@depth}" }
}

// Fails if a size is less than 1, or there would be more points than a network can have.
pub fn Lattice.new(width: Int, height: Int = 1, depth: Int = 1, edge: Edge = :absorb) -> Lattice
    fails BadSize {
  claim succeeds
    == (width >= 1 and height >= 1 and depth >= 1 and width * height * depth < network.max_size)
  claim if succeeds {
    result.width == width
      and result.height == height
      and result.depth == depth
      and result.edge == edge
  }

  point_count = width.checked_mul(height) else fail BadSize { width, height, depth }
  if width < 1 or height < 1 or depth < 1 or point_count > (network.max_size - 1) / depth {
    fail BadSize { width, height, depth }
  }

  Lattice { width, height, depth, edge }
}

// Builds the network, asking `cell_at` about each point in the order of their nodes.
pub fn Lattice.network(self, cell_at: fn(Point) -> Cell) -> Network fails NetworkError {
  claim if succeeds {
    result.node_count() == @point_count() + Int(@edge == :absorb)
      and (@edge != :absorb or result.role(@point_count()) == :absorb)
  }

  claim if succeeds {
    every node in 0..@point_count() {
      @point(node) is some(point) and @has_built(result, node, point, cell_at(point))
    }
  }

  Network.filled_by(@point_count() + Int(@edge == :absorb), node => {
    point = @point(node) else return Node { role: :absorb }
    cell = cell_at(point)
    Node { exits: @targets(point, cell.steps), role: cell.role, rotor: cell.rotor }
  })
}

fn Lattice.targets(self, from: Point, steps: [Point]) -> List<Int> {
  proved require @contains(from.x, from.y, from.z)
  claim result.size == steps.size and every at, step in steps { @leads_to(from, step, result[at]) }
  claim never panics

  steps.map(step => @target(from, step))
}

fn Lattice.target(self, from: Point, step: Point) -> Int {
  proved require @contains(from.x, from.y, from.z)
  claim @leads_to(from, step, result)
  claim never panics

  proof wraps_alike(from.x, step.x, @width)
  proof wraps_alike(from.y, step.y, @height)
  proof wraps_alike(from.z, step.z, @depth)

  // The steps are compared and reduced before they're added, so that none is too long.
  stays_inside = -from.x <= step.x < @width - from.x
    and -from.y <= step.y < @height - from.y
    and -from.z <= step.z < @depth - from.z
  if stays_inside {
    return @node(from.x + step.x, from.y + step.y, from.z + step.z)
  }

  match @edge {
    :absorb => @point_count()
    :bounce => @node(from.x, from.y, from.z)
    :wrap => @node(
      (from.x + step.x.floor_mod(@width)) % @width,
      (from.y + step.y.floor_mod(@height)) % @height,
      (from.z + step.z.floor_mod(@depth)) % @depth,
    )
  }
}

pub fn Lattice.point_count(self) -> Int { @width * @height * @depth }

// The node at a point, which has to be on the lattice. They're numbered row by row from 0.
pub fn Lattice.node(self, x: Int, y: Int = 0, z: Int = 0) -> Int {
  require 0 <= x < @width, 0 <= y < @height, 0 <= z < @depth
  claim @is_at(result, x, y, z) and @point(result) == Point { x, y, z }

  (z * @height + y) * @width + x
}

// A node's point, or none if it isn't on the lattice.
pub fn Lattice.point(self, node: Int) -> Point? {
  claim (result is not none) == (0 <= node < @width * @height * @depth)
  claim if result is some(point) {
    @contains(point.x, point.y, point.z)
      and node == (point.z * @height + point.y) * @width + point.x
  }

  if not 0 <= node < @point_count() { return none }

  row = node / @width
  Point { x: node % @width, y: row % @height, z: row / @height }
}

// The node in the middle.
pub fn Lattice.center(self) -> Int { @node(@width / 2, @height / 2, @depth / 2) }

// The sink that takes tokens which step off the lattice, if its edge absorbs them.
pub fn Lattice.outside(self) -> Int? {
  if @edge == :absorb { @point_count() } else { none }
}

pub spec fn Lattice.contains(self, x: Int, y: Int, z: Int) -> Bool {
  0 <= x < @width and 0 <= y < @height and 0 <= z < @depth
}

// Whether a step from a point ends at the node `to`.
pub spec fn Lattice.leads_to(self, from: Point, step: Point, to: Int) -> Bool {
  (x, y, z) = (from.x + step.x, from.y + step.y, from.z + step.z)
  if @contains(x, y, z) { return @is_at(to, x, y, z) }

  match @edge {
    :absorb => to == @width * @height * @depth
    :bounce => @is_at(to, from.x, from.y, from.z)
    :wrap => @is_at(to, x.floor_mod(@width), y.floor_mod(@height), z.floor_mod(@depth))
  }
}

pub spec fn Lattice.is_at(self, node: Int, x: Int, y: Int, z: Int) -> Bool {
  node == (z * @height + y) * @width + x
}

// Whether a point's node has its cell's role and rotor, and an exit for each of its steps.
pub spec fn Lattice.has_built(self, built: Network, node: Int, point: Point, cell: Cell) -> Bool {
  built.has(node)
    and built.role(node) == cell.role
    and built.first_rotor(node) == cell.rotor
    and built.exits(node).size == cell.steps.size
    and every at, step in cell.steps { @leads_to(point, step, built.exits(node)[at]) }
}

// Reducing a step before it's added doesn't change where it wraps round to.
proof fn wraps_alike(at: Int, step: Int, size: Int) {
  require 0 <= at < size
  claim (at + step.floor_mod(size)) % size == (at + step).floor_mod(size)
}
