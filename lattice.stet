// Builds networks whose nodes are the points of a line, a grid or a block.

pub module

import ./network
import ./rotors { Network, NetworkError, Node, Role }

// A point of a lattice, or a step from one point to another. As in a picture, y grows downward.
pub data Point { x: Int, y: Int = 0, z: Int = 0 }

pub const north: Point = Point { x: 0, y: -1 }
pub const east: Point = Point { x: 1, y: 0 }
pub const south: Point = Point { x: 0, y: 1 }
pub const west: Point = Point { x: -1, y: 0 }

// Some common exit sequences. The flat ones turn clockwise.
pub const line: List<Point> = [east, west]
pub const square: List<Point> = [north, east, south, west]
pub const cubic: List<Point> = square + [Point { x: 0, z: 1 }, Point { x: 0, z: -1 }]

// Each point has six neighbors. Draw each row half a cell to the right of the row above it.
pub const triangular: List<Point> = [
  north,
  Point { x: 1, y: -1 },
  east,
  south,
  Point { x: -1, y: 1 },
  west,
]

// What happens to a token that steps off the lattice.
pub type Edge =
  | absorb  // It goes to the node `outside`, which is a sink.
  | bounce  // It stays where it is, having used that exit's turn.
  | wrap    // It comes back on the opposite side.

// One point's part in the network. It's like a Node, but its exits are steps from that point.
pub data Cell { steps: List<Point> = square, role: Role = :settle(1), rotor: Int = 0 }

// The points run from 0 up to but not including each size.
pub type Lattice {
  pub readonly width: Int,
  pub readonly height: Int,
  pub readonly depth: Int,
  pub readonly edge: Edge,
}

pub data BadSize { width: Int, height: Int, depth: Int }

BadSize is Shown {
  fn text(self) -> Text { "a lattice can't be {@width} by {@height} by {@depth}" }
}

// Fails if a size is less than 1, or there would be more points than a network can have.
pub fn Lattice.new(width: Int, height: Int = 1, depth: Int = 1, edge: Edge = :absorb) -> Lattice
    fails BadSize {
  point_count = width.checked_mul(height) else fail BadSize { width, height, depth }
  if width < 1 or height < 1 or depth < 1 or point_count > (network.max_size - 1) / depth {
    fail BadSize { width, height, depth }
  }

  Lattice { width, height, depth, edge }
}

// Builds the network, asking `cell_at` about each point in the order of their nodes.
pub fn Lattice.network(self, cell_at: fn(Point) -> Cell) -> Network fails NetworkError {
  Network.filled_by(@point_count() + Int(@edge == :absorb), node => {
    point = @point(node) else return Node { role: :absorb }
    cell = cell_at(point)
    Node { exits: cell.steps.map(step => @target(point, step)), role: cell.role, rotor: cell.rotor }
  })
}

fn Lattice.target(self, from: Point, step: Point) -> Int {
  // The steps are compared and reduced before they're added, so that none is too long.
  stays_inside = -from.x <= step.x < @width - from.x
    and -from.y <= step.y < @height - from.y
    and -from.z <= step.z < @depth - from.z
  if stays_inside {
    return @node(from.x + step.x, from.y + step.y, from.z + step.z)
  }

  match @edge {
    :absorb => @point_count()
    :bounce => @node(from.x, from.y, from.z)
    :wrap => @node(
      (from.x + step.x.floor_mod(@width)) % @width,
      (from.y + step.y.floor_mod(@height)) % @height,
      (from.z + step.z.floor_mod(@depth)) % @depth,
    )
  }
}

pub fn Lattice.point_count(self) -> Int { @width * @height * @depth }

// The node at a point, which has to be on the lattice. They're numbered row by row from 0.
pub fn Lattice.node(self, x: Int, y: Int = 0, z: Int = 0) -> Int {
  require 0 <= x < @width, 0 <= y < @height, 0 <= z < @depth

  (z * @height + y) * @width + x
}

// A node's point, or none if it isn't on the lattice.
pub fn Lattice.point(self, node: Int) -> Point? {
  if not 0 <= node < @point_count() { return none }

  row = node / @width
  Point { x: node % @width, y: row % @height, z: row / @height }
}

// The node in the middle.
pub fn Lattice.center(self) -> Int { @node(@width / 2, @height / 2, @depth / 2) }

// The sink that takes tokens which step off the lattice, if its edge absorbs them.
pub fn Lattice.outside(self) -> Int? {
  if @edge == :absorb { @point_count() } else { none }
}
