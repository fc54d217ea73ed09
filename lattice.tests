import sim
import tasks

test "each kind of edge sends a token that steps off to the right place" {
  // 0 1 2
  // 3 4 5
  expect Lattice.new(3, 2, edge: :absorb).network(_ => Cell {}).exits(0) == [6, 1, 3, 6]
  expect Lattice.new(3, 2, edge: :bounce).network(_ => Cell {}).exits(5) == [2, 5, 5, 4]
  expect Lattice.new(3, 2, edge: :wrap).network(_ => Cell {}).exits(0) == [3, 1, 3, 2]
}

test "only an absorbing edge adds a node" {
  open = Lattice.new(3, 2)
  expect open.outside() == 6 and open.network(_ => Cell {}).role(6) == :absorb

  closed = Lattice.new(3, 2, edge: each(:bounce, :wrap))
  expect closed.outside() is none and closed.network(_ => Cell {}).node_count() == 6
}

test "the common exit sequences reach a point's neighbors" {
  expect Lattice.new(3).network(_ => Cell { steps: line }).exits(1) == [2, 0]
  expect Lattice.new(3, 3).network(_ => Cell { steps: triangular }).exits(4) == [1, 2, 5, 7, 6, 3]
  expect Lattice.new(3, 3, 3).network(_ => Cell { steps: cubic }).exits(13)
    == [10, 14, 16, 12, 22, 4]
}

test "each point can have its own cell" {
  built = Lattice.new(2, 2).network(point => {
    if point == Point { x: 1, y: 0 } {
      Cell { steps: [west, south], role: :pass, rotor: 1 }
    } else {
      Cell {}
    }
  })

  expect built.exits(1) == [0, 3] and built.role(1) == :pass and built.first_rotor(1) == 1
  expect built.role(2) == :settle(1) and built.first_rotor(2) == 0
  expect Lattice.new(2).network(_ => Cell { rotor: 4 }) fails :rotor_out_of_range(0)
}

test "points and nodes match up" {
  block = Lattice.new(4, 3, 2)
  for node in 0..24 {
    point = block.point(node) else panic("the block has 24 points")
    expect block.node(point.x, point.y, point.z) == node
  }

  expect block.point(-1) is none and block.point(24) is none
  expect block.point(block.center()) == Point { x: 2, y: 1, z: 1 }
}

test "a step of any length leads somewhere" (step: Point, edge: Edge) {
  block = Lattice.new(3, 2, 2, edge)
  built = block.network(_ => Cell { steps: [step] })
  if edge == :wrap {
    (x, y, z) = (i128(step.x) + 2, i128(step.y) + 1, i128(step.z) + 1)
    expect built.exits(11)[0]
      == block.node(Int((x % 3 + 3) % 3), Int(y % 2).abs(), Int(z % 2).abs())
  }
}

test "a lattice that's empty or too large is refused" {
  expect Lattice.new(each(0, -1, 1 << 30)) fails BadSize { .. }
  expect Lattice.new(-2, -2) fails BadSize { .. }
  expect Lattice.new(2, 2, each(0, Int.max_value())) fails BadSize { .. }
  expect Lattice.new(1 << 40, 1 << 40) fails BadSize { .. }
}

test "every short step from every point of a block leads where its edge says" {
  edge = each(Edge.all)
  block = Lattice.new(each(1, 4), each(1, 3), each(1, 2, 3), edge)
  var points = List<(Int, Int, Int)>(), steps = List<Point>()
  for z in 0..block.depth {
    for y in 0..block.height {
      for x in 0..block.width { points.push((x, y, z)) }
    }
  }

  for x in -5..=5 {
    for y in -4..=4 {
      for z in -4..=4 { steps.push(Point { x, y, z }) }
    }
  }

  built = block.network(_ => Cell { steps })
  for node, (x, y, z) in points {
    for exit, step in steps {
      to = (x + step.x, y + step.y, z + step.z)
      wrapped =
        (to.0.floor_mod(block.width), to.1.floor_mod(block.height), to.2.floor_mod(block.depth))
      expected = points.find(to) else match edge {
        :absorb => points.size
        :bounce => node
        :wrap => points.find(wrapped) else panic("a wrapped point is on the block")
      }

      expect built.exits(node)[exit] == expected
    }
  }
}

test "the largest lattice leaves a node for the outside" {
  expect Lattice.new((1 << 30) - 1).outside() == (1 << 30) - 1
  expect Lattice.new(1024, 1024, 1023).point_count() == 1024 * 1024 * 1023
  expect Lattice.new(1024, 1024, 1024) fails BadSize { .. }
}

test "asking for the node of a point that's off the lattice panics" {
  sim.allow_panics(1)
  block = Lattice.new(4, 3, 2)
  (x, y, z) = each((-1, 1, 1), (4, 0, 0), (0, -1, 1), (0, 3, 0), (0, 0, -1), (0, 0, 2))
  expect tasks.isolated(() => block.node(x, y, z)) fails tasks.StopReport { .. }
}

test "each point is asked for its cell once, in the order of the nodes" {
  var asked = List<(Int, Int, Int)>()
  _ = Lattice.new(2, 1, 2).network(point => {
    asked.push((point.x, point.y, point.z))
    Cell {}
  })

  expect asked == [(0, 0, 0), (1, 0, 0), (0, 0, 1), (1, 0, 1)]
}
