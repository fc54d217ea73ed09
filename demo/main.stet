// Grows a cluster from one source on a square grid, and saves it as cluster.bmp. Each cell's color
// shows where its rotor points. The one argument is the number of tokens, which is 100,000 if it's
// left out.

import io
import ../lattice { Cell, Lattice }
import ../rotors { Router }

// The colors for north, east, south and west.
const rotor_colors: [u32; 4] = [0x1b2a49, 0x2a9d8f, 0xf4d58d, 0xe76f51]
const background: u32 = 0xffffff

fn main() -> u8 {
  count = token_count(Env.args().map(arg => arg.to_int())) else {
    Log.line("the only argument is a number of tokens, which has to be at least 1")
    return 2
  }

  // A disk is a little less than 1.13 times as wide as a square of the same area.
  side = count.isqrt() * 113 / 100 + 8
  grid = Lattice.new(side, side)

  var router = Router.new(grid.network(_ => Cell {}))
  router.release(grid.center(), count)
  router.run(:in_one_leap)

  var moves = 0
  for node in 0..grid.point_count() { moves += router.departures(node) }
  Console.print("{router.settled().with_commas()} tokens settled after {moves.with_commas()} moves")

  io.save("cluster.bmp", bitmap(side, (x, y) => {
    node = grid.node(x, y)
    if router.resting_at(node) > 0 { rotor_colors[router.rotor(node)] } else { background }
  }))

  0
}

fn token_count(args: [Int?]) -> Int? {
  match args {
    [] => 100_000
    [some(count)] if count >= 1 => count
    else => none
  }
}

// Returns a square picture as a BMP file, with 32 bits for each pixel.
fn bitmap(side: Int, color_at: fn(Int, Int) -> u32) -> List<u8> {
  header_size = 54
  var file = copy "BM".bytes
  for field in [header_size + 4 * side * side, 0, header_size, 40, side, side] {
    file.put_le32(u32(field))
  }

  file.put_le16(1)
  file.put_le16(32)
  file.grow_to(header_size, 0)
  for y in reverse 0..side {
    for x in 0..side { file.put_le32(color_at(x, y)) }
  }

  file
}
