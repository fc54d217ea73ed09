# rotors
A Stet package that routes tokens through any network by having each node use its exits in turn.
Traffic spreads as it would in a random walk, but with no randomness and very little noise. On a
grid, tokens from one source grow a patterned cluster that's almost a perfect disk.

Add it to a program with `stet add PATH_TO_THIS_FOLDER local/rotors`.

## A network
A node either passes tokens on, lets a number of them settle and passes on the rest, or absorbs them
all. Nodes are numbered from 0, and any of them can be a source.

```stet
import local/rotors { Network, Node, Router }

fn main() {
  var router = Router.new(Network.new([
    Node { exits: [1, 2, 1, 3] },  // Every other token goes to node 1.
    Node { exits: [0], role: :settle(10) },
    Node { role: :absorb },
    Node {},  // A dead end.
  ]))

  router.release(0, 1000)
  router.run()
  Console.print("{router.settled()} settled, {router.absorbed()} absorbed")  // 10 and 495
  Console.print("{router.traffic(0, 1)} went from 0 to 1")  // 990
  for trap in router.trapped() { Console.print("{trap.count} trapped at {trap.node}") }  // 495 at 3
}
```

## A lattice
A lattice has one, two or three dimensions, and its edge absorbs tokens, bounces them or wraps round.
Each point can have its own exit sequence, role and first rotor. `Cell {}` has room for one token,
and sends the others north, east, south and west.

```stet
import local/rotors { Router }
import local/rotors/lattice { Cell, Lattice }

fn main() {
  grid = Lattice.new(21, 21)
  var router = Router.new(grid.network(_ => Cell {}))
  for _ in 0..250 { _ = router.launch(grid.center()) }
  Console.print("the first cells to fill were {router.fill_order()[..3]}")  // [220, 199, 221]

  arrows = ["^ ", "> ", "v ", "< "]
  for y in 0..grid.height {
    row = List.filled_by(grid.width, x => grid.node(x, y))
      .map(node => if router.resting_at(node) > 0 { arrows[router.rotor(node)] } else { "  " })
    Console.print(row.join(""))
  }
}
```

The demo draws a larger cluster in cluster.bmp: `stet build demo/main.stet -o tmp/demo && tmp/demo`.

## A Router's calls
| Call | What it does |
|-|-|
| `release(node, count)` | Puts new tokens on a node. Those that can rest there do so at once. |
| `step(node)`, `send(node, count)` | Moves one token, or a batch, along one link. |
| `launch(node)` | Releases one token, moves it to the end, and says how and where it ended. |
| `run(pace)` | Moves every token until it rests or is trapped. |
| `released()`, `settled()`, `absorbed()`, `moving()` | The totals. Trapped tokens count as moving. |
| `arrivals(node)`, `departures(node)`, `resting_at(node)`, `moving_at(node)` | A node's counts. A release counts as an arrival. |
| `traffic(from, to)` | How many tokens have gone from one node to another. It looks at all of the first one's exits. |
| `exit_traffic(node, exit)` | How many have taken the exit at that position. Use it to read every link of a hub. |
| `rotor(node)` | Which of a node's exits is next. |
| `fill_order()` | The full places, in the order in which they filled. |
| `trapped()` | Where there are tokens that can't reach a resting place, and how many. |

`run` has three paces. When it succeeds, they differ only in speed and in the fill order. These times
are for one core.

| Pace | A cluster of 100,000 | A cluster of a million | 10^12 tokens off a 101 by 101 grid | Fill order |
|-|-|-|-|-|
| `:singly` | 8 s | | | As single tokens filled them |
| `:in_batches`, the default | 12 s | | 5 s | As the batches filled them |
| `:in_one_leap` | 0.3 s | 20 s, 220 MB | 0.04 s | None, so `fill_order` fails |

At any pace, tokens that come to a group of nodes with no way out and no sink wait there until all
have come. If the fill order has to be that of each token going all the way in its turn, use `launch`.

A leap estimates how many tokens each node will send, and corrects that to the exact answer. It works
over the whole network, so batches are faster for a small cluster on a much larger lattice. It needs
links that go both ways equally often, as a lattice's usually do. On other networks it may run in
batches, but don't count on a fill order.

At most 10^18 tokens can be released, or can leave one node, and a call fails before it passes that.
A run has no time limit, and a network that keeps sending tokens back can take very many moves.

## What's proved
These hold after any series of calls, at any pace.

Counts
- Settled, absorbed and moving tokens add up to those released, and each total is the sum of the
  nodes' own counts.
- A node's rotor, its traffic and its neighbors' arrivals are just what using its exits in turn gives.
- A place keeps as many of its arrivals as it has room for, and no more. A resting token stays there.
- A `release`, a `step` or a `send` that fails changes nothing, a valid one isn't refused, and none
  of them overflows or panics.

Trapped tokens
- `trapped()` lists just the moving tokens that have no path to a sink or to a place with room, in
  order of their nodes. No later call lowers the number of tokens moving at nodes with no such path.
- A `run` that succeeds leaves only trapped tokens moving. It fails only if a node's departures and
  its moving tokens come to more than 10^18.
- A `launch` that succeeds has walked one token from its source by the rotors, and moved no other.
  That token has settled, been absorbed or is trapped, as and where the outcome says. A launch fails
  only on a node that doesn't exist, or at one of the limits of 10^18.

The order of moves (proved.stet)
- Take two routers with the same network and the same releases, in which every token is resting or
  trapped. They have the same totals, and as many tokens resting at each node.
- If no token is trapped, all of their counts, traffic and rotors are identical. Otherwise that's
  proved for the nodes from which a token could still come to rest.

The fill order
- It has each full place once, and nothing else.
- A place that a later call fills is listed later. Only a run `:in_one_leap` can lose the order.

Networks and lattices
- `Network.new` refuses just the networks that are invalid or too large, and keeps the exits, roles
  and rotors that it was given.
- `Lattice.new` refuses just the bad sizes, and `node` and `point` undo each other.
- In a network that a lattice builds, each point has its cell's role and rotor, and each step leads
  to the point that it names, or off the edge to where that kind of edge says. The proof covers the
  `cell_at` functions that this package's own programs pass. Others are only tested.

Apart from those on `release`, `step` and `send`, the proofs are about calls that return. They don't
show that a `run` or a `launch` ends, or that it never panics.

## What's checked on every call
A leap's answer is checked, and it would panic if it sent tokens that a node doesn't have, passed
tokens round a cycle or stopped short. What's proved is that an answer which passes those checks keeps
the rules above.

## What's only tested
The first five are compared with a slow, plain model (tests/model.tests), on generated networks and
series of calls.
- A `run` and a `launch` end, even when tokens are trapped.
- They move no token from a node that never led to a resting place.
- Where trapped tokens are left, and the traffic and rotors at the nodes from which none can rest.
  They're the same at every pace.
- The order of the places that fill during one `send` or `run`.
- A leap finds an answer that passes its checks.
- A leap is taken on the common lattices, and a `run` or a `launch` doesn't overflow.
- A lattice builds a network from valid cells, and its common exit sequences, `center` and `outside`
  are right.
- Clusters are round, and spreads are even.
- Networks of a million nodes, and a cluster of 100,000, run correctly (test/large.stet).
