# rotors
This is a Stet package that routes tokens through any network by having each node use its exits in
turn. Traffic spreads as it would in a random walk, but with no randomness and very little noise. Use it
to spread tokens evenly over a network, or to grow a patterned cluster on a grid, where tokens from one
source settle in an almost perfect disk.

## Getting started
You describe a network, release tokens on it, run them until they stop, and read the counts.

Each node has a list of *exits*, and a *rotor* that points at the one to use next. Its *role* says what
it does with a token: it passes tokens on, or it's a *place* that lets a number of them settle and
passes on the rest, or it's a *sink* that absorbs them all. Nodes are numbered from 0, and any of them
can be a source.

Make a program, and add the package to it:

```sh
stet new walkers tool empty
cd walkers
stet add PATH_TO_THIS_FOLDER local/rotors
```

Put this in src/main.stet, and run it with `stet run src/main.stet`:

```stet
import local/rotors { Network, Node, Router }

fn main() {
  var router = Router.new(Network.new([
    Node { exits: [1, 2, 1, 3] },  // Every other token goes to node 1.
    Node { exits: [0], role: :settle(10) },
    Node { role: :absorb },
    Node {},  // A dead end.
  ]))

  router.release(0, 1000)
  router.run()
  Console.print("{router.settled()} settled, {router.absorbed()} absorbed")
  Console.print("{router.traffic(0, 1)} went from 0 to 1")
  for trap in router.trapped() { Console.print("{trap.count} trapped at {trap.node}") }
}
```
```text
10 settled, 495 absorbed
990 went from 0 to 1
495 trapped at 3
```

A token is *resting* once it has settled or been absorbed, and *moving* until then. A moving token that
has no path to a sink or to a place with room is *trapped*, like those in this dead end.

## A Router's calls
| Call | What it does |
|-|-|
| `release(node, count)` | Puts new tokens on a node. Those that can rest there do so at once. |
| `step(node)`, `send(node, count)` | Moves one token, or a batch, along one link. |
| `launch(node)` | Releases one token, moves it to the end, and says how and where it ended. |
| `run(pace)` | Moves every token until it rests or is trapped. |
| `run_for(limit, pace)` | The same, but it stops after `limit` moves. It returns a `Progress`, with `moves` and `is_finished`. |
| `change(list)` | Closes and reopens links, adds exits and sets roles. |
| `network().exits(node)`, `network().role(node)` | A node's present exits, closed ones included, and its role. |
| `is_open(node, exit)` | Whether the exit at that position is open. |
| `released()`, `settled()`, `absorbed()`, `moving()` | The totals. Trapped tokens count as moving. |
| `arrivals(node)`, `departures(node)`, `resting_at(node)`, `moving_at(node)` | A node's counts, over the router's whole life. A release counts as an arrival. |
| `traffic(from, to)` | How many tokens have gone from one node to another by any exit, in the router's whole life. It looks at all of the first one's exits. |
| `exit_traffic(node, exit)` | How many have taken the exit at that position. Use it to read every link of a hub. |
| `rotor(node)` | Where a node's rotor points. The next token takes the first open exit from there on. |
| `fill_order()` | The full places, in the order in which they filled. |
| `trapped()` | Where there are tokens that can't reach a resting place as the network now stands, and how many. |

## Paces
A run has three paces. They differ only in speed and in the *fill order*, which is the order in which
places became full. These times are for one core.

| Pace | A cluster of 100,000 | A cluster of a million | 10^12 tokens off a 101 by 101 grid | Fill order |
|-|-|-|-|-|
| `:singly` | 8 s | | | As single tokens filled them |
| `:in_batches`, the default | 12 s | | 5 s | As the batches filled them |
| `:in_one_leap` | 0.3 s | 20 s, 220 MB | 0.04 s | None, so `fill_order` fails |

On a network with no cycle, batches and a leap take time about in proportion to its nodes and links,
however they're numbered. A million nodes take well under a second.

A leap estimates how many tokens each node will send, and corrects that to the exact answer. It takes
about as long from a thin spread of tokens, or from a run that was stopped, as from one pile. It works
over the whole network, so batches are faster for a small cluster on a much larger lattice. It needs
open links that go both ways equally often, as a lattice's usually do, so close a wall in both
directions. On other networks it may run in batches, but don't count on a fill order.

## Pockets
A *pocket* is a group of nodes that all lead to each other by open exits, with no way out and no sink.
A dead end is one, and so is a whole grid whose edge bounces or wraps round. A token that enters a
pocket either settles there or is trapped. A pocket is *overfilled* if it has too little room for the
tokens that come to it.

In a run at any pace, tokens that come to a pocket wait there until all have come. The run then shares
out the pocket's room, and the tokens that get none stay where they came in. If the fill order has to be
that of each token going all the way in its turn, use `launch`.

## A lattice
A lattice has one, two or three dimensions, and its edge absorbs tokens, bounces them or wraps round.
Each point can have its own exit sequence, role and first rotor. `Cell {}` has room for one token,
and sends the others north, east, south and west.

```stet
import local/rotors { Router }
import local/rotors/lattice { Cell, Lattice }

fn main() {
  grid = Lattice.new(21, 21)
  var router = Router.new(grid.network(_ => Cell {}))
  for _ in 0..250 { _ = router.launch(grid.center()) }
  Console.print("the first cells to fill were {router.fill_order()[..3]}")  // [220, 199, 221]

  arrows = ["^ ", "> ", "v ", "< "]
  for y in 0..grid.height {
    row = List.filled_by(grid.width, x => grid.node(x, y))
      .map(node => if router.resting_at(node) > 0 { arrows[router.rotor(node)] } else { "  " })
    Console.print(row.join(""))
  }
}
```

To draw a larger cluster in cluster.bmp, run the demo from this folder, with
`stet build demo/main.stet -o tmp/demo && tmp/demo`.

## Stopping a run
`run_for(limit, pace)` is a run that makes at most `limit` moves. A move is one token going along one
link, so a batch of 1,000 is 1,000 moves, and those that a leap skips count too. If the run can end
within its limit, it does just what `run` does. Otherwise it makes exactly that many moves, and you can
read the router, change it, or run again to carry on.

```stet
import local/rotors { Router }
import local/rotors/lattice { Cell, Lattice }

fn main() {
  grid = Lattice.new(21, 21)
  var router = Router.new(grid.network(_ => Cell {}))
  router.release(grid.center(), 250)
  loop {
    progress = router.run_for(4000)
    Console.print("{progress.moves} moves: {router.settled()} settled, {router.moving()} moving")
    if progress.is_finished { break }
  }
}
```
```text
4000 moves: 125 settled, 125 moving
4000 moves: 218 settled, 32 moving
1899 moves: 250 settled, 0 moving
```

A run that's only stopped and carried on ends just as an unbroken one does, in as many moves, apart from
the fill order. That holds at any mix of paces, and reading the router, copying it or making a call
that's refused makes no difference.

It has finished if a further run would have no move to make, even when it used its whole limit.

A run stops in the same place at every pace. Single moves or a leap are tried first, and if they can't
get to the end, the moves are made in batches. So batches are the quickest pace for a run that you
expect to be cut short. Every call also looks over the whole network, which for a million nodes takes
about 5 ms in batches, 20 ms singly, or 50 ms for a leap.

## Changing the network
`change` takes a list of changes between any two calls, and keeps every token, rotor and count.

| Change | What it does |
|-|-|
| `:close(from, to)`, `:reopen(from, to)` | Closes or reopens every exit from one node to another, in that direction only. A closed exit keeps its position and its traffic, and tokens pass over it to the next open one. |
| `:add_exit(from, to)` | Adds an open exit at the end of a node's sequence. |
| `:set_role(node, role)` | Gives a node a role, and sorts its tokens afresh at once. A sink can't be given another. |

If one of them is wrong, none is made, and a `ChangeError` gives its `index`, from 0, and the `reason`.
A call takes about as long as building the router did, whether it has one change or 10,000, so put
those that belong together in one list. That's about 0.15 s on a lattice of a million nodes.

```stet
import local/rotors { Change, Router }
import local/rotors/lattice { Cell, Lattice }

fn main() {
  grid = Lattice.new(21, 21)
  var router = Router.new(grid.network(_ => Cell {}))
  router.release(grid.center(), 50)
  router.run()

  // Put up a wall just east of the source, and carry on.
  var wall = List<Change>()
  for y in 5..=15 {
    (left, right) = (grid.node(11, y), grid.node(12, y))
    wall.extend([:close(left, right), :close(right, left)])
  }

  router.change(wall)
  router.release(grid.center(), 200)
  router.run()
  Console.print("{router.settled()} settled, {router.absorbed()} absorbed")  // 248 and 2

  for y in 0..grid.height {
    row = List.filled_by(grid.width, x => {
      cell = if router.resting_at(grid.node(x, y)) > 0 { "o" } else { "." }
      cell + if router.is_open(grid.node(x, y), 1) { " " } else { "|" }  // Exit 1 leads east.
    })

    Console.print(row.join(""))
  }
}
```
```text
. . . . . . o o o o o o o o . . . . . . .
. . . . o o o o o o o o o o . . . . . . .
. . . o o o o o o o o o o o o . . . . . .
. . o o o o o o o o o o o o o . . . . . .
. . o o o o o o o o o o o o o . . . . . .
. o o o o o o o o o o o|o o . . . . . . .
. o o o o o o o o o o o|o . . . . . . . .
. o o o o o o o o o o o|o o . . . . . . .
. o o o o o o o o o o o|o o . . . . . . .
o o o o o o o o o o o o|o o o . . . . . .
o o o o o o o o o o o o|o o o . . . . . .
o o o o o o o o o o o o|o o o . . . . . .
o o o o o o o o o o o o|o o . . . . . . .
. o o o o o o o o o o o|o . . . . . . . .
. o o o o o o o o o o o|o o . . . . . . .
. . o o o o o o o o o o|o o . . . . . . .
. . . o o o o o o o o o o o o . . . . . .
. . . o o o o o o o o o o o o . . . . . .
. . . . o o o o o o o o o o o . . . . . .
. . . . . . o o o o o o o . . . . . . . .
. . . . . . . . . o o o . . . . . . . . .
```

## Limits
- At most 10^18 tokens (`max_count`) can be released, or can leave one node, in a router's whole life. A call fails
  before it passes that.
- A network that keeps sending tokens back can take very many moves. `run` and `launch` have no limit
  on those, so use `run_for` if you can't wait.
- Batches clear the nodes upstream first, so a limited run may not get to those downstream. Among nodes
  that all lead to each other, as on a one-way ring, the time can still depend on how they're numbered.
- `run_for`'s limit is from 0 to 10^18 moves, and any other is refused with `BadLimit`. Stopping can alter
  the order in which places fill.
- Launches and a run can leave different traffic and rotors in an overfilled pocket.
- A run that's stopped in an overfilled pocket remembers which tokens were given its room. After a
  release, a launch, a move by hand or a change, anywhere in the network, the next run shares out the
  room afresh. It can then leave other traffic, rotors and trapped tokens there, and if that happens at
  every stop, the runs can take vastly more moves in all.
- A token that's trapped by places that have filled may take as long to stop as it would have taken
  to settle there.

## What's proved
These hold after any series of calls and changes, at any pace.

### Counts
- Settled, absorbed and moving tokens add up to those released, and each total is the sum of the
  nodes' own counts.
- A node's rotor, its traffic and its neighbors' arrivals are just what using its open exits in turn
  gives. No token takes a closed exit.
- A place keeps as many of its tokens as it has room for, and no more. Only a change can make a resting
  token move again.
- A `release`, a `step` or a `send` that fails changes nothing, a valid one isn't refused, and none
  of them overflows or panics.

### Changes
- A list is refused just when one of its changes is wrong in its turn. The error has the index of the
  first such change, and nothing is changed.
- Otherwise each node's role, exits and closed exits, and the fill order, are what making the changes
  in turn gives.
- Every token stays at its node, and no rotor, arrivals, departures or traffic is altered.

### Trapped tokens
- `trapped()` lists just the moving tokens that have no open path to a sink or to a place with room,
  in order of their nodes. Only a change can lower the number of tokens moving at such nodes.
- A `run` that succeeds leaves only trapped tokens moving. It fails only if a node's departures and
  its moving tokens come to more than 10^18.
- A `launch` that succeeds has walked one token from its source by the rotors, and moved no other.
  That token has settled, been absorbed or is trapped, as and where the outcome says. A launch fails
  only on a node that doesn't exist, or at one of the limits of 10^18.

### Runs with a limit
- `run_for` never makes more moves than its limit, even if it fails, and the number that it reports is
  just what it added to the nodes' departures.
- If it says that it has finished, only trapped tokens are moving. If it says that it hasn't, it has
  used its whole limit and some token is moving.
- It refuses just the limits below 0 or above 10^18, and then changes nothing. Otherwise it fails only
  if some node would pass 10^18 departures by sending as many of its moving tokens as the limit still
  allows.

### The order of moves (proved.stet)
- Take two routers that were built with the same network, or are copies of one router, and have since
  had the same releases and no change. Once every token is resting or trapped, they have the same
  totals, and as many tokens resting at each node.
- If no token is trapped, all of their counts, traffic and rotors are identical. Otherwise that's
  proved only at the nodes from which a token could still come to rest, and there may be none. In an
  overfilled pocket they really can differ (see Limits).
- Both hold even if runs were cut short on the way.

### The fill order
- It has each full place once, and nothing else.
- A place that fills later is listed later. That's proved from one call to the next, and the order
  within one `send` or run is only tested.
- Only a run `:in_one_leap` can lose the order.

### Networks and lattices
- `Network.new` refuses just the networks that are invalid or too large, and keeps the exits, roles
  and rotors that it was given.
- `Lattice.new` refuses just the bad sizes, and `node` and `point` undo each other.
- In a network that a lattice builds, each point has its cell's role and rotor, and each step leads
  to the point that it names, or off the edge to where that kind of edge says. That's proved for the
  functions that this package's own programs pass to `network`, and only tested for others.

### What the proofs leave out
Apart from those on `release`, `step` and `send`, the proofs are about calls that return. They don't
show that:
- A `run`, a `run_for` or a `launch` ends.
- Those calls, a `change`, or reading a rotor or traffic never panic.
- Calling `run_for` again and again ever finishes.

## What's checked on every call
A leap's answer is checked, and it would panic if it sent tokens that a node doesn't have, passed
tokens round a cycle or stopped short. What's proved is that an answer which passes those checks keeps
the rules above.

## What's only tested
These are compared with a slow, plain model (tests/model.tests), on generated networks and series of
calls:
- A `run` and a `launch` end, even when tokens are trapped.
- They move no token from a node that has no open path to a sink, or to a place with room above 0,
  full or not.
- Trapped tokens are left at the right nodes, and the traffic and rotors are right at the nodes from
  which none can rest. They're the same at every pace.
- The places that fill during one `send` or `run` are listed in the right order.
- A leap finds an answer that passes its checks.
- A change that's refused is given the right reason.
- A run that can end within its limit does just what `run` does, and any other makes only moves that
  `run` would have made in place of that one call.
- A run says that it has finished just when a further run would have no move to make.

These have tests of their own:
- A run that's only stopped and carried on makes as many moves as an unbroken one, and ends alike even
  where tokens are trapped.
- Routers that have the same calls and changes at different paces have the same counts throughout, even
  when runs are cut short or fail.
- A limited run takes no longer for a larger batch, a leap that fits its limit is still a leap, and one
  that doesn't comes back without planning all of its moves.
- A leap from thinly spread tokens, or after a stop, takes at most a few times as long as one that floods
  the lattice (test/speed.stet).
- On a network with no cycle, batches and a leap take at most a few times as long as building the
  router, however its nodes are numbered (test/speed.stet).
- A leap is taken on the common lattices, with walls too, and a `run` or a `launch` doesn't overflow.
- A lattice builds a network from valid cells, and its common exit sequences, `center` and `outside`
  are right.
- Clusters are round, and spreads are even.
- Networks of a million nodes, and a cluster of 100,000, run and are changed correctly, and 10,000
  changes take about as long as building (test/large.stet).

## Finding the code
Start with rotors.stet, which has the `Router` and the claims on its calls. Then read ledger.stet, which
holds the state that every way of moving goes through, and moves.stet. NOTES.md has the rules that must
always hold, and the finer ones that this page leaves out.

The code that runs is all at the top of the folder, along with the claims that are made about it.

| Files | What they do |
|-|-|
| rotors.stet, lattice.stet | These are the two modules that users import. |
| network.stet, rotor.stet, census.stet, ledger.stet | They hold the network and its tokens, and make each move. |
| moves.stet, budget.stet | They move tokens at each pace, within a run's limit. |
| schedule.stet, groups.stet | They decide the order in which nodes send batches. |
| leap.stet, estimate.stet, meter.stet | They plan a leap. |
| traps.stet, reach.stet, inlets.stet | They find the pockets and the trapped tokens. |
| changes.stet, wiring.stet, switch.stet | They change the network, and keep the counts from before a change. |

The rest is there to check that code, or to show it off.

| Where | What's there |
|-|-|
| specs/ | These plain definitions say what a launch, a change and a closed exit have to do. Claims measure the code against them, so keep the two apart. |
| proofs/ | These are the arguments that the claims need. Stet keeps the results of long searches in proofs/found/. |
| proved.stet | It has the laws that compare two routers. Stet needs it to be at the top. |
| NAME.tests | Each tests the module NAME.stet from the inside. |
| tests/ | These tests use the package as a user would. The slow model is in model.tests, and what they share is in helpers.tests. |
| test/ | These scripts are built as programs, to run and time networks of real size. Stet looks for scripts in a folder of this name. |
| demo/ | This program draws a cluster. |

`stet test` runs all of the .tests files, `stet test --scripts` runs the scripts too, and `stet prove`
proves the claims.
