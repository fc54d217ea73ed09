# Reviews

## 2027-01-09, at 842327f
One bug was found.

### Bug: carrying on with `run_for` can take almost forever in an overfilled pocket
The ticket says of a run that's cut short that you can "run again to carry on", and README.md shows a
loop that does so until `is_finished`. Where a network has no sink and more tokens than room, such as a
lattice that bounces, the moves in that loop can grow with the number of tokens that don't fit.

```stet
var router = Router.new(Network.new([
  Node { exits: [1] },
  Node { exits: [2] },
  Node { exits: [0], role: :settle(1) },
]))

router.release(0, 1_000_000_000_000)
while not router.run_for(1).is_finished {}
```

The right answer is that the loop ends after about 2 calls, with 1 token settled, since one unbroken
run takes 2 moves. Instead it had settled nothing after more than 20 million calls, at each pace. With
1,000 tokens it takes 1,001 calls.

It isn't only tiny limits. These are at the default pace, with 10^12 tokens released:

| Network | Source | Limit | One unbroken run | The loop |
|-|-|-|-|-|
| `Lattice.new(101, 101, edge: :bounce)`, with `Cell {}` | Node 0 | 100,000 | 91,774,586 moves, in 0.7 s | 44,364,765,047 moves, in 443,648 calls and 50 s |
| The same, with room for 1,000 in each cell | The center | 10^7 | 2.3 × 10^10 moves, in 15 s | Half full after 3.9 × 10^12 moves and 2 minutes, when I stopped it |
| A one-way ring of 100 nodes, each with room for 100 | Node 0 | 4,000 | 495,000 moves | 200 of 10,000 settled after 1.5 × 10^10 moves, when I stopped it |

The first lattice takes 918 calls with just the 10,201 tokens that fit, and 4,218 with a million. The
extra moves stay in the traffic, and there's no warning. The open question in NOTES.md allows the
traffic in such a pocket to differ, but doesn't say that the run may stop getting nearer its end.

### Known gaps, for the owner to decide
README.md or NOTES.md names each of these. I tried them, and they could hurt a user.
- **A run can hang or fail on tokens that are already reported as trapped.** Let each node n from 0 to
  63 pass to [0, n + 1], and give node 64 room for 1. Fill it, and release 1 at node 0. `trapped()` lists
  that token at once, but a run hadn't finished after 10^9 moves, and needs about 2^65. With a chain
  of 20 and 10^13 tokens, all trapped, `run` fails at the limit of 10^18.
- **Launches and a run can leave different counts,** though SPEC.md says that batch and single moves
  give identical ones. Let the exits be [1, 2], [0] and [0], with room for 1 at node 2. Launching from 1
  and then from 0 leaves departures of 2, 2, 0 and a token trapped at node 0. Releasing the same two and
  running leaves 2, 1, 0 and a token trapped at node 1.
- **One link that's closed in one direction silently turns a leap into batches.** On a 365 by 365
  lattice, a cluster of 100,000 took 16 s after `:close(0, 1)`, at a corner that no token reaches. With
  `:close(1, 0)` too, it took 0.5 s.
- **A leap that's cut short can be much slower than batches.** On a line of a million nodes with room
  for 0 and 100 tokens at the center, a limit of 10^6 took 0.8 s against 17 ms, and 10^8 took 8 s
  against 0.7 s. README.md mentions only 50 ms for each call.

### What else was tried, and found right
- Leaps against batches on about 40,000 random two-way networks of up to 121 nodes, with counts up to
  9 × 10^17, unbounded room, repeated exits, separate parts, and changes between runs. They agreed,
  also on which runs fail. Where the moves came to at most 10^18, each leap was run again with just
  enough moves, and with too few.
- Leaps on overfilled lattices of one, two and three dimensions that bounce or wrap, with up to 10^18
  tokens. A limit of just the moves needed gave the same router in about the same time.
- README.md's four examples, the demo's argument, a network with no nodes, and a run that fails at 10^18.

## 2027-01-09, a second review, at 4f080b2
Two more bugs were found. In both, a run takes minutes where a second or less would do. No wrong answer
was found. This machine takes about three times as long as README.md's table says.

### Bug: a leap is no faster than batches when the tokens are thinly spread
README.md says that a leap needs only links that go both ways, and the comment on `Pace` calls it "by
far the fastest when tokens cover much of a large lattice". The ticket says that a leap that ends within
its limit "must still leap". But with just a few moving tokens on each cell, it's about as slow as
batches, and it still loses the fill order.

```stet
grid = Lattice.new(300, 300)
var router = Router.new(grid.network(_ => Cell {}))
for node in 0..grid.point_count() { router.release(node, 6) }
router.run(:in_one_leap)
```

This should take about a second, since it takes 1 s with 7 tokens on each cell, and 2.3 s with a million.
It took 250 s. With 2 on each cell, it took 62 s.

It also happens to someone who looks at a cluster as it grows, as the ticket wants to, and then leaps to
the end. These are on `Lattice.new(365, 365)`, with `Cell {}`:

| Before the leap | Moves left | The leap |
|-|-|-|
| Release 100,000 at the center | 1.6 × 10^9 | 1.1 s |
| The same, and then `run_for(300_000_000)` | 1.3 × 10^9 | 47 s, where batches take 38 s |
| Release 8 on each of the middle 200 by 200 cells | 8.0 × 10^9 | 1.7 s |
| Release 3 on each of them | 1.5 × 10^9 | 92 s |

`run_for(max_count, :in_one_leap)` is as slow: 56 s on the second row. A cluster of 300,000 leaps in 7 s,
but after `run_for(3_000_000_000)` it hadn't finished in 7 minutes, when I stopped it.

### Bug: a run takes quadratic time when tokens flow toward lower node numbers
```stet
path = Lattice.new(100_000)
var router = Router.new(path.network(_ => Cell { steps: [lattice.west], role: :pass }))
for node in 0..path.point_count() { router.release(node, 2) }
router.run()
```

This should take milliseconds. Its mirror image, with `lattice.east`, makes the same 10,000,100,000 moves
in 4 ms, and no token is ever sent back. It took 165 s, and about as long with `:in_one_leap`. Twice the
length takes four times as long, so a million nodes would take hours.

A 1,000 by 1,000 grid with 100 tokens on each cell does the same. It drains by `[south, east]` in 48 ms,
and by `[north, west]` in 39 s. NOTES.md gives the order in which batches are served, but nothing warns
that the way that nodes are numbered can cost this much.

### A known gap, for the owner to decide
- **In batches, one token can use a run's whole limit while a batch waits.** The ticket leaves open which
  moves are made, and NOTES.md says that a lone token is followed. Take the ticket's case 5, and add a
  node 65 that passes to the sink, with 10^15 tokens on it. `run_for(1_000_000_000)` took 10 s, and moved
  none of those, though one batch would absorb them all.

### What else was tried, and found right
- 40,000 random networks, for up to three rounds each, with changes and runs cut short in between, and
  with up to 10^17 tokens in a release. Half were two-way groups with one-way links from one to the others.
  Half were lattices with every kind of edge, long and shuffled steps, and dead ends. Leaps and batches
  agreed, also on which runs fail, and so did single moves where there were under 100,000. A leap with
  just enough moves gave the same router. Where no token was trapped, so did a run in pieces at mixed paces.
- The time of a leap from one source on a line, on triangular and cubic lattices, with random rotors,
  on a cluster that's grown in four parts, and on two cliques that are joined by one link.
- The time of a change after every node of a million has been changed, and adding the package to another
  program with `stet add`.
