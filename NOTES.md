# Notes

## Rules that must always hold
1. No token is lost or made up, by a move or by a change: settled, absorbed and moving tokens add up to
   those released.
2. Every node uses its open exits strictly in turn, no token takes a closed exit, and the arrivals,
   traffic and rotors say so.
3. Once all tokens have stopped, it makes no difference whether they moved singly or in batches.
   Given the same calls and changes, runs at every pace give the same counts, traffic and rotors,
   even when they're cut short.
4. A token that can't reach a resting place, by the open exits and the roles as they now stand, is
   reported as trapped, and no other token is. A run ends even so, and one that says it has finished
   leaves only trapped tokens moving.
5. No place holds more tokens than it has room for, and no token passes a place that has room.
6. The fill order has each full place once, in the order in which they last became full.
7. A release, a step, a batch, a limit on moves or a list of changes that's refused changes nothing.
8. A change never alters a rotor, or the arrivals, departures and traffic already counted.
9. A run never makes more moves than its limit, and the number that it reports is just what it added
   to the nodes' departures.
10. A run that's only stopped and carried on ends just as an unbroken one does, in as many moves,
    apart from the fill order.

## Other rules
These are the ones that neither SPEC.md nor README.md gives.

### Moving
- Once a token has taken an exit, the rotor points just past that exit.
- `step` and `send` can move any moving token, even a trapped one, if its node has an open exit. A node
  with none is a dead end, and they fail there as `no_exits`.
- A sink never uses its exits, though they can be changed.
- A token that bounces off a lattice's edge uses that exit's turn, and arrives at its own node again.
- A run or a launch that fails at 10^18 keeps the moves that it has made, and doesn't report them. Such
  a run counts as cut short: its moves are those of batches, and the next run keeps its shares of a
  pocket's room.
- A network has at most 2^30 nodes and 2^30 exits, which is the graph library's limit. Closed exits
  count toward it.
- A call that moves or releases tokens, or changes the network, fails on a node that doesn't exist.
  One that only reads, and `Lattice.node`, panic instead, as an index does.

### Trapped tokens and pockets
- A token isn't reported as trapped until the last place that it could reach has filled, even if it's
  competing for too little room.
- A run or a launch still moves a trapped token until it's in a pocket, and leaves it where it came in.
  Those moves count toward 10^18, and a run hasn't finished until it has made them.
- The nodes with no open path to a sink, or to a place whose role now gives it room above 0, count as
  one pocket too. So in a network with no resting place, a run or a launch moves nothing.
- If too many tokens come into one pocket by different nodes, a run gives its room to those at the
  lowest nodes, and `launch` to those that come first. Either way as many settle and are trapped. The
  rotors and traffic inside that pocket can also depend on moves made by hand.
- A release or a batch of 0 tokens, or an empty list of changes, does nothing, so a stopped run keeps its
  shares of a pocket's room. Any other list that's accepted has the room shared out afresh, even if it
  only reopens a link that was open.

### The fill order
- A sink, or a place with room for 0, is never in the fill order.
- A leap loses the order only if it fills a place. Asking for the order then fails, whatever is changed
  later.
- A run finishes the moves outside pockets first. One that's cut short has the fill order of batches,
  except that if it gets through those first moves, it makes them at its own pace. A leap can thus lose
  the order there.
- `run(:singly)` starts from the lowest node.
- `run(:in_batches)` clears one group of nodes that all lead to each other at a time. The groups come in
  the order in which a depth-first search leaves them, if it goes back along open links, lowest node
  first. In a group, it starts from the lowest node, and then serves nodes in the order in which tokens
  came to wait there. It follows a lone token until it meets others or leaves the group.
- A batch is delivered an exit at a time, beginning at the rotor. So a `send` can fill places in
  another order than as many calls of `step` would.
- A place that's full both before and after a change keeps its position. One that stops being a full
  place leaves the list, and one that becomes full joins its end, even within one list of changes.

### Changes
- Closing or reopening a link twice is harmless, and so is making a sink a sink again.
- An exit that's added is open, even if its link was closed.
- Sorting a node's tokens afresh for a new role is neither a release nor an arrival.
- `network()` has the first rotors that the network was built with. Only the router knows which exits
  are closed, so a new one that's built from it starts with all of them open.
