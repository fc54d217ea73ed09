# Notes

## Open questions about the spec
- Should a release or a batch of 0 tokens, or an empty list of changes, make the next run share out a
  pocket's room afresh? For now they don't, since they do nothing, and a loop that made one at every
  stop might otherwise never finish.

## Rules that must always hold
1. No token is lost or made up: settled, absorbed and moving tokens add up to those released.
2. Every node uses its open exits strictly in turn, no token takes a closed exit, and the arrivals,
   traffic and rotors say so.
3. Once all tokens have stopped, it makes no difference whether they moved singly or in batches.
   Given the same calls and changes, runs at every pace give the same counts, traffic and rotors,
   even when they're cut short.
4. A token that can't reach a resting place, by the open exits and the roles as they now stand, is
   reported as trapped. No other token is, and a run ends even so.
5. No place holds more tokens than it has room for, and no token passes a place that has room.
6. The fill order has each full place once, in the order in which they last became full.
7. A release, a step, a batch, a limit on moves or a list of changes that's refused changes nothing.
8. A change never loses or makes up a token, and never alters a rotor or the arrivals, departures and
   traffic already counted.
9. A run never makes more moves than its limit, and the number that it reports is just what it added
   to the nodes' departures.
10. A run that says it has finished leaves only trapped tokens moving.
11. A run that's only stopped and carried on ends just as an unbroken one does, in as many moves,
    apart from the fill order.

## Other rules
Moving
- A token takes the first open exit at or after the rotor, going round, and the rotor then points
  just past that exit. A node with no open exit is a dead end, and a step from it fails as `no_exits`.
- A sink never uses its exits.
- `traffic` adds up all of a node's exits that lead to the same node, and `exit_traffic` doesn't.
- A token that bounces off a lattice's edge uses that exit's turn, and arrives at its own node again.
- A `run` or a `launch` that fails at the limit of 10^18 keeps the moves that it has made. A run's
  are then those of batches, as when it's cut short.
- A network has at most 2^30 nodes and 2^30 exits, which is the graph library's limit. Closed exits
  count toward it.
- A call that moves or releases tokens, or changes the network, fails on a node that doesn't exist.
  One that only reads, and `Lattice.node`, panic instead, as an index does.

Runs with a limit
- A run that can end within its limit does just what one with no limit does, fill order included. Any
  other makes exactly that many moves, and they're all moves that it would have made with no limit.
- It has finished if a further run would have no move to make. So it hasn't while a trapped token is
  still on its way to a pocket.
- It fails at a count's limit of 10^18 only if the moves that it still has would pass that. It then
  keeps the moves that it has made, and doesn't report them.
- A run that fails at a count's limit counts as stopped, so the next one keeps its shares of a pocket's
  room too.
- A run that's cut short goes in batches, and has their fill order. It may first have made all of the
  moves outside pockets at its own pace, and a leap may have lost the fill order there.

Trapped tokens
- A trapped token counts as moving, and is also reported as trapped.
- Tokens that compete for too little room aren't reported as trapped until that room has gone.
- A trapped token is moved until it's in a pocket, and is left where it came in. A pocket is a group
  of nodes that all lead to each other by open exits, with no way out and no sink.
- The nodes with no open path to a sink, or to a place whose role now gives it room above 0, count as
  one pocket too. So in a network with no resting place, a `run` or a `launch` moves nothing.
- A token is reported as trapped once the last place that it could reach has filled, but a `run` or a
  `launch` still takes it to a pocket. Those moves count toward the limit of 10^18.
- If too many tokens come into one pocket by different nodes, `run` gives its room to those at the
  lowest nodes, and `launch` to those that come first. Either way as many settle and are trapped, but
  the rotors and traffic inside that pocket can differ, and can also depend on moves made by hand.
- A trapped token can still be moved by `step` or `send`, if its node has an open exit.

The fill order
- A sink, or a place with room for 0, is never in the fill order.
- Each way of moving reports the order in which it filled places. A leap skips the moves, so once one
  has filled a place, asking for the order fails, whatever is changed later.
- `run(:singly)` starts from the lowest node, and finishes the moves outside pockets first. Tokens
  that come to a pocket wait there until all have come, so its order needn't be that of launches.
- `run(:in_batches)` also finishes the moves outside pockets first. It clears one group of nodes that
  all lead to each other at a time, and a group only after those that lead to it. They come in the order
  in which a depth-first search leaves them, if it goes back along open links, lowest node first.
- In a group, it starts from the lowest node, and then serves nodes in the order in which tokens came to
  wait there. It follows a lone token until it meets others or leaves the group.
- A batch is delivered an exit at a time, beginning at the rotor. So a `send` can fill places in
  another order than as many calls of `step` would.
- A place that's full both before and after a change keeps its position. One that stops being a full
  place leaves the list, and one that becomes full joins its end, even within one list of changes.

Changes
- A list of changes acts as if each were made in turn, and is refused for the first that's wrong.
- Closing or reopening a link acts on every exit that it has at the time, in that direction only, and
  doing either twice is harmless. An exit that's added later is open, even if its link was closed.
- A node's tokens are sorted afresh when its role is set, which is neither a release nor an arrival.
- A sink can't be given another role, but making it a sink again is harmless. Its exits can be changed.
- Arrivals, departures, traffic and the limits of 10^18 cover the router's whole life.
- `network()` has the present roles and exits, closed ones included, and the first rotors that it was
  built with. Only the router knows which exits are closed, so a new one starts with all of them open.
