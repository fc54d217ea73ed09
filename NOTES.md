# Notes

## Open questions about the spec
- **Is a trapped token still moving?** The spec adds up settled, absorbed and moving tokens, and
  leaves no fourth kind. So a trapped token counts as moving, and is also reported as trapped.
- **Must batches fill places in the same order as single moves?** The spec asks only for the same
  counts and rotors, so each way of moving reports the order in which it filled them. A leap skips
  the moves, so once one has filled a place, asking for the order fails.
- **Where is a trapped token left?** It would never stop, so the spec doesn't say. It's moved until
  it's in a pocket, and is left where it came in. A pocket is a group of nodes that all lead to each
  other, with no way out and no sink. The nodes that never led to a resting place count as one too.
  If too many come into one pocket by different nodes, `run` gives its room to those at the lowest
  nodes, and `launch` to those that come first. Either way as many settle and are trapped, but the
  rotors and traffic inside that pocket can differ, and can also depend on moves made by hand.
- **Should a token stop as soon as the last place that it could reach has filled?** It's reported as
  trapped from then on, but a `run` or a `launch` still takes it to a pocket. That can take as many
  moves as it would to settle there, and they count toward the limit of 10^18. Stopping it at once
  would save them, but batches and single moves would then leave different counts and rotors.
- **Should `run(:singly)` fill places in the order that launches would?** It may not, because tokens
  that come to a pocket wait there until all have come, and then go on from the lowest node. If each
  went all the way, a pocket with too little room would end differently at each pace.

## Rules that must always hold
1. No token is lost or made up: settled, absorbed and moving tokens add up to those released.
2. Every node uses its exits strictly in turn, and the arrivals, traffic and rotors say so.
3. Once all tokens have stopped, it makes no difference whether they moved singly or in batches.
4. A token that can never reach a resting place is reported as trapped, no other token is, and a
   run ends even so.
5. No place holds more tokens than it has room for, and no token passes a place that has room.
6. The fill order has each full place once, in the order in which they filled.
7. A release, a step or a batch that's refused changes nothing.

## Other rules
- A token takes the exit that the rotor points at, and then the rotor turns.
- Tokens that compete for too little room aren't reported as trapped until that room has gone.
- A `run` or a `launch` never moves a token from a node that has no path to a sink, or to a place
  that ever had room. So in a network with no resting place, they move nothing.
- A trapped token can still be moved by `step` or `send`, if its node has an exit.
- A sink never uses its exits. A sink, or a place with room for 0, is never in the fill order.
- `traffic` adds up all of a node's exits that lead to the same node, and `exit_traffic` doesn't.
- A token that bounces off a lattice's edge uses that exit's turn, and arrives at its own node again.
- `run(:singly)` starts from the lowest node, and finishes the moves outside pockets first.
- `run(:in_batches)` does too. It then serves nodes in the order in which tokens came to wait there,
  and follows a lone token until it meets others.
- A batch is delivered an exit at a time, beginning at the rotor. So a `send` can fill places in
  another order than as many calls of `step` would.
- A `run` or a `launch` that fails at the limit of 10^18 keeps the moves that it has made.
- A network has at most 2^30 nodes and 2^30 exits, which is the graph library's limit.
- A call that moves or releases tokens fails on a node that doesn't exist. One that only reads, and
  `Lattice.node`, panic instead, as an index does.
