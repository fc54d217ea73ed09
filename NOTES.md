# Notes

## Open questions about the spec
- **Is a trapped token still moving?** The spec adds up settled, absorbed and moving tokens, and
  leaves no fourth kind. So a trapped token counts as moving, and is also reported as trapped.
- **Must batches fill places in the same order as single moves?** The spec asks only for the same
  counts and rotors, so each way of moving reports the order in which it filled them. A leap
  skips the moves, so once one has filled a place, asking for the order fails.

## Rules that must always hold
1. No token is lost or made up: settled, absorbed and moving tokens add up to those released.
2. Every node uses its exits strictly in turn, and the arrivals, traffic and rotors say so.
3. Once all tokens have stopped, it makes no difference whether they moved singly or in batches.
4. A token that can never reach a resting place is reported as trapped, no other token is, and a
   run ends even so.
5. No place holds more tokens than it has room for, and no token passes a place that has room.
6. The fill order has each full place once, in the order in which they filled.
7. A move or a release that's refused changes nothing.
