// The state of a simulation, and the only code that changes it. The claims on Ledger are the
// package's rules, so they hold whichever moves the other modules choose to make.
//
// A ledger is for one fixed network. When that changes, a new ledger carries on from the old one,
// as if each token had been released where it then stood.

import ./census { Census }
import ./proofs/least_action
import ./network { Network }
import ./proofs/no_cycles { leads_down }
import ./rotor

// The most tokens that can be released, and the most that can leave any one node. It keeps every
// count within an Int.
internal const max_count = 1_000_000_000_000_000_000

// Far more tokens than there can ever be.
internal const endless = 2 * max_count

internal type Ledger {
  pub readonly network: Frozen<Network>,
  pub readonly census: Census,
  pub readonly released: Int,
  pub readonly released_at: List<Int>,
  pub readonly departures: List<Int>,
  pub readonly rotors: List<u32>,

  // How many of each node's departures were made under earlier ledgers.
  pub readonly earlier: List<Int>,
}
  claim @census.places.size == @network.node_count() and @rotors.size == @network.node_count()
  claim @released_at.size == @network.node_count() and @departures.size == @network.node_count()
  claim every node, place in @census.places { place.plays(@network.role(node)) }
  claim @earlier.size == @network.node_count()
  claim every node, count in @earlier { 0 <= count <= @departures[node] }

  // No token is lost or made up.
  claim @census.total() == @released and @released == @released_at.sum()
  claim every count in @released_at { 0 <= count <= @released }
  claim 0 <= @released <= max_count and every count in @departures { 0 <= count <= max_count }

  // No token passes a place that has room for it.
  claim every node, count in @recent() {
    count == 0 or (not @census.places[node].has_room() and not @network.exits(node).is_empty())
  }

  // A rotor has turned once for each token that has left its node.
  claim every node, at in @rotors {
    at == rotor.turned(@network.exits(node).size, @network.first_rotor(node), @recent()[node])
  }

  // The tokens that are at a node or have left it are those that were released or sent there.
  claim every node, place in @census.places {
    place.tokens() + @recent()[node] == @released_at[node] + inflow(@network, @recent(), node)
  }

  // No token has made a move that another order of moves could have spared it.
  claim least_action.is_needed(@network, @released_at, @recent())

  // Nothing is ever undone.
  claim every method { @follows(old self) }

// Each node's departures under this ledger.
internal spec fn Ledger.recent(self) -> List<Int> { since(@earlier, @departures) }

spec fn since(earlier: [Int], departures: [Int]) -> List<Int> {
  range_list(0, min(earlier.size, departures.size)).map(node => departures[node] - earlier[node])
}

// How many of the first `count` tokens to leave one node go to another.
internal spec fn traffic(network: Network, from: Int, count: Int, to: Int) -> Int {
  if not 0 <= from < network.node_count() { return 0 }
  rotor.sent(network.exits(from), network.first_rotor(from), count, to)
}

// How many tokens a node has been sent, once each node has sent its number in `departures`.
internal spec fn inflow(network: Network, departures: [Int], to: Int) -> Int {
  range_list(0, departures.size).sum(from => traffic(network, from, departures[from], to))
}

internal fn Ledger.new(take network: Network) -> Ledger {
  claim result.network == old network and result.released == 0
  claim every count in result.released_at { count == 0 }
  claim every count in result.earlier { count == 0 }

  size = network.node_count()
  census = Census.new(List.filled_by(size, node => network.role(node)))
  Ledger.resume(network, census, List.filled(size, 0))
}

// Starts with tokens already on the network, and with departures that count toward max_count.
internal fn Ledger.resume(
  take network: Network,
  take census: Census,
  take departures: List<Int>,
) -> Ledger {
  proved require census.places.size == network.node_count() and census.total() <= max_count
  proved require every node, place in census.places { place.plays(network.role(node)) }
  proved require departures.size == network.node_count()
  proved require every count in departures { 0 <= count <= max_count }
  claim result.network == old network and result.census == old census
  claim result.departures == old departures and result.earlier == old departures
  claim every node, count in result.released_at { count == result.census.places[node].tokens() }

  size = network.node_count()
  released = census.settled + census.absorbed + census.moving
  released_at = census.places.map(place => place.resting + place.moving)
  rotors = List.filled_by(size, node => u32(network.first_rotor(node)))
  Ledger {
    network: Frozen.of(network),
    census,
    released,
    released_at,
    departures,
    rotors,
    earlier: departures,
  }
}

internal fn Ledger.release(edit self, node: Int, count: Int) {
  require @network.has(node), 0 <= count <= max_count - @released
  claim @has_released(old self, node, count) and @departures == old @departures

  @census.add(node, count)
  @released += count
  @released_at[node] += count
}

// Moves one token along one link, and returns the node that it comes to.
internal inline fn Ledger.step(edit self, from: Int) -> Int {
  require @can_send(from, 1)
  claim @has_sent(old self, from, 1)
  claim every node, place in @census.places {
    place.tokens() + Int(node == from) == (old @census).places[node].tokens() + Int(node == result)
  }

  claim result == @network.exits(from)[(old @rotors)[from]]

  exits = @network.exits(from)
  at = @rotors[from]
  to = Int(exits[at])
  proof more_turns(@network, @recent(), from, 1)
  proof least_action.send_keeps_needed(@network, @released_at, @recent(), from, 1)
  proof rotor.one_more_turn(exits.size, at, 0)
  @rotors[from] = u32(rotor.next(exits.size, at))
  @departures[from] += 1
  @census.remove(from, 1)
  @census.add(to, 1)
  to
}

// Moves `count` tokens along one link each, and takes at most one turn for each exit to do it.
internal inline fn Ledger.send(edit self, from: Int, count: Int) {
  require @can_send(from, count)
  claim @has_sent(old self, from, count)
  claim every to, place in @census.places {
    place.tokens() + count * Int(to == from)
      == (old @census).places[to].tokens()
        + rotor.sent(@network.exits(from), (old @rotors)[from], count, to)
  }

  exits = @network.exits(from)
  proof more_turns(@network, @recent(), from, count)
  proof least_action.send_keeps_needed(@network, @released_at, @recent(), from, count)
  @census.remove(from, count)
  @rotors[from] = u32(deal(edit @census, exits, @rotors[from], count))
  @departures[from] += count
}

// Deals tokens out to a node's exits, and returns where that leaves its rotor.
inline fn deal(edit census: Census, exits: [u32], first: Int, count: Int) -> Int {
  proved require 0 <= first < exits.size and count >= 0
  proved require every to in exits { to < census.places.size }
  claim result == rotor.turned(exits.size, first, count)
  claim census.follows(old census) and census.total() == (old census).total() + count
  claim every to, place in census.places {
    place.tokens() == (old census).places[to].tokens() + rotor.sent(exits, first, count, to)
  }

  laps = count / exits.size
  extra = count % exits.size
  var at = first
  for turn in 0..min(count, exits.size) {
    invariant at == rotor.turned(exits.size, first, turn)
    invariant census.total() == (old census).total() + laps * turn + min(turn, extra)
    invariant every to, place in census.places {
      place.tokens()
        == (old census).places[to].tokens()
          + laps * rotor.sent(exits, first, turn, to)
          + rotor.sent(exits, first, min(turn, extra), to)
    }

    census.add(exits[at], laps + Int(turn < extra))
    at = rotor.next(exits.size, at)
  }

  prove every to in 0..census.places.size {
    rotor.sent(exits, first, count, to)
      == laps * rotor.sent(exits, first, exits.size, to) + rotor.sent(exits, first, extra, to)
  } by {
    rotor.whole_laps(exits, first, laps, extra, to)
  }

  if first + extra < exits.size { first + extra } else { first + extra - exits.size }
}

// Has every node send its count of tokens, all at once, and so skips the moves in between. It
// checks that ordinary moves could have done the same, and panics if not:
// - Each node that sends must have been given the tokens to send.
// - No tokens may just have been passed round a cycle. To show that, the last token to leave each
//   node must go to a node that sends none, or to one that has a lower rank.
internal fn Ledger.leap(edit self, counts: [Int], ranks: [u32]) {
  require counts.size == @network.node_count(), ranks.size == counts.size
  require every node, count in counts {
    count == 0
      or (0 < count <= max_count - @departures[node] and not @network.exits(node).is_empty())
  }

  claim @has_same_releases(old self)
  claim every node, count in counts { @departures[node] == (old @departures)[node] + count }
  claim @moves() == (old self).moves() + counts.sum()

  var departures = copy @departures, rotors = copy @rotors, incoming = List.filled(counts.size, 0)
  spec var recent: List<Int> = @recent()
  for from, count in counts {
    invariant departures.size == counts.size and rotors.size == counts.size
    invariant incoming.size == counts.size and incoming.sum() == counts[..from].sum()
    invariant every node, gone in departures {
      gone == @departures[node] + if node < from { counts[node] } else { 0 }
    }

    invariant recent.size == counts.size
      and every node, gone in recent { gone == departures[node] - @earlier[node] }

    invariant every to, more in incoming {
      more >= 0 and inflow(@network, recent, to) == inflow(@network, @recent(), to) + more
    }

    invariant every node in 0..from {
      counts[node] == 0 or leads_down(@network, recent[node], counts, ranks, node)
    }

    if count == 0 { continue }

    exits = @network.exits(from)
    proof more_turns(@network, recent, from, count)
    rotors[from] = u32(rotor.add_shares(edit incoming, exits, rotors[from], count))
    departures[from] += count
    spec recent = recent.with_item_at(from, recent[from] + count)

    last = exits[rotor.previous(exits.size, rotors[from])]
    proof rotor.one_more_turn(exits.size, @network.first_rotor(from), recent[from] - 1)
    if counts[last] > 0 and ranks[last] >= ranks[from] { panic("a leap goes round a cycle") }
  }

  @census.exchange(incoming, counts)
  proof no_cycles.leap_keeps_needed(@network, @released_at, @recent(), recent, counts, ranks)
  @departures = departures
  @rotors = rotors
}

internal inline fn Ledger.can_send(self, from: Int, count: Int) -> Bool {
  @network.has(from)
    and not @network.exits(from).is_empty()
    and 0 < count <= @census.places[from].moving
    and count <= max_count - @departures[from]
}

// How many tokens at a node are free to leave it, or a number below 1 if none is. `held` is how
// many moving tokens are to be left standing at each node.
internal inline fn Ledger.spare(self, held: [Int], node: Int) -> Int {
  @census.places[node].moving - held[node]
}

// Whether this has all the releases, moves and resting tokens of `before`, and its fill order.
internal spec fn Ledger.follows(self, before: Ledger) -> Bool {
  @network == before.network
    and @earlier == before.earlier
    and @census.follows(before.census)
    and least_action.is_at_most(before.released_at, @released_at)
    and least_action.is_at_most(before.recent(), @recent())
}

// Whether no node has more moving tokens than its number in `held`.
internal spec fn Ledger.has_stopped(self, held: [Int]) -> Bool {
  held.size == @census.places.size
    and every node, place in @census.places { place.moving <= held[node] }
}

// How many moves have been made, in the router's whole life.
internal spec fn Ledger.moves(self) -> Int { @departures.sum() }

// Whether some node can't send its moving tokens, or `most` of them if it has more, without passing
// max_count. No node has more tokens than that, so a `most` of max_count means all of them.
internal spec fn Ledger.would_pass_max_count(self, most: Int) -> Bool {
  any node, place in @census.places { @departures[node] + min(place.moving, most) > max_count }
}

// Whether two ledgers are for the same network, began with the same departures, and have had as
// many tokens released at each node.
internal spec fn Ledger.has_same_releases(self, other: Ledger) -> Bool {
  @network == other.network and @earlier == other.earlier and @released_at == other.released_at
}

// Whether this has had the same releases as `before`, and then `count` more tokens at one node.
internal spec fn Ledger.has_released(self, before: Ledger, node: Int, count: Int) -> Bool {
  @network == before.network
    and @released == before.released + count
    and @network.has(node)
    and @released_at == before.released_at.with_item_at(node, before.released_at[node] + count)
}

// Whether this is `before` after `count` more tokens have left one node.
internal spec fn Ledger.has_sent(self, before: Ledger, from: Int, count: Int) -> Bool {
  @has_same_releases(before)
    and @departures == before.departures.with_item_at(from, before.departures[from] + count)
    and @recent() == before.recent().with_item_at(from, before.recent()[from] + count)
}

proof fn more_turns(network: Network, departures: [Int], from: Int, count: Int) {
  require network.has(from), departures.size == network.node_count()
  require departures[from] >= 0, count >= 0, not network.exits(from).is_empty()

  spec exits = network.exits(from)
  spec first = network.first_rotor(from)
  spec at = rotor.turned(exits.size, first, departures[from])
  spec after = departures.with_item_at(from, departures[from] + count)
  claim rotor.turned(exits.size, first, departures[from] + count)
    == rotor.turned(exits.size, at, count)
  claim every to in 0..departures.size {
    inflow(network, after, to) == inflow(network, departures, to) + rotor.sent(exits, at, count, to)
  } by {
    inflow_changes(network, departures, from, departures[from] + count, to)
    rotor.in_two_parts(exits, first, departures[from], count, to)
  }

  rotor.turns_add_up(exits.size, first, departures[from], count)
}

proof fn inflow_changes(network: Network, departures: [Int], from: Int, count: Int, to: Int) {
  require 0 <= from < departures.size

  spec after = departures.with_item_at(from, count)
  claim inflow(network, after, to) - traffic(network, from, count, to)
    == inflow(network, departures, to) - traffic(network, from, departures[from], to)

  sum_differs_at(
    range_list(0, departures.size),
    from,
    node => traffic(network, node, after[node], to),
    node => traffic(network, node, departures[node], to),
  )
}
