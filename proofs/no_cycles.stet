// Why a leap that passes the ledger's checks makes no needless move. Nothing here is compiled.
//
// Suppose that a leap took some nodes ahead of a list of departures that's enough, and call those
// nodes leaders. They could only have had the tokens for that from each other, so each leader's
// last exit goes to a leader. But then the one with the lowest rank doesn't lead down.

import ./least_action { fills, is_at_most, is_enough, is_needed, left_at }
import ../ledger { traffic }
import ../network { Network }
import ../rotor

// Where the last of `count` tokens to leave a node went.
pub spec fn last_exit(network: Network, from: Int, count: Int) -> Int {
  if not 0 <= from < network.node_count() or network.exits(from).is_empty() { return -1 }

  exits = network.exits(from)
  exits[rotor.turned(exits.size, network.first_rotor(from), count - 1)]
}

// Whether the last token to leave a node in a leap went to one that sent none, or of a lower rank.
pub spec fn leads_down(
  network: Network,
  gone: Int,
  counts: [Int],
  ranks: [u32],
  from: Int,
) -> Bool {
  last = last_exit(network, from, gone)
  0 <= from < ranks.size
    and 0 <= last < counts.size
    and last < ranks.size
    and (counts[last] == 0 or ranks[last] < ranks[from])
}

pub proof fn leap_keeps_needed(
  network: Network,
  released_at: [Int],
  before: [Int],
  after: [Int],
  counts: [Int],
  ranks: [u32],
) {
  spec size = network.node_count()

  require released_at.size == size, before.size == size, after.size == size
  require counts.size == size, ranks.size == size, is_needed(network, released_at, before)
  require every node, count in counts {
    after[node] == before[node] + count
      and count >= 0
      and (count == 0
        or (fills(network, node, left_at(network, released_at, after, node))
          and leads_down(network, after[node], counts, ranks, node)))
  }

  claim is_needed(network, released_at, after)

  prove every other: List<Int> {
    if is_enough(network, released_at, other, after) { is_at_most(after, other) }
  } by {
    prove is_enough(network, released_at, other, before)
    spec race = Race { network, ours: after, other }
    leaders_feed_each_other(race, released_at)
    prove every node in 0..size { after[node] <= other[node] } by {
      is_no_leader(race, counts, ranks, node)
    }
  }
}

// Two lists of departures for one network.
spec data Race { network: Network, ours: List<Int>, other: List<Int> }

spec fn Race.has(self, node: Int) -> Bool { 0 <= node < @ours.size and node < @other.size }

spec fn Race.nodes(self) -> List<Int> { range_list(0, @ours.size) }

spec fn Race.lead(self, node: Int) -> Int {
  if @has(node) { max(@ours[node] - @other[node], 0) } else { 0 }
}

// Whether a node is a leader whose last exit doesn't go to a leader.
spec fn Race.strays(self, node: Int) -> Bool {
  @lead(node) > 0 and @lead(last_exit(@network, node, @ours[node])) == 0
}

// How many of a node's departures after the first `start`, up to `end`, go to the leader `to`.
spec fn Race.fed_between(self, from: Int, start: Int, end: Int, to: Int) -> Int {
  if start >= end or @lead(to) == 0 { return 0 }
  traffic(@network, from, end, to) - traffic(@network, from, start, to)
}

// How many of the departures that make up one node's lead go to the leader `to`.
spec fn Race.fed(self, from: Int, to: Int) -> Int {
  if @has(from) { @fed_between(from, @other[from], @ours[from], to) } else { 0 }
}

spec fn Race.fed_by(self, from: Int) -> Int { @nodes().sum(to => @fed(from, to)) }

spec fn Race.fed_to(self, to: Int) -> Int { @nodes().sum(from => @fed(from, to)) }

proof fn is_no_leader(race: Race, counts: [Int], ranks: [u32], node: Int) {
  spec size = race.ours.size

  require race.other.size == size, counts.size == size, ranks.size == size, 0 <= node < size
  require every at in 0..size {
    if race.lead(at) > 0 {
      counts[at] != 0
        and leads_down(race.network, race.ours[at], counts, ranks, at)
        and not race.strays(at)
    }
  }

  decreases ranks[node]

  claim race.lead(node) == 0

  if race.lead(node) > 0 {
    is_no_leader(race, counts, ranks, last_exit(race.network, node, race.ours[node]))
  }
}

proof fn leaders_feed_each_other(race: Race, released_at: [Int]) {
  spec size = race.ours.size
  spec nodes = race.nodes()

  require is_enough(race.network, released_at, race.other, race.ours), race.other.size == size
  require every node in 0..size {
    if race.lead(node) > 0 {
      fills(race.network, node, left_at(race.network, released_at, race.ours, node))
    }
  }

  claim every node in 0..size { not race.strays(node) }

  // A leader was fed at least its lead.
  prove every to in nodes { race.lead(to) <= race.fed_to(to) } by {
    lead_was_fed(race, released_at, to)
  }

  sum_le(nodes, to => race.lead(to), to => race.fed_to(to))

  // It feeds the leaders at most its lead, and less than that if it strays.
  prove every from in nodes {
    race.fed_by(from) + Int(race.strays(from)) <= race.lead(from)
  } by {
    feeds_at_most(race, from, race.other[from], race.ours[from])
    sum_same(
      nodes,
      to => race.fed(from, to),
      to => race.fed_between(from, race.other[from], race.ours[from], to),
    )
  }

  // So the leaders together feed each other at most their leads, less one for each that strays.
  sum_le(nodes, from => race.fed_by(from) + Int(race.strays(from)), from => race.lead(from))

  // The two totals are of the same tokens, so that leaves none to stray.
  sum_by_rows_or_columns(
    nodes,
    nodes,
    (from, to) => race.fed(from, to),
    from => race.fed_by(from),
    to => race.fed_to(to),
  )
  prove every node in 0..size { not race.strays(node) } by {
    sum_without(nodes, node, from => Int(race.strays(from)))
  }
}

proof fn lead_was_fed(race: Race, released_at: [Int], to: Int) {
  spec network = race.network

  require is_enough(network, released_at, race.other, race.ours),
    race.ours.size == race.other.size,
    race.has(to)
  require race.lead(to) == 0 or fills(network, to, left_at(network, released_at, race.ours, to))

  claim race.lead(to) <= race.fed_to(to)

  if race.lead(to) > 0 {
    sum_le(
      race.nodes(),
      from => traffic(network, from, race.ours[from], to)
        - traffic(network, from, race.other[from], to),
      from => race.fed(from, to),
    )
  }
}

proof fn feeds_at_most(race: Race, from: Int, start: Int, end: Int) {
  spec last = last_exit(race.network, from, end)

  require start >= 0
  decreases end - start

  claim race.nodes().sum(to => race.fed_between(from, start, end, to))
    <= if start >= end { 0 } else { end - start - Int(race.lead(last) == 0) }

  if start < end {
    feeds_at_most(race, from, start, end - 1)

    if race.lead(last) > 0 {
      sum_differs_at(
        race.nodes(),
        last,
        to => race.fed_between(from, start, end, to),
        to => race.fed_between(from, start, end - 1, to),
      )
    } else {
      sum_same(
        race.nodes(),
        to => race.fed_between(from, start, end, to),
        to => race.fed_between(from, start, end - 1, to),
      )
    }
  }
}
