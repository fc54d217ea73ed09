// The order in which nodes send their batches.
//
// It clears one group at a time, upstream first, so a node that's on no cycle sends only one batch.
// Within a group, it's first come first served.

import ./groups { Groups }
import ./ledger { Ledger }
import ./rotor

internal type Schedule {
  // The nodes of the open group that have tokens to send.
  queue: Deque<u32>,

  // The position, in the groups' order, of the first node whose group is yet to be opened.
  unopened: Int,

  // Whether each node is in the queue, or in a group that's yet to be opened. Tokens that come to
  // such a node wait there for its turn.
  pub readonly has_turn_coming: List<Bool>,
}

// Whether every node that's said to have a turn coming will get one.
internal spec fn Schedule.is_sound(self, groups: Groups) -> Bool {
  @has_turn_coming.size == groups.order.size
    and 0 <= @unopened <= groups.order.size
    and are_listed(@has_turn_coming, @queue.items(), groups.order, @unopened)
}

spec fn are_listed(flags: [Bool], queue: [u32], order: [u32], unopened: Int) -> Bool {
  every node, flag in flags {
    not flag
      or (any queued in queue { queued == node })
      or any at, later in order { at >= unopened and later == node }
  }
}

// Whether every node that has tokens to send has a turn coming.
internal spec fn Schedule.covers(self, ledger: Ledger, held: [Int]) -> Bool {
  @covers_all_but(ledger, held, -1)
}

internal spec fn Schedule.covers_all_but(self, ledger: Ledger, held: [Int], sender: Int) -> Bool {
  held.size == ledger.census.places.size
    and @has_turn_coming.size == held.size
    and every node, place in ledger.census.places {
      node == sender or @has_turn_coming[node] or place.moving <= held[node]
    }
}

internal inline fn Schedule.new(groups: Groups) -> Schedule {
  claim result.is_sound(groups) and every flag in result.has_turn_coming { flag }

  Schedule { queue: Deque(), unopened: 0, has_turn_coming: List.filled(groups.order.size, true) }
}

// Returns the node whose turn it is, or none if no token is free to move.
internal inline fn Schedule.take_turn(
  edit self,
  groups: Groups,
  ledger: Ledger,
  held: [Int],
) -> u32? {
  proved require @is_sound(groups) and @covers(ledger, held)
  claim @is_sound(groups)
  claim if result is some(from) {
    from < held.size and @covers_all_but(ledger, held, from) and not @has_turn_coming[from]
  } else {
    ledger.has_stopped(held)
  }

  loop {
    invariant @is_sound(groups) and @covers(ledger, held)

    if @queue.pop_front() is some(from) {
      @has_turn_coming[from] = false
      return from
    }

    if @unopened == groups.order.size { return none }
    @open_next_group(groups, ledger, held)
  }
}

inline fn Schedule.open_next_group(edit self, groups: Groups, ledger: Ledger, held: [Int]) {
  proved require @is_sound(groups) and @covers(ledger, held) and @unopened < groups.order.size
  claim @is_sound(groups) and @covers(ledger, held)

  end = groups.end_of(@unopened)
  for at in @unopened..end {
    invariant are_listed(@has_turn_coming, @queue.items(), groups.order, at)

    node = groups.order[at]
    @has_turn_coming[node] = ledger.spare(held, node) > 0
    if @has_turn_coming[node] { @queue.push_back(node) }
  }

  @unopened = end
}

// Whether a node has tokens to send, and no turn coming in which to send them.
internal inline fn Schedule.misses(self, ledger: Ledger, held: [Int], node: Int) -> Bool {
  not @has_turn_coming[node] and ledger.spare(held, node) > 0
}

// Queues the nodes that now need a turn, after `count` tokens have left by `exits`, beginning at
// the position `first`.
internal inline fn Schedule.add_targets(
  edit self,
  groups: Groups,
  ledger: Ledger,
  held: [Int],
  exits: [u32],
  first: Int,
  count: Int,
) {
  proved require @is_sound(groups) and held.size == groups.order.size
  proved require held.size == ledger.census.places.size and 0 <= first < exits.size and count >= 0
  proved require every node, place in ledger.census.places {
    @has_turn_coming[node]
      or place.moving <= held[node]
      or rotor.sent(exits, first, count, node) > 0
  }

  claim @is_sound(groups) and @covers(ledger, held)

  // A small batch at a large hub uses only a few of its exits.
  used = min(count, exits.size)
  prove every node, place in ledger.census.places {
    @has_turn_coming[node] or place.moving <= held[node] or rotor.sent(exits, first, used, node) > 0
  } by {
    rotor.first_lap_reaches_all(exits, first, count, node)
  }

  var at = first
  for turn in 0..used {
    invariant at == rotor.turned(exits.size, first, turn) and @is_sound(groups)
    invariant every node, place in ledger.census.places {
      @has_turn_coming[node]
        or place.moving <= held[node]
        or (rotor.sent(exits, first, used, node) > 0 and rotor.sent(exits, first, turn, node) == 0)
    }

    to = exits[at]
    if @misses(ledger, held, to) {
      @has_turn_coming[to] = true
      @queue.push_back(to)
    }

    at = rotor.next(exits.size, at)
  }
}
