// The moves that a run may still make.

import ./ledger { max_count }

// With no limit, nothing is ever taken off `left`. Such a run can make more moves than an Int can
// count, but no more than max_count in one batch.
internal type Budget { pub readonly left: Int, pub readonly has_limit: Bool }
  claim 0 <= @left <= max_count and (@has_limit or @left == max_count)

internal fn Budget.new(limit: Int) -> Budget {
  proved require 0 <= limit <= max_count

  Budget { left: limit, has_limit: true }
}

internal fn Budget.unlimited() -> Budget { Budget { left: max_count, has_limit: false } }

internal inline fn Budget.is_spent(self) -> Bool { @has_limit and @left == 0 }

// How many tokens of a batch may move.
internal inline fn Budget.share_of(self, count: Int) -> Int {
  if @has_limit { min(count, @left) } else { count }
}

internal fn Budget.covers(self, moves: i128) -> Bool { not @has_limit or moves <= @left }

internal inline fn Budget.spend(edit self, moves: i128) {
  proved require moves >= 0 and @covers(moves)

  if @has_limit { @left -= Int(moves) }
}

// Whether this is `before` with that many moves counted off it.
internal spec fn Budget.has_spent(self, before: Budget, moves: Int) -> Bool {
  moves >= 0 and @has_limit == before.has_limit and (not @has_limit or @left == before.left - moves)
}
