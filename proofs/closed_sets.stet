// Why a set of nodes with no way out never loses a token. Nothing here is compiled.
//
// Each token that leaves a member arrives at a member, so the set's arrivals make up for all of
// its departures.

import ../census { Place }
import ../ledger { Ledger, inflow, traffic }
import ../network { Network }
import ./no_cycles
import ../reach { is_closed }

// How many more tokens are on a node than before, or 0 if it isn't in the set.
pub spec fn gain(members: [Bool], before: [Place], after: [Place], node: Int) -> Int {
  if not 0 <= node < min(members.size, min(before.size, after.size)) or not members[node] {
    return 0
  }

  after[node].tokens() - before[node].tokens()
}

pub proof fn keeps_its_tokens(members: [Bool], before: Ledger, after: Ledger) {
  require after.follows(before), is_closed(before.network, members)

  spec nodes = range_list(0, members.size)
  claim nodes.sum(node => gain(members, before.census.places, after.census.places, node)) >= 0

  spec span = Span {
    network: before.network,
    members,
    before: before.recent(),
    after: after.recent(),
  }

  prove every to in nodes {
    span.passed_to(to) - span.passed_by(to)
      <= gain(members, before.census.places, after.census.places, to)
  } by {
    passes_all(span, to)
    passed_arrive(span, to)
  }

  passing_balances(span)
}

// A set's members, and every node's departures at two times.
spec data Span { network: Network, members: List<Bool>, before: List<Int>, after: List<Int> }

spec fn Span.nodes(self) -> List<Int> { range_list(0, @members.size) }

spec fn Span.has(self, node: Int) -> Bool {
  0 <= node < min(@members.size, min(@before.size, @after.size)) and @members[node]
}

// How many tokens left a member between the two times.
spec fn Span.left(self, node: Int) -> Int {
  if @has(node) { @after[node] - @before[node] } else { 0 }
}

// How many of the first `count` tokens to leave a node went to `to`, if that's a member.
spec fn Span.kept(self, from: Int, count: Int, to: Int) -> Int {
  if @has(to) { traffic(@network, from, count, to) } else { 0 }
}

// How many tokens went from one member to another between the two times.
spec fn Span.passed(self, from: Int, to: Int) -> Int {
  if @has(from) {
    @kept(from, @after[from], to) - @kept(from, @before[from], to)
  } else {
    0
  }
}

spec fn Span.passed_by(self, from: Int) -> Int { @nodes().sum(to => @passed(from, to)) }

spec fn Span.passed_to(self, to: Int) -> Int { @nodes().sum(from => @passed(from, to)) }

spec fn Span.is_sound(self) -> Bool {
  is_closed(@network, @members)
    and @before.size == @members.size
    and @after.size == @members.size
    and every node, count in @after {
      0 <= @before[node] <= count and (count == 0 or not @network.exits(node).is_empty())
    }
}

proof fn passing_balances(span: Span) {
  claim span.nodes().sum(node => span.passed_to(node) - span.passed_by(node)) == 0

  sum_by_rows_or_columns(
    span.nodes(),
    span.nodes(),
    (from, to) => span.passed(from, to),
    from => span.passed_by(from),
    to => span.passed_to(to),
  )
}

proof fn passes_all(span: Span, from: Int) {
  require span.is_sound()
  claim span.passed_by(from) == span.left(from)

  if span.has(from) {
    keeps_all(span, from, span.before[from])
    keeps_all(span, from, span.after[from])
    sum_same(
      span.nodes(),
      to => span.passed(from, to),
      to => span.kept(from, span.after[from], to) - span.kept(from, span.before[from], to),
    )
  }
}

proof fn keeps_all(span: Span, from: Int, count: Int) {
  require span.is_sound(), span.has(from), 0 <= count <= span.after[from]
  decreases count
  claim span.nodes().sum(to => span.kept(from, count, to)) == count

  if count > 0 {
    keeps_all(span, from, count - 1)
    sum_differs_at(
      span.nodes(),
      no_cycles.last_exit(span.network, from, count),
      to => span.kept(from, count, to),
      to => span.kept(from, count - 1, to),
    )
  }
}

proof fn passed_arrive(span: Span, to: Int) {
  require span.is_sound()
  claim span.passed_to(to)
    <= if span.has(to) {
      inflow(span.network, span.after, to) - inflow(span.network, span.before, to)
    } else {
      0
    }

  if span.has(to) {
    sum_le(
      span.nodes(),
      from => span.passed(from, to),
      from => traffic(span.network, from, span.after[from], to)
        - traffic(span.network, from, span.before[from], to),
    )
  }
}
