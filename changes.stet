// Changes a network that has tokens on it.
//
// The changes are made in turn on a draft, so a list that's refused changes nothing. The network is
// then built again, once for the whole list.

import ./census { Census, Place }
import ./specs/layout { Layout }
import ./ledger { Ledger }
import ./network { Role, max_size }
import ./proofs/refills
import ./switch { Exits }
import ./wiring { Wiring }

pub type Change =
  // Closes every exit of the first node that leads to the second.
  | close(Int, Int)
  // Opens them all again.
  | reopen(Int, Int)
  // Gives the first node an open exit to the second, after its other exits.
  | add_exit(Int, Int)
  // Gives a node a role, and sorts its tokens afresh. A sink can't be given another.
  | set_role(Int, Role)

// Why a change can't be made.
pub type Refusal =
  | no_such_node(Int)
  | no_such_link(Int, Int)
  | negative_room(Int)
  | is_sink(Int)
  | too_many_exits

Refusal is Shown {
  fn text(self) -> Text {
    match self {
      :no_such_node(node) => "there's no node {node}"
      :no_such_link(from, to) => "node {from} has no exit to node {to}"
      :negative_room(node) => "node {node} can't have room for a negative number of tokens"
      :is_sink(node) => "node {node} is a sink, so it can't be given another role"
      :too_many_exits => "a network can have at most {max_size} exits"
    }
  }
}

// The first change of a list that can't be made. `index` counts from 0.
pub data ChangeError { index: Int, reason: Refusal }

ChangeError is Shown {
  fn text(self) -> Text { "the change at index {@index} is refused: {@reason}" }
}

// Returns what takes the place of a ledger and its wiring, once these changes have been made.
internal fn carry_out(changes: [Change], ledger: Ledger, wiring: Wiring) -> (Ledger, Wiring)
    fails ChangeError {
  proved require wiring.fits(ledger)
  claim if succeeds {
    result.1.fits(result.0) and keeps_counts(ledger, wiring, result.0, result.1)
  }

  claim succeeds == layout.allows_first(wiring, changes, changes.size)
  claim if fails ChangeError { index, .. } {
    layout.allows_first(wiring, changes, index)
      and not layout.allows_first(wiring, changes, index + 1)
      and index < changes.size
  }

  claim if succeeds {
    every node in 0..wiring.network.node_count() {
      layout.of(result.1, node) == layout.after(wiring, changes, node)
    }
  }

  claim if succeeds {
    result.0.census.fill_order == layout.fill_order_after(ledger.census, changes)
  }

  proof refills.is_already_tidy(ledger.census.fill_order, ledger.census.places)
  var draft = Draft.new(ledger, max_size - wiring.network.exit_count())
  for index, change in changes {
    invariant draft.comes_from(ledger, wiring) and layout.allows_first(wiring, changes, index)
    invariant draft.fill_order() == layout.fill_order_after(ledger.census, changes[..index])
    invariant draft.spare_exits == max_size - layout.exit_count(wiring, changes[..index])
    invariant every node in 0..draft.roles.size {
      draft.layout(wiring, node) == layout.after(wiring, changes[..index], node)
    }

    prove changes[..index + 1][..index] == changes[..index]
    prove draft.allows(wiring, change) == layout.allows(wiring, changes[..index], change)
    draft.make(change, wiring) catch reason { fail ChangeError { index, reason } }
  }

  draft.finish(ledger, wiring)
}

// Whether every token is where it was, and no rotor or count has been altered.
internal spec fn keeps_counts(
  ledger: Ledger,
  wiring: Wiring,
  next_ledger: Ledger,
  next_wiring: Wiring,
) -> Bool {
  next_ledger.released == ledger.released
    and next_ledger.departures == ledger.departures
    and next_ledger.earlier == ledger.departures
    and every node, departures in ledger.departures {
      next_ledger.census.places[node].tokens() == ledger.census.places[node].tokens()
        and keeps_past(wiring, next_wiring, node, departures)
    }
}

spec fn keeps_past(before: Wiring, after: Wiring, node: Int, departures: Int) -> Bool {
  before.network.has(node)
    and after.network.has(node)
    and before.network.exits(node).is_prefix_of(after.network.exits(node))
    and after.turned(node, departures) == before.turned(node, departures)
    and (every exit in 0..after.network.exits(node).size {
      after.taken(node, departures, exit)
        == if exit < before.network.exits(node).size {
          before.taken(node, departures, exit)
        } else {
          0
        }
    })
    and every to in 0..before.network.node_count() {
      after.sent(node, departures, to) == before.sent(node, departures, to)
    }
}

type Draft {
  roles: List<Role>,
  places: List<Place>,

  // The fill order, but with places left in it that have since lost their position. Taking each one
  // out at once would mean a pass over the list for each change.
  filled: List<Int>,

  // The exits of the nodes that the changes have named so far, and how many more can be added.
  exits: Map<Int, Exits> = Map(),
  spare_exits: Int,
}
  claim @places.size == @roles.size
  claim every node, place in @places { place.is_sound() and place.plays(@roles[node]) }
  claim every node in @filled { 0 <= node < @places.size }
  claim every node, place in @places { not place.has_filled() or @filled.has(node) }

// Whether it has every token where a ledger has it, and has only added to a wiring's exits.
spec fn Draft.comes_from(self, ledger: Ledger, wiring: Wiring) -> Bool {
  @places.size == ledger.census.places.size
    and (every node, place in @places { place.tokens() == ledger.census.places[node].tokens() })
    and @extends(wiring)
}

spec fn Draft.extends(self, wiring: Wiring) -> Bool {
  @roles.size == wiring.network.node_count() and every node, own in @exits {
    wiring.network.has(node) and wiring.network.exits(node).is_prefix_of(own.targets)
  }
}

spec fn Draft.layout(self, wiring: Wiring, node: Int) -> Layout {
  role = @roles.get(node) else Role.pass
  own = @exits.get(node) else return Layout { ..layout.of(wiring, node), role }
  Layout { role, exits: own.targets, is_open: own.flags() }
}

spec fn Draft.fill_order(self) -> List<Int> { refills.tidied(@filled, @places) }

spec fn Draft.allows(self, wiring: Wiring, change: Change) -> Bool {
  size = @roles.size
  match change {
    :close(from, to) | :reopen(from, to) => 0 <= from < size
      and 0 <= to < size
      and any target in @layout(wiring, from).exits { target == to }
    :add_exit(from, to) => 0 <= from < size and 0 <= to < size and @spare_exits > 0
    :set_role(node, role) => 0 <= node < size
      and not (role is :settle(room) and room < 0)
      and (role == :absorb or @roles[node] != :absorb)
  }
}

fn Draft.new(ledger: Ledger, spare_exits: Int) -> Draft {
  Draft {
    roles: List.filled_by(ledger.network.node_count(), node => ledger.network.role(node)),
    places: ledger.census.places,
    filled: ledger.census.fill_order,
    spare_exits,
  }
}

fn Draft.make(edit self, change: Change, wiring: Wiring) fails Refusal {
  proved require @extends(wiring)
  claim @extends(wiring) and @places.size == old @places.size
  claim every node, place in @places { place.tokens() == (old @places)[node].tokens() }
  claim if succeeds and change is :set_role(node, role) {
    has_filled = role is :settle(room) and 0 < room <= @places[node].tokens()
    @fill_order() == layout.reordered((old self).fill_order(), node, has_filled)
  } else {
    @fill_order() == (old self).fill_order()
  }

  claim succeeds == (old self).allows(wiring, change)
  claim if succeeds {
    @spare_exits == old @spare_exits - Int(change is :add_exit(_, _))
      and every node in 0..@roles.size {
        @layout(wiring, node) == (old self).layout(wiring, node).changed(node, change)
      }
  }

  match change {
    :close(from, to) | :reopen(from, to) => {
      @check_node(from)
      @check_node(to)
      edit exits = @exits.get_or_insert_by(from, () => wiring.exits(from))
      if not exits.set_link(to, is_open: change is :reopen(_, _)) { fail :no_such_link(from, to) }
    }
    :add_exit(from, to) => {
      @check_node(from)
      @check_node(to)
      if @spare_exits <= 0 { fail :too_many_exits }
      @exits.get_or_insert_by(from, () => wiring.exits(from)).add(u32(to))
      @spare_exits -= 1
    }
    :set_role(node, role) => @set_role(node, role)
  }
}

fn Draft.check_node(self, node: Int) fails Refusal {
  if not 0 <= node < @roles.size { fail :no_such_node(node) }
}

fn Draft.set_role(edit self, node: Int, role: Role) fails Refusal {
  @check_node(node)
  if role is :settle(room) and room < 0 { fail :negative_room(node) }
  if @roles[node] == :absorb and role != :absorb { fail :is_sink(node) }

  before = @places[node]
  after = Place.new(role, before.resting + before.moving)
  proof refills.one_change(@filled, @places, node, after)
  if after.has_filled() and not before.has_filled() { @filled.push(node) }
  @places[node] = after
  @roles[node] = role
}

fn Draft.finish(take self, ledger: Ledger, wiring: Wiring) -> (Ledger, Wiring) {
  proved require wiring.fits(ledger) and @comes_from(ledger, wiring)
  claim result.1.fits(result.0) and keeps_counts(ledger, wiring, result.0, result.1)
  claim result.0.census.fill_order == (old self).fill_order()
  claim every node in 0..wiring.network.node_count() {
    layout.of(result.1, node) == (old self).layout(wiring, node)
  }

  changed = wiring.with_changes(ledger, @roles, @exits)
  prove every node in 0..@roles.size { changed.agrees_at(ledger, node) } by {
    wiring.carries_on(ledger, node)
  }

  prove every node, departures in ledger.departures {
    keeps_past(wiring, changed, node, departures)
  } by {
    if @exits.has(node) and changed.switches.get(node) is some(switch) {
      prove every to in 0..@roles.size {
        switch.sent(departures, to) == wiring.sent(node, departures, to)
      } by {
        wiring.hands_over_links(node, departures, switch, to)
      }
    }
  }

  census = Census.of(@places, @filled)
  proof census.has_total_of(ledger.census)
  (Ledger.resume(changed.open_network(ledger), census, ledger.departures), changed)
}
