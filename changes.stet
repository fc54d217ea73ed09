// Changes a network that has tokens on it.
//
// The changes are made in turn on a draft, so a list that's refused changes nothing. The network is
// then built again, once for the whole list.

import ./census { Census, Place }
import ./ledger { Ledger }
import ./network { Network, Node, Role, max_size }
import ./switch { Exits }
import ./wiring { Wiring }

pub type Change =
  // Closes every exit of the first node that leads to the second.
  | close(Int, Int)
  // Opens them all again.
  | reopen(Int, Int)
  // Gives the first node an open exit to the second, after its other exits.
  | add_exit(Int, Int)
  // Gives a node a role, and sorts its tokens afresh. A sink can't be given another.
  | set_role(Int, Role)

// Why a change can't be made.
pub type Refusal =
  | no_such_node(Int)
  | no_such_link(Int, Int)
  | negative_room(Int)
  | is_sink(Int)
  | too_many_exits

Refusal is Shown {
  fn text(self) -> Text {
    match self {
      :no_such_node(node) => "there's no node {node}"
      :no_such_link(from, to) => "node {from} has no exit to node {to}"
      :negative_room(node) => "node {node} can't have room for a negative number of tokens"
      :is_sink(node) => "node {node} is a sink, so it can't be given another role"
      :too_many_exits => "a network can have at most {max_size} exits"
    }
  }
}

// The first change of a list that can't be made. `index` counts from 0.
pub data ChangeError { index: Int, reason: Refusal }

ChangeError is Shown {
  fn text(self) -> Text { "the change at index {@index} is refused: {@reason}" }
}

// Returns what takes the place of a ledger and its wiring, once these changes have been made.
internal fn carry_out(changes: [Change], ledger: Ledger, wiring: Wiring) -> (Ledger, Wiring)
    fails ChangeError {
  var draft = Draft.new(ledger, max_size - wiring.network.exit_count())
  for index, change in changes {
    draft.make(change, wiring) catch reason { fail ChangeError { index, reason } }
  }

  draft.finish(ledger, wiring)
}

type Draft {
  roles: List<Role>,
  places: List<Place>,

  // The fill order, but with places left in it that have since lost their position. Taking each one
  // out at once would mean a pass over the list for each change.
  filled: List<Int>,

  // The exits of the nodes that the changes have named so far, and how many more can be added.
  exits: Map<Int, Exits> = Map(),
  spare_exits: Int,
}

fn Draft.new(ledger: Ledger, spare_exits: Int) -> Draft {
  Draft {
    roles: List.filled_by(ledger.network.node_count(), node => ledger.network.role(node)),
    places: ledger.census.places,
    filled: ledger.census.fill_order,
    spare_exits,
  }
}

fn Draft.make(edit self, change: Change, wiring: Wiring) fails Refusal {
  match change {
    :close(from, to) | :reopen(from, to) => {
      @check_node(from)
      @check_node(to)
      edit exits = @exits.get_or_insert_by(from, () => wiring.exits(from))
      if not exits.set_link(to, is_open: change is :reopen(_, _)) { fail :no_such_link(from, to) }
    }
    :add_exit(from, to) => {
      @check_node(from)
      @check_node(to)
      if @spare_exits <= 0 { fail :too_many_exits }
      @exits.get_or_insert_by(from, () => wiring.exits(from)).add(u32(to))
      @spare_exits -= 1
    }
    :set_role(node, role) => @set_role(node, role)
  }
}

fn Draft.check_node(self, node: Int) fails Refusal {
  if not 0 <= node < @roles.size { fail :no_such_node(node) }
}

fn Draft.set_role(edit self, node: Int, role: Role) fails Refusal {
  @check_node(node)
  if role is :settle(room) and room < 0 { fail :negative_room(node) }
  if @roles[node] == :absorb and role != :absorb { fail :is_sink(node) }

  before = @places[node]
  after = Place.new(role, before.resting + before.moving)
  if after.has_filled() and not before.has_filled() { @filled.push(node) }
  @places[node] = after
  @roles[node] = role
}

fn Draft.finish(take self, ledger: Ledger, wiring: Wiring) -> (Ledger, Wiring) {
  var switches = copy wiring.switches
  for node, exits in @exits { switches[node] = wiring.switch_to(ledger, node, exits) }

  before = wiring.network
  whole = rebuilt(@roles.size, node => {
    exits = if switches.get(node) is some(switch) {
      switch.exits.targets[..]
    } else {
      before.exits(node)
    }

    Node { exits: numbers(exits), role: @roles[node], rotor: before.first_rotor(node) }
  })

  // The new ledger has just the open exits, and its rotors start where the old one's have got to.
  open = rebuilt(@roles.size, node => {
    role = @roles[node]
    if switches.get(node) is some(switch) {
      Node { exits: switch.open_targets(), role, rotor: switch.turn_at(ledger.departures[node]) }
    } else {
      Node { exits: numbers(before.exits(node)), role, rotor: ledger.rotors[node] }
    }
  })

  census = Census.of(@places, @filled)
  (Ledger.resume(open, census, ledger.departures), Wiring { network: Frozen.of(whole), switches })
}

fn rebuilt(node_count: Size, node_at: fn(Int) -> Node) -> Network {
  Network.filled_by(node_count, node_at) catch _ { panic("a change was made that isn't valid") }
}

fn numbers(exits: [u32]) -> List<Int> { exits.map(to => Int(to)) }
