// Changes a network that has tokens on it.
//
// The changes are made in turn on a draft, so a list that's refused changes nothing. The network is
// then built again, once for the whole list.

import ./census { Census, Place }
import ./ledger { Ledger }
import ./network { Network, Node, Role }
import ./wiring { Wiring }

pub type Change =
  // Gives a node a role, and sorts its tokens afresh. A sink can't be given another.
  | set_role(Int, Role)

// Why a change can't be made.
pub type Refusal = no_such_node(Int) | negative_room(Int) | is_sink(Int)

Refusal is Shown {
  fn text(self) -> Text {
    match self {
      :no_such_node(node) => "there's no node {node}"
      :negative_room(node) => "node {node} can't have room for a negative number of tokens"
      :is_sink(node) => "node {node} is a sink, so it can't be given another role"
    }
  }
}

// The first change of a list that can't be made. `index` counts from 0.
pub data ChangeError { index: Int, reason: Refusal }

ChangeError is Shown {
  fn text(self) -> Text { "the change at index {@index} is refused: {@reason}" }
}

// Returns what takes the place of a ledger and its wiring, once these changes have been made.
internal fn carry_out(changes: [Change], ledger: Ledger, wiring: Wiring) -> (Ledger, Wiring)
    fails ChangeError {
  var draft = Draft.new(ledger)
  for index, change in changes {
    draft.make(change) catch reason { fail ChangeError { index, reason } }
  }

  draft.finish(ledger, wiring)
}

type Draft {
  roles: List<Role>,
  places: List<Place>,

  // The fill order, but with places left in it that have since lost their position. Taking each one
  // out at once would mean a pass over the list for each change.
  filled: List<Int>,
}

fn Draft.new(ledger: Ledger) -> Draft {
  Draft {
    roles: List.filled_by(ledger.network.node_count(), node => ledger.network.role(node)),
    places: ledger.census.places,
    filled: ledger.census.fill_order,
  }
}

fn Draft.make(edit self, change: Change) fails Refusal {
  match change {
    :set_role(node, role) => @set_role(node, role)
  }
}

fn Draft.check_node(self, node: Int) fails Refusal {
  if not 0 <= node < @roles.size { fail :no_such_node(node) }
}

fn Draft.set_role(edit self, node: Int, role: Role) fails Refusal {
  @check_node(node)
  if role is :settle(room) and room < 0 { fail :negative_room(node) }
  if @roles[node] == :absorb and role != :absorb { fail :is_sink(node) }

  before = @places[node]
  after = Place.new(role, before.resting + before.moving)
  if after.has_filled() and not before.has_filled() { @filled.push(node) }
  @places[node] = after
  @roles[node] = role
}

fn Draft.finish(take self, ledger: Ledger, wiring: Wiring) -> (Ledger, Wiring) {
  before = wiring.network(ledger)
  whole = rebuilt(@roles.size, node => {
    Node { exits: numbers(before.exits(node)), role: @roles[node], rotor: before.first_rotor(node) }
  })

  // The new ledger's rotors start where the old one's have got to.
  open = rebuilt(@roles.size, node => {
    exits = numbers(ledger.network.exits(node))
    Node { exits, role: @roles[node], rotor: ledger.rotors[node] }
  })

  census = Census.of(@places, @filled)
  (Ledger.resume(open, census, ledger.departures), Wiring { changed: whole })
}

fn rebuilt(node_count: Size, node_at: fn(Int) -> Node) -> Network {
  Network.filled_by(node_count, node_at) catch _ { panic("a change was made that isn't valid") }
}

fn numbers(exits: [u32]) -> List<Int> { exits.map(to => Int(to)) }
