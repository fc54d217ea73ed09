// The network as a router's user sees it, and what has passed along its exits in the router's whole
// life. A Ledger knows only the open exits, and what has happened since the last change.

part proofs/wiring

import ./ledger { Ledger }
import ./network { Network, Node, Role }
import ./specs/open_turns
import ./rotor
import ./switch { Exits, Switch }

internal type Wiring {
  // Until the first change, it's shared with the ledger.
  pub readonly network: Frozen<Network>,

  // The nodes whose exits have ever been changed. The others have used all of theirs in turn, ever
  // since their first rotor. A change shares the switches that it leaves alone.
  pub readonly switches: Map<Int, Frozen<Switch>> = Map(),
}
  claim every node, switch in @switches {
    @network.has(node) and switch.exits.targets == @network.exits(node)
  }

// Whether a ledger runs on just the open exits, and took over with each rotor where it had got to.
internal spec fn Wiring.fits(self, ledger: Ledger) -> Bool {
  ledger.network.node_count() == @network.node_count()
    and every node, departures in ledger.earlier { @fits_at(ledger.network, node, departures) }
}

spec fn Wiring.fits_at(self, open: Network, node: Int, departures: Int) -> Bool {
  if not (open.has(node) and @network.has(node)) { return false }
  if open.role(node) != @network.role(node) { return false }

  exits = open.exits(node)
  switch = @switches.get(node)
    else return exits == @network.exits(node)
      and open.first_rotor(node) == rotor.turned(exits.size, @network.first_rotor(node), departures)

  switch.allows(departures)
    and open.first_rotor(node)
      == rotor.turned(exits.size, switch.first_turn(), departures - switch.departures)
    and exits.size == switch.open.size
    and every turn, exit in switch.open { exits[turn] == switch.exits.targets[exit] }
}

// A flag for each of a node's exits, which is set if it's open.
internal spec fn Wiring.flags(self, node: Int) -> List<Bool> {
  if @switches.get(node) is some(switch) { return switch.exits.flags() }
  if @network.has(node) { @network.exits(node).map(_ => true) } else { [] }
}

// Where a node's rotor points once it has had this many departures, if tokens leave one at a time.
internal spec fn Wiring.turned(self, node: Int, departures: Int) -> Int {
  if @switches.get(node) is some(switch) { return switch.turned(departures) }
  if not @network.has(node) { return 0 }
  rotor.turned(@network.exits(node).size, @network.first_rotor(node), departures)
}

// The same, for the traffic on one exit.
internal spec fn Wiring.taken(self, from: Int, departures: Int, exit: Int) -> Int {
  if @switches.get(from) is some(switch) { return switch.taken(departures, exit) }
  if not @network.has(from) { return 0 }
  rotor.taken(@network.exits(from).size, @network.first_rotor(from), departures, exit)
}

// The same, for all of the exits that lead to one node.
internal spec fn Wiring.sent(self, from: Int, departures: Int, to: Int) -> Int {
  if @switches.get(from) is some(switch) { return switch.sent(departures, to) }
  ledger.traffic(@network, from, departures, to)
}

internal fn Wiring.new(ledger: Ledger) -> Wiring {
  claim result.network == ledger.network and result.switches.is_empty()

  Wiring { network: ledger.network }
}

internal fn Wiring.exits(self, node: Int) -> Exits {
  proved require @network.has(node)
  claim result.targets == @network.exits(node) and result.flags() == @flags(node)

  if @switches.get(node) is some(switch) { return switch.exits }
  Exits.new(@network.exits(node))
}

internal fn Wiring.is_open(self, node: Int, exit: Int) -> Bool {
  switch = @switches.get(node) else return true
  switch.exits.is_open(exit)
}

internal fn Wiring.rotor(self, ledger: Ledger, node: Int) -> Int {
  proved require @fits(ledger) and @network.has(node)
  claim result == @turned(node, ledger.departures[node])
  claim result == 0 or 0 <= result < @network.exits(node).size

  proof @carries_on(ledger, node)
  switch = @switches.get(node) else return ledger.rotors[node]
  switch.rotor_at(ledger.departures[node])
}

internal fn Wiring.exit_traffic(self, ledger: Ledger, from: Int, exit: Int) -> Int {
  proved require @fits(ledger) and @network.has(from) and 0 <= exit < @network.exits(from).size
  claim result == @taken(from, ledger.departures[from], exit)

  departures = ledger.departures[from]
  if @switches.get(from) is some(switch) { return switch.traffic_at(departures, exit) }
  rotor.exit_share(@network.exits(from).size, @network.first_rotor(from), departures, exit)
}

internal fn Wiring.traffic(self, ledger: Ledger, from: Int, to: Int) -> Int {
  proved require @fits(ledger) and @network.has(from)
  claim result == @sent(from, ledger.departures[from], to)

  departures = ledger.departures[from]
  if @switches.get(from) is some(switch) { return switch.traffic_to(departures, to) }
  rotor.share(@network.exits(from), @network.first_rotor(from), departures, to)
}

// Returns a wiring in which every node has its new role, and some have new exits.
internal fn Wiring.with_changes(
  self,
  ledger: Ledger,
  roles: [Role],
  exits: Map<Int, Exits>,
) -> Wiring {
  proved require @fits(ledger) and roles.size == @network.node_count()
  proved require every node, own in exits {
    @network.has(node) and @network.exits(node).is_prefix_of(own.targets)
  }

  claim result.network.node_count() == roles.size
  claim every node, role in roles {
    result.network.role(node) == role
      and result.network.first_rotor(node) == @network.first_rotor(node)
      and if exits.get(node) is some(own) {
        result.switches.get(node) is some(switch)
          and identical(switch.exits, own)
          and @hands_over(node, ledger.departures[node], switch)
      } else {
        identical(result.switches.get(node), @switches.get(node))
          and result.network.exits(node) == @network.exits(node)
      }
  }

  var switches = copy @switches
  for node, own in exits {
    invariant every other: Int {
      if exits.get(other) is some(given) and not _rest.has(other) {
        switches.get(other) is some(switch)
          and identical(switch.exits, given)
          and @hands_over(other, ledger.departures[other], switch)
      } else {
        identical(switches.get(other), @switches.get(other))
      }
    }

    switches[node] = Frozen.of(@switch_to(ledger, node, own))
  }

  network = built(roles.size, node => {
    targets = if switches.get(node) is some(switch) {
      switch.exits.targets[..]
    } else {
      @network.exits(node)
    }

    Node { exits: numbers(targets), role: roles[node], rotor: @network.first_rotor(node) }
  })

  Wiring { network: Frozen.of(network), switches }
}

fn Wiring.switch_to(self, ledger: Ledger, node: Int, take exits: Exits) -> Switch {
  proved require @fits(ledger)
    and @network.has(node)
    and @network.exits(node).size <= exits.targets.size
  claim identical(result.exits, old exits) and @hands_over(node, ledger.departures[node], result)

  degree = @network.exits(node).size
  carried = List.filled_by(exits.targets.size, exit => {
    if exit < degree { @exit_traffic(ledger, node, exit) } else { 0 }
  })

  Switch.new(exits, @rotor(ledger, node), ledger.departures[node], carried)
}

// Whether a switch begins with the rotor and the traffic that a node has after these departures.
internal spec fn Wiring.hands_over(self, node: Int, departures: Int, switch: Switch) -> Bool {
  @network.has(node)
    and switch.departures == departures
    and switch.rotor == @turned(node, departures)
    and every exit, count in switch.carried {
      count == if exit < @network.exits(node).size { @taken(node, departures, exit) } else { 0 }
    }
}

// Returns the network for a ledger that's to take over from this one. It has just the open exits,
// and its rotors start where they've got to.
internal fn Wiring.open_network(self, ledger: Ledger) -> Network {
  proved require ledger.network.node_count() == @network.node_count()
  proved require every node in 0..@network.node_count() { @agrees_at(ledger, node) }
  claim result.node_count() == @network.node_count()
  claim every node, departures in ledger.departures { @fits_at(result, node, departures) }

  built(@network.node_count(), node => {
    role = @network.role(node)
    if @switches.get(node) is some(switch) {
      Node { exits: switch.open_targets(), role, rotor: switch.turn_at(ledger.departures[node]) }
    } else {
      Node { exits: numbers(@network.exits(node)), role, rotor: ledger.rotors[node] }
    }
  })
}

// Whether a node's departures in a ledger are possible, and its rotor there is right if it has no
// switch.
internal spec fn Wiring.agrees_at(self, ledger: Ledger, node: Int) -> Bool {
  if not ledger.network.has(node) { return false }

  departures = ledger.departures[node]
  switch = @switches.get(node) else return ledger.rotors[node] == @turned(node, departures)
  switch.allows(departures)
}

fn built(node_count: Size, node_at: fn(Int) -> Node) -> Network {
  Network.filled_by(node_count, node_at) catch _ { panic("a change was made that isn't valid") }
}

fn numbers(exits: [u32]) -> List<Int> { exits.map(to => Int(to)) }
