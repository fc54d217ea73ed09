// The network as a router's user sees it, and what has passed along its exits in the router's whole
// life. A Ledger knows only the open exits, and what has happened since the last change.

import ./ledger { Ledger }
import ./network { Network }
import ./rotor
import ./switch { Exits, Switch }

internal data Wiring {
  // Until the first change, it's shared with the ledger.
  network: Frozen<Network>,

  // The nodes whose exits have ever been changed. The others have used all of theirs in turn, ever
  // since their first rotor.
  switches: Map<Int, Switch> = Map(),
}

internal fn Wiring.exits(self, node: Int) -> Exits {
  if @switches.get(node) is some(switch) { return switch.exits }
  Exits.new(@network.exits(node))
}

internal fn Wiring.is_open(self, node: Int, exit: Int) -> Bool {
  switch = @switches.get(node) else return true
  switch.exits.is_open(exit)
}

internal fn Wiring.rotor(self, ledger: Ledger, node: Int) -> Int {
  switch = @switches.get(node) else return ledger.rotors[node]
  switch.rotor_at(ledger.departures[node])
}

internal fn Wiring.exit_traffic(self, ledger: Ledger, from: Int, exit: Int) -> Int {
  departures = ledger.departures[from]
  if @switches.get(from) is some(switch) { return switch.traffic_at(departures, exit) }

  rotor.exit_share(@network.exits(from).size, @network.first_rotor(from), departures, exit)
}

internal fn Wiring.traffic(self, ledger: Ledger, from: Int, to: Int) -> Int {
  departures = ledger.departures[from]
  if @switches.get(from) is some(switch) { return switch.traffic_to(departures, to) }

  rotor.share(@network.exits(from), @network.first_rotor(from), departures, to)
}

// Returns a switch that has these exits, and the rotor and the traffic that the node has now.
internal fn Wiring.switch_to(self, ledger: Ledger, node: Int, take exits: Exits) -> Switch {
  degree = @network.exits(node).size
  carried = List.filled_by(exits.targets.size, exit => {
    if exit < degree { @exit_traffic(ledger, node, exit) } else { 0 }
  })

  Switch.new(exits, @rotor(ledger, node), ledger.departures[node], carried)
}
