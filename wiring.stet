// The network as a router's user sees it, and what has passed along its exits in the router's whole
// life. A Ledger knows only what has happened since the last change.

import ./ledger { Ledger }
import ./network { Network }

internal data Wiring {
  // It's none until the first change, since it would be the same as the ledger's.
  changed: Network? = none,
}

internal fn Wiring.network(self, ledger: Ledger) -> read Network {
  if @changed is some(network) { network } else { ledger.network }
}
