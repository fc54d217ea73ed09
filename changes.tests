import ./network { Network, Node }

test "an exit is refused once the network has as many as it may, even if some are closed" {
  ledger = Ledger.new(Network.new([Node { exits: [0] }, Node {}]))
  wiring = Wiring.new(ledger)
  var draft = Draft.new(ledger, spare_exits: 2)
  for change in [Change.add_exit(0, 1), :close(0, 1), :add_exit(1, 0)] {
    draft.make(change, wiring)
  }

  expect draft.make(:add_exit(1, 1), wiring) fails :too_many_exits
}
