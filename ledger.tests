import sim
import tasks
import ./census { Place }
import ./network { Node }

// Nodes 0 and 1 each send first to the other, and then to the sink.
fn pair() -> Ledger {
  Ledger.new(Network.new([Node { exits: [1, 2] }, Node { exits: [0, 2] }, Node { role: :absorb }]))
}

fn after_leap(released: Int, counts: [Int], ranks: [u32]) -> Ledger {
  var ledger = pair()
  ledger.release(0, released)
  ledger.leap(counts, ranks)
  ledger
}

test "a leap ends where the steps would" {
  var stepped = pair()
  stepped.release(0, 1)
  for from in [0, 1, 0] { _ = stepped.step(from) }
  expect after_leap(1, [2, 1, 0], [0, 1, 0]) == stepped
}

test "a leap can't pass a token that isn't there round a cycle" {
  sim.allow_panics(1)
  ranks: List<u32> = [each(0, 1), each(0, 1), 0]
  expect tasks.isolated(() => after_leap(0, [1, 1, 0], ranks)) fails tasks.StopReport { .. }
}

test "a leap can't send more tokens than a node gets" {
  sim.allow_panics(1)
  expect tasks.isolated(() => after_leap(1, [2, 0, 0], [0, 0, 0])) fails tasks.StopReport { .. }
}

test "a ledger carries on from tokens and departures that are already there" {
  places: List<Place> = [Place.new(:pass, 2), Place.new(:pass, 0), Place.new(:absorb, 5)]
  var ledger = Ledger.resume(pair().network, Census.of(places, []), [max_count - 1, 3, 0])
  expect ledger.released == 7 and not ledger.can_send(0, 2)
  expect ledger.step(0) == 1 and ledger.departures == [max_count, 3, 0]
  expect not ledger.can_send(0, 1)
}
