import sim
import tasks

// A source that sends to a place for two tokens twice as often as to a sink.
fn fork() -> Router {
  Router.new(Network.new([
    Node { exits: [1, 2, 1], rotor: 1 },
    Node { exits: [0], role: :settle(2) },
    Node { role: :absorb },
  ]))
}

test "a node uses its exits in turn, beginning at its rotor" {
  var router = fork()
  router.release(0, 6)
  expect List.filled_by(5, _ => router.step(0)) == [2, 1, 1, 2, 1]
  expect router.rotor(0) == 0 and router.departures(0) == 5
  expect router.traffic(0, 1) == 3 and router.traffic(0, 2) == 2 and router.traffic(1, 0) == 0
  expect [0, 1, 2].map(exit => router.exit_traffic(0, exit)) == [1, 2, 2]
  expect [0, 1, 2].map(node => router.arrivals(node)) == [6, 3, 2]
  expect [0, 1, 2].map(node => router.resting_at(node)) == [0, 2, 2]
  expect [0, 1, 2].map(node => router.moving_at(node)) == [1, 1, 0]
  expect (router.settled(), router.absorbed(), router.moving(), router.released()) == (2, 2, 2, 6)
  expect router.fill_order() == [1]
}

test "a token rests at its source if it can" {
  var router = fork()
  router.release(1, 3)
  router.release(2)
  expect (router.settled(), router.absorbed(), router.moving()) == (2, 1, 1)
}

test "a bad release is refused, and changes nothing" {
  var router = fork()
  router.release(0, max_count)
  before = router
  expect router.release(3) fails :no_such_node(3)
  expect router.release(-1) fails :no_such_node(-1)
  expect router.release(0, -1) fails :negative_count(-1)
  expect router.release(0, each(1, Int.max_value())) fails :count_too_large
  expect router == before
}

test "only a moving token that has an exit can be moved" {
  var router = Router.new(Network.new([Node { exits: [1], role: :settle(1) }, Node {}]))
  router.release(0)
  router.release(1)
  before = router
  expect router.step(0) fails :too_few_tokens(0)
  expect router.step(1) fails :no_exits(1)
  expect router.step(2) fails :no_such_node(2)
  expect router == before
}

// Returns the message that a call fails with, or none if it succeeds.
fn message<E: Shown>(call: fn() fails E) -> Text? {
  call() catch error { return "{error}" }
  none
}

test "a refusal says what was wrong" {
  var router = Router.new(Network.new([Node { exits: [1] }, Node {}]))
  expect message(() => router.release(0, -1)) == "-1 isn't a number of tokens"
  expect message(() => { _ = router.step(0) }) == "node 0 doesn't have that many moving tokens"
  router.release(1)
  expect message(() => { _ = router.step(1) }) == "node 1 has no exits"
  expect message(() => router.change([:close(1, 0)]))
    == "the change at index 0 is refused: node 1 has no exit to node 0"

  var empty = Router.new(Network.new([]))
  expect message(() => empty.release(0)) == "there's no node 0"
}

test "a launched token says where it came to rest" {
  var router = fork()
  outcomes = List.filled_by(4, _ => router.launch(0))
  expect outcomes == [:absorbed(2), :settled(1), :settled(1), :absorbed(2)]
  expect router.moving() == 0 and router.trapped().is_empty()
}

test "a launch moves only its own token" {
  var router = fork()
  router.release(0, 5)
  expect router.launch(0) == :absorbed(2) and router.moving_at(0) == 5
}

// Node 0 sends tokens in turn to a sink, a dead end, and a loop that has room for one.
fn maze() -> Router {
  Router.new(Network.new([
    Node { exits: [1, 2, 3] },
    Node { exits: [0], role: :absorb },
    Node {},
    Node { exits: [4] },
    Node { exits: [3], role: :settle(1) },
  ]))
}

test "tokens are trapped in a dead end, and in a loop once it's full" {
  var router = maze()
  outcomes = List.filled_by(6, _ => router.launch(0))
  expect outcomes[..3] == [:absorbed(1), :trapped(2), :settled(4)]
  expect outcomes[3..] == [:absorbed(1), :trapped(2), :trapped(3)]
  expect router.trapped() == [Trapped { node: 2, count: 2 }, Trapped { node: 3, count: 1 }]
  expect router.moving() == 3 and router.released() == 6
}

test "a token is reported as trapped as soon as its last chance has gone" {
  var router = Router.new(Network.new([Node { exits: [1] }, Node { role: :settle(1) }]))
  router.release(0, 2)
  expect router.trapped().is_empty()
  _ = router.step(0)
  expect router.trapped() == [Trapped { node: 0, count: 1 }]
}

test "a run ends when the tokens that are left are all trapped" {
  var router = maze()
  router.release(0, 30)
  router.run(each(Pace.all))
  expect (router.settled(), router.absorbed(), router.moving()) == (1, 10, 19)
  expect router.trapped() == [Trapped { node: 2, count: 10 }, Trapped { node: 3, count: 9 }]
}

test "a token that could never rest is reported as trapped, however far it could wander" {
  // Each node sends every other token back to the start, so the dead end is 2^65 moves away.
  var nodes = List.filled_by(64, node => Node { exits: [0, node + 1] })
  nodes.push(Node {})
  var router = Router.new(Network.new(nodes))
  expect router.launch(0) is :trapped(_)
  router.run(each(Pace.all))
  expect router.trapped().sum(trap => trap.count) == 1
}

test "tokens that could never rest don't make a run fail" {
  // Half of the tokens go to an eddy, whose only way out is a dead end.
  var router = Router.new(Network.new([
    Node { exits: [1, 3] },
    Node { exits: [1, 1, 2] },
    Node {},
    Node { role: :absorb },
  ]))

  router.release(0, max_count)
  router.run(each(:in_batches, :in_one_leap))
  expect router.absorbed() == max_count / 2
  expect router.trapped().sum(trap => trap.count) == max_count / 2
}

test "a pocket's room goes to the tokens at its lowest nodes" {
  var router = Router.new(Network.new([
    Node { exits: [1] },
    Node { exits: [2] },
    Node { exits: [0], role: :settle(3) },
  ]))

  router.release(1, 5)
  router.release(0, 2)
  router.run(each(Pace.all))
  expect router.trapped() == [Trapped { node: 1, count: 4 }]
}

test "a pocket can have more room than an Int can count" {
  huge = Node { exits: [0], role: :settle(Int.max_value()) }
  var router = Router.new(Network.new([Node { exits: [1, 2] }, huge, huge]))
  router.release(0, 5)
  router.run(each(Pace.all))
  expect router.resting_at(1) == 3 and router.resting_at(2) == 2 and router.fill_order().is_empty()
}

test "a bad batch is refused, and an empty one does nothing" {
  var router = maze()
  router.release(0, 5)
  router.release(2)
  before = router
  expect router.send(0, 6) fails :too_few_tokens(0)
  expect router.send(0, -1) fails :negative_count(-1)
  expect router.send(2, 1) fails :no_exits(2)
  expect router.send(5, 0) fails :no_such_node(5)
  router.send(each(0, 1, 2), 0)
  expect router == before
}

test "the largest batch is shared out exactly" {
  var router = maze()
  router.release(0, max_count)
  router.run()
  third = max_count / 3
  expect [1, 2, 3].map(to => router.traffic(0, to)) == [third + 1, third, third]
  expect router.absorbed() == third + 1 and router.moving() == 2 * third - 1
}

test "no way of moving takes a node's departures past max_count" {
  var router = Router.new(Network.new([Node { exits: [0, 1] }, Node { role: :absorb }]))
  router.release(0, max_count - 1)
  router.send(0, max_count - 1)
  expect router.step(0) == 1 and router.departures(0) == max_count

  before = router
  expect router.step(0) fails :count_too_large
  expect router.send(0, 2) fails :count_too_large
  expect router.run(each(Pace.all)) fails :count_too_large
  expect router == before
  expect router.launch(0) fails :count_too_large
}

test "places are listed in the order in which the chosen pace filled them" {
  nodes = [
    Node { exits: [1, 3] },
    Node { exits: [2] },
    Node { role: :settle(1) },
    Node { role: :settle(1) },
  ]

  var singly = Router.new(Network.new(nodes))
  singly.release(0, 2)
  var batched = copy singly
  singly.run(:singly)
  batched.run(:in_batches)
  expect singly.fill_order() == [2, 3] and batched.fill_order() == [3, 2]
}

test "batches clear the nodes upstream first, whatever their numbers" {
  // Node 0 sends to two places in turn, and gets one of its tokens from node 3, by way of place 4.
  var router = Router.new(Network.new([
    Node { exits: [1, 2] },
    Node { role: :settle(1) },
    Node { role: :settle(1) },
    Node { exits: [4] },
    Node { exits: [0], role: :settle(1) },
  ]))

  router.release(0)
  router.release(3, 2)
  router.run(:in_batches)
  expect router.fill_order() == [4, 1, 2]
}

test "a hub that's sent more than an Int can count is refused at any pace" {
  // The hub has 20 neighbors that send every token back, and only one exit to the sink.
  var nodes = List.filled(20, Node { exits: [20] })
  nodes.push(Node { exits: List.filled_by(20, leaf => leaf) + [21] })
  nodes.push(Node { role: :absorb })
  var router = Router.new(Network.new(nodes))
  router.release(20, max_count / 10 * 9)
  expect router.run(each(:in_batches, :in_one_leap)) fails :count_too_large
}

test "a run takes single tokens from the lowest node first, and moves those in pockets last" {
  // Nodes 0 and 1 are a pocket, and nodes 2 and 3 each lead to a place on the way to the sink.
  var router = Router.new(Network.new([
    Node { exits: [1] },
    Node { exits: [0], role: :settle(1) },
    Node { exits: [5] },
    Node { exits: [4] },
    Node { exits: [6], role: :settle(1) },
    Node { exits: [6], role: :settle(1) },
    Node { role: :absorb },
  ]))

  for source in [3, 2, 0] { router.release(source) }
  router.run(:singly)
  expect router.fill_order() == [5, 4, 1]
}

test "single tokens wait where they enter a pocket, and launched ones don't" {
  // The source feeds two loops, each of which has room for one token.
  var singly = Router.new(Network.new([
    Node { exits: [3, 1] },
    Node { exits: [2] },
    Node { exits: [1], role: :settle(1) },
    Node { exits: [4] },
    Node { exits: [3], role: :settle(1) },
  ]))

  var launched = copy singly
  singly.release(0, 2)
  singly.run(:singly)
  for _ in 0..2 { _ = launched.launch(0) }
  expect singly.fill_order() == [2, 4] and launched.fill_order() == [4, 2]
}

test "a batch fills places an exit at a time, beginning at the rotor" {
  var sent = Router.new(Network.new([
    Node { exits: [1, 2], rotor: 1 },
    Node { role: :settle(1) },
    Node { role: :settle(2) },
  ]))

  sent.release(0, 3)
  var stepped = copy sent
  sent.send(0, 3)
  for _ in 0..3 { _ = stepped.step(0) }
  expect sent.fill_order() == [2, 1] and stepped.fill_order() == [1, 2]
}

test "a run can reach max_count, and one that would pass it keeps the moves that it has made" {
  var router =
    Router.new(Network.new([Node { exits: [0, 1] }, Node { role: :absorb }, Node { exits: [0] }]))

  router.release(0, max_count / 2)
  router.run(each(:in_batches, :in_one_leap))
  expect router.departures(0) == max_count and router.moving() == 0

  router.release(2)
  expect router.run(each(Pace.all)) fails :count_too_large
  expect router.traffic(2, 0) == 1 and router.moving_at(0) == 1 and router.trapped().is_empty()
}

test "reading a node or an exit that doesn't exist panics, and a launch from there is refused" {
  sim.allow_panics(1)
  var router = fork()
  (node, reading) = (each(-1, 3), each(0..11))
  expect router.launch(node) fails :no_such_node(node)
  expect tasks.isolated(() => match reading {
    0 => router.arrivals(node)
    1 => router.departures(node)
    2 => router.resting_at(node)
    3 => router.moving_at(node)
    4 => router.rotor(node)
    5 => router.traffic(node, 0)
    6 => router.traffic(0, node)
    7 => router.exit_traffic(node, 0)
    8 => router.exit_traffic(0, node)
    9 => Int(router.is_open(node, 0))
    else => Int(router.is_open(0, node))
  }) fails tasks.StopReport { .. }
}
