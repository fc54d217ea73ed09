// A source that sends to a place for two tokens twice as often as to a sink.
fn fork() -> Router {
  Router.new(Network.new([
    Node { exits: [1, 2, 1], rotor: 1 },
    Node { exits: [0], role: :settle(2) },
    Node { role: :absorb },
  ]))
}

test "a node uses its exits in turn, beginning at its rotor" {
  var router = fork()
  router.release(0, 6)
  expect List.filled_by(5, _ => router.step(0)) == [2, 1, 1, 2, 1]
  expect router.rotor(0) == 0 and router.departures(0) == 5
  expect router.traffic(0, 1) == 3 and router.traffic(0, 2) == 2 and router.traffic(1, 0) == 0
  expect [0, 1, 2].map(node => router.arrivals(node)) == [6, 3, 2]
  expect [0, 1, 2].map(node => router.resting_at(node)) == [0, 2, 2]
  expect [0, 1, 2].map(node => router.moving_at(node)) == [1, 1, 0]
  expect (router.settled(), router.absorbed(), router.moving(), router.released()) == (2, 2, 2, 6)
  expect router.fill_order() == [1]
}

test "a token rests at its source if it can" {
  var router = fork()
  router.release(1, 3)
  router.release(2)
  expect (router.settled(), router.absorbed(), router.moving()) == (2, 1, 1)
}

test "a bad release is refused, and changes nothing" {
  var router = fork()
  router.release(0, max_count)
  before = router
  expect router.release(3) fails :no_such_node(3)
  expect router.release(-1) fails :no_such_node(-1)
  expect router.release(0, -1) fails :negative_count(-1)
  expect router.release(0, each(1, Int.max_value())) fails :count_too_large
  expect router == before
}

test "only a moving token that has an exit can be moved" {
  var router = Router.new(Network.new([Node { exits: [1], role: :settle(1) }, Node {}]))
  router.release(0)
  router.release(1)
  before = router
  expect router.step(0) fails :too_few_tokens(0)
  expect router.step(1) fails :no_exits(1)
  expect router.step(2) fails :no_such_node(2)
  expect router == before
}
