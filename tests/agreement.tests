import rotors { Network, Node, Pace, Progress, Role, Router, max_count }
import ./helpers { counts }
import ./model { Few, Model, NodeNumber, World, node_count }

test "launched tokens do what the model's do, in the same order" (world: World) {
  var router = Router.new(Network.new(world.nodes())), model = Model.new(world.nodes())
  for (source, count) in world.releases {
    for _ in 0..count { expect router.launch(source) == model.launch(source) }
  }

  model.expect_same_as(router)
  expect router.fill_order() == model.fill_order
}

test "a run leaves every token where the model's run does, trapped or not" (world: World) {
  var router = world.router(), model = world.model()
  pace = each(Pace.all)
  router.run(pace)
  if pace == :in_batches { model.run_in_batches() } else { model.run_singly() }
  model.expect_same_as(router)
  if pace != :in_one_leap { expect router.fill_order() == model.fill_order }
}

test "a run ends as launching each token would" (world: World, pace: Pace) {
  var router = world.router()
  router.run(pace)
  model = world.launched()
  model.expect_same_end_as(router)
  if pace != :in_one_leap {
    expect router.fill_order().sorted() == model.fill_order.sorted()
  }
}

test "before a run, just the tokens with no path to rest are trapped" (world: World) {
  world.model().expect_same_as(world.router())
}

test "every pace gives the same counts, even if tokens are trapped" (world: World, pace: Pace) {
  var expected = world.router(), router = world.router()
  expected.run(:singly)
  router.run(pace)
  expect counts(router) == counts(expected)
}

test "batches sent by hand match single steps, and don't change the end" (
  world: World,
  batches: List<(NodeNumber, Few)>,
  pace: Pace,
) {
  var batched = world.router(), stepped = world.router()
  for (from, wanted) in batches {
    if batched.network().exits(from).is_empty() { continue }

    count = min(wanted, batched.moving_at(from))
    batched.send(from, count)
    for _ in 0..count { _ = stepped.step(from) }
    expect counts(batched) == counts(stepped)
  }

  batched.run(pace)
  model = world.launched()
  model.expect_same_end_as(batched)
  if pace != :in_one_leap {
    expect batched.fill_order().sorted() == model.fill_order.sorted()
  }
}

test "a run in pieces, at any paces, ends as launching each token would" (
  world: World,
  pieces: List<(Few, Pace)>,
) {
  var router = world.router()
  for (limit, pace) in pieces { _ = router.run_for(limit, pace) }
  while not router.run_for(7).is_finished {}
  world.launched().expect_same_end_as(router)
}

// A number of tokens of any magnitude, up to 4 * 10^15.
type Power = Int where 0 <= it <= 14
data Many { digits: Few, power: Power }

fn Many.count(self) -> Int { @digits * 10.pow(@power) }

type Site = pass | settle(Many) | absorb

// A leap is only taken where links go both ways, which generated worlds seldom do.
test "a leap ends as batches do on a two-way network, with any number of tokens" (
  sites: [Site; node_count],
  links: [(NodeNumber, NodeNumber); 9],
  releases: [(NodeNumber, Many); 3],
) {
  var nodes = sites.map(site => {
    role: Role = match site {
      :pass => :pass
      :settle(room) => :settle(room.count())
      :absorb => :absorb
    }

    Node { role }
  })

  for (a, b) in links {
    nodes[a].exits.push(b)
    nodes[b].exits.push(a)
  }

  var batched = Router.new(Network.new(nodes))
  for (source, many) in releases { batched.release(source, many.count()) }
  start = batched
  var leapt = copy batched
  batched.run(:in_batches)
  leapt.run(:in_one_leap)
  expect counts(leapt) == counts(batched)

  // A limit that's just enough makes no difference, and one that's a move short is kept to.
  needed = List.filled_by(node_count, at => batched.departures(at)).sum()
  if not 0 < needed <= max_count { return }

  for (pace, unlimited) in [(Pace.in_batches, batched), (Pace.in_one_leap, leapt)] {
    var enough = copy start, short = copy start
    expect enough.run_for(needed, pace) == Progress { moves: needed, is_finished: true }
    expect enough == unlimited
    expect short.run_for(needed - 1, pace) == Progress { moves: needed - 1, is_finished: false }
    expect List.filled_by(node_count, at => short.departures(at)).sum() == needed - 1
  }
}
