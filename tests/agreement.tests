import rotors { Network, Router }
import ./model { Model, World }

test "launched tokens do what the model's do, in the same order" (world: World) {
  var router = Router.new(Network.new(world.nodes())), model = Model.new(world.nodes())
  for (source, count) in world.releases {
    for _ in 0..count {
      before = model
      model.launch(source)
      match router.launch(source) {
        :settled(at) =>
          expect model.resting[at] > before.resting[at] and model.nodes[at].role != :absorb
        :absorbed(at) =>
          expect model.resting[at] > before.resting[at] and model.nodes[at].role == :absorb
        :trapped(at) => expect model.trapped > before.trapped and router.moving_at(at) > 0
      }
    }
  }

  model.expect_same_as(router)
  expect router.fill_order() == model.fill_order
}

test "a run ends as the model does" (world: World) {
  var router = world.router()
  router.run()
  world.model().expect_same_as(router)
}

test "before a run, just the tokens with no path to rest are trapped" (world: World) {
  router = world.router()
  var model = Model.new(world.nodes())
  for at in 0..model.nodes.size { model.resting[at] = router.resting_at(at) }
  for at in 0..model.nodes.size {
    reported = router.trapped().first_where(each => each.node == at)?.count else 0
    expect reported == if model.can_rest(at) { 0 } else { router.moving_at(at) }
  }
}
