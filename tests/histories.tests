// Series of calls on crowded networks, compared with the model after each call.
//
// A generated World seldom has tokens competing for a pocket's room, or a run that follows other
// moves. These are drawn so that both are common.

import random { Rng }
import rotors { Change, Network, Node, Pace, Progress, Role, Router, max_count }
import ./helpers { counts }
import ./model { Model }

type Call = release | step | send | launch | run | run_for | change
type Shape = tangled | downhill | two_way

fn draw<T: Copy>(edit rng: Rng, choices: [T]) -> T { choices[rng.below(choices.size)] }

fn draw_role(edit rng: Rng) -> Role {
  match rng.below(12) {
    0 => :absorb
    1..=5 => :pass
    else => :settle(rng.below(5))
  }
}

fn draw_nodes(edit rng: Rng, shape: Shape) -> List<Node> {
  size = 2 + rng.below(8)
  var nodes = List.filled_by(size, _ => Node { role: draw_role(edit rng) })
  for _ in 0..size + rng.below(2 * size) {
    (from, to) = (rng.below(size), rng.below(size))
    match shape {
      :tangled => nodes[from].exits.push(to)

      // No link leads back to an earlier block of three, which makes for several pockets.
      :downhill => nodes[from].exits.push(min(max(to / 3, from / 3) * 3 + to % 3, size - 1))
      :two_way => {
        nodes[from].exits.push(to)
        nodes[to].exits.push(from)
      }
    }
  }

  for edit node in nodes { node.rotor = rng.below(max(node.exits.size, 1)) }
  nodes
}

// A few of the changes are wrong. Links stay two-way if they were, so that leaps are still taken.
fn draw_changes(edit rng: Rng, nodes: [Node], shape: Shape) -> List<Change> {
  var changes = List<Change>()
  for _ in 0..rng.below(5) {
    (from, anywhere) = (rng.below(nodes.size), rng.below(nodes.size))
    to = if nodes[from].exits.is_empty() { anywhere } else { draw(edit rng, nodes[from].exits) }
    odd = draw(edit rng, [-1, anywhere, nodes.size])
    ways = if shape == :two_way { 2 } else { 1 }
    match rng.below(24) {
      0 => changes.push(draw(edit rng, [
        Change.set_role(odd, :settle(-1)),
        :close(from, odd),
        :reopen(odd, to),
        :add_exit(from, odd),
        :add_exit(odd, to),
      ]))
      1..=7 => changes.extend([Change.close(from, to), :close(to, from)][..ways])
      8..=12 => changes.extend([Change.reopen(from, to), :reopen(to, from)][..ways])
      13..=17 =>
        changes.extend([Change.add_exit(from, anywhere), :add_exit(anywhere, from)][..ways])
      else => changes.push(:set_role(from, draw_role(edit rng)))
    }
  }

  changes
}

fn refusal(edit router: Router, changes: [Change]) -> rotors.ChangeError? {
  router.change(changes) catch error { return error }
  none
}

// A run that can end within its limit does what any run does. Any other makes just that many of the
// same moves, and the model then follows it, since it may choose which.
fn expect_limited_run(edit rng: Rng, edit router: Router, edit model: Model, pace: Pace) {
  var ended = copy model
  if pace == :singly { ended.run_singly() } else { ended.run_in_batches() }
  needed = ended.moves() - model.moves()
  some_of_them = rng.below(needed + 1)
  limit = draw(edit rng, [some_of_them, some_of_them, max(needed - 1, 0), needed, needed + 1])

  var unlimited = copy router
  unlimited.run(pace)
  progress = router.run_for(limit, pace)
  expect progress == Progress { moves: min(limit, needed), is_finished: limit >= needed }
  if progress.is_finished {
    expect router == unlimited
    model = ended
    return
  }

  departures = List.filled_by(model.nodes.size, at => router.departures(at))
  expect departures.sum() == model.moves() + limit
  for at, count in departures { expect count <= ended.departures(at) }

  filled_before = copy model.fill_order
  model.catch_up(departures)
  order = router.fill_order() catch _ { return }
  expect order.sorted() == model.fill_order.sorted()
  expect order[..filled_before.size] == filled_before
  model.fill_order = order
}

const moves: List<Call> = [:release, :release, :release, :step, :send, :launch, :run]

fn expect_same_history(edit rng: Rng, shape: Shape, paces: [Pace], calls: [Call] = moves) {
  nodes = draw_nodes(edit rng, shape)
  var router = Router.new(Network.new(nodes)), model = Model.new(nodes), may_have_leapt = false
  for _ in 0..if calls.has(:change) { 32 } else { 16 } {
    at = rng.below(nodes.size)
    movable = if model.open_exits(at).is_empty() { 0 } else { model.moving[at] }
    match draw(edit rng, calls) {
      :release => {
        count = rng.below(8)
        router.release(at, count)
        model.release(at, count)
      }
      :step => if movable > 0 { expect [router.step(at)] == model.send(at, 1) }
      :send => {
        count = rng.below(movable + 1)
        router.send(at, count)
        _ = model.send(at, count)
      }
      :launch => expect router.launch(at) == model.launch(at)
      :run => {
        pace = draw(edit rng, paces)
        router.run(pace)
        if pace == :singly { model.run_singly() } else { model.run_in_batches() }
        if pace == :in_one_leap { may_have_leapt = true }
      }
      :run_for => {
        pace = draw(edit rng, paces)
        expect_limited_run(edit rng, edit router, edit model, pace)
        if pace == :in_one_leap { may_have_leapt = true }
      }
      :change => {
        changes = draw_changes(edit rng, model.nodes, shape)
        expect refusal(edit router, changes) == model.change(changes)
      }
    }

    model.expect_same_as(router)

    // A leap that falls back on batches has their order, and one that doesn't mustn't make one up.
    order = router.fill_order() catch _ {
      expect may_have_leapt
      continue
    }

    expect order == model.fill_order
  }
}

test "any series of calls gives the model's counts and fill order" (seed: u64) {
  var rng = random.new(seed)
  for shape in Shape.all {
    for _ in 0..4 { expect_same_history(edit rng, shape, [:singly, :in_batches]) }
    expect_same_history(edit rng, shape, Pace.all)
  }
}

test "any series of calls and changes gives the model's counts and fill order" (seed: u64) {
  var rng = random.new(seed)
  for shape in Shape.all {
    for paces in [[Pace.singly, :in_batches], [:in_batches, :in_one_leap]] {
      expect_same_history(edit rng, shape, paces, moves + [:change, :change, :run])
    }
  }
}

test "any series in which runs have limits gives the model's counts and fill order" (seed: u64) {
  var rng = random.new(seed)
  for shape in Shape.all {
    for paces in [[Pace.singly, :in_batches], [:in_batches, :in_one_leap]] {
      expect_same_history(edit rng, shape, paces, moves + [:change, :run_for, :run_for, :run_for])
    }
  }
}

// A change can free trapped tokens, so it matters just where each pace has left them.
test "given the same calls and changes, every pace gives the same counts" (seed: u64) {
  var rng = random.new(seed)
  for shape in Shape.all {
    nodes = draw_nodes(edit rng, shape)
    var routers = Pace.all.map(_ => Router.new(Network.new(nodes)))
    for _ in 0..8 {
      changes = draw_changes(edit rng, nodes, shape)
      (source, count, launched) = (rng.below(nodes.size), rng.below(30), rng.below(nodes.size))
      for number, pace in Pace.all {
        edit router = routers[number]
        router.release(source, count)
        _ = refusal(edit router, changes)
        _ = router.launch(launched)
        router.run(pace)
      }

      expect routers.all(router => counts(router) == counts(routers[0]))
    }
  }
}

test "every pace gives the same counts, even when runs are cut short between other calls" (
  seed: u64,
) {
  var rng = random.new(seed)
  for shape in Shape.all {
    nodes = draw_nodes(edit rng, shape)
    var routers = Pace.all.map(_ => Router.new(Network.new(nodes)))
    for _ in 0..12 {
      changes = draw_changes(edit rng, nodes, shape)
      (call, at) =
        (draw(edit rng, [Call.release, :release, :launch, :change]), rng.below(nodes.size))
      (count, limit) = (rng.below(30), rng.below(draw(edit rng, [5, 50, 500])))
      var reports = List<Progress>()
      for number, pace in Pace.all {
        edit router = routers[number]
        match call {
          :release => router.release(at, count)
          :launch => _ = router.launch(at)
          else => _ = refusal(edit router, changes)
        }

        reports.push(router.run_for(limit, pace))
      }

      expect reports.all(progress => progress == reports[0])
      expect routers.all(router => counts(router) == counts(routers[0]))
    }
  }
}

// Makes one call that's refused, that only reads, or that has nothing to release, move or change.
fn do_nothing(edit rng: Rng, edit router: Router) {
  size = router.network().node_count()
  at = rng.below(size)
  match rng.below(9) {
    0 => expect router.release(at, -1) fails :negative_count(-1)
    1 => expect router.launch(size) fails :no_such_node(size)
    2 => expect router.step(size) fails :no_such_node(size)
    3 => expect router.send(at, max_count) fails :too_few_tokens(at)
    4 => expect refusal(edit router, [:set_role(at, :absorb), :add_exit(at, size)]) is not none
    5 => expect router.run_for(-1) fails rotors.BadLimit { .. }
    6 => _ = router.trapped()
    7 => router = copy router
    else => {
      router.release(at, 0)
      router.send(at, 0)
      router.change([])
    }
  }
}

test "a run that's only stopped and carried on ends just as an unbroken one does" (seed: u64) {
  var rng = random.new(seed)
  for shape in Shape.all {
    nodes = draw_nodes(edit rng, shape)
    var router = Router.new(Network.new(nodes))
    for _ in 0..6 {
      _ = refusal(edit router, draw_changes(edit rng, nodes, shape))
      for _ in 0..3 { router.release(rng.below(nodes.size), rng.below(12)) }

      var unbroken = copy router
      var left = unbroken.run_for(max_count).moves
      for _ in 0..rng.below(12) {
        limit = rng.below(draw(edit rng, [3, left + 2]))
        progress = router.run_for(limit, draw(edit rng, Pace.all))
        expect progress == Progress { moves: min(limit, left), is_finished: limit >= left }
        left -= progress.moves
        do_nothing(edit rng, edit router)
      }

      router.run(draw(edit rng, Pace.all))
      expect counts(router) == counts(unbroken) and router.trapped() == unbroken.trapped()
    }
  }
}

// Such moves can't settle a token, and there can be too many of them to make or to count.
test "a run or a launch moves no token from a node that never led to a resting place" (seed: u64) {
  var rng = random.new(seed)
  for shape in Shape.all {
    nodes = draw_nodes(edit rng, shape)
    empty = Model.new(nodes)
    var router = Router.new(Network.new(nodes))
    for _ in 0..8 {
      router.release(rng.below(nodes.size), rng.below(8))
      _ = router.launch(rng.below(nodes.size))
      router.run(draw(edit rng, Pace.all))
    }

    for at in 0..nodes.size { expect empty.can_rest(at) or router.departures(at) == 0 }
  }
}
