// A slow and plain router, written from SPEC.md, README.md and NOTES.md, and small networks to try
// it on.

import rotors { Change, ChangeError, Network, Node, Outcome, Refusal, Role, Router, Trapped }

pub data Model {
  nodes: List<Node>,
  arrivals: List<Int>,
  resting: List<Int>,
  moving: List<Int>,
  traffic: Map<(Int, Int), Int> = Map(),
  exit_traffic: Map<(Int, Int), Int> = Map(),
  fill_order: List<Int> = [],

  // Each closed exit's node and position.
  closed: List<(Int, Int)> = [],

  // The tokens at each node that got none of their pocket's room, in a run that's yet to finish.
  held: List<Int>? = none,
}

pub fn Model.new(nodes: [Node]) -> Model {
  zeros = List.filled(nodes.size, 0)
  Model { nodes, arrivals: zeros, resting: zeros, moving: zeros }
}

pub fn Model.release(edit self, source: Int, count: Int) {
  if count > 0 { @held = none }
  for _ in 0..count { _ = @arrive(source) }
}

// Walks a new token until it rests, or is in a pocket where it can't.
pub fn Model.launch(edit self, source: Int) -> Outcome {
  @held = none
  var at = source
  while not @arrive(at) {
    if @is_in_pocket(at) and not @can_rest(at) { return :trapped(at) }
    at = @leave(at)
  }

  if @nodes[at].role == :absorb { :absorbed(at) } else { :settled(at) }
}

pub fn Model.run_singly(edit self) {
  is_in_pocket = List.filled_by(@nodes.size, at => @is_in_pocket(at))
  for start in 0..@nodes.size {
    while @moving[start] > 0 and not is_in_pocket[start] { @walk(start, to => is_in_pocket[to]) }
  }

  held = @held.take() else List.filled(@nodes.size, 0)
  for start in 0..@nodes.size {
    while @moving[start] > held[start] and @can_rest(start) { @walk(start, _ => false) }
  }
}

pub fn Model.run_in_batches(edit self) {
  @gather()
  held = @held.take() else @unadmitted()
  @send_all_but(held, List.filled(@nodes.size, false))
}

// Moves the tokens that are outside pockets, in batches.
fn Model.gather(edit self) {
  is_in_pocket = List.filled_by(@nodes.size, at => @is_in_pocket(at))
  @send_all_but(List.filled(@nodes.size, 0), is_in_pocket)
}

pub fn Model.departures(self, at: Int) -> Int {
  @positions(at).sum(exit => @exit_traffic.get((at, exit)) else 0)
}

pub fn Model.moves(self) -> Int { @traffic.values().sum() }

// Follows a run that was cut short, by moving single tokens until each node has its number of
// departures. It gets stuck if no series of moves could have given those numbers.
pub fn Model.catch_up(edit self, departures: [Int]) {
  if @held is none {
    var gathered = copy self
    gathered.gather()
    if gathered.moves() <= departures.sum() { @held = gathered.unadmitted() }
  }

  nodes = List.filled_by(@nodes.size, at => at)
  while nodes.find_where(at => @moving[at] > 0 and @departures(at) < departures[at]) is some(at) {
    _ = @deliver(at, 1)
  }
}

// Leaves `held` tokens on each node, and all of them on a node that's stopped.
fn Model.send_all_but(edit self, held: [Int], is_stopped: [Bool]) {
  for group in @groups() {
    var queue = group.filter(at => @moving[at] > held[at] and not is_stopped[at])
    while not queue.is_empty() {
      from = queue.remove(0)
      count = @moving[from] - held[from]
      if count == 1 {
        @walk(from, to => not group.has(to) or queue.has(to))
        continue
      }

      for to in @deliver(from, count) {
        if @moving[to] > held[to] and group.has(to) { queue.push_unique(to) }
      }
    }
  }
}

// The groups of nodes that all lead to each other, in the order in which batches serve them.
fn Model.groups(self) -> List<List<Int>> {
  nodes = List.filled_by(@nodes.size, at => at)
  upstream = nodes.map(at => {
    var found = List<Int>(), ignored = List<Int>()
    @search_back(at, edit found, edit ignored)
    found
  })

  var seen = List<Int>(), finished = List<Int>(), groups = List<List<Int>>()
  for at in nodes { @search_back(at, edit seen, edit finished) }
  for at in reverse finished {
    groups.push_unique(nodes.filter(other => upstream[at].has(other) and upstream[other].has(at)))
  }

  groups.reversed()
}

fn Model.search_back(self, at: Int, edit seen: List<Int>, edit finished: List<Int>) {
  if seen.has(at) { return }

  seen.push(at)
  for from, node in @nodes {
    if node.role != :absorb and @open_exits(from).has(at) {
      @search_back(from, edit seen, edit finished)
    }
  }

  finished.push(at)
}

fn Model.unadmitted(self) -> List<Int> { List.filled_by(@nodes.size, at => @unadmitted_at(at)) }

// How many of the tokens at a node of a pocket are too many, once those at lower nodes have room.
fn Model.unadmitted_at(self, at: Int) -> Int {
  pocket = @reach(at)
  room = pocket.sum(to => if @nodes[to].role is :settle(size) { size - @resting[to] } else { 0 })
  wanted = pocket.filter(to => to <= at).sum(to => @moving[to])
  (wanted - room).clamp(0, @moving[at])
}

// Moves a batch by hand, and returns where each of its tokens went.
pub fn Model.send(edit self, from: Int, count: Int) -> List<Int> {
  if count > 0 { @held = none }
  @deliver(from, count)
}

// A batch is delivered an exit at a time.
fn Model.deliver(edit self, from: Int, count: Int) -> List<Int> {
  degree = @open_exits(from).size
  turns = List.filled_by(count, turn => (turn % degree, @leave(from)))
  targets = turns.sorted_by(((exit, _)) => exit).map(((_, to)) => to)
  for to in targets { _ = @arrive(to) }
  targets
}

// Makes each change in turn. If one is wrong, it says which, and makes none.
pub fn Model.change(edit self, changes: [Change]) -> ChangeError? {
  var next = copy self
  for index, change in changes {
    next.make(change) catch reason { return ChangeError { index, reason } }
  }

  self = next
  none
}

fn Model.make(edit self, change: Change) fails Refusal {
  @held = none
  match change {
    :close(from, to) => for exit in @link(from, to) { @closed.push_unique((from, exit)) }
    :reopen(from, to) => for exit in @link(from, to) {
      @closed.retain(shut => shut != (from, exit))
    }
    :add_exit(from, to) => {
      @check([from, to])
      @nodes[from].exits.push(to)
    }
    :set_role(at, role) => @set_role(at, role)
  }
}

fn Model.check(self, nodes: [Int]) fails Refusal {
  for at in nodes {
    if @nodes.get(at) is none { fail :no_such_node(at) }
  }
}

// The positions of the exits that lead from one node to another.
fn Model.link(self, from: Int, to: Int) -> List<Int> fails Refusal {
  @check([from, to])
  if not @nodes[from].exits.has(to) { fail :no_such_link(from, to) }
  @positions(from).filter(exit => @nodes[from].exits[exit] == to)
}

fn Model.positions(self, at: Int) -> List<Int> {
  List.filled_by(@nodes[at].exits.size, exit => exit)
}

pub fn Model.open_exits(self, at: Int) -> List<Int> {
  @positions(at).filter(exit => not @closed.has((at, exit))).map(exit => @nodes[at].exits[exit])
}

fn Model.set_role(edit self, at: Int, role: Role) fails Refusal {
  @check([at])
  if role is :settle(room) and room < 0 { fail :negative_room(at) }
  if @nodes[at].role == :absorb and role != :absorb { fail :is_sink(at) }

  tokens = @resting[at] + @moving[at]
  @nodes[at].role = role
  @resting[at] = 0
  while @resting[at] < tokens and @has_room(at) { @resting[at] += 1 }
  @moving[at] = tokens - @resting[at]
  if @resting[at] > 0 and not @has_room(at) {
    @fill_order.push_unique(at)
  } else {
    @fill_order.retain(full => full != at)
  }
}

// Moves one token until it rests, or comes to a node where it has to wait.
fn Model.walk(edit self, start: Int, must_wait: fn(Int) -> Bool) {
  var at = @leave(start)
  while not @arrive(at) and not must_wait(at) { at = @leave(at) }
}

// Takes a token off a node, and returns where it's going.
fn Model.leave(edit self, from: Int) -> Int {
  edit node = @nodes[from]
  while @closed.has((from, node.rotor)) { node.rotor = (node.rotor + 1) % node.exits.size }
  to = node.exits[node.rotor]
  @exit_traffic.increment((from, node.rotor))
  node.rotor = (node.rotor + 1) % node.exits.size
  @moving[from] -= 1
  @traffic.increment((from, to))
  to
}

// Puts a token on a node, and returns whether it came to rest.
fn Model.arrive(edit self, at: Int) -> Bool {
  @arrivals[at] += 1
  if not @has_room(at) {
    @moving[at] += 1
    return false
  }

  @resting[at] += 1
  if not @has_room(at) { @fill_order.push(at) }
  true
}

fn Model.has_room(self, at: Int) -> Bool {
  match @nodes[at].role {
    :pass => false
    :settle(room) => @resting[at] < room
    :absorb => true
  }
}

// A node, and all that its open exits lead to in any number of steps.
fn Model.reach(self, from: Int) -> List<Int> {
  var found: List<Int> = [from], done = 0
  while done < found.size {
    for to in @open_exits(found[done]) { found.push_unique(to) }
    done += 1
  }

  found
}

pub fn Model.can_rest(self, from: Int) -> Bool { @reach(from).any(to => @has_room(to)) }

fn Model.is_in_pocket(self, at: Int) -> Bool {
  @reach(at).all(to => @nodes[to].role != :absorb and @reach(to).has(at))
    or @reach(at).all(to => @nodes[to].role is :pass | :settle(0))
}

// Compares all that a Router reports, apart from the order in which places filled.
pub fn Model.expect_same_as(self, router: Router) {
  var trapped = List<Trapped>()
  for at, count in @moving {
    @expect_same_at(router, at)
    if count > 0 and not @can_rest(at) { trapped.push(Trapped { node: at, count }) }
  }

  expect router.trapped() == trapped
  @expect_same_totals(router)
}

// For a Router that has finished by other moves than the model's. Those can leave trapped tokens in
// other places, so the two needn't agree on the moves at nodes that only trapped tokens can visit.
pub fn Model.expect_same_end_as(self, router: Router) {
  expect router.trapped().sum(each => each.count) == @moving.sum()
  @expect_same_totals(router)
  for at, count in @resting {
    expect router.resting_at(at) == count
    if router.moving() == 0 or @can_rest(at) { @expect_same_at(router, at) }
  }
}

fn Model.expect_same_totals(self, router: Router) {
  var settled = 0, absorbed = 0
  for at, count in @resting {
    if @nodes[at].role == :absorb { absorbed += count } else { settled += count }
  }

  expect router.settled() == settled and router.absorbed() == absorbed
  expect router.moving() == @moving.sum()
}

fn Model.expect_same_at(self, router: Router, at: Int) {
  sent = List.filled_by(@nodes.size, to => @traffic.get((at, to)) else 0)
  expect router.arrivals(at) == @arrivals[at] and router.departures(at) == sent.sum()
  expect router.resting_at(at) == @resting[at] and router.moving_at(at) == @moving[at]
  expect router.rotor(at) == @nodes[at].rotor and router.network().role(at) == @nodes[at].role
  expect List.filled_by(@nodes.size, to => router.traffic(at, to)) == sent
  expect router.network().exits(at).map(to => Int(to)) == @nodes[at].exits
  for exit in 0..@nodes[at].exits.size {
    expect router.is_open(at, exit) == not @closed.has((at, exit))
    expect router.exit_traffic(at, exit) == (@exit_traffic.get((at, exit)) else 0)
  }
}

// There are few nodes, so that generated exits often form loops and pockets.
pub const node_count = 6

pub type NodeNumber = Int where 0 <= it < node_count
pub type Few = Int where 0 <= it <= 40
pub type Kind = pass | settle_one | settle(Few) | absorb
pub data Sketch { exits: List<NodeNumber>, degree: NodeNumber, kind: Kind, rotor: Few }
pub data World { sketches: [Sketch; node_count], releases: List<(NodeNumber, Few)> }

pub fn World.nodes(self) -> List<Node> {
  @sketches.map(sketch => {
    exits = sketch.exits.first_items(sketch.degree).map(to => Int(to))
    role: Role = match sketch.kind {
      :pass => :pass
      :settle_one => :settle(1)
      :settle(room) => :settle(room)
      :absorb => :absorb
    }

    Node { exits, role, rotor: sketch.rotor % max(exits.size, 1) }
  })
}

// Returns a Router with all of the tokens released, and none of them moved.
pub fn World.router(self) -> Router {
  var router = Router.new(Network.new(@nodes()))
  for (source, count) in @releases { router.release(source, count) }
  router
}

// The same, as a Model.
pub fn World.model(self) -> Model {
  var model = Model.new(@nodes())
  for (source, count) in @releases { model.release(source, count) }
  model
}

// Returns a Model in which all of the tokens have been launched.
pub fn World.launched(self) -> Model {
  var model = Model.new(@nodes())
  for (source, count) in @releases {
    for _ in 0..count { _ = model.launch(source) }
  }

  model
}
