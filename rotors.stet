// Routes tokens through a network by having each node use its exits in turn.

pub module

import ./budget { Budget }
import ./changes
import ./groups { Groups }
import ./specs/layout
import ./ledger { Ledger }
import ./moves
import ./network
import ./specs/open_turns
import ./reach
import ./traps { Pockets }
import ./specs/walk
import ./wiring { Wiring }

pub type Network = network.Network
pub type Node = network.Node
pub type Role = network.Role
pub type NetworkError = network.NetworkError
pub type Change = changes.Change
pub type ChangeError = changes.ChangeError
pub type Refusal = changes.Refusal

// The most tokens that can be released, and the most that can leave any one node.
pub const max_count = ledger.max_count

pub type MoveError =
  | no_such_node(Int)
  | negative_count(Int)
  | too_few_tokens(Int)
  | no_exits(Int)
  | count_too_large

MoveError is Shown {
  fn text(self) -> Text {
    match self {
      :no_such_node(node) => "there's no node {node}"
      :negative_count(count) => "{count} isn't a number of tokens"
      :too_few_tokens(node) => "node {node} doesn't have that many moving tokens"
      :no_exits(node) => "node {node} has no exits"
      :count_too_large => "more than {max_count} tokens would be released, or would leave one node"
    }
  }
}

// How a run moves tokens. The choice affects only its speed and the fill order, since a run that's
// cut short goes in batches at any pace.
pub type Pace =
  // One token at a time. Those that come to a pocket, which is a group of nodes with no way out and
  // no sink, wait there until all have come. `launch` takes each token all the way instead.
  | singly
  // Each node sends on all of its tokens at once, and those upstream go first.
  | in_batches
  // Works out how it all ends, without the moves in between, and so without a fill order. It's by
  // far the fastest when tokens cover much of a large lattice. On a network with one-way links, it
  // may run in batches instead.
  | in_one_leap

// What a run with a limit did. It has finished if a further run would have no move to make.
pub data Progress { moves: Int, is_finished: Bool }

// A limit on a run's moves that's below 0 or above max_count.
pub data BadLimit { limit: Int }

BadLimit is Shown {
  fn text(self) -> Text {
    "a run's limit has to be from 0 to {max_count} moves, not {@limit}"
  }
}

// How a token's walk ended, and at which node.
pub type Outcome = settled(Int) | absorbed(Int) | trapped(Int)

pub spec fn Outcome.node(self) -> Int {
  match self {
    :settled(node) | :absorbed(node) | :trapped(node) => node
  }
}

// Moving tokens at a node from which no resting place can be reached.
pub data Trapped { node: Int, count: Int }

// Some places filled during a leap, so there's no telling which was first.
pub data OrderSkipped {}

OrderSkipped is Shown {
  fn text(self) -> Text {
    "places filled in one leap have no order, so run singly or in batches"
  }
}

// A network with tokens on it. The methods that read it panic if a node isn't in the network.
pub type Router {
  internal readonly ledger: Ledger,
  internal readonly wiring: Wiring,
  groups: Groups,
  pockets: Pockets,
  knows_fill_order: Bool = true,

  // The tokens at each node that got none of their pocket's room, from when a run shares that out
  // until it finishes. Where tokens stand doesn't show which were given room, so a run that's been
  // stopped needs this to carry on.
  held: List<Int>? = none,
}
  claim @groups.labels.size == @ledger.network.node_count()
  claim @pockets.fit(@ledger.network, @ledger.census.places) and @wiring.fits(@ledger)
  claim if @held is some(held) { @pockets.admits_enough(@ledger.census.places, held) }

  // Until the network is changed, no token that has come to rest moves again, and a place that
  // fills later is listed later.
  claim every method except [change] {
    @ledger.follows(old @ledger) and identical(@wiring, old @wiring)
  }

  // Only a leap loses the fill order, and it can't be found again.
  claim every method except [run, run_for, move_all, move_stage] {
    @knows_fill_order == old @knows_fill_order
  }

pub fn Router.new(take network: Network) -> Router {
  claim result.network() == old network and result.released() == 0
  claim result.knows_fill_order

  // Every exit is open, and no token has left a node.
  claim result.ledger.network == old network and result.wiring.switches.is_empty()
  claim every count in result.ledger.earlier { count == 0 }

  groups = Groups.new(network)
  pockets = Pockets.new(network, groups)
  empty = Ledger.new(network)
  Router { wiring: Wiring.new(empty), ledger: empty, groups, pockets }
}

// Puts new tokens on a source, which can be any node. Those that can rest there do so at once, and
// the others wait to be moved.
pub fn Router.release(edit self, source: Int, count: Int = 1) fails MoveError {
  claim succeeds == (@network().has(source) and 0 <= count <= max_count - (old self).released())
  claim if fails {
    identical(self, old self)
  } else {
    @ledger.has_released(old @ledger, source, count)
  }

  claim never panics

  if not @network().has(source) { fail :no_such_node(source) }
  if count < 0 { fail :negative_count(count) }
  if count > max_count - @released() { fail :count_too_large }
  if count > 0 { @held = none }
  @ledger.release(source, count)
}

// Moves one token along one link, and returns the node that it comes to.
pub fn Router.step(edit self, from: Int) -> Int fails MoveError {
  claim succeeds == (old @ledger).can_send(from, 1)
  claim if fails { identical(self, old self) } else { @ledger.has_sent(old @ledger, from, 1) }
  claim never panics

  // It takes the first open exit at or after the rotor, which then points just past that exit.
  claim if succeeds {
    exits = @network().exits(from)
    exit = open_turns.next_exit(@wiring.flags(from), (old self).rotor(from))
    @is_open(from, exit)
      and result == exits[exit]
      and @rotor(from) == (exit + 1) % exits.size
      and every each in 0..exits.size {
        @exit_traffic(from, each) == (old self).exit_traffic(from, each) + Int(each == exit)
      }
  }

  @check_send(from, 1)
  @held = none
  proof @wiring.one_more_token(@ledger.network, from, @ledger.earlier[from], @ledger.recent()[from])
  @ledger.step(from)
}

// Moves a batch of tokens along one link each. It gives the same counts as that many calls of
// `step`, in a time that doesn't grow with the batch.
pub fn Router.send(edit self, from: Int, count: Int) fails MoveError {
  claim succeeds
    == if count == 0 { @network().has(from) } else { (old @ledger).can_send(from, count) }
  claim if fails { identical(self, old self) } else { @ledger.has_sent(old @ledger, from, count) }
  claim never panics

  @check_send(from, count)
  if count == 0 { return }

  @held = none
  @ledger.send(from, count)
}

// Releases one token, and moves it until it rests or is trapped. It may go on past the first node
// at which it's trapped, as it would in a `run`.
pub fn Router.launch(edit self, source: Int) -> Outcome fails MoveError {
  claim @network() == (old self).network()
  claim if succeeds { @ledger.has_released(old @ledger, source, 1) }
  claim if succeeds { @has_launched(old self, result) }

  // The only moves are those of one walk from the source.
  claim if succeeds {
    walk.leads(@ledger.network, (old @ledger).recent(), source, @ledger.recent(), result.node())
  }

  // It's refused as a release would be, or else fails only at max_count.
  claim if not @network().has(source) or (old self).released() == max_count {
    fails and identical(self, old self)
  } else {
    succeeds or any node in 0..@network().node_count() {
      @departures(node) == max_count and @moving_at(node) > 0
    }
  }

  moving_before = @moving()
  @release(source)

  var at = source
  spec var steps = 0
  while @moving() > moving_before {
    // The new token is at `at`, and every other token is where it was.
    invariant @network().has(at) and @ledger.census.has_gained((old @ledger).census, at, 1)
    invariant steps >= 0
      and walk.after(@ledger.network, (old @ledger).recent(), source, steps)
        == walk.Walker { at, departures: @ledger.recent() }

    proof @ledger.census.gains_one((old @ledger).census, at)
    if @pockets.is_full_at(at, @ledger.network, @ledger.census.places) { return :trapped(at) }
    if @ledger.departures[at] == max_count { fail :count_too_large }
    at = @ledger.step(at)
    spec steps += 1
  }

  proof @ledger.census.gains_one((old @ledger).census, at)
  if @network().role(at) == :absorb { :absorbed(at) } else { :settled(at) }
}

// Whether this is `before` with one more token, which is where and as the outcome says.
pub spec fn Router.has_launched(self, before: Router, outcome: Outcome) -> Bool {
  end = outcome.node()
  rests = outcome is not :trapped(_)
  @network() == before.network()
    and @network().has(end)
    and match outcome {
      :settled(_) => @network().role(end) is :settle(_)
      :absorbed(_) => @network().role(end) == :absorb
      :trapped(_) => @is_trapped_at(end)
    }
    and every node in 0..@network().node_count() {
      @resting_at(node) == before.resting_at(node) + Int(node == end and rests)
        and @moving_at(node) == before.moving_at(node) + Int(node == end and not rests)
    }
}

// Moves every token until it rests or is trapped. One that's only trapped because places have
// filled still goes on toward them, so that every pace ends alike. If a count would pass max_count,
// it fails, and keeps the moves that it has made.
pub fn Router.run(edit self, pace: Pace = :in_batches) fails MoveError {
  claim @ledger.has_same_releases(old @ledger)
  claim if succeeds { @has_finished() } else { @ledger.would_pass_max_count(max_count) }
  claim if pace != :in_one_leap or not old @knows_fill_order {
    @knows_fill_order == old @knows_fill_order
  }

  var budget = Budget.unlimited()
  _ = @move_all(pace, edit budget)
}

// Does what `run` does, if that takes at most `limit` moves. Otherwise it makes just that many of
// them, and leaves the tokens where they've got to. A move is one token going along one link.
// Runs that carry on from there end as an unbroken one would, unless tokens are released or moved
// by hand, or the network is changed, in between.
pub fn Router.run_for(edit self, limit: Int, pace: Pace = :in_batches) -> Progress
    fails MoveError | BadLimit {
  claim @ledger.has_same_releases(old @ledger)
  claim (fails BadLimit { .. }) == not 0 <= limit <= max_count
  claim if fails BadLimit { .. } {
    identical(self, old self)
  } else {
    made = @ledger.moves() - (old @ledger).moves()
    0 <= made <= limit
      and if succeeds { result.moves == made } else { @ledger.would_pass_max_count(limit - made) }
  }

  claim if succeeds and result.is_finished { @has_finished() }
  claim if succeeds and not result.is_finished { result.moves == limit and @moving() > 0 }
  claim if pace != :in_one_leap or not old @knows_fill_order {
    @knows_fill_order == old @knows_fill_order
  }

  if not 0 <= limit <= max_count { fail BadLimit { limit } }

  var budget = Budget.new(limit)
  is_finished = @move_all(pace, edit budget)
  Progress { moves: limit - budget.left, is_finished }
}

// Whether every token is resting or trapped.
pub spec fn Router.has_finished(self) -> Bool {
  every node in 0..@network().node_count() { @moving_at(node) == 0 or @is_trapped_at(node) }
}

// Makes each change in turn, or none of them if one is wrong. It takes about as long as building
// the router did, however few the changes are, so give those that belong together in one list.
pub fn Router.change(edit self, list: [Change]) fails ChangeError {
  spec size = (old self).network().node_count()
  claim succeeds == layout.allows_first(old @wiring, list, list.size)
  claim if fails { identical(self, old self) }

  // It names the first change that's wrong.
  claim if fails ChangeError { index, .. } {
    0 <= index < list.size
      and layout.allows_first(@wiring, list, index)
      and not layout.allows(@wiring, list[..index], list[index])
  }

  // Each node has the role, the exits and the closed exits that making the changes in turn gives.
  claim if succeeds {
    every node in 0..size {
      layout.of(@wiring, node) == layout.after(old @wiring, list, node)
    }
  }

  claim if succeeds {
    @ledger.census.fill_order == layout.fill_order_after((old @ledger).census, list)
  }

  // Every token stays at its node, and no rotor or count is altered.
  claim @network().node_count() == size and @released() == (old self).released()
  claim every node in 0..size {
    @resting_at(node) + @moving_at(node) == (old self).resting_at(node) + (old self).moving_at(node)
      and @arrivals(node) == (old self).arrivals(node)
      and @departures(node) == (old self).departures(node)
      and @rotor(node) == (old self).rotor(node)
      and every to in 0..size { @traffic(node, to) == (old self).traffic(node, to) }
  }

  // Exits keep their positions and their traffic, and new ones have none.
  claim every node in 0..size {
    exits = (old self).network().exits(node)
    exits.is_prefix_of(@network().exits(node)) and every exit in 0..@network().exits(node).size {
      @exit_traffic(node, exit)
        == if exit < exits.size { (old self).exit_traffic(node, exit) } else { 0 }
    }
  }

  if list.is_empty() { return }

  (next_ledger, next_wiring) = changes.carry_out(list, @ledger, @wiring)
  @held = none
  @groups = Groups.new(next_ledger.network)
  @pockets = Pockets.new(next_ledger.network, @groups)
  @ledger = next_ledger
  @wiring = next_wiring
}

// Makes a run's moves until the budget is spent, and returns whether it has made them all.
//
// A run has two stages. In the first, tokens wait where they enter a pocket until all have come, so
// that which of them get its room doesn't depend on the order in which they came. In the second,
// those that were given room move on to it.
inline fn Router.move_all(edit self, pace: Pace, edit budget: Budget) -> Bool fails MoveError {
  claim @ledger.has_same_releases(old @ledger)
  claim budget.has_spent(old budget, @ledger.moves() - (old @ledger).moves())
  claim if succeeds {
    if result { @has_finished() } else { budget.is_spent() and @moving() > 0 }
  }

  claim if fails { @ledger.would_pass_max_count(budget.left) }

  if @held is none {
    if not @move_stage(pace, edit budget) { return false }
    @held = @pockets.hold_unadmitted(@ledger.census.places)
  }

  if not @move_stage(pace, edit budget) { return false }

  proof @pockets.held_are_trapped(@held else [], @ledger)
  @held = none
  true
}

// The same, for just the stage that the run is in.
inline fn Router.move_stage(edit self, pace: Pace, edit budget: Budget) -> Bool fails MoveError {
  claim @ledger.has_same_releases(old @ledger)
  claim identical(@pockets, old @pockets) and @held == old @held
  claim budget.has_spent(old budget, @ledger.moves() - (old @ledger).moves())
  claim if succeeds {
    result == @ledger.has_stopped(@held else @pockets.hold_all()) and (result or budget.is_spent())
  }

  claim if fails { @ledger.would_pass_max_count(budget.left) }

  held: [Int] = @held else @pockets.hold_all()
  filled_before = @ledger.census.fill_order.size
  ending = move_at_pace(
    edit @ledger,
    held,
    @groups,
    @pockets,
    pace,
    edit budget,
  ) catch moves.Overflow(_) {
    fail :count_too_large
  }

  if ending == :leapt and @ledger.census.fill_order.size > filled_before {
    @knows_fill_order = false
  }

  ending != :cut_short
}

// How a stage of a run ended.
type Ending =
  | moved      // It made all of its moves, so the order in which they filled places is known.
  | leapt      // It got to the end in what counts as a leap.
  | cut_short  // It spent the budget first.

// Moves all but the `held` tokens. If the chosen pace can't get to the end, batches take over.
inline fn move_at_pace(
  edit ledger: Ledger,
  held: [Int],
  groups: Groups,
  pockets: Pockets,
  pace: Pace,
  edit budget: Budget,
) -> Ending fails moves.Overflow {
  proved require held.size == ledger.network.node_count() and every count in held { count >= 0 }
  claim ledger.has_same_releases(old ledger) and ledger.follows(old ledger)
  claim budget.has_spent(old budget, ledger.moves() - (old ledger).moves())
  claim if succeeds {
    (result != :cut_short) == ledger.has_stopped(held)
      and (result != :cut_short or budget.is_spent())
  }

  claim if fails { ledger.would_pass_max_count(budget.left) }

  // However it ends, tokens that were too many for a pocket still are.
  spec before = (old ledger).census.places
  claim if pockets.fit(ledger.network, before) and pockets.admits_enough(before, held) {
    pockets.admits_enough(ledger.census.places, held)
  } by {
    pockets.still_admits_enough(held, old ledger, ledger)
  }

  if moves.are_done(ledger, held) { return :moved }

  var ending_in_batches = Ending.moved
  match pace {
    :in_batches => {}
    :singly => if moves.singly_to_end(edit ledger, held, edit budget) { return :moved }
    :in_one_leap => match moves.in_one_leap(edit ledger, held, pockets, edit budget) {
      :made => return :leapt
      :declined => {}

      // A few tokens can stop far sooner than their estimate does. Batches then find the leap's
      // answer, which has no fill order with a limit, as it has none without.
      :too_far => ending_in_batches = :leapt
    }
  }

  // Keep this the only call of `in_batches`. It's inlined, and each further copy of its loop was
  // measured to make batches slower.
  moves.in_batches(edit ledger, held, groups, edit budget)
  if budget.is_spent() and not moves.are_done(ledger, held) {
    :cut_short
  } else {
    ending_in_batches
  }
}

fn Router.check_send(self, from: Int, count: Int) fails MoveError {
  if not @network().has(from) { fail :no_such_node(from) }
  if count < 0 { fail :negative_count(count) }
  if count > @moving_at(from) { fail :too_few_tokens(from) }
  if count > 0 and @ledger.network.exits(from).is_empty() { fail :no_exits(from) }
  if count > max_count - @departures(from) { fail :count_too_large }
}

// The network with its present roles and exits. Closed exits are in it too, in their positions.
pub fn Router.network(self) -> read Network { @wiring.network }

// Whether the exit at one position among a node's exits is open. It panics if there's no such exit.
pub fn Router.is_open(self, from: Int, exit: Int) -> Bool {
  require @network().has(from), 0 <= exit < @network().exits(from).size
  claim result == @wiring.flags(from)[exit]

  @wiring.is_open(from, exit)
}

pub fn Router.released(self) -> Int {
  claim result == @settled() + @absorbed() + @moving()

  @ledger.released
}

pub fn Router.settled(self) -> Int {
  claim result
    == range_list(0, @network().node_count())
      .sum(node => if @network().role(node) == :absorb { 0 } else { @resting_at(node) })

  @ledger.census.settled
}

pub fn Router.absorbed(self) -> Int {
  claim result
    == range_list(0, @network().node_count())
      .sum(node => if @network().role(node) == :absorb { @resting_at(node) } else { 0 })

  @ledger.census.absorbed
}

// The tokens that haven't come to rest, including any that are trapped.
pub fn Router.moving(self) -> Int {
  claim result == range_list(0, @network().node_count()).sum(node => @moving_at(node))

  @ledger.census.moving
}

// The moving tokens that have no path to a sink or to a place with room, in order of their nodes.
// It searches the whole network, unless no token is moving.
pub fn Router.trapped(self) -> List<Trapped> {
  claim every trap in result {
    @network().has(trap.node) and @is_trapped_at(trap.node) and trap.count == @moving_at(trap.node)
  }

  claim every node in 0..@network().node_count() {
    if @is_trapped_at(node) {
      any trap in result { trap.node == node }
    }
  }

  claim every at in 1..result.size { result[at - 1].node < result[at].node }

  if @moving() == 0 { return [] }

  can_rest = reach.can_reach_rest(@ledger.network, @ledger.census.places)
  var found = List<Trapped>()
  for node, place in @ledger.census.places {
    if place.moving > 0 and not can_rest[node] { found.push(Trapped { node, count: place.moving }) }
  }

  found
}

// Whether some path of open exits leads from a node to a sink, or to a place with room.
pub spec fn Router.can_rest_from(self, node: Int) -> Bool {
  reach.can_rest(@ledger.network, @ledger.census.places, node)
}

pub spec fn Router.is_trapped_at(self, node: Int) -> Bool {
  @network().has(node) and @moving_at(node) > 0 and not @can_rest_from(node)
}

// The tokens that have settled at a node, or that it has absorbed.
pub fn Router.resting_at(self, node: Int) -> Int {
  require @network().has(node)

  // Tokens that left before the last change may have found another role here.
  spec offered = @arrivals(node) - @ledger.earlier[node]
  claim match @network().role(node) {
    :pass => result == 0
    :settle(room) => result == min(room, offered)
    :absorb => result == offered
  }

  @ledger.census.places[node].resting
}

pub fn Router.moving_at(self, node: Int) -> Int {
  require @network().has(node)

  @ledger.census.places[node].moving
}

// How many times a token has come to a node, whether along a link or by being released there.
pub fn Router.arrivals(self, node: Int) -> Int {
  require @network().has(node)
  claim result
    == @ledger.earlier[node]
      + @ledger.released_at[node]
      + ledger.inflow(@ledger.network, @ledger.recent(), node)
  claim never panics

  proof @ledger.census.total_bounds_each_place()
  place = @ledger.census.places[node]
  place.resting + place.moving + @ledger.departures[node]
}

// How many times a token has left a node.
pub fn Router.departures(self, node: Int) -> Int {
  require @network().has(node)

  @ledger.departures[node]
}

// How many tokens have gone from one node straight to another, by any exit that leads there. It
// looks at all of the node's exits, so use `exit_traffic` to read every link of a hub.
pub fn Router.traffic(self, from: Int, to: Int) -> Int {
  require @network().has(from), @network().has(to)
  claim result == @wiring.sent(from, @departures(from), to)

  // Since the last change, it has grown by just the tokens that `arrivals` counts from that node.
  claim result
    == @wiring.sent(from, @ledger.earlier[from], to)
      + ledger.traffic(@ledger.network, from, @ledger.recent()[from], to)

  proof @wiring.sends_alike(
    @ledger.network,
    from,
    @ledger.earlier[from],
    @ledger.recent()[from],
    to,
  )
  @wiring.traffic(@ledger, from, to)
}

// How many tokens have left a node by the exit at one position among its exits. It panics if
// there's no such exit.
pub fn Router.exit_traffic(self, from: Int, exit: Int) -> Int {
  require @network().has(from), 0 <= exit < @network().exits(from).size
  claim result == @wiring.taken(from, @departures(from), exit)

  @wiring.exit_traffic(@ledger, from, exit)
}

// The position, among a node's exits, at which its rotor points. The next token takes the first
// open exit from there on, going round. It's 0 if the node has no exits.
pub fn Router.rotor(self, node: Int) -> Int {
  require @network().has(node)
  claim result == @wiring.turned(node, @departures(node))

  spec degree = @network().exits(node).size
  claim if degree > 0 and not @wiring.switches.has(node) {
    result == (@network().first_rotor(node) + @departures(node)) % degree
  }

  @wiring.rotor(@ledger, node)
}

// The places that are full of settled tokens, in the order in which they filled.
pub fn Router.fill_order(self) -> [Int] fails OrderSkipped {
  claim succeeds == @knows_fill_order
  claim if succeeds { result == @ledger.census.fill_order }
  claim if succeeds {
    every node in 0..@network().node_count() {
      result.count_of(node)
        == Int(@network().role(node) is :settle(room) and room > 0 and @resting_at(node) == room)
    }
  }

  if not @knows_fill_order { fail OrderSkipped {} }
  @ledger.census.fill_order
}
