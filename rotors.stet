// Routes tokens through a network by having each node use its exits in turn.

pub module

import ./ledger { Ledger }
import ./network
import ./rotor

pub type Network = network.Network
pub type Node = network.Node
pub type Role = network.Role
pub type NetworkError = network.NetworkError

// The most tokens that can be released, and the most that can leave any one node.
pub const max_count = ledger.max_count

pub type MoveError =
  | no_such_node(Int)
  | negative_count(Int)
  | too_few_tokens(Int)
  | no_exits(Int)
  | count_too_large

MoveError is Shown {
  fn text(self) -> Text {
    match self {
      :no_such_node(node) => "there's no node {node}"
      :negative_count(count) => "{count} isn't a number of tokens"
      :too_few_tokens(node) => "node {node} doesn't have that many moving tokens"
      :no_exits(node) => "node {node} has no exits"
      :count_too_large => "more than {max_count} tokens would be released, or would leave one node"
    }
  }
}

// A network with tokens on it. The methods that read it panic if a node isn't in the network.
pub type Router { ledger: Ledger }

pub fn Router.new(take network: Network) -> Router {
  claim result.network() == old network and result.released() == 0

  Router { ledger: Ledger.new(network) }
}

// Puts new tokens on a source, which can be any node. Those that can rest there do so at once, and
// the others wait to be moved.
pub fn Router.release(edit self, source: Int, count: Int = 1) fails MoveError {
  claim succeeds == (@network().has(source) and 0 <= count <= max_count - (old self).released())
  claim if fails { identical(self, old self) } else { @released() == (old self).released() + count }

  if not @network().has(source) { fail :no_such_node(source) }
  if count < 0 { fail :negative_count(count) }
  if count > max_count - @released() { fail :count_too_large }
  @ledger.release(source, count)
}

// Moves one token along one link, and returns the node that it comes to.
pub fn Router.step(edit self, from: Int) -> Int fails MoveError {
  claim succeeds == (old @ledger).can_send(from, 1)
  claim if fails { identical(self, old self) } else { @ledger.has_sent(old @ledger, from, 1) }
  claim if succeeds { result == @network().exits(from)[(old self).rotor(from)] }

  @check_send(from, 1)
  @ledger.step(from)
}

fn Router.check_send(self, from: Int, count: Int) fails MoveError {
  if not @network().has(from) { fail :no_such_node(from) }
  if count < 0 { fail :negative_count(count) }
  if count > @moving_at(from) { fail :too_few_tokens(from) }
  if @network().exits(from).is_empty() { fail :no_exits(from) }
  if count > max_count - @departures(from) { fail :count_too_large }
}

pub fn Router.network(self) -> read Network { @ledger.network }

pub fn Router.released(self) -> Int {
  claim result == @settled() + @absorbed() + @moving()

  @ledger.released
}

pub fn Router.settled(self) -> Int { @ledger.census.settled }

pub fn Router.absorbed(self) -> Int { @ledger.census.absorbed }

pub fn Router.moving(self) -> Int { @ledger.census.moving }

// The tokens that have settled at a node, or that it has absorbed.
pub fn Router.resting_at(self, node: Int) -> Int {
  require @network().has(node)
  claim match @network().role(node) {
    :pass => result == 0
    :settle(room) => result == min(room, @arrivals(node))
    :absorb => result == @arrivals(node)
  }

  @ledger.census.places[node].resting
}

pub fn Router.moving_at(self, node: Int) -> Int {
  require @network().has(node)

  @ledger.census.places[node].moving
}

// How many times a token has come to a node, whether along a link or by being released there.
pub fn Router.arrivals(self, node: Int) -> Int {
  require @network().has(node)
  claim result == @ledger.released_at[node] + ledger.inflow(@network(), @ledger.departures, node)

  place = @ledger.census.places[node]
  place.resting + place.moving + @ledger.departures[node]
}

// How many times a token has left a node.
pub fn Router.departures(self, node: Int) -> Int {
  require @network().has(node)

  @ledger.departures[node]
}

// How many tokens have gone from one node straight to another, by any exit that leads there.
pub fn Router.traffic(self, from: Int, to: Int) -> Int {
  require @network().has(from), @network().has(to)
  claim result == ledger.traffic(@network(), from, @departures(from), to)

  rotor.share(@network().exits(from), @network().first_rotor(from), @departures(from), to)
}

// The position, among a node's exits, of the one that the next token will take. It's 0 if the node
// has no exits.
pub fn Router.rotor(self, node: Int) -> Int {
  require @network().has(node)

  spec degree = @network().exits(node).size
  claim if degree > 0 {
    result == (@network().first_rotor(node) + @departures(node)) % degree
  }

  @ledger.rotors[node]
}

// The places that are full of settled tokens, in the order in which they filled.
pub fn Router.fill_order(self) -> [Int] {
  claim every node in 0..@network().node_count() {
    result.count_of(node)
      == Int(@network().role(node) is :settle(room) and room > 0 and @resting_at(node) == room)
  }

  @ledger.census.fill_order
}
