// Splits a network into groups of nodes that all lead to each other, and puts those upstream first.

import graph { Graph }
import ./network { Network }

internal type Groups {
  pub readonly count: Size,

  // Each node's group. A group has a higher number than any other that leads to it.
  pub readonly labels: List<u32>,

  // All of the nodes, by their groups and then by their own numbers.
  pub readonly order: List<u32>,
}
  claim @order.size == @labels.size and every node in @order { node < @labels.size }
  claim every node in 0..@labels.size {
    any listed in @order { listed == node }
  }

  claim every label in @labels { label < @count }

internal fn Groups.new(network: Network) -> Groups {
  claim result.labels.size == network.node_count()

  // The library numbers a group after those that it leads to, so the search goes back along links.
  components = links_of(network).reversed().strongly_connected_components()
  var order = List.filled_by(network.node_count(), node => u32(node))
  order.sort_by_int(node => components.labels[node])
  Groups { count: components.count, labels: components.labels, order }
}

// Returns the links that a token could take, which leaves out the exits of sinks.
fn links_of(network: Network) -> Graph {
  Graph.filled_by(network.node_count(), (edit links, node) => {
    if network.role(node) == :absorb { return }
    for to in network.exits(node) { links.add(to) }
  })
}

// The position in `order` just past the group that begins at `start`.
internal fn Groups.end_of(self, start: Int) -> Int {
  proved require 0 <= start < @order.size
  claim start < result <= @order.size

  label = @labels[@order[start]]
  var end = start + 1
  while end < @order.size and @labels[@order[end]] == label { end += 1 }
  end
}
