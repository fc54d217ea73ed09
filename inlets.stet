// A network's links, listed by the nodes that they lead to.

import ./network { Network }

// An exit of the node `from`. Links are numbered from 1, and `earlier` is the last one before this
// that leads to the same node, or 0.
internal data Link { from: u32, earlier: u32 }

// The links that lead to each node, in a chain that begins at its `latest`.
internal type Inlets {
  pub readonly latest: List<u32>,
  pub readonly links: List<Link>,
  pub readonly targets: ProofOnly<List<u32>>,
}
  claim @targets.size == @links.size and every to in @targets { to < @latest.size }
  claim every to, number in @latest { is_last_before(@targets, @links.size, to, number) }
  claim every at, link in @links { is_last_before(@targets, at, @targets[at], link.earlier) }

// Whether `number` is the last of the first `count` links that leads to a node, or 0 if none does.
spec fn is_last_before(targets: [u32], count: Int, to: Int, number: Int) -> Bool {
  0 <= number <= count <= targets.size
    and (number == 0 or targets[number - 1] == to)
    and every at in number..count { targets[at] != to }
}

internal fn Inlets.new(network: Network) -> Inlets {
  claim result.latest.size == network.node_count()
  claim every at, link in result.links {
    network.has(link.from) and network.exits(link.from).has(result.targets[at])
  }

  claim every from in 0..network.node_count() {
    every to in network.exits(from) { result.has(from, to) }
  }

  var inlets = Inlets {
    latest: List.filled(network.node_count(), 0),
    links: [],
    targets: proof_only([]),
  }

  for from in 0..network.node_count() {
    invariant every at, link in inlets.links {
      network.has(link.from) and network.exits(link.from).has(inlets.targets[at])
    }

    invariant every done in 0..from {
      every to in network.exits(done) { inlets.has(done, to) }
    }

    for to in network.exits(from) { inlets.add(u32(from), to) }
  }

  inlets
}

inline fn Inlets.add(edit self, from: u32, to: u32) {
  proved require to < @latest.size
  claim @latest.size == old @latest.size and @targets == old @targets + [to]
  claim @links == old @links + [Link { from, earlier: (old @latest)[to] }]
  claim @has(from, to)

  @links.push(Link { from, earlier: @latest[to] })
  @targets = proof_only(@targets + [to])
  @latest[to] = u32(@links.size)
}

internal spec fn Inlets.has(self, from: Int, to: Int) -> Bool {
  any at, link in @links { link.from == from and @targets[at] == to }
}
