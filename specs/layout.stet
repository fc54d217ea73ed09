// What a list of changes has to do, which is what a change is measured against. Nothing here is
// compiled.

import ../census { Census }
import ../changes { Change }
import ../network { Role, max_size }
import ../proofs/refills
import ../wiring { Wiring }

// All that can be changed about one node.
pub spec data Layout { role: Role, exits: List<u32>, is_open: List<Bool> }

pub spec fn of(wiring: Wiring, node: Int) -> Layout {
  if not wiring.network.has(node) { return Layout { role: :pass, exits: [], is_open: [] } }
  Layout {
    role: wiring.network.role(node),
    exits: wiring.network.exits(node),
    is_open: wiring.flags(node),
  }
}

// A node's layout once these changes have been made in turn.
pub spec fn after(wiring: Wiring, changes: [Change], node: Int) -> Layout {
  last = changes.last() else return of(wiring, node)
  after(wiring, changes[..changes.size - 1], node).changed(node, last)
}

pub spec fn Layout.changed(self, node: Int, change: Change) -> Layout {
  match change {
    :close(from, to) if from == node => @with_link(to, false)
    :reopen(from, to) if from == node => @with_link(to, true)
    :add_exit(from, to) if from == node and u32.of(to) is some(target) => Layout {
      role: @role,
      exits: @exits + [target],
      is_open: @is_open + [true],
    }
    :set_role(named, role) if named == node => Layout { ..self, role }
    else => self
  }
}

spec fn Layout.with_link(self, to: Int, is_open: Bool) -> Layout {
  flags = range_list(0, min(@exits.size, @is_open.size))
    .map(exit => if @exits[exit] == to { is_open } else { @is_open[exit] })
  Layout { ..self, is_open: flags }
}

// The fill order once these changes have been made in turn.
pub spec fn fill_order_after(census: Census, changes: [Change]) -> List<Int> {
  last = changes.last() else return census.fill_order
  order = fill_order_after(census, changes[..changes.size - 1])
  :set_role(node, role) = last else return order
  place = census.places.get(node) else return order
  reordered(order, node, role is :settle(room) and 0 < room <= place.tokens())
}

// Whether a change can be made, once those in `done` have been.
pub spec fn allows(wiring: Wiring, done: [Change], change: Change) -> Bool {
  size = wiring.network.node_count()
  match change {
    :close(from, to) | :reopen(from, to) => 0 <= from < size
      and 0 <= to < size
      and any target in after(wiring, done, from).exits { target == to }
    :add_exit(from, to) =>
      0 <= from < size and 0 <= to < size and exit_count(wiring, done) < max_size
    :set_role(node, role) => 0 <= node < size
      and not (role is :settle(room) and room < 0)
      and (role == :absorb or after(wiring, done, node).role != :absorb)
  }
}

pub spec fn exit_count(wiring: Wiring, done: [Change]) -> Int {
  wiring.network.exit_count() + done.count(change => change is :add_exit(_, _))
}

// Whether each of the first `count` changes can be made in its turn.
pub spec fn allows_first(wiring: Wiring, changes: [Change], count: Int) -> Bool {
  0 <= count <= changes.size
    and every index in 0..count { allows(wiring, changes[..index], changes[index]) }
}

// The rule for one change. A place that's full before and after keeps its position, one that's no
// longer full leaves the order, and one that has become full joins its end.
pub spec fn reordered(order: [Int], node: Int, has_now_filled: Bool) -> List<Int> {
  if not has_now_filled { return order.filter(other => other != node) }
  if order.has(node) { order } else { order + [node] }
}
