// Why it's right to tidy the fill order once, after a whole list of changes. Nothing here is
// compiled.

import ../census { Place }
import ../specs/layout

spec fn has_filled(places: [Place], node: Int) -> Bool {
  0 <= node < places.size and places[node].has_filled()
}

// The places in `filled` that are full now, each at the last position that it has there.
pub spec fn tidied(filled: [Int], places: [Place]) -> List<Int> {
  claim every node in result { has_filled(places, node) }
  claim every node in filled { not has_filled(places, node) or result.has(node) }

  node = filled.first() else return []
  rest = tidied(filled[1..], places)
  if has_filled(places, node) and not filled[1..].has(node) { [node] + rest } else { rest }
}

pub proof fn is_already_tidy(order: [Int], places: [Place]) {
  require every node in order { has_filled(places, node) and order.count_of(node) <= 1 }
  decreases order.size
  claim tidied(order, places) == order

  if order.size > 0 { is_already_tidy(order[1..], places) }
}

pub proof fn one_change(filled: [Int], places: [Place], node: Int, place: Place) {
  require 0 <= node < places.size, not places[node].has_filled() or filled.has(node)

  spec joins = place.has_filled() and not places[node].has_filled()
  spec after = places.with_item_at(node, place)
  claim tidied(if joins { filled + [node] } else { filled }, after)
    == layout.reordered(tidied(filled, places), node, place.has_filled())

  if joins {
    joining(filled, places, after, node)
  } else if not place.has_filled() {
    leaving(filled, places, after, node)
  }
}

proof fn joining(filled: [Int], before: [Place], after: [Place], node: Int) {
  require has_filled(after, node), not has_filled(before, node)
  require every other in filled {
    other == node or has_filled(after, other) == has_filled(before, other)
  }

  decreases filled.size
  claim tidied(filled + [node], after) == tidied(filled, before) + [node]

  if filled.size > 0 { joining(filled[1..], before, after, node) }
}

proof fn leaving(filled: [Int], before: [Place], after: [Place], node: Int) {
  require not has_filled(after, node)
  require every other in filled {
    other == node or has_filled(after, other) == has_filled(before, other)
  }

  decreases filled.size
  claim tidied(filled, after) == tidied(filled, before).filter(other => other != node)

  if filled.size > 0 { leaving(filled[1..], before, after, node) }
}
