// Works out how many tokens each node will send before they all stop, without following them.
//
// This is Friedrich and Levine's method, from "Fast simulation of large-scale growth models". It
// sends a guessed number from every node at once, and then corrects the guess. Any guess leads to
// the exact answer, and a good one leads there quickly.

import ./budget { Budget }
import ./estimate
import ./ledger { Ledger, endless, max_count }
import ./meter { Meter }
import ./network { Network }
import ./rotor
import ./traps { Pockets }

// Each estimate gains several digits on the last, and a count has at most 19.
const max_estimates = 4

// An estimate can overshoot on its way to the answer, by about a tenth on a lattice. So a plan is
// given up only once it has this many times the moves that the budget allows.
const headroom = 4.0

// An estimate takes about this many sweeps to notice a layer of even one token on each node.
const sweeps_to_notice_layer = 20.0

// Moves that are being tried out. Unlike a Ledger, it can send tokens that a node doesn't have, and
// take moves back.
internal type Plan {
  // How many tokens each node sends.
  pub readonly counts: List<Int>,

  // How many tokens that leaves at each node, less the number that may stay there.
  pub readonly surplus: List<Int>,
  rotors: List<u32>,

  // The number of moves at which it's given up. Without that, planning would take as long however
  // low a run's limit was.
  ceiling: F64,
}

// Why a plan was given up.
internal type GiveUp =
  | too_far    // It has passed its ceiling, so the run is all but sure to be cut short.
  | too_large  // An estimate for one node is over max_count.

// How a correction ended. One that was too slow was stopped after the time of that many sweeps,
// since a better estimate would be quicker. The plan goes on from where it got to.
type Correction = done | too_slow(F64)

// Starts with no moves. `held` is how many moving tokens are to be left standing at each node.
internal fn Plan.new(ledger: Ledger, held: [Int], budget: Budget) -> Plan {
  surplus = List.filled_by(held.size, node => {
    place = ledger.census.places[node]
    if place.absorbs { -endless } else { place.moving - held[node] - min(place.room(), endless) }
  })

  ceiling = if budget.has_limit { headroom * F64(budget.left) } else { F64.infinity() }
  Plan { counts: List.filled(held.size, 0), surplus, rotors: ledger.rotors, ceiling }
}

// Has a node send `change` more tokens, or fewer if that's negative. It calls `touch` with each
// node that gains or loses some.
internal inline fn Plan.adjust(
  edit self,
  network: Network,
  from: Int,
  change: Int,
  touch: fn(Int),
) {
  exits = network.exits(from)
  laps = change.abs() / exits.size
  extra = change.abs() % exits.size
  first = Int(@rotors[from])
  turned = if change > 0 { first + extra } else { first - extra + exits.size }
  @rotors[from] = u32(if turned < exits.size { turned } else { turned - exits.size })
  @counts[from] += change
  @surplus[from] -= change

  // The tokens that are taken back are the ones that would be sent from the rotor's new position.
  var at = if change > 0 { first } else { Int(@rotors[from]) }
  for turn in 0..min(change.abs(), exits.size) {
    @surplus[exits[at]] += change.sign() * (laps + Int(turn < extra))
    touch(exits[at])
    at = rotor.next(exits.size, at)
  }
}

// Finds the exact answer on a two-way network, and returns the ranks that Ledger.leap asks for.
//
// An estimate can't tell whether the tokens that it leaves have far to go, but a correction finds
// out. So the two take turns, for longer each time. A few tokens are then just followed, and a thin
// layer of them is estimated, in little more time than if that had been known from the start.
internal fn Plan.solve(edit self, network: Network, pockets: Pockets) -> List<u32> fails GiveUp {
  var spent_sweeps = 0.0, min_sweeps = 0.0
  loop {
    spent_sweeps += @guess(network, pockets, min_sweeps)

    // A correction may take as long as the plan has so far.
    match @correct(network, allowed_sweeps: spent_sweeps) {
      :done => return @take_back_cycles(network)
      :too_slow(correcting_sweeps) => {
        spent_sweeps += correcting_sweeps

        // The thinner a layer is, the longer a correction goes on before it's stopped, and the more
        // sweeps an estimate needs to notice it.
        min_sweeps = sweeps_to_notice_layer + correcting_sweeps / 2.0
      }
    }
  }
}

// Sends an estimate from every node, and returns how many sweeps that took.
fn Plan.guess(edit self, network: Network, pockets: Pockets, min_sweeps: F64) -> F64 fails GiveUp {
  var spent_sweeps = 0.0
  for _ in 0..max_estimates {
    flow = estimate.flow(network, @surplus, @counts, @ceiling, min_sweeps - spent_sweeps)
      else fail :too_far
    spent_sweeps += flow.spent_sweeps

    // They're all checked before any is sent, or those around a hub could add up to too many.
    changes = flow.changes.filter_map(amount => amount.round().to_int(-max_count, max_count))
    if changes.size < @counts.size { fail :too_large }

    for node, wanted in changes {
      change = max(wanted, -@counts[node])
      if change != 0 {
        @adjust(network, node, change, _ => {})
      }
    }

    @take_back_laps(network, pockets)
    if flow.is_precise { break }
  }

  spent_sweeps
}

// If every rotor of a two-way pocket makes a whole lap, no node gains or loses a token. So an
// estimate can be any number of laps too high, and `correct` would take those back one at a time.
fn Plan.take_back_laps(edit self, network: Network, pockets: Pockets) {
  var laps = List.filled(pockets.count(), max_count)
  for node, count in @counts {
    pocket = pockets.pocket_of[node] else continue
    laps[pocket] = if count == 0 { 0 } else { min(laps[pocket], count / network.exits(node).size) }
  }

  for node, pocket in pockets.pocket_of {
    if pocket is some(number) { @counts[node] -= laps[number] * network.exits(node).size }
  }
}

// Corrects any guess until it leaves the right tokens at every node. Only moves that go round
// cycles are then still to be taken back.
fn Plan.correct(edit self, network: Network, allowed_sweeps: F64) -> Correction fails GiveUp {
  // Take back the tokens that nodes didn't have, or that could have stayed. This has to come first,
  // or they could overfill a pocket and never stop.
  taking_back =
    @adjust_until_done(network, allowed_sweeps, (surplus, count) => max(min(surplus, 0), -count))
  if taking_back is :too_slow(_) { return taking_back }

  // Then send on those that can't stay where they are.
  @adjust_until_done(network, allowed_sweeps, (surplus, _) => max(surplus, 0))
}

// Adjusts nodes by what `change_for` makes of their surplus and their count, until that's 0 for
// all.
inline fn Plan.adjust_until_done(
  edit self,
  network: Network,
  allowed_sweeps: F64,
  change_for: fn(Int, Int) -> Int,
) -> Correction fails GiveUp {
  var due = List.filled_by(@counts.size, node => u32(node)), due_next = List<u32>()
  var is_due = List.filled(@counts.size, true)
  var meter = Meter.new(@counts, @ceiling, allowed_sweeps)
  while not due.is_empty() {
    for node in due {
      is_due[node] = false
      change = change_for(@surplus[node], @counts[node])
      if change == 0 { continue }

      meter.note_change(@counts[node], change)
      @adjust(network, node, change, to => {
        if not is_due[to] {
          is_due[to] = true
          due_next.push(u32(to))
        }
      })
    }

    meter.note_round(network, due_next.size)
    if meter.is_too_far() { fail :too_far }
    if meter.is_too_slow() { return :too_slow(meter.spent_sweeps) }

    swap(edit due, edit due_next)
    due_next.clear()
  }

  :done
}

type Mark = unseen | on_path | ranked

// If the last exits that some nodes took form a cycle, a token went round it for nothing, since a
// real token's last move leads toward where it stopped. Taking that back changes no node's surplus.
// This follows last exits from each node, and takes back every cycle that it meets. It returns the
// ranks that Ledger.leap asks for.
fn Plan.take_back_cycles(edit self, network: Network) -> List<u32> {
  var marks = List.filled(@counts.size, Mark.unseen), ranks = List.filled(@counts.size, u32(0))
  var path = List<u32>(), next_rank: u32 = 0
  for start in 0..@counts.size {
    var at = u32(start)
    while @counts[at] > 0 and marks[at] != :ranked {
      if marks[at] == :unseen {
        marks[at] = :on_path
        path.push(at)
        exits = network.exits(at)
        at = exits[rotor.previous(exits.size, @rotors[at])]
        continue
      }

      while path.pop() is some(node) {
        marks[node] = :unseen
        @counts[node] -= 1
        @rotors[node] = u32(rotor.previous(network.exits(node).size, @rotors[node]))
        if node == at { break }
      }
    }

    while path.pop() is some(node) {
      marks[node] = :ranked
      ranks[node] = next_rank
      next_rank += 1
    }
  }

  ranks
}
