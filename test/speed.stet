// Times runs against others that are about as much work, so that it suits any machine. It panics if
// one takes much longer than it should.

import ../lattice { Cell, Lattice }
import ../rotors { Pace, Router, max_count }

fn main() {
  leap_from_thin_spread()
  leap_after_looking()
}

fn ensure(holds: Bool, rule: Str) {
  if not holds { panic("it isn't so that {rule}") }
}

data Timed { moves: Int, time: Duration }

fn finish(edit router: Router, pace: Pace, limit: Int = max_count) -> Timed {
  start = Clock.monotonic()
  progress = router.run_for(limit, pace)
  ensure(progress.is_finished, "the run fits its limit")
  Timed { moves: progress.moves, time: Clock.monotonic() - start }
}

// The extra half second is for a busy machine.
fn ensure_near(time: Duration, quick: Duration, run: Str) {
  ensure(time < quick * 5 + 500ms, "{run}, at {time}, takes at most a few times {quick}")
}

fn covered(grid: Lattice, count: Int) -> Router {
  var router = Router.new(grid.network(_ => Cell {}))
  for node in 0..grid.point_count() { router.release(node, count) }
  router
}

fn leap_from_thin_spread() {
  grid = Lattice.new(300, 300)
  var thick = covered(grid, 7)
  quick = finish(edit thick, :in_one_leap)
  for (count, moves) in [(2, 1_153_585_810), (6, 5_769_296_120)] {
    var thin = covered(grid, count)
    leap = finish(edit thin, :in_one_leap)
    ensure(leap.moves == moves, "a leap counts what it skips")
    ensure(thin.settled() == 90_000, "every cell is full")
    ensure(thin.absorbed() == (count - 1) * 90_000, "the other tokens are absorbed")
    ensure_near(leap.time, quick.time, "a leap from {count} on each cell")
  }
}

fn leap_after_looking() {
  grid = Lattice.new(365, 365)
  var unbroken = Router.new(grid.network(_ => Cell {}))
  unbroken.release(grid.center(), 100_000)
  var stopped = copy unbroken
  quick = finish(edit unbroken, :in_one_leap)
  _ = stopped.run_for(300_000_000)
  leap = finish(edit stopped, :in_one_leap)
  ensure(leap.moves == 1_291_322_728 and stopped.settled() == 100_000, "the whole cluster settles")
  ensure_near(leap.time, quick.time, "a leap from a run that was stopped")
}
