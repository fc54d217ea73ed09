// The checks that the scripts share. This has no main, so it isn't a script itself.

internal fn ensure(holds: Bool, rule: Str) {
  if not holds { panic("it isn't so that {rule}") }
}

// Compares a time with that of a job that's about as much work, so that it suits any machine. The
// slack is for a busy one.
internal fn ensure_near(time: Duration, quick: Duration, job: Str, slack: Duration = 500ms) {
  ensure(time < quick * 5 + slack, "{job}, at {time}, takes at most a few times {quick}")
}
