import error

// A script can't use `expect`, so it fails by this.
pub fn check(holds: Bool, problem: LogLine) {
  if not holds { fail error.other(problem) }
}
