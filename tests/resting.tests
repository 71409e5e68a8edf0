// With no new reports, planning has to run out of work. The proofs only show that it stops when the
// budget does.

import sweeping { Learner, Options }

// Reports two laps of a loop through the states 0 to 3.
fn report_two_laps(edit learner: Learner<Int, Int>, unit: F64) {
  for step, reward in [-7.0, 1.0, 0.0, 5.0, 5.0, 9.0, 7.0, 1.0] {
    learner.observe(step % 4, 0, reward * unit, :continued((step + 1) % 4))
  }
}

test "a loop comes to rest even if its rounding errors are past the tolerance" {
  (options, unit) = each((Options {}, 1e12), (Options { tolerance: 0.0 }, 1.0))
  var learner = Learner<Int, Int>.new(options)
  report_two_laps(edit learner, unit)
  learner.plan(10_000)
  expect learner.backlog() == 0
}

test "rounding errors in a loop don't keep the budget from a real report" {
  var learner = Learner<Int, Int>.new()
  report_two_laps(edit learner, 1e12)
  learner.observe(9, 0, 0.01, :ended)
  learner.plan(10_000)
  expect learner.estimate(9, 0) == 0.01
}
