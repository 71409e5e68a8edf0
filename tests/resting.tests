// With no new reports, planning has to run out of work. The proofs only show that it stops when the
// budget does.

import random
import sweeping { Learner, Options, Outcome }

// Reports two laps of a loop through the states 0 to 3.
fn report_two_laps(edit learner: Learner<Int, Int>, unit: F64) {
  for step, reward in [-7.0, 1.0, 0.0, 5.0, 5.0, 9.0, 7.0, 1.0] {
    learner.observe(step % 4, 0, reward * unit, :continued((step + 1) % 4))
  }
}

test "a loop comes to rest even if its rounding errors are past the tolerance" {
  (options, unit) = each((Options {}, 1e12), (Options { tolerance: 0.0 }, 1.0))
  var learner = Learner<Int, Int>.new(options)
  report_two_laps(edit learner, unit)
  learner.plan(10_000)
  expect learner.backlog() == 0
}

test "rounding errors in a loop don't keep the budget from a real report" {
  var learner = Learner<Int, Int>.new()
  report_two_laps(edit learner, 1e12)
  learner.observe(9, 0, 0.01, :ended)
  learner.plan(10_000)
  expect learner.estimate(9, 0) == 0.01
}

// In these worlds each state has one action.
data Report { state: Int, reward: F64, outcome: Outcome<Int> }

const jackpot = -1

// Returns the reports from a loop whose second half pays the opposite of its first. A gain and a
// loss then chase each other round it, and neither catches up to cancel the other.
fn mirrored_loop(edit rng: random.Rng, discount: F64, unit: F64) -> List<Report> {
  half = List.filled_by(rng.between(2, 6), _ => F64(rng.between(-9, 9)) * unit)
  rewards = half + half.map(reward => -reward)
  prize = 1e6 * unit
  (repeats, detour) = (rng.between(1, 30), rng.below(4))

  var reports: List<Report> = [Report { state: jackpot, reward: prize, outcome: :ended }]
  for state, reward in rewards {
    reports.grow_by(repeats, Report {
      state,
      reward,
      outcome: :continued((state + 1) % rewards.size),
    })

    match detour {
      0 => reports.push(Report { state, reward, outcome: :ended })
      1 => reports.push(Report { state, reward, outcome: :cut_short(state) })
      // The price cancels the prize, which leaves a small estimate with large rounding errors.
      2 => reports.push(Report { state, reward: -discount * prize, outcome: :continued(jackpot) })
      else => {}
    }
  }

  reports
}

// An empty backlog would be easy to get by dropping work, so this checks that none is left to do.
fn expect_settled(learner: Learner<Int, Int>, discount: F64, reports: [Report]) {
  for state, tries in reports.group_by(report => report.state) {
    terms = tries.map(report => report.reward) + tries.map(report => match report.outcome {
      :continued(next) | :cut_short(next) => discount * value_of(learner, next)
      :ended => 0.0
    })

    size = terms.sum(term => term.abs()) / F64(tries.size) + F64.smallest_normal()
    expect value_of(learner, state).is_near(terms.sum() / F64(tries.size), 1e-14 * size)
  }
}

fn value_of(learner: Learner<Int, Int>, state: Int) -> F64 {
  learner.estimate(state, 0) else panic("every state has been reported")
}

test "loops of any scale come to rest at the right estimates" (seed: u32) {
  var rng = random.new(seed)
  for unit in [1e-320, 1.0, 1e12, 1e240] {
    discount = [0.5, 0.9, 0.95, 0.99][rng.below(4)]
    reports = mirrored_loop(edit rng, discount, unit)
    var learner = Learner<Int, Int>.new(Options { discount, budget: rng.below(2), tolerance: 0.0 })
    for report in reports {
      learner.observe(report.state, 0, report.reward, report.outcome)
    }

    learner.plan(100_000)
    expect learner.backlog() == 0
    expect_settled(learner, discount, reports)
  }
}

test "loops of any scale come to rest at the right estimates for new options" (seed: u32) {
  var rng = random.new(seed)
  for unit in [1e-320, 1.0, 1e12, 1e240] {
    discount = [0.0, 0.5, 0.9, 0.95][rng.below(4)]
    reports = mirrored_loop(edit rng, discount, unit)
    var learner = Learner<Int, Int>.new(Options {
      discount: [0.0, 0.5, 0.99][rng.below(3)],
      tolerance: [0.0, unit, 1e250][rng.below(3)],
      initial_value: [0.0, 1e9 * unit][rng.below(2)],
    })

    for report in reports {
      learner.observe(report.state, 0, report.reward, report.outcome)
    }

    learner.set_options(Options { discount, tolerance: 0.0 })
    learner.plan(100_000)
    expect learner.backlog() == 0
    expect_settled(learner, discount, reports)
  }
}

test "a small change to a large value still spreads back, at a discount of almost 1" {
  var learner = Learner<Int, Int>.new(Options { discount: F64(1.0).nextafter(0.0) })
  for state in 0..10 { learner.observe(state, 0, 0.0, :continued(state + 1)) }
  learner.observe(10, 0, 1e9, :ended)
  learner.observe(10, 0, 1e9 + 0.02, :ended)
  expect value_of(learner, 0).is_near(1e9 + 0.01, 1e-4)
}

const onward = 0
const win = 1
const lose = 2

// Each state of a mirrored loop sometimes has a huge prize or penalty on offer instead. Those
// cancel in the mean, which leaves the state a small value with large rounding errors.
test "loops come to rest at the right estimates, whatever their lists" (seed: u32) {
  var rng = random.new(seed)
  for unit in [1e-320, 1.0, 1e12, 1e240] {
    discount = [0.5, 0.9, 0.95, 0.99][rng.below(4)]
    half = List.filled_by(rng.between(1, 6), _ => F64(rng.between(-9, 9)) * unit)
    rewards = half + half.map(reward => -reward)
    prize = [0.0, 1.0, 1e3, 1e6][rng.below(4)] * unit
    lists = lists_that_cancel(edit rng)

    var learner = Learner<Int, Int>.new(Options { discount, budget: rng.below(2), tolerance: 0.0 })
    for state, reward in rewards {
      learner.observe(state, win, prize, :ended)
      learner.observe(state, lose, -prize, :ended)
      learner.observe(state, onward, reward, :continued((state + 1) % rewards.size))
      for list in lists { _ = learner.recommend(state, list) }
    }

    learner.plan(100_000)
    expect learner.backlog() == 0
    for state, reward in rewards {
      next = (state + 1) % rewards.size
      worths =
        lists.map(list => list.filter_map(action => learner.estimate(next, action)).max() else 0.0)
      target = reward + discount * worths.sum() / F64(lists.size)
      size = reward.abs() + worths.sum(worth => worth.abs()) / F64(lists.size)
      expect value_of(learner, state).is_near(target, 1e-14 * (size + F64.smallest_normal()))
    }
  }
}

// Returns at most 20 lists, in any order, with as many prizes as penalties.
fn lists_that_cancel(edit rng: random.Rng) -> List<List<Int>> {
  var lists = List<List<Int>>()
  lists.grow_by(rng.between(1, 15), [onward])
  lists.grow_by(rng.below(2), [])
  for _ in 0..rng.below(3) { lists.append([[win], [lose]]) }
  rng.shuffle(edit lists)
  lists
}
