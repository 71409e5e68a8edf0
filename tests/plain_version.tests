// Compares a Learner with a plain version, which keeps every report in a list and has no counts,
// ids or queue.

import bytes { Bytes }
import random
import sweeping { Learner, Options, Outcome }

type Room is Bytes = hall | study | attic | cellar
type Door is Bytes = red | green | blue
type Estimates = Map<(Room, Door), F64>

data Report { room: Room, door: Door, reward: i8, outcome: Outcome<Room> }
type Step = observe(Report) | recommend(Room, List<Door>) | plan_once | set_options(OptionSet)
type OptionSet = Int where 0 <= it < option_sets.size

const option_sets: List<Options> = [
  // Work piles up, and the bonus often decides.
  Options { discount: 0.8, budget: 0, exploration: 7.0, tolerance: 1e-3, initial_value: 3.0 },
  // The budget is too small to keep up, and every change is queued.
  Options { discount: 0.5, budget: 1, exploration: 0.0, tolerance: 0.0, initial_value: -40.0 },
  // Many changes are too small to queue until they add up.
  Options { discount: 0.7, budget: 3, exploration: 1.0, tolerance: 2.0, initial_value: 200.0 },
  // The future counts for nothing.
  Options { discount: 0.0, budget: 2 },
  Options {},
]

// The two versions add their floats in different orders.
const rounding = 1e-9

type PlainLearner {
  options: Options,
  reports: List<Report> = [],
  // Every list that has counted, oldest first.
  lists: Map<Room, List<List<Door>>> = Map(),
  // Every room and door that has come up, in that order.
  met: Map<Room, List<Door>> = Map(),
}

fn PlainLearner.tries(self, room: Room, door: Door) -> List<Report> {
  @reports.filter(report => report.room == room and report.door == door)
}

fn PlainLearner.future(self, estimates: Estimates, outcome: Outcome<Room>) -> F64 {
  match outcome {
    :ended => 0.0
    :continued(room) | :cut_short(room) => @worth(estimates, room)
  }
}

fn PlainLearner.worth(self, estimates: Estimates, room: Room) -> F64 {
  if @lists.get(room) is some(lists) {
    worths = lists.last_items(20).map(doors => @best(estimates, room, doors) else 0.0)
    return worths.sum() / F64(worths.size)
  }

  reported = Door.all.filter(door => @reports.any(one => one.room == room and one.door == door))
  @best(estimates, room, reported) else @options.initial_value
}

fn PlainLearner.best(self, estimates: Estimates, room: Room, doors: [Door]) -> F64? {
  doors.map(door => estimates.get((room, door)) else @options.initial_value).max()
}

fn PlainLearner.meet(edit self, room: Room, doors: [Door]) {
  edit known = @met.get_or_insert(room, [])
  for door in doors { known.push_unique(door) }
}

fn PlainLearner.reported(self) -> List<(Room, List<Door>)> {
  @met
    .map((room, doors) => (room, doors.filter(door => not @tries(room, door).is_empty())))
    .filter(((_, doors)) => not doors.is_empty())
}

fn PlainLearner.report(edit self, report: Report) {
  @reports.push(report)
  @meet(report.room, [report.door])
  if report.outcome is :continued(next) | :cut_short(next) { @meet(next, []) }
  if edit @lists.get(report.room) is some(lists) { lists[lists.size - 1].push(report.door) }
}

fn PlainLearner.list(edit self, room: Room, doors: [Door]) {
  @meet(room, doors)
  arrival = @reports.last_where(report => {
    report.outcome == :continued(room) or report.outcome == :cut_short(room)
  })

  if doors.is_empty() and arrival?.outcome == :cut_short(room) { return }
  @lists.get_or_insert(room, []).push(doors)
}

// Returns what an update would make of each estimate.
fn PlainLearner.targets(self, estimates: Estimates) -> Estimates {
  Map.of(@reports, report => {
    returns = @tries(report.room, report.door)
      .map(one => F64(one.reward) + @options.discount * @future(estimates, one.outcome))
    ((report.room, report.door), returns.sum() / F64(returns.size))
  })
}

fn PlainLearner.score(self, estimates: Estimates, room: Room, door: Door) -> F64 {
  latest = @reports.find_last_where(report => report.room == room and report.door == door)
    else return F64.infinity()
  estimates[(room, door)] + @options.exploration * F64(@reports[latest + 1..].size).sqrt()
}

fn estimates_of(learner: Learner<Room, Door>) -> Estimates {
  var estimates: Estimates = Map()
  for room in Room.all {
    for door in Door.all {
      if learner.estimate(room, door) is some(value) { estimates[(room, door)] = value }
    }
  }

  estimates
}

fn largest_gap(a: Estimates, b: Estimates) -> F64 {
  expect a.size == b.size
  a.map((pair, value) => (value - b[pair]).abs()).max() else 0.0
}

fn expect_same_counts(learner: Learner<Room, Door>, plain: PlainLearner) {
  expect learner.steps() == plain.reports.size
  expect learner.reported() == plain.reported()
  for room in Room.all {
    for door in Door.all {
      outcomes = plain.tries(room, door).map(report => report.outcome)
      expect learner.tries(room, door) == outcomes.size
      expect learner.endings(room, door) == outcomes.count(outcome => outcome is :ended)
      for next in Room.all {
        expect learner.arrivals(room, door, next)
          == outcomes.count(outcome => outcome == :continued(next) or outcome == :cut_short(next))
      }
    }
  }
}

// Asks copies of the learner with margins on both sides of the lead. Each has to give the plain
// version's answer, and be left just as an ordinary request leaves it.
fn expect_margins(learner: Learner<Room, Door>, plain: PlainLearner, room: Room, doors: [Door]) {
  var usual = copy learner
  ordinary = usual.recommend(room, doors)
  saved = usual.save()
  current = plain.reports.last_where(report => report.room == room)?.door
  estimates = estimates_of(learner)
  lead = if ordinary is some(best) and current is some(door) and doors.has(door) {
    plain.score(estimates, room, best) - plain.score(estimates, room, door)
  } else {
    F64.infinity()
  }

  margins = [0.0, lead, lead.nextafter(F64.infinity()), 1e250]
  for margin in margins.filter(margin => margin.is_finite()) {
    var asked = copy learner
    expect asked.recommend_with_margin(room, doors, margin)
      == if lead < margin { current } else { ordinary }
    expect asked.save() == saved
  }
}

// One update has to correct just one estimate, and no other may have been further off. Returns
// how many updates were made, which is 0 if none was waiting.
fn expect_best_update(edit learner: Learner<Room, Door>, plain: PlainLearner) -> Int {
  before = estimates_of(learner)
  targets = plain.targets(before)
  updates = learner.plan(1)
  after = estimates_of(learner)

  changed = after.filter((pair, value) => value != before[pair])
  expect changed.size <= updates <= 1
  expect changed.all((pair, value) => value.is_near(targets[pair], rounding))
  if largest_gap(before, targets) > plain.options.tolerance + rounding {
    expect largest_gap(before, after).is_near(largest_gap(before, targets), rounding)
  }

  updates
}

// Given enough updates, the estimates have to reach what value iteration finds from scratch.
fn expect_convergence(edit learner: Learner<Room, Door>, plain: PlainLearner) {
  // Each round shrinks what's left of the first error by the discount.
  var solution: Estimates = Map(), share_left = 1.0
  while share_left > 1e-13 {
    solution = plain.targets(solution)
    share_left *= plain.options.discount
  }

  learner.plan(100_000)
  expect learner.backlog() == 0
  expect largest_gap(estimates_of(learner), solution)
    <= plain.options.tolerance / (1.0 - plain.options.discount) + rounding
}

// A twin with a budget of 0 makes the learner's updates one at a time, so that each can be checked.
fn expect_agreement(options: Options, steps: [Step]) {
  var learner = Learner<Room, Door>.new(options), plain = PlainLearner { options }
  var twin = Learner<Room, Door>.new(Options { ..options, budget: 0 })
  for step in steps {
    before = estimates_of(learner)
    match step {
      :observe(report) => {
        plain.report(report)
        expect twin.observe(report.room, report.door, F64(report.reward), report.outcome) == 0
        expect before.all(((room, door), value) => twin.estimate(room, door) == value)

        var updates = 0
        for _ in 0..plain.options.budget { updates += expect_best_update(edit twin, plain) }
        expect learner.observe(report.room, report.door, F64(report.reward), report.outcome)
          == updates
      }
      :recommend(room, doors) => {
        expect_margins(learner, plain, room, doors)
        chosen = learner.recommend(room, doors)
        expect twin.recommend(room, doors) == chosen
        if chosen is some(door) { expect doors.has(door) }
        expect chosen.map(door => plain.score(before, room, door))
          == doors.map(door => plain.score(before, room, door)).max()
        expect learner.best_known(room, doors).map(door => before[(room, door)])
          == doors.filter_map(door => before.get((room, door))).max()
        expect estimates_of(learner) == before
        plain.list(room, doors)
      }
      :plan_once => expect learner.plan(1) == expect_best_update(edit twin, plain)
      :set_options(choice) => {
        waiting = learner.backlog()
        plain.options = option_sets[choice]
        learner.set_options(plain.options)
        twin.set_options(Options { ..plain.options, budget: 0 })
        expect learner.options() == plain.options and estimates_of(learner) == before

        off = plain.targets(before).count(
          (pair, target) => not target.is_near(before[pair], plain.options.tolerance + rounding)
        )
        expect learner.backlog() >= max(waiting, off)
      }
    }

    expect estimates_of(learner) == estimates_of(twin) and learner.backlog() == twin.backlog()
  }

  expect_convergence(edit learner, plain)
  expect_same_counts(learner, plain)
}

test "it agrees with the plain version" (steps: List<Step>) {
  for options in option_sets { expect_agreement(options, steps) }
}

// Generated lists are short, so they seldom give one action several outcomes.
test "it agrees with the plain version over long runs" {
  var rng = random.new(each(0..10))
  expect_agreement(each(option_sets), List.filled_by(400, _ => random_step(edit rng)))
}

// The other runs seldom give a room more than 20 lists, or the same one several times in a row.
test "it agrees with the plain version as lists repeat and fade" {
  var rng = random.new(each(0..10)), steps = List<Step>()
  for _ in 0..250 {
    step = random_step(edit rng)
    steps.grow_by(if step is :recommend(_, _) { rng.between(1, 22) } else { 1 }, step)
  }

  expect_agreement(each(option_sets), steps)
}

test "it agrees with the plain version as the options change" {
  var rng = random.new(each(0..10))
  steps = List.filled_by(300, _ => {
    if rng.chance(0.05) {
      Step.set_options(rng.below(option_sets.size))
    } else {
      random_step(edit rng)
    }
  })

  expect_agreement(each(option_sets), steps)
}

fn random_step(edit rng: random.Rng) -> Step {
  if rng.chance(0.7) { return :plan_once }
  room = Room.all[rng.below(4)]
  if rng.chance(0.4) { return :recommend(room, rng.sample(Door.all, rng.below(4))) }

  next = Room.all[rng.below(4)]
  outcomes: List<Outcome<Room>> = [:continued(next), :cut_short(next), :ended]
  door = Door.all[rng.below(3)]
  :observe(Report { room, door, reward: i8(rng.between(-20, 20)), outcome: outcomes[rng.below(3)] })
}
