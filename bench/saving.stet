// Times saving, restoring, changing the options and listing, for a million states.

import random
import sweeping { Learner, Options }

type Cell = (Int, Int)

const side = 1000
const moves: List<Cell> = [(0, 1), (1, 0), (0, -1), (-1, 0)]

// Visits each cell of a slippery grid several times. Any move is left out of a list by this chance.
fn explore(visits: Int, chance_missing: F64) -> Learner<Cell, Cell> {
  var learner = Learner<Cell, Cell>.new(Options { budget: 1 }), rng = random.new(1)
  for step in 0..side * side * visits {
    cell = (step / visits / side, step / visits % side)
    allowed = moves.filter(_ => not rng.chance(chance_missing))
    move = learner.recommend(cell, allowed) else continue
    (right, down) = if rng.chance(0.2) { moves[rng.below(4)] } else { move }
    next = ((cell.0 + right).floor_mod(side), (cell.1 + down).floor_mod(side))
    learner.observe(cell, move, rng.normal(), :continued(next))
  }

  learner
}

fn timed<T, E>(name: Str, work: fn() -> T fails E) -> T fails E {
  start = Clock.monotonic()
  value = work()
  Console.print("  {name}: {(Clock.monotonic() - start).float_seconds().to_fixed(2)} s")
  value
}

fn print_times(name: Str, take learner: Learner<Cell, Cell>) {
  Console.print(name)
  timed("new options", () => learner.set_options(Options { discount: 0.5, initial_value: 9.0 }))
  listed = timed("listing", () => learner.reported().size)
  saved = timed("saving", () => learner.save())
  learner = Learner.new()
  _ = timed("restoring as wider types", () => Learner<(i128, i128), Cell>.restore(saved))
  learner = timed("restoring", () => Learner<Cell, Cell>.restore(saved))
  if learner.save() != saved { panic("the restored learner differs") }
  Console.print("  {listed.with_commas()} states in {saved.size.with_commas()} bytes")
}

fn main() {
  print_times("grid", explore(5, 0.0))
  print_times("grid, with 20 lists that vary", explore(20, 0.3))
}
