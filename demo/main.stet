// A robot learns its way from S to the goal at G, around the walls (#) and the pits (O). It has no
// map, and is told nothing until it reaches the goal or falls in.

import sweeping { Learner, Options, Outcome }

const maze: List<Text> = [
  "###########",
  "#.......#G#",
  "#..#..O.#.#",
  "#S.#....#.#",
  "#..#.O....#",
  "#.....#...#",
  "#.O.......#",
  "###########",
]

const start = Cell { row: 3, column: 1 }
const max_moves = 60

data Cell { row: Int, column: Int }

table Move | rows: Int | columns: Int | arrow: Str {
  north    | -1        | 0            | "^"
  east     | 0         | 1            | ">"
  south    | 1         | 0            | "v"
  west     | 0         | -1           | "<"
}

fn Cell.tile(self) -> Char { Char(maze[@row][@column]) }

fn Cell.after(self, move: Move) -> Cell {
  Cell { row: @row + move.rows, column: @column + move.columns }
}

fn Cell.allowed_moves(self) -> List<Move> { Move.all.filter(move => @after(move).tile() != '#') }

// Lets the robot try the maze once, and says how it went.
fn run_episode(edit learner: Learner<Cell, Move>) -> Text {
  var cell = start
  for moves in 1..=max_moves {
    move = learner.recommend(cell, cell.allowed_moves()) else panic("no cell is walled in")
    next = cell.after(move)
    match next.tile() {
      'G' => {
        learner.observe(cell, move, 1.0, :ended)
        return "reached the goal in {moves} moves"
      }
      'O' => {
        learner.observe(cell, move, -1.0, :ended)
        return "fell into a pit after {moves} moves"
      }
      else => {
        // Running out of time isn't an ending, since the goal could still be reached from there.
        outcome: Outcome<Cell> = if moves == max_moves {
          :cut_short(next)
        } else {
          :continued(next)
        }

        learner.observe(cell, move, 0.0, outcome)
      }
    }

    cell = next
  }

  "ran out of time"
}

fn print_policy(learner: Learner<Cell, Move>) {
  for row, tiles in maze {
    var line = ""
    for column in 0..tiles.size {
      cell = Cell { row, column }
      match learner.best_known(cell, Move.all) {
        some(move) => line.add(" {move.arrow}")
        none => line.add(" {cell.tile()}")
      }
    }

    Console.print(line)
  }
}

fn main() {
  // Taking the unknown to be as good as the goal makes the robot look everywhere for a shortcut.
  // A detour costs little here, so the bonus is small too, or the robot would keep wandering.
  var learner = Learner<Cell, Move>.new(Options { initial_value: 1.0, exploration: 0.001 })
  for episode in 1..=20 {
    Console.print("Episode {episode}: {run_episode(edit learner)}")
  }

  Console.print("\nThe best known moves, after {learner.steps()} steps:")
  print_policy(learner)
}
