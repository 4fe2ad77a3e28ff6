// What the tests of several modules build their examples from.
import ./grid { Point }
import ./group { Group }
import ./lattice { Lattice }
import ./moves { Move, Turn }

pub fn move_of(turn: Turn, x: Int, y: Int) -> Move { Move { turn, shift: Point { x, y } } }

pub fn group_of(repeats: [(Int, Int)], moves: [Move] = []) -> Group {
  var lattice = Lattice {}
  for (x, y) in repeats {
    lattice = lattice.with_repeat(Point { x, y }) else panic("parallel")
  }

  var group = Group(lattice)
  for move in moves {
    group = group.with_move(move) else panic("these moves don't go together")
  }

  group
}
