// How a computer picks a move. It's given only its own seat's View, and uses no ports.
import random
import ./computer { Level }
import ./floor { Direction, Floor, Square, side }
import ./game { View, points, worth }
import ./lane { Cell }
import ./move { Action, Move, is_legal }
import ./reading
import ./word { Word }

// What a player sees on their turn, and how well to play it. The view is private, so that the code
// that passes a position around can't read the targets.
pub type Position { level: Level, view: View }
  claim can_drop(@view)

pub spec fn can_drop(view: View) -> Bool {
  view.bag.size > 0 and any row in 0..side {
    any column in 0..side { view.floor.rows[row][column] is :empty }
  }
}

pub fn Position.new(level: Level, take view: View) -> Position {
  proved require can_drop(view)

  Position { level, view }
}

// A move, and the position that it was chosen for.
pub type Choice { pub readonly position: Position, pub readonly move: Move }
  claim is_best(@move, @position.view)

// The move is legal, and no legal move scores its player more.
pub spec fn is_best(move: Move, view: View) -> Bool {
  is_legal(move, view.floor, view.bag) and every other: Move {
    if is_legal(other, view.floor, view.bag) { worth(other, view) <= worth(move, view) }
  }
}

pub fn Position.choose(self) -> Choice {
  claim result.position == self
  claim never panics

  moves = legal_moves(@view)
  best = moves.max_by(move => gain(move, @view)) else panic("a tile can be dropped")
  if gain(best, @view) > 0 { return Choice { position: self, move: best } }

  // With no word to work toward, hard would keep to the first move, and give its empty hand away.
  move = match @level {
    :hard if not @view.targets.is_empty() => most_promising(moves, @view)
    :easy | :hard => any_of(moves, @view)
  }

  Choice { position: self, move }
}

fn legal_moves(view: View) -> List<Move> {
  claim every move: Move { result.has(move) == is_legal(move, view.floor, view.bag) }
  claim if can_drop(view) { result.size > 0 }

  drops = Set.of(view.bag).keys().map(letter => Action.drop(letter))
  var moves = List<Move>()
  for row in 0..side {
    for column in 0..side {
      invariant every move: Move {
        moves.has(move)
          == (comes_before(move.square, row, column) and is_legal(move, view.floor, view.bag))
      }

      square = Square { row, column }
      match view.floor.at(square) {
        :empty => moves.extend(moves_on(square, drops))
        :loose(_) => moves.extend(moves_on(square, [:wedge]))
        :pillar | :wedged(_) => {}
      }
    }
  }

  prove every row in 0..side {
    every column in 0..side {
      if view.bag.size > 0 and view.floor.rows[row][column] is :empty {
        moves.has(Move {
          action: :drop(view.bag[0]),
          square: Square { row, column },
          direction: :up,
        })
      }
    }
  }

  moves
}

spec fn comes_before(square: Square, row: Int, column: Int) -> Bool {
  square.row < row or (square.row == row and square.column < column)
}

fn moves_on(square: Square, actions: [Action]) -> List<Move> {
  claim every move: Move {
    result.has(move) == (move.square == square and actions.has(move.action))
  }

  actions.flat_map(action => Direction.all.map(direction => Move { action, square, direction }))
}

fn floor_after(move: Move, view: View) -> Floor {
  proved require is_legal(move, view.floor, view.bag)

  placed = move.placed(view.floor, view.bag) catch _ { panic("the move is legal") }
  placed.tilted(move.direction)
}

// The points that the move would score for its player.
fn gain(move: Move, view: View) -> Int {
  proved require is_legal(move, view.floor, view.bag)
  claim result == worth(move, view)

  tilted = floor_after(move, view)
  view.targets.filter(word => reading.reads(tilted, word)).sum(word => points(word))
}

// The seed is made of things that everyone sees, so it can't give away a target or a later deal.
fn any_of(moves: [Move], view: View) -> Move {
  proved require moves.size > 0
  claim moves.has(result)

  var rng = random.new(i128(view.round) * moves.size + view.bag.sum(letter => Int(letter)))
  moves[rng.below(moves.size)]
}

// The move that leaves the player's targets nearest to reading.
fn most_promising(moves: [Move], view: View) -> Move {
  proved require moves.size > 0 and every move in moves { is_legal(move, view.floor, view.bag) }
  claim moves.has(result)

  moves.max_by(move => {
    if move.action is :drop(letter) and not view.targets.any(word => word.has(letter)) {
      return 0.0
    }

    tilted = floor_after(move, view)
    view.targets.sum(word => promise(tilted, word))
  }) else panic("there's a move")
}

// This falls steeply with each missing letter, since it's better to finish one word than to begin
// several.
fn promise(tilted: Floor, word: Word) -> F64 {
  var least = F64.infinity()
  for line in 0..side {
    for start in 0..=side - word.size {
      var across = 0.0, down = 0.0
      for i, letter in word.bytes {
        across += effort(tilted.rows[line][start + i], letter)
        down += effort(tilted.rows[start + i][line], letter)
      }

      least = min(least, min(across, down))
    }
  }

  F64(points(word)) / (1.0 + least).powi(3)
}

// Roughly how many turns it takes to get a letter onto a square that holds this.
fn effort(cell: Cell, letter: u8) -> F64 {
  match cell {
    :loose(held) | :wedged(held) if held == letter => 0.0
    :empty => 1.0
    :loose(_) => 1.2
    :pillar | :wedged(_) => F64.infinity()
  }
}
