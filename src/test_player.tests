// A player for tests, who scores when it can and otherwise builds toward a target. It shares no
// code with the game's computers, which are in strategy.stet.
import random
import ./floor { Direction, Floor, Square, side }
import ./game { View }
import ./move { Move }
import ./word { Word }

// How near the floor is to showing a word, as the most of its letters that are in place in a line.
fn nearness(floor: Floor, word: Word) -> Int {
  var best = 0
  for line in 0..side {
    for start in 0..=side - word.size {
      var across = 0, down = 0
      for i, letter in word.bytes {
        if floor.rows[line][start + i].letter() == letter { across += 1 }
        if floor.rows[start + i][line].letter() == letter { down += 1 }
      }

      best = max(best, max(across, down))
    }
  }

  if best == word.size { 100 * best } else { 10 * best / word.size }
}

// Picks the best of `tries` random moves.
pub fn choose(view: View, edit rng: random.Rng, tries: Int) -> Move {
  wanted = view.bag.filter(letter => view.targets.any(word => word.has(letter)))
  var tried = List<(Int, Move)>()
  while tried.size < tries {
    letter = rng.choice(wanted) else view.bag[0]
    square = Square { row: rng.below(side), column: rng.below(side) }
    move = Move {
      action: if view.floor.at(square) is :empty { :drop(letter) } else { :wedge },
      square,
      direction: Direction.all[rng.below(4)],
    }

    placed = move.placed(view.floor, view.bag) catch _ { continue }
    tilted = placed.tilted(move.direction)
    tried.push((view.targets.sum(word => nearness(tilted, word)), move))
  }

  (tried.max_by(each => each.0) else panic("it tried a move")).1
}
