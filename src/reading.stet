// Finds words on the floor, and takes their tiles off it.
import ./floor { Floor, Square, side }
import ./lane { Cell }
import ./word { Word }

spec fn shows(floor: Floor, row: Int, column: Int, letter: u8) -> Bool {
  0 <= row < side and 0 <= column < side and match floor.rows[row][column] {
    :loose(shown) | :wedged(shown) => shown == letter
    :empty | :pillar => false
  }
}

spec fn is_across(floor: Floor, word: Str, row: Int, column: Int) -> Bool {
  every i in 0..word.size { shows(floor, row, column + i, word[i]) }
}

spec fn is_down(floor: Floor, word: Str, row: Int, column: Int) -> Bool {
  every i in 0..word.size { shows(floor, row + i, column, word[i]) }
}

// The word reads across or down, somewhere.
pub spec fn is_on(floor: Floor, word: Str) -> Bool {
  any row in 0..side {
    any column in 0..side {
      is_across(floor, word, row, column) or is_down(floor, word, row, column)
    }
  }
}

// The word reads across or down through this square.
spec fn is_through(floor: Floor, word: Str, row: Int, column: Int) -> Bool {
  any i in 0..word.size {
    is_across(floor, word, row, column - i) or is_down(floor, word, row - i, column)
  }
}

spec fn cell_left(floor: Floor, words: [Word], row: Int, column: Int) -> Cell? {
  if any word in words { is_through(floor, word, row, column) } {
    :empty
  } else {
    floor.rows.get(row)?.get(column)
  }
}

// `after` is `before` without the tiles of these words, and with everything else where it was.
pub spec fn is_cleared(before: Floor, words: [Word], after: Floor) -> Bool {
  every row in 0..side {
    every column in 0..side {
      after.rows[row][column] == cell_left(before, words, row, column)
    }
  }
}

fn reads_across(floor: Floor, word: Word, row: Int, column: Int) -> Bool {
  claim result == is_across(floor, word, row, column)

  for i, letter in word.bytes {
    if floor.rows.get(row)?.get(column + i)?.letter() != letter { return false }
  }

  true
}

fn reads_down(floor: Floor, word: Word, row: Int, column: Int) -> Bool {
  claim result == is_down(floor, word, row, column)

  for i, letter in word.bytes {
    if floor.rows.get(row + i)?.get(column)?.letter() != letter { return false }
  }

  true
}

pub fn reads(floor: Floor, word: Word) -> Bool {
  claim result == is_on(floor, word)

  for row in 0..side {
    for column in 0..side {
      // A computer asks this thousands of times a turn, and few squares could begin the word.
      if floor.rows[row][column].letter() != word[0] { continue }
      if reads_across(floor, word, row, column) or reads_down(floor, word, row, column) {
        return true
      }
    }
  }

  false
}

pub fn reads_through(floor: Floor, word: Word, square: Square) -> Bool {
  claim result == is_through(floor, word, square.row, square.column)

  Square { row, column } = square
  for i in 0..word.size {
    if reads_across(floor, word, row, column - i) or reads_down(floor, word, row - i, column) {
      return true
    }
  }

  false
}

// Removes all the words' tiles at once, so words may share a tile.
pub fn cleared(floor: Floor, words: [Word]) -> Floor {
  claim is_cleared(floor, words, result)
  claim every row in 0..side {
    every column in 0..side {
      (result.rows[row][column] is :pillar) == (floor.rows[row][column] is :pillar)
    }
  }

  var after = floor
  for row in 0..side {
    var cells = floor.rows[row]
    for column in 0..side {
      if words.any(word => reads_through(floor, word, Square { row, column })) {
        cells[column] = :empty
      }
    }

    after.rows[row] = cells
  }

  after
}
