// Floors, tiles and words as text, for tests. On a floor, `.` is empty, `#` a pillar, `A` a loose
// tile and `a` a wedged one.
import ./floor { Floor, Square }
import ./lane { Cell, Letter }
import ./word { Word }

pub fn cells(row: Str) -> List<Cell> {
  row.bytes.map(mark => match mark {
    '.' => Cell.empty
    '#' => Cell.pillar
    'a'..='z' => Cell.wedged(mark - 'a' + 'A')
    else => Cell.loose(mark)
  })
}

// Rows are separated by spaces. Whatever is left out, to the right or below, is empty.
pub fn sketch(rows: Str) -> Floor {
  var drawn = Floor {}
  for row, marks in rows.words().list() {
    for column, cell in cells(marks) { drawn.put(Square { row, column }, cell) }
  }

  drawn
}

// Reads a square's name, such as c3.
pub fn square(name: Str) -> Square { Square { row: name[1] - '1', column: name[0] - 'a' } }

pub fn letters(text: Str) -> List<Letter> { text.bytes.map(byte => Letter(byte)) }

// The letters of all the tiles, loose or wedged.
pub fn letters_on(laid: Floor) -> List<Letter> {
  laid.rows.flat_map(row => row.filter_map(cell => cell.letter()))
}

// Reads a hand or a deck, such as "CAT DOG". A slip in one stops the test.
pub fn parse_words(text: Str) -> List<Word> {
  text.words().map(word => Word.of(word) else panic("not a word"))
}
