import ./reading
import ./sample { sample_list }
import ./sketch { letters_on, square }

test "a new floor has pillars and tiles, but no word" (seed: u32) {
  var rng = random.new(seed)
  Setup { floor, bag, deck } = Setup.random(sample_list, edit rng)
  expect floor.rows.sum(cells => cells.count(cell => cell is :pillar)) == 5
  expect letters_on(floor).size == 10
  for row, cells in floor.rows {
    for column, cell in cells {
      if cell is :pillar { expect 0 < row < 6 and 0 < column < 6 }
      if cell.letter() is not none {
        expect cell is :loose(_)
        expect cells.get(column + 1)?.letter() is none
        expect floor.rows.get(row + 1)?.get(column)?.letter() is none
      }
    }
  }

  expect floor.at(square("b1")) is :empty  // The README's first move goes here.
  expect bag.size == 65
  expect Set.of(deck).size == 180
  expect not deck.any(word => reading.reads(floor, word))
}

test "the tiles of a short list can spell all of it, whatever its words' size" {
  size = each(3, 7)
  list = List.filled_by(min_list_size, i => "{Char(u8('A' + i))}".repeat(size))
  var rng = random.new(1)
  setup = Setup.random(WordList.parse(list.join("\n")), edit rng)
  tiles = setup.bag + letters_on(setup.floor)
  for word in list { expect tiles.count(letter => letter == word[0]) >= size }
}

// The bag is open, so it mustn't show which words will be dealt.
test "the first targets aren't the words that the tiles were made from" (seed: u32) {
  var rng = random.new(seed)
  setup = Setup.random(sample_list, edit rng)
  expect make_tiles(setup.deck).sorted() != (setup.bag + letters_on(setup.floor)).sorted()
}
