// Lays out a new match. The same list and the same seed always give the same one.
import random
import ./floor { Floor, Square, side }
import ./lane { Letter }
import ./word { Word, WordList, min_list_size }

pub const hand_sizes = [3, 3, 4, 5]  // how long each of a player's first targets is, if possible

const pillar_count = 5
const scattered_count = 10
const deck_words_per_size = 60
const supply_word_count = 20

// `bag` has the tiles that players may drop, and `deck` the words that may be dealt, in order.
pub data Setup { floor: Floor, bag: List<Letter>, deck: List<Word> }

// The tiles are the letters of some of the deck's words, so they suit any list, and there are
// always words that they can spell.
fn make_tiles(deck: [Word]) -> List<Letter> {
  var tiles = List<Letter>(), unused = List<Word>()
  for i in 0..supply_word_count {
    if unused.is_empty() { unused = copy deck }
    size = hand_sizes[i % hand_sizes.size]
    at = unused.find_min_by(word => (word.size - size).abs()) else panic("the deck is empty")
    for letter in unused.remove(at).bytes { tiles.push(letter) }
  }

  tiles
}

// Pillars keep off the edges, and tiles begin on one color of a checkerboard, so no word reads yet.
fn scatter(edit rng: random.Rng, edit tiles: List<Letter>) -> Floor {
  var laid = Floor {}
  squares = List.filled_by(side * side, i => Square { row: i / side, column: i % side })
  inner = squares.filter(square => 0 < square.row < side - 1 and 0 < square.column < side - 1)
  for square in rng.sample(inner, pillar_count) { laid.put(square, :pillar) }

  apart =
    squares.filter(square => (square.row + square.column) % 2 == 0 and laid.at(square) is :empty)
  rng.shuffle(edit tiles)
  for square in rng.sample(apart, scattered_count) {
    laid.put(square, :loose(tiles.pop() else panic("there are too few tiles to scatter")))
  }

  laid
}

pub fn Setup.random(words: WordList, edit rng: random.Rng) -> Setup {
  require words.size() >= min_list_size

  var deck = words.sample(edit rng, deck_words_per_size)
  var bag = make_tiles(deck)
  floor = scatter(edit rng, edit bag)
  bag.sort()

  // Otherwise the first words dealt would be the ones that the open bag was made from.
  rng.shuffle(edit deck)
  Setup { floor, bag, deck }
}
