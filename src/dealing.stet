// Which words may be targets, given the tiles that are still in the match.
import ./floor { Floor }
import ./lane { Letter }
import ./reading { is_on }
import ./word { Word }

// A longer word hardly ever scores. The claims below say 5 on purpose, so that a slip in this
// constant fails their proof.
const max_short_size = 5

// How many of the tiles that are still in the match have this letter.
pub spec fn supply(letter: u8, bag: [Letter], floor: Floor) -> Int {
  bag.count(each => each == letter) + floor.tile_count(letter)
}

// Between them, the bag and the floor have each letter as often as the word does.
pub spec fn is_supplied(word: Str, bag: [Letter], floor: Floor) -> Bool {
  every letter in word.bytes {
    word.bytes.count(each => each == letter) <= supply(letter, bag, floor)
  }
}

pub fn can_spell(word: Word, bag: [Letter], floor: Floor) -> Bool {
  claim result == is_supplied(word, bag, floor)

  word.bytes.all(letter => {
    needed = word.bytes.count(each => each == letter)
    in_bag = bag.count(each => each == letter)
    needed <= in_bag + floor.rows.sum(cells => cells.count(cell => cell.letter() == letter))
  })
}

// A word that's already on the floor is passed over, since it would be a gift.
pub spec fn is_dealable(word: Str, bag: [Letter], floor: Floor) -> Bool {
  is_supplied(word, bag, floor) and not is_on(floor, word)
}

// The word has 3 to 5 letters, or the deck has none such that could be dealt instead.
pub spec fn is_short_if_possible(word: Str, deck: [Word], bag: [Letter], floor: Floor) -> Bool {
  word.size <= 5 or every other in deck { other.size > 5 or not is_dealable(other, bag, floor) }
}

// Takes the first of the deck's dealable words that's nearest to `size` letters, but a long one
// only if there's no short one.
pub fn draw(edit deck: List<Word>, size: Int, bag: [Letter], floor: Floor) -> Word? {
  claim if result is some(word) { (old deck).has(word) and is_dealable(word, bag, floor) }
  claim (result is none) == every word in old deck { not is_dealable(word, bag, floor) }
  claim if result is some(word) { is_short_if_possible(word, old deck, bag, floor) }
  claim if result is some(drawn) {
    every word in old deck {
      if is_dealable(word, bag, floor) and (word.size <= 5) == (drawn.size <= 5) {
        (drawn.size - size).abs() <= (word.size - size).abs()
      }
    }
  }

  // The word leaves the deck, even if it was there twice, and no other does.
  claim every word: Word { deck.has(word) == ((old deck).has(word) and result != word) }

  dealable = deck.filter(word => can_spell(word, bag, floor) and not reading.reads(floor, word))
  drawn = try dealable.min_by(word => (word.size > max_short_size, (word.size - size).abs()))
  deck.retain(word => word != drawn)
  drawn
}
