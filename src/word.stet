// The words that can be targets, and the host's list of them.
import random
import ./floor { side }

pub const min_word_size = 3
pub const min_list_size = 16  // enough to fill four hands

pub type Word = Text
  where min_word_size <= it.size <= side and it.bytes.all(byte => byte is 'A'..='Z')

// The host's words, without repeats, grouped by their size.
pub type WordList { by_size: Map<Int, List<Word>>, pub readonly skipped_lines: Int }

// Reads one word from each line, in either case, and skips the lines that can't be targets.
pub fn WordList.parse(file: [u8]) -> WordList {
  var list = WordList { by_size: Map(), skipped_lines: 0 }, seen = Set<Text>()
  for line in file.utf8_lossy().trim_prefix("\u{feff}").lines() {
    if line.is_blank() { continue }
    if Word.of(line.trim().upper_ascii()) is some(word) {
      if seen.add(word) { list.by_size.get_or_insert(word.size, []).push(word) }
    } else {
      list.skipped_lines += 1
    }
  }

  list
}

pub fn WordList.size(self) -> Int { @by_size.map((_, words) => words.size).sum() }

// Picks up to `count` different words of each size.
pub fn WordList.sample(self, edit rng: random.Rng, count: Size) -> List<Word> {
  var picked = List<Word>()
  for _, words in @by_size { picked.append(rng.sample(words, count)) }
  picked
}
