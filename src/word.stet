// The words that can be targets.
import ./floor { side }

pub const min_word_size = 3

pub type Word = Text
  where min_word_size <= it.size <= side and it.bytes.all(byte => byte is 'A'..='Z')
