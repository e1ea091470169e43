// The sample word list, for tests.
import ./word { WordList }

pub const sample_file: [u8] = embed "../words.txt"
pub const sample_list = WordList.parse(sample_file)
