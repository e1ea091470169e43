fn all_words(list: WordList) -> List<Word> {
  var rng = random.new(1)
  list.sample(edit rng, 100).sorted()
}

test "a list keeps each word once, whatever its case or line ending" {
  list = WordList.parse("\u{feff}cat\r\n  Temples \n\nCAT\ndog")
  expect all_words(list) == ["CAT", "DOG", "TEMPLES"]
  expect list.size() == 3 and list.skipped_lines == 0
}

test "a list skips what can't be laid on the floor" {
  list = WordList.parse(concat(["ox\nlabyrinth\ncat's\ncafé\nice age\nb4d\n", [0xff, 0xfe, 0xfd]]))
  expect list.size() == 0 and list.skipped_lines == 7
}

test "a sample has words of every size" {
  var rng = random.new(1)
  picked = WordList.parse("cat\ndog\nowl\nlion").sample(edit rng, 2)
  expect picked.map(word => word.size).sorted() == [3, 3, 4]
}
