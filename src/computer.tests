test "a computer gets the lowest free number of its level" {
  expect new_name(:easy, ["ann"]) == "easy-1"
  expect new_name(:hard, ["ann", "easy-1", "easy-2"]) == "hard-1"
  expect new_name(:easy, ["easy-3", "ann", "easy-1"]) == "easy-2"
}

test "a computer's name tells its level, and no person can have it" {
  level = each(Level.all)
  named = new_name(level, [])
  expect level_of(named) == level and Name.of(named) is none
  expect is_person(each("easy", "hard", "hard1"))
}
