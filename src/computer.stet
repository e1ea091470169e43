// The levels of computer players, and their names.
import ./name { Name }

pub type Level = easy | hard

// A computer's name is its level, a hyphen and a number. A person's name has no hyphen.
pub fn level_of(name: Str) -> Level? {
  if not name.has('-') { return none }
  Level.from_name(name.cut('-').0)
}

pub fn is_person(name: Str) -> Bool { level_of(name) is none }

pub proof fn guests_are_people(name: Name) { claim is_person(name) }

// The name with the lowest number that isn't taken.
pub fn new_name(level: Level, taken: [Text]) -> Text {
  claim not taken.has(result)
  claim level_of(result) == level

  var number = 1
  loop {
    name = "{level.name}-{number}"
    if not taken.has(name) { return name }
    number += 1
  }
}
