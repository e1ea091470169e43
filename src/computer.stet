// The levels of computer players, and their names.

pub type Level = easy | hard
