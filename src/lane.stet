// What a square of the floor can hold, and how one row or column of them slides.

pub type Letter = u8 where 'A' <= it <= 'Z'
pub type Cell = empty | pillar | loose(Letter) | wedged(Letter)

pub fn Cell.letter(self) -> Letter? {
  match self {
    :loose(letter) | :wedged(letter) => letter
    :empty | :pillar => none
  }
}

spec fn is_fixed(cell: Cell) -> Bool { cell is :pillar | :wedged(_) }

// The tiles and pillars in order, without the gaps between them.
spec fn pieces(lane: [Cell]) -> [Cell] { lane.filter(cell => cell is not :empty) }

pub spec fn is_tile(cell: Cell, letter: u8) -> Bool {
  cell is :loose(held) | :wedged(held) and held == letter
}

pub spec fn tiles_in(lane: [Cell], letter: u8) -> Int { lane.count(cell => is_tile(cell, letter)) }

// All that it means for a lane to have slid toward its start.
pub spec fn has_slid(before: [Cell], after: [Cell]) -> Bool {
  after.size == before.size
    // Nothing is lost, made or overtaken.
    and pieces(after) == pieces(before)
    // Pillars and wedged tiles stay where they are.
    and every i in 0..before.size {
      if is_fixed(before[i]) { after[i] == before[i] }
    }
    // No loose tile could go any further.
    and every i in 1..after.size {
      if after[i] is :loose(_) { after[i - 1] is not :empty }
    }
}

// Slides a lane's loose tiles toward its start.
pub fn slid(lane: [Cell]) -> List<Cell> {
  claim has_slid(lane, result)

  var after = List<Cell>()
  for at, cell in lane {
    invariant after.size <= at and pieces(after) == pieces(lane[..at])
    invariant after.is_empty() or after[after.size - 1] is not :empty
    invariant every i in 0..at {
      if is_fixed(lane[i]) { i < after.size and after[i] == lane[i] }
    }

    match cell {
      :empty => {}
      :loose(_) => after.push(cell)
      :pillar | :wedged(_) => {
        after.grow_to(at, :empty)
        after.push(cell)
      }
    }
  }

  after.grow_to(lane.size, :empty)
  after
}

// A lane has the same tiles after it has slid toward either end.
pub proof fn sliding_keeps_tiles(before: [Cell], after: [Cell], letter: u8) {
  require has_slid(before, after) or has_slid(before.reversed(), after.reversed())
  claim tiles_in(after, letter) == tiles_in(before, letter)

  // Sliding changes only the gaps, whichever end the lane is read from.
  gaps_hold_no_tiles(before, letter)
  gaps_hold_no_tiles(after, letter)  // It has the same pieces as before.
  gaps_hold_no_tiles(before.reversed(), letter)
  gaps_hold_no_tiles(after.reversed(), letter)
}

proof fn gaps_hold_no_tiles(lane: [Cell], letter: u8) {
  claim tiles_in(pieces(lane), letter) == tiles_in(lane, letter)
}
