// The temple floor, and what a tilt does to it.
part proofs/floor

import ./lane { Cell, Letter, has_slid, is_tile, sliding_keeps_tiles, tiles_in }

pub const side = 7

pub type Index = Int where 0 <= it < side
pub data Square { row: Index, column: Index }
pub type Direction = left | right | up | down

pub data Floor { rows: [[Cell; side]; side] = [[:empty; side]; side] }

pub fn Floor.at(self, square: Square) -> Cell { @rows[square.row][square.column] }

pub fn Floor.put(edit self, square: Square, cell: Cell) { @rows[square.row][square.column] = cell }

// The square of a row or column that's `step` squares from the edge that a tilt lowers.
fn square_in_lane(direction: Direction, index: Index, step: Index) -> Square {
  match direction {
    :left => Square { row: index, column: step }
    :right => Square { row: index, column: side - 1 - step }
    :up => Square { row: step, column: index }
    :down => Square { row: side - 1 - step, column: index }
  }
}

// A row or column, starting from the edge that a tilt lowers.
pub fn Floor.lane(self, direction: Direction, index: Index) -> List<Cell> {
  List.filled_by(side, step => @at(square_in_lane(direction, index, step)))
}

fn Floor.put_lane(edit self, direction: Direction, index: Index, cells: [Cell]) {
  require cells.size == side
  claim @lane(direction, index) == cells
  claim every other in 0..side {
    other == index or @lane(direction, other) == (old self).lane(direction, other)
  }

  for step, cell in cells { @put(square_in_lane(direction, index, step), cell) }
}

// From top to bottom.
spec fn Floor.column(self, column: Index) -> [Cell] { @rows.map(cells => cells[column]) }

// Row 0 is at the top, and column 0 on the left.
pub spec fn has_tilted(before: Floor, direction: Direction, after: Floor) -> Bool {
  every i in 0..side {
    match direction {
      :left => has_slid(before.rows[i], after.rows[i])
      :right => has_slid(before.rows[i].reversed(), after.rows[i].reversed())
      :up => has_slid(before.column(i), after.column(i))
      :down => has_slid(before.column(i).reversed(), after.column(i).reversed())
    }
  }
}

// A loose tile here has a wall, a pillar or another tile beside it, on the side that's named.
spec fn is_at_rest(floor: Floor, direction: Direction, row: Index, column: Index) -> Bool {
  floor.rows[row][column] is not :loose(_) or match direction {
    :left => column == 0 or floor.rows[row][column - 1] is not :empty
    :right => column == side - 1 or floor.rows[row][column + 1] is not :empty
    :up => row == 0 or floor.rows[row - 1][column] is not :empty
    :down => row == side - 1 or floor.rows[row + 1][column] is not :empty
  }
}

pub fn Floor.tilted(self, direction: Direction) -> Floor {
  claim every index in 0..side {
    has_slid(@lane(direction, index), result.lane(direction, index))
  }

  claim has_tilted(self, direction, result) by {
    lanes_are_rows_and_columns(self)
    lanes_are_rows_and_columns(result)
  }

  claim every square: Square { is_at_rest(result, direction, square.row, square.column) } by {
    tile_comes_to_rest(self, direction, result, square.row, square.column)
  }

  claim every letter: Letter { result.tile_count(letter) == @tile_count(letter) } by {
    keeps_tiles(self, direction, result, letter)
  }

  var after = Floor {}
  for index in 0..side {
    after.put_lane(direction, index, lane.slid(@lane(direction, index)))
  }

  after
}

pub spec fn Floor.tile_count(self, letter: u8) -> Int {
  @rows.sum(cells => tiles_in(cells, letter))
}
