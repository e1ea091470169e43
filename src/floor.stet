// The temple floor, and what a tilt does to it.
import ./lane { Cell, Letter, has_slid }

pub const side = 7

pub type Index = Int where 0 <= it < side
pub data Square { row: Index, column: Index }
pub type Direction = left | right | up | down

pub data Floor { rows: [[Cell; side]; side] = [[:empty; side]; side] }

pub fn Floor.at(self, square: Square) -> Cell { @rows[square.row][square.column] }

pub fn Floor.put(edit self, square: Square, cell: Cell) { @rows[square.row][square.column] = cell }

// The square of a row or column that's `step` squares from the edge that a tilt lowers.
fn square_in_lane(direction: Direction, index: Index, step: Index) -> Square {
  match direction {
    :left => Square { row: index, column: step }
    :right => Square { row: index, column: side - 1 - step }
    :up => Square { row: step, column: index }
    :down => Square { row: side - 1 - step, column: index }
  }
}

// A row or column, starting from the edge that a tilt lowers.
pub fn Floor.lane(self, direction: Direction, index: Index) -> List<Cell> {
  List.filled_by(side, step => @at(square_in_lane(direction, index, step)))
}

fn Floor.put_lane(edit self, direction: Direction, index: Index, cells: [Cell]) {
  require cells.size == side
  claim @lane(direction, index) == cells
  claim every other in 0..side {
    other == index or @lane(direction, other) == (old self).lane(direction, other)
  }

  for step, cell in cells { @put(square_in_lane(direction, index, step), cell) }
}

pub fn Floor.tilted(self, direction: Direction) -> Floor {
  claim every index in 0..side {
    has_slid(@lane(direction, index), result.lane(direction, index))
  }

  var after = Floor {}
  for index in 0..side {
    after.put_lane(direction, index, lane.slid(@lane(direction, index)))
  }

  after
}

// The letters of all the tiles, loose or wedged.
pub fn Floor.letters(self) -> List<Letter> {
  @rows.flat_map(cells => cells.filter_map(cell => cell.letter()))
}

pub spec fn Floor.tile_count(self, letter: u8) -> Int {
  @rows.sum(cells => cells.count(cell => cell is :loose(held) | :wedged(held) and held == letter))
}
