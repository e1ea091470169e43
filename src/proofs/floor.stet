// Lemmas that take a tilt from its lanes to the whole floor.
part of floor

proof fn lanes_are_rows_and_columns(floor: Floor) {
  claim every i in 0..side { floor.lane(:left, i) == floor.rows[i] }
  claim every i in 0..side { floor.lane(:right, i) == floor.rows[i].reversed() }
  claim every i in 0..side { floor.lane(:up, i) == floor.column(i) }
  claim every i in 0..side { floor.lane(:down, i) == floor.column(i).reversed() }
}

proof fn tile_comes_to_rest(
  before: Floor,
  direction: Direction,
  after: Floor,
  row: Index,
  column: Index,
) {
  require has_tilted(before, direction, after)
  claim is_at_rest(after, direction, row, column)

  prove after.column(column)[row] == after.rows[row][column]
}

spec fn Floor.tiles_in_column(self, column: Int, letter: u8) -> Int {
  if 0 <= column < side { tiles_in(@column(column), letter) } else { 0 }
}

proof fn columns_hold_the_tiles(floor: Floor, letter: u8) {
  claim floor.tile_count(letter) == range_list(0, side).sum(i => floor.tiles_in_column(i, letter))

  sum_by_rows_or_columns(
    floor.rows,
    range_list(0, side),
    (cells, i) => Int(cells.get(i) is some(cell) and is_tile(cell, letter)),
    cells => tiles_in(cells, letter),
    i => floor.tiles_in_column(i, letter),
  )
}

proof fn keeps_tiles(before: Floor, direction: Direction, after: Floor, letter: u8) {
  require has_tilted(before, direction, after)
  claim after.tile_count(letter) == before.tile_count(letter)

  if direction is :left | :right {
    prove every i in 0..side {
      tiles_in(after.rows[i], letter) == tiles_in(before.rows[i], letter)
    } by {
      sliding_keeps_tiles(before.rows[i], after.rows[i], letter)
    }
  } else {
    prove every i in 0..side {
      after.tiles_in_column(i, letter) == before.tiles_in_column(i, letter)
    }

    columns_hold_the_tiles(before, letter)
    columns_hold_the_tiles(after, letter)
  }
}
