import ./sketch { sketch }

test "a tilt slides tiles toward the edge that it names" {
  start = sketch(". .A..#.B . .c . .D")
  expect start.tilted(:left) == sketch(". A...#B . .c . D")
  expect start.tilted(:right) == sketch(". ...A#.B . .c . ......D")
  expect start.tilted(:up) == sketch(".A....B ....# . .c .D")
  expect start.tilted(:down) == sketch(". ....# .A .c . . .D....B")
}

// The slow way to tilt: nudge any loose tile one square downhill, until none can move.
fn nudged(start: Floor, direction: Direction) -> Floor {
  (down, right) = match direction {
    :left => (0, -1)
    :right => (0, 1)
    :up => (-1, 0)
    :down => (1, 0)
  }

  var rows = start.rows
  for _ in 0..side * side {
    for row in 0..side {
      for column in 0..side {
        if rows[row][column] is :loose(_) and rows.get(row + down)?.get(column + right) == :empty {
          rows[row + down][column + right] = rows[row][column]
          rows[row][column] = :empty
        }
      }
    }
  }

  Floor { rows }
}

test "a tilt agrees with nudging tiles a square at a time" (start: Floor, direction: Direction) {
  expect start.tilted(direction) == nudged(start, direction)
}
