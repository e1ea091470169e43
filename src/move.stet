// A turn's move, and what it does to the floor before any word is claimed.
import ./floor { Direction, Floor, Square }
import ./lane { Cell, Letter }

pub type Action = drop(Letter) | wedge
pub data Move { action: Action, square: Square, direction: Direction }

pub type Refusal = match_over | not_your_turn | not_in_bag | square_taken | no_loose_tile

pub spec fn is_legal(move: Move, floor: Floor, bag: [Letter]) -> Bool {
  match move.action {
    :drop(letter) => bag.has(letter) and floor.rows[move.square.row][move.square.column] is :empty
    :wedge => floor.rows[move.square.row][move.square.column] is :loose(_)
  }
}

// Returns the floor with the move's tile dropped or wedged, ready to be tilted.
pub fn Move.placed(self, floor: Floor, bag: [Letter]) -> Floor fails Refusal {
  claim succeeds == is_legal(self, floor, bag)
  claim if succeeds {
    match @action {
      :drop(letter) => result.at(@square) == :loose(letter)
      :wedge => floor.at(@square) is :loose(letter) and result.at(@square) == :wedged(letter)
    }
  }

  claim if succeeds {
    every other: Square { other == @square or result.at(other) == floor.at(other) }
  }

  claim if succeeds {
    every letter: Letter {
      result.tile_count(letter) == floor.tile_count(letter) + Int(@action == :drop(letter))
    }
  }

  cell = match @action {
    :drop(letter) => {
      if not bag.has(letter) { fail Refusal.not_in_bag }
      if floor.at(@square) is not :empty { fail Refusal.square_taken }
      Cell.loose(letter)
    }
    :wedge => {
      :loose(letter) = floor.at(@square) else fail Refusal.no_loose_tile
      Cell.wedged(letter)
    }
  }

  var after = floor
  after.put(@square, cell)
  after
}
