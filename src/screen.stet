// Draws a match as text. It's given only a player's View and a turn's public Report.
import ./floor { Floor, Square, side }
import ./game { Report, Standing, View, last_round, points }
import ./lane { Cell, Letter }
import ./move { Move }
import ./reading
import ./word { Word }

const bag_letters_per_line = 13

fn draw_cell(cell: Cell, is_claimed: Bool) -> Text {
  match cell {
    :empty => " . "
    :pillar => "###"
    :loose(letter) | :wedged(letter) if is_claimed => "*{Char(letter)}*"
    :loose(letter) => " {Char(letter)} "
    :wedged(letter) => "[{Char(letter)}]"
  }
}

// Stars the tiles of the `claimed` words, and writes each of `notes` beside a row.
fn draw_floor(shown: Floor, claimed: [Word], notes: [Text] = []) -> Text {
  wall = "  +{"---".repeat(side)}+"
  var lines: List<Text> = ["    a  b  c  d  e  f  g", wall]
  for row, cells in shown.rows {
    var line = "{row + 1} |"
    for column, cell in cells {
      is_claimed = claimed.any(word => reading.reads_through(shown, word, Square { row, column }))
      line.add(draw_cell(cell, is_claimed))
    }

    lines.push(if notes.get(row) is some(note) { "{line}|  {note}" } else { "{line}|" })
  }

  lines.push(wall)
  lines.join("\n")
}

fn draw_bag(bag: [Letter]) -> Text {
  counts =
    Set.of(bag).keys().sorted().map(letter => "{Char(letter)}:{bag.count(each => each == letter)}")
  "Bag: {counts.chunks(bag_letters_per_line).map(line => line.join(" ")).join("\n     ")}"
}

fn draw_turn(view: View, name: Str) -> Text {
  mover = view.standings[view.turn].name
  if mover == name {
    "Your turn: drop LETTER SQUARE TILT, or wedge SQUARE TILT."
  } else {
    "Waiting for {mover}."
  }
}

pub fn draw_view(view: View, name: Str) -> Text {
  var notes: List<Text> = ["Round {view.round} of {last_round}"]
  for seat, standing in view.standings {
    notes.push("{if seat == view.turn { ">" } else { " " }} {standing.name} {standing.score}")
  }

  targets = view.targets.map(word => "{word} ({points(word)})").join("  ")
  [
    draw_floor(view.floor, [], notes),
    draw_bag(view.bag),
    "Your targets: {if targets.is_empty() { "none" } else { targets }}",
    draw_turn(view, name),
  ].join("\n")
}

fn square_name(square: Square) -> Text { "{Char(u8('a' + square.column))}{square.row + 1}" }

// Says what the move was. If it claimed words, this shows them before their tiles are removed.
pub fn draw_move(mover: Str, move: Move, report: Report, standings: [Standing]) -> Text {
  proved require report.claimed.size == standings.size

  square = square_name(move.square)
  action = match move.action {
    :drop(letter) => "drops {Char(letter)} on {square}"
    :wedge => "wedges {square}"
  }

  var lines: List<Text> = ["{mover} {action} and tilts the floor {move.direction.name}."]
  claimed = report.claimed.flat_map(words => words)
  if not claimed.is_empty() { lines.push(draw_floor(report.tilted, claimed)) }
  for seat, words in report.claimed {
    for word in words {
      lines.push("{standings[seat].name} claims {word} for {points(word)} points!")
    }
  }

  lines.join("\n")
}

// A whole line for each of the player's targets that went without scoring.
pub fn draw_losses(before: View, claimed: [Word], after: View) -> Text {
  lost = before.targets.filter(word => not after.targets.has(word) and not claimed.has(word))
  lost
    .map(word => "The tiles can't spell {word} any more, so it's no longer your target.\n")
    .join("")
}

pub fn draw_preview(tilted: Floor, targets: [Word]) -> Text {
  claimed = targets.filter(word => reading.reads(tilted, word))
  outcome = if claimed.is_empty() { "none of your targets" } else { claimed.join(" and ") }
  "{draw_floor(tilted, claimed)}\nThat would make {outcome}. Nothing has moved."
}

// Writes the move as a player would type it.
pub fn draw_hint(move: Move) -> Text {
  action = match move.action {
    :drop(letter) => "drop {Char(letter)}"
    :wedge => "wedge"
  }

  "Try {action} {square_name(move.square)} {move.direction.name}."
}

pub fn draw_result(view: View, ending: game.Ending) -> Text {
  reason = match ending {
    :last_player => "Only one player is left."
    :last_round => "That was the last round."
    :no_targets => "Nobody has a target left."
    :empty_bag => "The bag is empty."
    :full_floor => "The floor is full."
  }

  ranking = view.standings.sorted_by(each => -each.score).map(each => "{each.name} {each.score}")
  winners = game.winners(view.standings)
  verdict = if winners.size == 1 { "wins" } else { "share the win" }
  "{draw_floor(view.floor, [], ranking)}\n{reason} {winners.join(" and ")} {verdict}!"
}
