import ./game { Game, Standing }
import ./setup { Setup }
import ./sample { sample_list }
import ./sketch { letters, parse_words, sketch, square }
import ./test_player

fn view_of(rows: Str, bag: Str, targets: Str) -> View {
  View {
    floor: sketch(rows),
    bag: letters(bag),
    standings: [Standing { name: "ann", score: 0 }, Standing { name: "bob", score: 0 }],
    turn: 0,
    round: 1,
    targets: parse_words(targets),
  }
}

test "a computer takes the most points, and not the first word that it finds" {
  (targets, claimed) = each(("CAT OIL STAR OCEAN", "STAR"), ("CAT TAR STAR OCEAN", "TAR STAR"))
  view = view_of("CA .#...# .# STA . .#...#", "EILNORT", targets)
  move = Position(each(Level.all), view).choose().move
  expect move.action == :drop('R')
  expect view.targets.filter(word => reading.reads(floor_after(move, view), word))
    == parse_words(claimed)
}

test "a computer wedges a tile when only that scores" {
  view = view_of("..C .#.A.# .#.T . . .#...#", "EILNORS", "CAT OIL LION STONE")
  expect Position(each(Level.all), view).choose().move
    == Move { action: :wedge, square: square("c1"), direction: :left }
}

test "a computer drops a letter that it has no use for, if that pushes a word into line" {
  view = view_of(".c ...A .t", "X", "CAT")
  move = Position(each(Level.all), view).choose().move
  expect move.action == :drop('X') and gain(move, view) == 3
}

test "a computer has a move when there's one tile for one square" {
  view = view_of("#######\n".repeat(6) + "###cat.", "X", "ACT")
  move = Position(each(Level.all), view).choose().move
  expect move.action == :drop('X') and move.square == square("g7")
}

test "hard builds toward a word that it can't score yet, and then scores it" {
  view = view_of("C", "AQTXZ", "CAT")
  move = Position(:hard, view).choose().move
  next = View { ..view, floor: floor_after(move, view) }
  expect gain(move, view) == 0 and gain(Position(:hard, next).choose().move, next) == 3
}

// Plays the move for real, and returns the points that its player got, unless it's refused.
fn points_from(current: Game, move: Move) -> Int? {
  turn = current.played(current.mover(), move) catch _ { return none }
  seat = current.view(current.mover()).turn
  turn.report.claimed[seat].sum(word => points(word))
}

// Whatever a player could type, legal or not.
fn all_moves() -> List<Move> {
  actions = [Action.wedge] + letters("ABCDEFGHIJKLMNOPQRSTUVWXYZ").map(each => Action.drop(each))
  List.filled_by(actions.size * side * side * 4, i => Move {
    action: actions[i / 4 / side / side],
    square: Square { row: i / 4 / side % side, column: i / 4 % side },
    direction: Direction.all[i % 4],
  })
}

test "no move that the match accepts scores more than a computer's" {
  level = each(Level.all)
  var rng = random.new(1), scored = 0
  for _ in 0..3 {
    var current = Game(["ann", "bob"], Setup.random(sample_list, edit rng))
    while current.ending() is none {
      view = current.view(current.mover())
      if view.round % 3 == 0 {
        most = all_moves().filter_map(move => points_from(current, move)).max()
        expect points_from(current, Position(level, view).choose().move) == most
        scored += most else 0
      }

      current = current.played(current.mover(), test_player.choose(view, edit rng, 20)).after
    }
  }

  expect scored > 0
}

test "hard beats easy in two matches out of three, and averages 12 points" {
  set_time_limit(120s)
  match_count = 6
  var rng = random.new(1), wins = 0, total = 0
  for number in 0..match_count {
    names: List<Text> = if number % 2 == 0 { ["hard", "easy"] } else { ["easy", "hard"] }
    var current = Game(names, Setup.random(sample_list, edit rng))
    while current.ending() is none {
      name = current.mover()
      level = Level.from_name(name) else panic("each player is named for a level")
      current = current.played(name, Position(level, current.view(name)).choose().move).after
    }

    standings = current.view("hard").standings
    wins += Int(game.winners(standings) == ["hard"])
    total += standings[number % 2].score
  }

  expect 3 * wins >= 2 * match_count and total >= 12 * match_count
}

test "a computer with no targets doesn't keep to one square or one tilt" {
  level = each(Level.all)
  view = view_of("CA .#...# .# STA . .#...#", "EILNORT", "")
  moves = List.filled_by(15, i => Position(level, View { ..view, round: i + 1 }).choose().move)
  expect Set.of(moves.map(move => move.direction.name)).size > 2
  expect Set.of(moves.map(move => (move.square.row, move.square.column))).size > 7
}
