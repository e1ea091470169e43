import random
import ./screen
import ./word { WordList }
import ./sample { sample_file, sample_list }
import ./sketch { letters, letters_on, parse_words, sketch, square }
import ./test_player

test "players are dealt in turn, and only words that the tiles can spell" {
  deck: List<Word> = ["ZOO", "CAT", "STARE", "RAT", "CART", "SEA", "TOOT", "EAR", "STAR", "REST"]
  game = Game(["ann", "bob"], Setup { floor: sketch("C.O"), bag: letters("AERST"), deck })
  expect game.view("ann").targets == ["CAT", "SEA", "CART", "STARE"]
  expect game.view("bob").targets == ["RAT", "EAR", "STAR", "REST"]
}

const names: List<Text> = ["ann", "bob", "cy", "di"]

// Each of `hands` is a player's targets, separated by spaces.
fn game_with(rows: Str, bag: Str, hands: [Str], deck: Str = "") -> Game {
  require min_players <= hands.size <= max_players
  require could_be_dealt(
    hands.flat_map(hand => parse_words(hand)),
    parse_words(deck),
    letters(bag),
    sketch(rows),
  )

  Game {
    floor: sketch(rows),
    bag: letters(bag),
    deck: parse_words(deck),
    players: List.filled_by(hands.size, seat => Player {
      name: names[seat],
      targets: parse_words(hands[seat]),
    }),
  }
}

// A test's match has to keep Game's claims, as a real one does.
fn could_be_dealt(held: [Word], deck: [Word], bag: [Letter], laid: Floor) -> Bool {
  Set.of(held).size == held.size
    and held.all(word => not deck.has(word) and dealing.can_spell(word, bag, laid))
}

fn dropping(letter: Letter, name: Str, direction: floor.Direction) -> Move {
  Move { action: :drop(letter), square: square(name), direction }
}

fn Game.play(edit self, name: Str, move: Move) -> Report {
  Turn { after, report } = @played(name, move)
  self = after
  report
}

fn Game.scores(self) -> List<Int> { @players.map(player => player.score) }

test "a tilt scores for the target's holder, whoever made it" {
  var game = game_with(".C.A..", "DGOTX", ["DOG", "CAT"])
  report = game.play("ann", dropping('T', "g1", :left))
  expect report == Report { tilted: sketch("CAT"), claimed: [[], ["CAT"]] }
  expect game.scores() == [0, 3]
  expect game.floor == sketch("") and game.bag == letters("DGOX")
}

test "words that share tiles all score before any tile is removed" {
  var game = game_with(".ATS O W", "CX", ["COW", "CAT CATS"])
  _ = game.play("ann", dropping('C', "a1", :up))
  expect game.scores() == [3, 9]
  expect game.floor == sketch("")
}

test "a word that reads twice scores once, and both readings go" {
  var game = game_with(".AT A T", "CDGO", ["CAT", "DOG"])
  _ = game.play("ann", dropping('C', "a1", :up))
  expect game.scores() == [3, 0]
  expect game.floor == sketch("")
}

test "a word that the tilt breaks up doesn't score" {
  var game = game_with("Ca", "DGOT", ["CAT", "DOG"])
  _ = game.play("ann", dropping('T', "c1", :right))
  expect game.scores() == [0, 0]
  expect game.floor == sketch("Ca....T")
}

test "tiles don't slide into the gap that a word leaves" {
  var game = game_with("CATDO", "GX", ["CAT", "DOG"])
  _ = game.play("ann", dropping('X', "g1", :left))
  expect game.floor == sketch("...DOX")
}

test "a target that's claimed, or that can't be spelled any more, is replaced" {
  var game = game_with("CA", "DEGOT", ["CAT", "DOG COD"], deck: "TOE GOD EGO ODE")
  _ = game.play("ann", dropping('T', "c1", :left))
  expect game.view("ann").targets == ["GOD"]
  expect game.view("bob").targets == ["DOG", "EGO"]
}

test "a replacement is as long as the word that it replaces, and takes its place in the hand" {
  var game = game_with("CAT", "ADGOOSS", ["DOG CATS GOD", "SOD"], deck: "ADO GOODS DOGS")
  _ = game.play("ann", dropping('S', "g1", :left))
  expect game.view("ann").targets == ["DOG", "DOGS", "GOD"]
}

test "a word that the deck has twice is dealt once, and a hand shrinks if there's no other" {
  setup = Setup {
    floor: sketch("CA"),
    bag: letters("ACDGOTT"),
    deck: parse_words("CAT CAT DOG CAT"),
  }

  var game = Game(["ann", "bob"], setup)
  expect game.view("ann").targets == ["CAT"] and game.view("bob").targets == ["DOG"]

  _ = game.play("ann", dropping('T', "c1", :left))
  expect game.view("ann").targets == [] and game.view("bob").targets == ["DOG"]
}

test "players take turns, and a refused move changes nothing" {
  var game = game_with("#", "ACDGOT", ["CAT", "DOG"])
  start = copy game
  expect game.play("bob", dropping('D', "b1", :left)) fails :not_your_turn
  expect game.play("ann", dropping('C', "a1", :left)) fails :square_taken
  expect game == start

  _ = game.play("ann", dropping('C', "b1", :left))
  expect game.play("ann", dropping('A', "c1", :left)) fails :not_your_turn
  _ = game.play("bob", Move { action: :wedge, square: square("b1"), direction: :right })
  expect game.floor == sketch("#c") and game.round == 2 and game.turn == 0
}

test "a match ends after its last round, and then refuses moves" {
  var game = game_with("", "ACDGOT" + "X".repeat(30), ["CAT", "DOG"])
  for turn in 0..30 {
    expect game.ending() is none
    _ = game.play(names[turn % 2], dropping('X', "g7", if turn % 2 == 0 { :up } else { :left }))
  }

  expect game.ending() == :last_round
  expect game.play("ann", dropping('X', "g7", :up)) fails :match_over
}

test "a missed turn counts as one of the player's 15, and changes nothing else" {
  var game = game_with("C.AT", "DGO", ["CAT", "DOG"], deck: "GOD")
  start = copy game
  for turn in 0..30 {
    expect game.ending() is none and game.mover() == names[turn % 2]
    game = game.missed()
  }

  expect game.ending() == :last_round
  for name in names[..2] {
    expect game.view(name) == View { ..start.view(name), round: 16 }
  }
}

test "a miss stands against its player until they move" {
  var game = game_with("", "ACDGOTXX", ["CAT", "DOG", "COD"]).missed().missed()
  expect not game.mover_has_missed()
  _ = game.play("cy", dropping('X', "a1", :down))
  expect game.mover() == "ann" and game.mover_has_missed()
  _ = game.play("ann", dropping('X', "a1", :down))
  game = game.without("cy")
  expect game.mover() == "bob" and game.mover_has_missed()
  expect not game.missed().mover_has_missed()
}

test "a match ends early if nobody could score or drop a tile" {
  almost_full = ".TACGOD" + " XXXXXXX".repeat(6)
  (rows, bag, ending) = each(
    ("CA DOG", "TX", Ending.no_targets),
    ("AC DGO", "T", Ending.empty_bag),
    (almost_full, "TX", Ending.full_floor),
  )
  var game = game_with(rows, bag, ["CAT", "DOG"])
  expect game.ending() is none
  _ = game.play("ann", dropping('T', if ending is :full_floor { "a1" } else { "g1" }, :left))
  expect game.ending() == ending
}

test "a hand that's empty stays empty, even if the deck has a word that could be dealt" {
  var game = game_with("", "ACDGOTXX", ["", "DOG"], deck: "CAT")
  for name in names[..2] { _ = game.play(name, dropping('X', "a1", :down)) }
  expect game.ending() is none and game.view("ann").targets == []
}

test "having no targets comes after the last player and the last round, and before the others" {
  var game = game_with("XXXXXXX ".repeat(7), "", ["", ""])
  expect game.ending() == :no_targets
  game.round = last_round + 1
  expect game.ending() == :last_round
  expect game.without("bob").ending() == :last_player
}

test "play goes on in order when a player leaves" {
  (turn, leaver, next, round) =
    each((1, "ann", "bob", 1), (1, "bob", "cy", 1), (1, "cy", "bob", 1), (2, "cy", "ann", 2))
  var game = game_with("", "ACDGOT", ["CAT", "DOG", "COD"])
  game.turn = turn
  game = game.without(leaver)
  expect game.players[game.turn].name == next and game.round == round
  expect game.ending() is none

  game = game.without(next)
  expect game.ending() == :last_player
}

test "the last round ends when its last player leaves instead of moving" {
  var game = game_with("", "ACDGOT", ["CAT", "DOG", "COD"])
  game.round = last_round
  game.turn = 2
  expect game.ending() is none
  game = game.without("cy")
  expect game.ending() == :last_round
}

test points {
  "CAT"     => 3
  "LAMB"    => 6
  "STONE"   => 10
  "TEMPLE"  => 15
  "PILLARS" => 21
}

test "players who tie share the win" {
  standings = List.filled_by(3, seat => Standing { name: names[seat], score: [5, 3, 5][seat] })
  expect winners(standings) == ["ann", "cy"]
}

const six_letter_words = """
  ANSWER BASKET CANDLE DINNER EASTER FOREST GARDEN HAMMER INSECT LETTER
  MASTER NATURE ORANGE PILLAR REASON SILVER TEMPLE STREAM WINTER LISTEN
  """

test "first hands have words of 6 letters only if the list has no shorter ones" {
  set_time_limit(120s)
  (longest_kept, sizes) = each((4, [3, 3, 4, 4]), (3, [3, 3, 3, 3]), (0, [6, 6, 6, 6]))
  kept = sample_file.utf8_lossy().words().filter(word => word.size <= longest_kept).join("\n")
  list = WordList.parse("{kept}\n{six_letter_words.words().list().join("\n")}")
  var rng = random.new(1)
  for _ in 0..200 {
    for player in Game(names[..2], Setup.random(list, edit rng)).players {
      expect player.targets.map(word => word.size) == sizes
    }
  }
}

test "a replacement has 6 letters only if no shorter word can be dealt" {
  (deck, dealt) = each(("STREAM ARM", "ARM"), ("STREAM ZOO", "STREAM"))
  var game = game_with("STAR", "ADEEGMORST", ["STARE", "DOG"], deck)
  _ = game.play("ann", dropping('E', "g1", :left))
  expect game.view("ann").targets == [dealt]
}

fn Game.tiles(self) -> List<u8> {
  (@bag + letters_on(@floor)).map(letter => u8(letter)).sorted()
}

// Every row and column as text, so that a plain search finds the words.
fn lines_of(shown: Floor) -> List<Text> {
  var lines = List.filled(2 * side, Text())
  for row, cells in shown.rows {
    for column, cell in cells {
      lines[row].push(cell.letter() else '.')
      lines[side + column].push(cell.letter() else '.')
    }
  }

  lines
}

test "whole matches keep their tiles, and score just the targets that read" {
  count = each(2..=4)
  var rng = random.new(count), claims = 0
  for _ in 0..3 {
    var game = Game(names[..count], Setup.random(sample_list, edit rng))
    expect game.players.all(player => player.targets.map(word => word.size) == [3, 3, 4, 5])
    while game.ending() is none {
      before = copy game
      name = names[game.turn]
      report = game.play(name, test_player.choose(game.view(name), edit rng, 100))

      lines = lines_of(report.tilted)
      for seat, player in before.players {
        expect report.claimed[seat]
          == player.targets.filter(word => lines.any(line => line.contains(word)))
        claims += report.claimed[seat].size
      }

      on_floor = letters_on(report.tilted).map(letter => u8(letter))
      expect (on_floor + game.bag.map(letter => u8(letter))).sorted() == before.tiles()
      if report.claimed.all(words => words.is_empty()) { expect game.tiles() == before.tiles() }

      held = game.players.flat_map(player => player.targets)
      expect Set.of(held).size == held.size
      expect not held.any(word => reading.reads(game.floor, word))
    }
  }

  expect claims >= 6  // or the matches would be too dull to play, and would test little
}

// Whether a reason is true of the match, as a player would take its words.
fn Game.bears_out(self, reason: Str) -> Bool {
  match reason {
    "Only one player is left" => @players.size == 1
    "That was the last round" => @round == 16
    "Nobody has a target left" => @players.all(player => player.targets.is_empty())
    "The bag is empty" => @bag.is_empty()
    "The floor is full" => @floor.rows.all(cells => not cells.has(:empty))
    else => false
  }
}

test "however a match ends, the reason that its players are given is true" {
  var rng = random.new(1), reasons = Set<Text>()
  for _ in 0..200 {
    setup = Setup {
      floor: sketch("####### ".repeat(rng.below(7))),
      bag: List.filled_by(rng.below(70), _ => Letter(u8('A' + rng.below(2)))),
      deck: rng.sample(
        parse_words("AAA AAB ABA ABB BAA BBB ABAB ABBA AABBA BABAB ABC"),
        rng.below(12),
      ),
    }

    var game = Game(names[..2 + rng.below(3)], setup)
    while game.ending() is none {
      name = game.players[game.turn].name
      if rng.below(40) == 0 {
        game = game.without(name)
      } else {
        _ = game.play(name, test_player.choose(game.view(name), edit rng, 1))
      }
    }

    ending = game.ending() else panic("the match is over")
    drawn = screen.draw_result(game.view(game.players[0].name), ending)
    reason = (drawn.lines().last() else panic("there's a last line")).cut('.').0
    expect game.bears_out(reason)
    _ = reasons.add(reason)
  }

  expect reasons.size == Ending.all.size
}
