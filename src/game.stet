// One match: its players, their secret targets, and what each of them may see.
part game_rules, game_secrecy

import ./dealing { is_dealable, is_short_if_possible, is_supplied, supply }
import ./floor { Floor, side }
import ./lane { Letter }
import ./move { Move, Refusal, is_legal }
import ./reading { is_cleared, is_on }
import ./setup { Setup, hand_sizes }
import ./word { Word, min_word_size }

pub const min_players = 2
pub const max_players = 4
pub const last_round = 15
const max_points = 21  // for one word

type Player {
  name: Text,
  score: Int = 0,
  targets: List<Word> = [],
  has_missed: Bool = false,  // whether they ran out of time on their last turn
}

// The fields are private, so other modules learn of a target only through `view`.
pub type Game {
  floor: Floor,
  bag: List<Letter>,
  deck: List<Word>,
  players: List<Player>,
  turn: Size = 0,  // the seat of the player who moves next
  round: Int = 1,
}
  claim @turn < @players.size <= max_players
  claim every player in @players { player.targets.size <= hand_sizes.size }
  // A turn scores a whole hand at most, so no score can overflow.
  claim every player in @players {
    0 <= player.score <= hand_sizes.size * max_points * max_turns(@round, @players.size - @turn)
  }
  // Nobody holds a target that the match's tiles can't spell.
  claim every player in @players {
    every word in player.targets { is_supplied(word, @bag, @floor) }
  }
  // No word is held twice, or is held while it's still in the deck.
  claim every word: Word { copies(word, @players, @deck) <= 1 }

// The most turns that can have been taken while `waiting` players have yet to move in this round.
spec fn max_turns(round: Int, waiting: Int) -> Int { max_players * round - waiting }

spec fn copies(word: Word, players: [Player], deck: [Word]) -> Int {
  players.sum(player => player.targets.count_of(word)) + Int(deck.has(word))
}

proof fn held_words_have_left_the_deck(game: Game) {
  claim every player in game.players {
    every word in player.targets { not game.deck.has(word) }
  }
}

// The hand has `size` targets, or fewer if the deck has nothing left that could be dealt.
spec fn is_filled(hand: [Word], size: Int, deck: [Word], bag: [Letter], floor: Floor) -> Bool {
  hand.size == size
    or (hand.size < size and every word in deck { not is_dealable(word, bag, floor) })
}

pub fn Game.new(names: [Text], take setup: Setup) -> Game {
  require min_players <= names.size <= max_players
  claim result.floor == setup.floor and result.bag == setup.bag
  claim result.turn == 0 and result.round == 1 and result.names() == names
  claim every player in result.players {
    player.score == 0
      and not player.has_missed
      and is_filled(player.targets, hand_sizes.size, result.deck, result.bag, result.floor)
      and every word in player.targets { setup.deck.has(word) and not is_on(result.floor, word) }
  }

  claim every player in result.players {
    every word in player.targets {
      is_short_if_possible(word, result.deck, result.bag, result.floor)
    }
  }

  Setup { floor, bag, deck: shuffled } = take setup
  var deck = shuffled, players = names.map(name => Player { name })
  for dealt, size in hand_sizes {
    invariant every player in players {
      every word in player.targets { is_short_if_possible(word, deck, bag, floor) }
    }

    invariant every word: Word { copies(word, players, deck) <= 1 }
    invariant every word in deck { (old setup).deck.has(word) }
    invariant every player in players {
      every word in player.targets { (old setup).deck.has(word) and not is_on(floor, word) }
    }

    for seat, edit player in players {
      invariant every word: Word { copies(word, players, deck) <= 1 }

      invariant every i, each in players {
        is_filled(each.targets, dealt + Int(i < seat), deck, bag, floor)
      }

      if dealing.draw(edit deck, size, bag, floor) is some(word) { player.targets.push(word) }
    }
  }

  Game { floor, bag, deck, players }
}

// The players, in the order of play.
pub spec fn Game.names(self) -> [Text] { @players.map(player => player.name) }

// The player whose turn it is.
pub fn Game.mover(self) -> Text {
  claim result == @names()[@turn]

  @players[@turn].name
}

// Whether the player whose turn it is ran out of time on their last one.
pub fn Game.mover_has_missed(self) -> Bool { @players[@turn].has_missed }

// How many turns the player in this seat has had.
spec fn Game.turns_had(self, seat: Int) -> Int { @round - 1 + Int(seat < @turn) }

// The seat that moves next, and the round, once the turn has come as far as `seat`. Past the last
// seat, the next round begins.
fn turn_at(seat: Size, seat_count: Int, round: Int) -> (Size, Int) {
  if seat < seat_count { (seat, round) } else { (0, round + 1) }
}

pub type Ending = last_player | last_round | no_targets | empty_bag | full_floor

spec fn Game.has_reason(self, ending: Ending) -> Bool {
  match ending {
    :last_player => @players.size == 1
    :last_round => @round > last_round
    :no_targets => every player in @players { player.targets.size == 0 }
    :empty_bag => @bag.size == 0
    :full_floor => every cells in @floor.rows {
      every cell in cells { cell is not :empty }
    }
  }
}

// Why the match is over, if it is.
pub fn Game.ending(self) -> Ending? {
  claim match result {
    some(ending) => @has_reason(ending)
    none => every ending: Ending { not @has_reason(ending) }
  }

  // The rounds never run out before everyone has had all their turns, and nobody gets an extra one.
  claim if result is some(:last_round) {
    every seat in 0..@players.size { @turns_had(seat) >= last_round }
  }

  claim if result is none { @turns_had(@turn) < last_round }

  // Nobody who has a word to aim for loses their turns because others have none.
  claim every player in @players { player.targets.is_empty() or result != :no_targets }

  // While it's on, the player whose turn it is can drop a tile.
  claim if result is none {
    not @bag.is_empty() and any row in 0..side {
      any column in 0..side { @floor.rows[row][column] is :empty }
    }
  }

  if @players.size < min_players { return :last_player }
  if @round > last_round { return :last_round }
  if @players.all(player => player.targets.is_empty()) { return :no_targets }
  if @bag.is_empty() { return :empty_bag }
  if not @floor.rows.any(cells => cells.has(:empty)) { return :full_floor }
  none
}

// Each extra letter is much harder to line up.
pub fn points(word: Word) -> Int {
  claim 0 < result <= max_points

  [3, 6, 10, 15, 21][word.size - min_word_size]
}

// What everybody sees of a turn.
pub data Report {
  tilted: Floor,              // before any tiles are removed
  claimed: List<List<Word>>,  // for each seat
}

// Keeps the targets that are unclaimed and can still be spelled, and replaces the others if it can.
fn renewed(
  targets: [Word],
  claimed: [Word],
  edit deck: List<Word>,
  bag: [Letter],
  floor: Floor,
) -> List<Word> {
  proved require every word in targets { not deck.has(word) }
  claim every word in result { is_supplied(word, bag, floor) }
  claim every word in targets {
    result.has(word) == (not claimed.has(word) and is_supplied(word, bag, floor))
  }

  claim every word in result {
    (targets.has(word) and not claimed.has(word))
      or ((old deck).has(word) and not is_on(floor, word))
  }

  claim every word in result {
    targets.has(word) or is_short_if_possible(word, deck, bag, floor)
  }

  claim is_filled(result, targets.size, deck, bag, floor)
  claim every word in deck { (old deck).has(word) }
  claim every word: Word {
    result.count_of(word) + Int(deck.has(word))
      <= targets.count_of(word) + Int((old deck).has(word))
  }

  var kept = List<Word>()
  for word in targets {
    if not claimed.has(word) and dealing.can_spell(word, bag, floor) {
      kept.push(word)
    } else if dealing.draw(edit deck, word.size, bag, floor) is some(drawn) {
      kept.push(drawn)
    }
  }

  kept
}

pub spec fn Game.accepts(self, name: Str, move: Move) -> Bool {
  @ending() is none and @players[@turn].name == name and is_legal(move, @floor, @bag)
}

pub data Turn { after: Game, report: Report }

// The match once this move is made. game_rules.stet spells out each rule that's named here.
pub fn Game.played(self, name: Str, move: Move) -> Turn fails Refusal {
  // Whose turn it is
  claim succeeds == @accepts(name, move)
  claim if fails refusal { is_first_reason(refusal, self, name, move) }
  claim if succeeds { passes_the_turn(self, result.after) }
  claim if succeeds { wipes_only_the_movers_miss(self, result.after) }

  // The tiles
  claim if succeeds {
    result.report.tilted == move.placed(@floor, @bag).tilted(move.direction)
  }

  claim if succeeds { takes_only_the_dropped_tile(self, move, result.after) }
  claim if succeeds { keeps_every_tile(self, result) }

  // The words that score
  claim if succeeds { scores_just_the_targets_that_read(self, result) }
  claim if succeeds { clears_just_the_words_that_score(result) }

  // The hands and the deck
  claim if succeeds { keeps_just_the_live_targets(self, result) }
  claim if succeeds { refills_every_hand(self, result.after) }
  claim if succeeds { deals_only_fresh_words(self, result.after) }
  claim if succeeds { deals_short_words_first(self, result.after) }
  claim if succeeds { puts_nothing_back_in_the_deck(self, result.after) }

  proof held_words_have_left_the_deck(self)
  if @ending() is not none { fail Refusal.match_over }
  if @players[@turn].name != name { fail Refusal.not_your_turn }
  tilted = move.placed(@floor, @bag).tilted(move.direction)
  var bag = copy @bag, deck = copy @deck, players = copy @players
  if move.action is :drop(letter) {
    _ = bag.remove(bag.find(letter) else panic("the move is legal"))
  }

  claimed = @players.map(player => player.targets.filter(word => reading.reads(tilted, word)))
  prove every seat, player in @players {
    every word in player.targets { claimed[seat].has(word) == is_on(tilted, word) }
  }

  prove every words in claimed {
    0 <= words.sum(word => points(word)) <= hand_sizes.size * max_points
  }

  floor = reading.cleared(tilted, claimed.flat_map(words => words))
  for seat, edit player in players {
    invariant every word: Word { copies(word, players, deck) <= 1 }

    player.score += claimed[seat].sum(word => points(word))
    player.targets = renewed(player.targets, claimed[seat], edit deck, bag, floor)
  }

  players[@turn].has_missed = false
  (turn, round) = turn_at(@turn + 1, players.size, @round)
  Turn {
    after: Game { floor, bag, deck, players, turn, round },
    report: Report { tilted, claimed },
  }
}

// How much a turn adds to the score of the player who takes it.
pub spec fn Game.gain(self, turn: Turn) -> Int {
  (turn.after.players.get(@turn)?.score else 0) - @players[@turn].score
}

// The match once the player whose turn it is has run out of time.
pub fn Game.missed(self) -> Game {
  proved require @ending() is none
  claim result.floor == @floor and result.bag == @bag and result.deck == @deck
  claim result.players.size == @players.size and every seat, player in @players {
    result.players[seat] == Player { ..player, has_missed: player.has_missed or seat == @turn }
  }

  claim passes_the_turn(self, result)

  var players = copy @players
  players[@turn].has_missed = true
  (turn, round) = turn_at(@turn + 1, players.size, @round)
  Game { ..self, players, turn, round }
}

// The match once this player has left, and given up their score and their targets. If it was their
// turn, it's the next player's.
pub fn Game.without(self, name: Str) -> Game {
  proved require @players.size >= min_players and @names().has(name)
  spec gone = @seat_of(name)
  claim result.players == @players[..gone] + @players[gone + 1..]
  claim result.players[result.turn]
    == @players[if gone == @turn { (gone + 1) % @players.size } else { @turn }]

  claim result.floor == @floor and result.bag == @bag and result.deck == @deck
  claim result.round == @round + Int(gone == @turn and gone == @players.size - 1)

  // Nobody gains or loses a turn because someone else left.
  claim every seat in 0..result.players.size {
    result.turns_had(seat) == @turns_had(if seat < gone { seat } else { seat + 1 })
  }

  seat = @seat_of(name)
  var players = copy @players
  _ = players.remove(seat)

  // Those who sat after them have moved up a seat.
  (turn, round) = turn_at(if seat < @turn { @turn - 1 } else { @turn }, players.size, @round)
  Game { ..self, players, turn, round }
}

// The match once `successor` has taken this player's seat.
pub fn Game.handed_over(self, name: Str, successor: Str) -> Game {
  proved require @names().has(name)
  claim result.floor == @floor and result.bag == @bag and result.deck == @deck
  claim result.round == @round and result.turn == @turn
  claim result.players.size == @players.size and every seat, player in @players {
    result.players[seat]
      == if seat == @seat_of(name) { Player { ..player, name: successor } } else { player }
  }

  // Unlike leaving, this never cuts the others' match short.
  claim result.ending() == @ending()

  var after = copy self
  after.players[@seat_of(name)].name = successor
  after
}

pub data Standing { name: Text, score: Int }

// All that one player may know.
pub data View {
  floor: Floor,
  bag: List<Letter>,
  standings: List<Standing>,  // in the order of play
  turn: Size,
  round: Int,
  targets: List<Word>,
}

// What a player can tell that a move would score them.
pub spec fn worth(move: Move, view: View) -> Int {
  if move.placed(view.floor, view.bag) returns placed {
    view.targets
      .filter(word => is_on(placed.tilted(move.direction), word))
      .sum(word => points(word))
  } else {
    0
  }
}

// A player's view is enough to tell what they'd gain.
pub proof fn gain_is_foreseen(game: Game, move: Move) {
  require game.names().all_distinct(name => name)
  claim if game.played(game.mover(), move) returns turn {
    game.gain(turn) == worth(move, game.view(game.mover()))
  }
}

// The players with the highest score, who share the win if they tie.
pub fn winners(standings: [Standing]) -> List<Text> {
  claim every name: Text {
    result.has(name) == any each in standings {
      each.name == name and not any other in standings { other.score > each.score }
    }
  }

  claim result.is_empty() == standings.is_empty() by { someone_leads(standings) }

  standings.filter(each => standings.all(other => other.score <= each.score)).map(each => each.name)
}

proof fn someone_leads(standings: [Standing]) {
  claim standings.size == 0 or any each in standings {
    every other in standings { other.score <= each.score }
  }

  if standings.size > 0 { someone_leads(standings[1..]) }
}

fn Game.seat_of(self, name: Str) -> Int {
  proved require @names().has(name)
  claim never panics
  claim @players[result].name == name

  @players.find_where(player => player.name == name) else panic("only a player has a seat")
}

pub fn Game.view(self, name: Str) -> View {
  proved require @names().has(name)
  claim never panics
  claim result.floor == @floor and result.bag == @bag
  claim result.turn == @turn and result.round == @round
  claim result.standings.size == @players.size and every seat, standing in result.standings {
    standing.name == @players[seat].name and standing.score == @players[seat].score
  }

  claim any player in @players { player.name == name and result.targets == player.targets }

  View {
    floor: @floor,
    bag: @bag,
    standings: @players.map(player => Standing { name: player.name, score: player.score }),
    turn: @turn,
    round: @round,
    targets: @players[@seat_of(name)].targets,
  }
}
