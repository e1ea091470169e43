// One match: its players, their secret targets, and what each of them may see.
import ./dealing { is_supplied }
import ./floor { Floor }
import ./lane { Letter }
import ./setup { Setup, hand_sizes }
import ./word { Word }

pub const min_players = 2
pub const max_players = 4

type Player { name: Text, score: Int = 0, targets: List<Word> = [] }

// The fields are private, so other modules learn of a target only through `view`.
pub type Game { floor: Floor, bag: List<Letter>, deck: List<Word>, players: List<Player> }
  // Nobody holds a target that the match's tiles can't spell.
  claim every player in @players {
    every word in player.targets { is_supplied(word, @bag, @floor) }
  }

pub fn Game.new(names: [Text], take setup: Setup) -> Game {
  require min_players <= names.size <= max_players

  Setup { floor, bag, deck: shuffled } = take setup
  var deck = shuffled, players = names.map(name => Player { name })
  for size in hand_sizes {
    for edit player in players {
      if dealing.draw(edit deck, size, bag, floor) is some(word) { player.targets.push(word) }
    }
  }

  Game { floor, bag, deck, players }
}

pub data Standing { name: Text, score: Int }

// All that one player may know.
pub data View {
  floor: Floor,
  bag: List<Letter>,
  standings: List<Standing>,  // in the order of play
  targets: List<Word>,
}

fn Game.seat_of(self, name: Str) -> Int {
  @players.find_where(player => player.name == name) else panic("only a player has a seat")
}

pub fn Game.view(self, name: Str) -> View {
  View {
    floor: @floor,
    bag: @bag,
    standings: @players.map(player => Standing { name: player.name, score: player.score }),
    targets: @players[@seat_of(name)].targets,
  }
}

// A player's view stays the same, whatever the deck and the other players' hands hold.
pub proof fn targets_are_secret(a: Game, b: Game, name: Str) {
  require a.floor == b.floor, a.bag == b.bag
  require a.players.size == b.players.size, a.players.any(player => player.name == name)
  require every seat, player in a.players {
    player.name == b.players[seat].name
      and player.score == b.players[seat].score
      and (player.name != name or player.targets == b.players[seat].targets)
  }

  claim a.view(name) == b.view(name)
}
