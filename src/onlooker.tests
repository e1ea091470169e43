// Reads a screen as a player would, so that tests can go by what was sent and by nothing else.
import ./floor { Floor, Square, side }
import ./game { Standing, View }
import ./lane { Cell, Letter }
import ./word { Word }

fn number(text: Str) -> Int { text.to_int() else panic("not a number") }

fn read_cell(drawn: Str) -> Cell {
  match drawn.bytes {
    [' ', '.', ' '] => :empty
    ['#', '#', '#'] => :pillar
    [' ', letter, ' '] => :loose(letter)
    ['[', letter, ']'] => :wedged(letter)
    else => panic("not a square")
  }
}

// Every run of three or more capitals, which is how a target is written.
pub fn words_in(text: Str) -> List<Word> {
  text.split_in(ascii_set(" \n.,:!")).filter_map(run => Word.of(run))
}

pub fn read_view(screen: Str) -> View {
  lines = screen.lines()
  var view = View { floor: Floor {}, bag: [], standings: [], turn: 0, round: 0, targets: [] }
  for row, line in lines[2..2 + side] {
    for column in 0..side {
      view.floor.put(Square { row, column }, read_cell(line[3 + 3 * column..][..3]))
    }

    match line[4 + 3 * side..].words().list() {
      [] => {}
      ["Round", round, "of", _] => view.round = number(round)
      [.., name, score] => {
        if line.has('>') { view.turn = view.standings.size }
        view.standings.push(Standing { name, score: number(score) })
      }
      else => panic("not a note")
    }
  }

  for line in lines[3 + side..lines.size - 2] {
    for pile in line.trim_prefix("Bag:").words() {
      view.bag.grow_by(number(pile[2..]), Letter(pile[0]))
    }
  }

  view.targets = words_in(lines[lines.size - 2])
  view
}
