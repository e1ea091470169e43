import ./command
import ./onlooker
import ./sketch { letters, sketch, square }

const standings: List<Standing> = [
  Standing { name: "ann", score: 3 },
  Standing { name: "bob", score: 9 },
]

fn sample_view() -> View {
  View {
    floor: sketch("C.a .# . . . . ......T"),
    bag: letters("AAABCDEFGHIJKLMNOO"),
    standings,
    turn: 1,
    round: 4,
    targets: ["CAT", "LAMB"],
  }
}

expect draw_view(sample_view(), "ann") == """
      a  b  c  d  e  f  g
    +---------------------+
  1 | C  . [A] .  .  .  . |  Round 4 of 15
  2 | . ### .  .  .  .  . |    ann 3
  3 | .  .  .  .  .  .  . |  > bob 9
  4 | .  .  .  .  .  .  . |
  5 | .  .  .  .  .  .  . |
  6 | .  .  .  .  .  .  . |
  7 | .  .  .  .  .  .  T |
    +---------------------+
  Bag: A:3 B:1 C:1 D:1 E:1 F:1 G:1 H:1 I:1 J:1 K:1 L:1 M:1
       N:1 O:2
  Your targets: CAT (3)  LAMB (6)
  Waiting for bob.
  """

type Seat = Int where 0 <= it <= 1

test "a player can read their whole view back from its screen" (
  shown: Floor,
  bag: List<Letter>,
  turn: Seat,
  round: u8,
) {
  view = View { ..sample_view(), floor: shown, bag: bag.sorted(), turn, round }
  expect onlooker.read_view(draw_view(view, "ann")) == view
}

test "a move shows the words that it claims, and whose they were" {
  move = Move { action: :drop('T'), square: square("g1"), direction: :left }
  quiet = Report { tilted: sketch("CaTS"), claimed: [[], []] }
  expect draw_move("ann", move, quiet, standings) == "ann drops T on g1 and tilts the floor left."

  drawn = draw_move("ann", move, Report { ..quiet, claimed: [[], ["CAT"]] }, standings)
  expect drawn.contains("\n1 |*C**A**T* S  .  .  . |\n")
  expect drawn.ends_with("\nbob claims CAT for 3 points!")
}

test "the result ranks the players, and names each winner" {
  drawn = draw_result(sample_view(), :last_round)
  expect drawn.lines()[2].ends_with("|  bob 9") and drawn.lines()[3].ends_with("|  ann 3")
  expect drawn.ends_with("\nThat was the last round. bob wins!")

  tied = View { ..sample_view(), standings: standings.map(each => Standing { ..each, score: 3 }) }
  expect draw_result(tied, :empty_bag).ends_with("\nThe bag is empty. ann and bob share the win!")
}

test "the result names just those with the highest score, whichever seats they have" {
  names = ["ann", "bob", "cy", "di"]
  var finishers = List<Standing>()
  for name in names[..each(1..=4)] { finishers.push(Standing { name, score: each(0, 3, 21) }) }

  best = finishers.map(player => player.score).max()
  leaders = finishers.filter(player => player.score == best).map(player => player.name)
  drawn = draw_result(View { ..sample_view(), standings: finishers, turn: 0 }, :empty_bag)
  match leaders {
    [winner] => expect drawn.ends_with("empty. {winner} wins!")
    else => expect drawn.ends_with("empty. {leaders.join(" and ")} share the win!")
  }

  for player in finishers { expect drawn.contains("|  {player.name} {player.score}\n") }
}

test "the result says why a match ended early" {
  (ending, reason) = each(
    (game.Ending.no_targets, "Nobody has a target left."),
    (game.Ending.full_floor, "The floor is full."),
  )
  expect draw_result(sample_view(), ending).ends_with("\n{reason} bob wins!")
}

expect draw_hint(Move { action: :drop('E'), square: square("c3"), direction: :left })
  == "Try drop E c3 left."

test "a hint can be typed back as the move that it's for" (move: Move) {
  for hint in [draw_hint(move), draw_hint(move).trim_suffix(".")] {
    expect command.parse(hint) == :order(:preview(move))
    expect command.parse(hint.trim_prefix("Try ")) == :order(:play(move))
  }
}
