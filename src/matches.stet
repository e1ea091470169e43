// Runs a room's match, and tells each player their side of it.
part of hall

table advice_for(refusal: Refusal) -> Str {
  :match_over    => "The match is over."
  :not_your_turn => "It isn't your turn."
  :not_in_bag    => "That letter isn't in the bag."
  :square_taken  => "That square isn't empty."
  :no_loose_tile => "There's no loose tile on that square."
}

fn Hall.game_of(self, name: Str) -> read Game {
  @rooms.at(@room_of(name)).game
    else fail Mistake { advice: "No match is on. Type start to begin one." }
}

fn Hall.start(edit self, edit tx: Tx, name: Str, take setup: Setup) {
  room_name = @room_of(name)
  edit room = @rooms.at_to_edit(room_name)
  if room.game is not none { fail Mistake { advice: "The match has started already." } }
  if room.members.size < min_players { fail Mistake { advice: "Wait for another player to join." } }

  room.game = Game(room.members, setup)
  @tell_room(edit tx, room_name, "{name} starts the match.")
  @show_game(edit tx, room_name)
}

// Sends each player their own view, or else the result if the match is over.
fn Hall.show_game(edit self, edit tx: Tx, room_name: Str) {
  room = copy @rooms.at(room_name)
  current = room.game else return
  ending = current.ending()
  for member in room.members {
    view = current.view(member)
    @tell(
      edit tx,
      member,
      if ending is some(reason) {
        "{screen.draw_result(view, reason)}\nType start for another match, or leave."
      } else {
        screen.draw_view(view, member)
      },
    )
  }

  if ending is not none {
    edit finished = @rooms.at_to_edit(room_name)
    finished.game = none

    // Somebody else goes first next time.
    first = finished.members.remove(0)
    finished.members.push(first)
  }
}

fn Hall.play(edit self, edit tx: Tx, name: Str, move: Move) {
  room_name = @room_of(name)
  before = copy @game_of(name)
  var after = copy before
  report = after.play(name, move) catch refusal { fail Mistake { advice: advice_for(refusal) } }

  for seat, member in copy @rooms.at(room_name).members {
    view = after.view(member)
    @tell(edit tx, member, "\n{screen.draw_move(name, move, report, view.standings)}")
    for word in before.view(member).targets {
      if not view.targets.has(word) and not report.claimed[seat].has(word) {
        @tell(
          edit tx,
          member,
          "The tiles can't spell {word} any more, so it's no longer your target.",
        )
      }
    }
  }

  @rooms.at_to_edit(room_name).game = after
  @show_game(edit tx, room_name)
}

// This has only the player's view, so that trying moves can't reveal anyone else's target.
fn preview(view: View, move: Move) -> Text {
  placed = move.placed(view.floor, view.bag) catch refusal {
    fail Mistake { advice: advice_for(refusal) }
  }

  tilted = placed.tilted(move.direction)
  claimed = view.targets.filter(word => reading.reads(tilted, word))
  outcome = if claimed.is_empty() { "none of your targets" } else { claimed.join(" and ") }
  "{screen.draw_floor(tilted, claimed)}\nThat would make {outcome}. Nothing has moved."
}
