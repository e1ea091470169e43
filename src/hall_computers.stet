// Computers' moves and hints. Choosing a move takes too long for the hall to wait, so it gives out
// a position, and is later given the choice, which may be out of date by then.
part of hall

pub data ComputerTurn { room_name: Text, position: Position }

// Takes the turn that has waited longest for a computer to think about it.
pub fn Hall.take_computer_turn(edit self) -> ComputerTurn? {
  room_name = try @computer_turns.pop_front()
  position = @rooms.at(room_name).computer_position() else panic("it's a computer's turn there")
  ComputerTurn { room_name, position }
}

// Does nothing if the room has closed or changed since its turn was taken. If a computer still has
// to move there, that change queued the room again.
pub fn Hall.play_choice(edit self, edit tx: Tx, room_name: Str, choice: Choice) {
  edit room = @rooms.get_to_edit(room_name) else return
  messages = room.play_choice(choice, Clock.monotonic())
  if not messages.is_empty() { @show_turn(edit tx, room_name, messages) }
}

pub fn Hall.hint_position(self, name: Str) -> Position fails Mistake {
  @room_of(name).hint_position(name)
}

// The guest's turn may have run out since they asked. Returns false, and tells them nothing, if
// their next turn has begun too.
pub fn Hall.give_hint(edit self, edit tx: Tx, name: Str, choice: Choice) -> Bool fails Mistake {
  if @hint_position(name) != choice.position { return false }
  @tell(edit tx, name, screen.draw_hint(choice.move))
  true
}
