// Starting a room's match, making people's moves, and showing each turn.
part of hall

// This seed is the only one that comes from outside the program.
fn fresh_setup(words: WordList) -> Setup {
  var rng = random.new(Random.bytes(8).load_le64(0))

  // allow(slow-guard): it adds up five counts at most, one for each length of word.
  Setup.random(words, edit rng)
}

fn Hall.start(edit self, edit tx: Tx, name: Str, take setup: Setup) {
  room_name = @room_name_of(name)
  messages = @rooms.at_to_edit(room_name).start(setup, Clock.monotonic())
  @tell_room(
    edit tx,
    room_name,
    "{name} starts the match.\nEach turn has a limit of {@turn_seconds} s.",
  )
  @show_turn(edit tx, room_name, messages)
}

fn Hall.play(edit self, edit tx: Tx, name: Str, move: Move) {
  room_name = @room_name_of(name)
  messages = @rooms.at_to_edit(room_name).play(name, move, Clock.monotonic())
  @show_turn(edit tx, room_name, messages)
}

// Every change to a match ends here, so a computer is prompted however the turn came to it.
fn Hall.show_turn(edit self, edit tx: Tx, room_name: Str, screens: [Message]) {
  @deliver(edit tx, screens)
  if @rooms.get(room_name) is some(room) and room.is_computers_turn() {
    @computer_turns.push_back(room_name)
    tx.wake_all(computer_to_move)
  } else {
    @computer_turns.remove(room_name)
  }
}
