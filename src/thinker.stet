// Makes the computers' moves. Each is worked out on another thread, so that no guest waits for it.
import cores
import shared_state
import tasks
import ./hall { ComputerTurn, Shared, computer_to_move }

// The other rooms wait in the hall's queue, where one that closes costs nothing more.
const max_moves_at_once = 64

// A panic ends only one room's task.
pub fn run() {
  tasks.workers(
    max_tasks: max_moves_at_once,
    () => computer_to_move.wait_for_item(
      () => shared_state.change(Shared, (state, _) => state.take_computer_turn())
    ),
    turn => play(turn),
  )
}

fn play(turn: ComputerTurn) {
  // There's no answer only if the server is stopping.
  choice = cores.compute(() => turn.position.choose()) else return
  shared_state.change(Shared, (state, tx) => state.play_choice(edit tx, turn.room_name, choice))
}
