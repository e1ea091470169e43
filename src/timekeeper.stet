// Ends the turns whose time is up. It runs beside the connections, so none of them can hold it up.
import shared_state
import tasks
import ./hall { Shared }

// Each check looks at every room, so turns that run out close together are ended together.
const min_pause = 20ms

// This needs no waking, since a turn that begins while it sleeps can't run out before it wakes.
pub fn run() {
  while tasks.sleep(max(time_to_next_deadline(), min_pause)) is :woke {
    now = Clock.monotonic()
    overdue = shared_state.read(Shared, state => state.overdue_rooms(now))
    _ = tasks.map(overdue, room_name => call_time(room_name))
  }
}

fn time_to_next_deadline() -> Duration {
  now = Clock.monotonic()
  shared_state.read(Shared, state => state.next_deadline(now)) - now
}

// A panic in one room mustn't end the server, or stop the other rooms' clocks.
fn call_time(room_name: Str) {
  tasks.isolated(
    () => shared_state.change(Shared, (state, tx) => state.call_time(edit tx, room_name))
  ) catch stop {
    Log.line("couldn't end the turn in {room_name}: {stop}")
  }
}
