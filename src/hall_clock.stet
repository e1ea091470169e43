// Finding the turns whose time is up, and ending them.
part of hall

// A turn begins a moment before its screen is sent, which mustn't come out of the player's time.
const sending_allowance = 50ms

fn Hall.time_allowed(self) -> Duration { Duration.from_seconds(@turn_seconds) + sending_allowance }

// The soonest that any turn can run out, counting those that haven't begun yet.
pub fn Hall.next_deadline(self, now: MonotonicTime) -> MonotonicTime {
  var earliest = now
  @rooms.each((_, room) => if room.turn_began is some(began) { earliest = min(earliest, began) })
  earliest + @time_allowed()
}

pub fn Hall.overdue_rooms(self, now: MonotonicTime) -> List<Text> {
  @rooms.keys_where((_, room) => room.is_overdue(now, @time_allowed()))
}

// Does nothing if the room has closed, or has gone on to another turn, since it was found overdue.
pub fn Hall.call_time(edit self, edit tx: Tx, room_name: Str) {
  limit = @time_allowed()
  edit room = @rooms.get_to_edit(room_name) else return
  lapse = room.call_time(Clock.monotonic(), limit) else return
  @tell_room(edit tx, room_name, "{lapse.name} ran out of time.")
  match lapse.penalty {
    :missed_turn(screens) => @show_turn(edit tx, room_name, screens)
    :put_out => @leave(edit tx, lapse.name, room_name)
  }
}
