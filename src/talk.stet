// Handles one connection: it asks for a name, and then reads commands and sends the guest's outbox.
import cores
import net
import shared_state
import tasks
import server/listener
import ./command
import ./hall { Shared }
import ./name { Name }
import ./word { WordList }

const max_line_size = 256

pub const options: listener.Options = listener.Options {
  shutdown_timeout: 4s,
  files_per_connection: 0,
  memory_per_connection: 128 << 10,  // a full outbox, and one that's being sent
  limits: tasks.Limits { cpu: :per_slice(10s), memory: 4 << 20 },
}

// However the connection ends, even in a panic, its Visit is dropped and the guest departs.
unique type Visit { name: Text } cleanup depart(name)

fn depart(name: Str) {
  shared_state.change(Shared, (state, tx) => state.depart(edit tx, name))
}

fn ask_name(edit connection: listener.Connection) -> Visit {
  connection.send("Welcome to the Tilting Letter Floor. What's your name?\n")
  loop {
    connection.mark_idle()
    answer = connection.read_line(max_line_size).trim().lower_ascii().utf8_lossy()
    name = Name.of(answer) else {
      connection.send("A name is 1 to 16 letters or digits. What's your name?\n")
      continue
    }

    if shared_state.change(Shared, (state, tx) => state.arrive(edit tx, name)) {
      return Visit { name }
    }

    connection.send("That name is taken. What's your name?\n")
  }
}

pub fn handle_connection(edit connection: listener.Connection, words: WordList) {
  visit = ask_name(edit connection)
  connection.idle_timeout = forever  // A player may think or wait. TCP keepalive drops a dead one.
  loop {
    outbox = shared_state.change(Shared, (state, _) => state.take_outbox(visit.name))
    connection.send(outbox.text)
    if outbox.is_last { return }

    connection.mark_idle()
    line = connection.read_line_or(
      max_line_size,
      hall.output_for(visit.name),
      () => shared_state.read(Shared, state => state.has_output(visit.name)),
    ) catch :too_long {
      // Hanging up would cost a player their match.
      connection.skip_line()
      connection.send("That line is too long.\n")
      continue
    }

    if line is some(typed) { run_line(edit connection, visit.name, typed, words) }
  }
}

// A command that fails changes nothing, since its draft of the hall is dropped.
fn run_line(edit connection: listener.Connection, name: Str, line: [u8], words: WordList) {
  carry_out(edit connection, name, line, words) catch command.Mistake(mistake) {
    shared_state.change(Shared, (state, tx) => state.tell(edit tx, name, mistake.advice))
  }
}

fn carry_out(edit connection: listener.Connection, name: Str, line: [u8], words: WordList) {
  typed = command.parse(line) else return
  match typed {
    :order(order) =>
      shared_state.change(Shared, (state, tx) => state.obey(edit tx, name, order, words))
    :hint => work_out_hint(edit connection, name)
  }
}

// The move is chosen on another thread, so that only this guest waits for it. Meanwhile their turn
// may run out and their next one begin. That move is then out of date, so another is chosen.
fn work_out_hint(edit connection: listener.Connection, name: Str) {
  var is_given = false
  while not is_given {
    position = shared_state.read(Shared, state => state.hint_position(name))
    connection.flush()  // Their earlier replies needn't wait.
    choice = cores.compute(() => position.choose()) else return  // The server is stopping.
    is_given = shared_state.change(Shared, (state, tx) => state.give_hint(edit tx, name, choice))
  }
}

// The listener calls this whenever a connection ends, unless handle_connection returned normally.
pub fn send_goodbye(socket: net.Conn, reason: listener.EndReason) {
  message = match reason {
    :full => "The temple is full. Try again later.\n"
    :draining => "The temple is closing. Goodbye.\n"
    :idle => "You didn't give a name in time. Goodbye.\n"
    :too_long => "That line is too long. Goodbye.\n"
    :stopped(_) | :closed | :aborted => return
  }

  _ = Net.write(socket, message)
}
