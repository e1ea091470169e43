// The state that all connections share: who is here, and what they have yet to be sent.
part hall_clock, hall_computers, hall_match, hall_rooms

import random
import shared_state { KeyQueue, SharedState, Table, Tx, Visitor }
import tasks
import ./command { Mistake, Order }
import ./computer { Level, is_person }
import ./game { min_players }
import ./move { Move }
import ./name { Name }
import ./room { Handover, Message, Room }
import ./screen
import ./setup { Setup }
import ./strategy { Choice, Position }
import ./word { WordList }

const max_outbox_size = 64 << 10  // A guest who falls further behind than this is disconnected.

pub type TurnSeconds = Int where 1 <= it <= 3600
pub const default_turn_seconds: TurnSeconds = 120

const output_added = tasks.Notify.new()
pub const computer_to_move = tasks.Notify.new()

// What a guest has yet to be sent. If `is_last` is set, their connection ends after that.
pub data Outbox { text: Text = "", is_last: Bool = false }

type Guest { outbox: Outbox = Outbox {}, room_name: Text? = none }

pub shared port Shared = SharedState<Hall>

pub type Hall {
  guests: Table<Text, Guest> = Table(),
  rooms: Table<Text, Room> = Table(),
  computer_turns: KeyQueue<Text> = KeyQueue(),  // the rooms where a computer has yet to think
  turn_seconds: TurnSeconds = default_turn_seconds,
}

fn Hall.visit_tables(edit self, edit visitor: Visitor) {
  @guests.visit(edit visitor)
  @rooms.visit(edit visitor)
  @computer_turns.visit(edit visitor)
}

pub fn new(turn_seconds: TurnSeconds) -> SharedState<Hall> {
  shared_state.new(Hall { turn_seconds }, Hall.visit_tables)
}

// Wakes a guest's connection when their outbox has something in it.
pub fn output_for(name: Str) -> tasks.Notify { output_added.derive_from_text(name) }

// Adds one or more lines to a guest's outbox. The last line's newline is added here.
pub fn Hall.tell(edit self, edit tx: Tx, name: Str, lines: Str) {
  edit outbox = @guests.at_to_edit(name).outbox
  if outbox.is_last { return }
  outbox.is_last = outbox.text.size + lines.size > max_outbox_size
  outbox.text.add(if outbox.is_last { "You fell too far behind. Goodbye." } else { lines })
  outbox.text.push('\n')
  tx.wake_all(output_for(name))
}

pub fn Hall.has_output(self, name: Str) -> Bool { not @guests.at(name).outbox.text.is_empty() }

pub fn Hall.take_outbox(edit self, name: Str) -> Outbox {
  replace(edit @guests.at_to_edit(name).outbox, Outbox {})
}

// Returns false if the name is taken.
pub fn Hall.arrive(edit self, edit tx: Tx, name: Name) -> Bool {
  if @guests.has(name) { return false }
  @guests.put(name, Guest {})
  @tell(edit tx, name, "Hello, {name}. Type join to find a match, or help for the rules.")
  true
}

// The guest departs once their connection has sent this, and ended.
fn Hall.quit(edit self, edit tx: Tx, name: Str) {
  @tell(edit tx, name, "Goodbye.")
  @guests.at_to_edit(name).outbox.is_last = true
}

pub fn Hall.depart(edit self, edit tx: Tx, name: Str) {
  if @guests.at(name).room_name is some(room_name) { @leave(edit tx, name, room_name) }
  @guests.remove(name)
}

pub fn Hall.obey(edit self, edit tx: Tx, name: Str, order: Order, words: WordList) fails Mistake {
  match order {
    :help => @tell(edit tx, name, command.help(@turn_seconds))
    :quit => @quit(edit tx, name)
    :rooms => @tell(edit tx, name, @room_list())
    :join(room_name) => @join(edit tx, name, room_name)
    :leave => @leave(edit tx, name, @room_name_of(name))
    :handover(level) => @hand_over(edit tx, name, @room_name_of(name), level)
    :bot(level) => @seat_computer(edit tx, @room_name_of(name), level)
    :dismiss(dismissed) => @dismiss(edit tx, @room_name_of(name), dismissed)
    :start => @start(edit tx, name, fresh_setup(words))
    :look => @tell(edit tx, name, @room_of(name).look(name))
    :play(move) => @play(edit tx, name, move)
    :preview(move) => @tell(edit tx, name, @room_of(name).preview(name, move))
  }
}

fn Hall.room_name_of(self, name: Str) -> Text {
  @guests.at(name).room_name else fail Mistake { advice: "You aren't in a room. Type join." }
}

fn Hall.room_of(self, name: Str) -> read Room { @rooms.at(@room_name_of(name)) }

fn Hall.tell_room(edit self, edit tx: Tx, room_name: Str, lines: Str) {
  @deliver(edit tx, @rooms.at(room_name).members.map(to => Message { to, text: lines }))
}

// A computer isn't a guest, and has no outbox.
fn Hall.deliver(edit self, edit tx: Tx, messages: [Message]) {
  for message in messages {
    if is_person(message.to) { @tell(edit tx, message.to, message.text) }
  }
}
