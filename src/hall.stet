// The state that all connections share: who is here, and what they have yet to be sent.
part hall_clock, hall_computers

import random
import shared_state { KeyQueue, SharedState, Table, Tx, Visitor }
import tasks
import ./command { Mistake, Order }
import ./computer { Level, is_person }
import ./game { min_players }
import ./move { Move }
import ./name { Name }
import ./room { Handover, Message, Room }
import ./screen
import ./setup { Setup }
import ./strategy { Choice, Position }
import ./word { WordList }

const max_outbox_size = 64 << 10  // A guest who falls further behind than this is disconnected.
const max_rooms_listed = 20

pub type TurnSeconds = Int where 1 <= it <= 3600
pub const default_turn_seconds: TurnSeconds = 120

const output_added = tasks.Notify.new()
pub const computer_to_move = tasks.Notify.new()

// What a guest has yet to be sent. If `is_last` is set, their connection ends after that.
pub data Outbox { text: Text = "", is_last: Bool = false }

type Guest { outbox: Outbox = Outbox {}, room_name: Text? = none }

pub shared port Shared = SharedState<Hall>

pub type Hall {
  guests: Table<Text, Guest> = Table(),
  rooms: Table<Text, Room> = Table(),
  computer_turns: KeyQueue<Text> = KeyQueue(),  // the rooms where a computer has yet to think
  turn_seconds: TurnSeconds = default_turn_seconds,
}

fn Hall.visit_tables(edit self, edit visitor: Visitor) {
  @guests.visit(edit visitor)
  @rooms.visit(edit visitor)
  @computer_turns.visit(edit visitor)
}

pub fn new(turn_seconds: TurnSeconds) -> SharedState<Hall> {
  shared_state.new(Hall { turn_seconds }, Hall.visit_tables)
}

// Wakes a guest's connection when their outbox has something in it.
pub fn output_for(name: Str) -> tasks.Notify { output_added.derive_from_text(name) }

// Adds one or more lines to a guest's outbox. The last line's newline is added here.
pub fn Hall.tell(edit self, edit tx: Tx, name: Str, lines: Str) {
  edit outbox = @guests.at_to_edit(name).outbox
  if outbox.is_last { return }
  outbox.is_last = outbox.text.size + lines.size > max_outbox_size
  outbox.text.add(if outbox.is_last { "You fell too far behind. Goodbye." } else { lines })
  outbox.text.push('\n')
  tx.wake_all(output_for(name))
}

pub fn Hall.has_output(self, name: Str) -> Bool { not @guests.at(name).outbox.text.is_empty() }

pub fn Hall.take_outbox(edit self, name: Str) -> Outbox {
  replace(edit @guests.at_to_edit(name).outbox, Outbox {})
}

// Returns false if the name is taken.
pub fn Hall.arrive(edit self, edit tx: Tx, name: Name) -> Bool {
  if @guests.has(name) { return false }
  @guests.put(name, Guest {})
  @tell(edit tx, name, "Hello, {name}. Type join to find a match, or help for the rules.")
  true
}

// The guest departs once their connection has sent this, and ended.
fn Hall.quit(edit self, edit tx: Tx, name: Str) {
  @tell(edit tx, name, "Goodbye.")
  @guests.at_to_edit(name).outbox.is_last = true
}

pub fn Hall.depart(edit self, edit tx: Tx, name: Str) {
  if @guests.at(name).room_name is some(room_name) { @leave(edit tx, name, room_name) }
  @guests.remove(name)
}

pub fn Hall.obey(edit self, edit tx: Tx, name: Str, order: Order, words: WordList) fails Mistake {
  match order {
    :help => @tell(edit tx, name, command.help(@turn_seconds))
    :quit => @quit(edit tx, name)
    :rooms => @tell(edit tx, name, @room_list())
    :join(room_name) => @join(edit tx, name, room_name)
    :leave => @leave(edit tx, name, @room_name_of(name))
    :handover(level) => @hand_over(edit tx, name, @room_name_of(name), level)
    :bot(level) => @seat_computer(edit tx, @room_name_of(name), level)
    :dismiss(dismissed) => @dismiss(edit tx, @room_name_of(name), dismissed)
    :start => @start(edit tx, name, fresh_setup(words))
    :look => @tell(edit tx, name, @room_of(name).look(name))
    :play(move) => @play(edit tx, name, move)
    :preview(move) => @tell(edit tx, name, @room_of(name).preview(name, move))
  }
}

fn Hall.room_name_of(self, name: Str) -> Text {
  @guests.at(name).room_name else fail Mistake { advice: "You aren't in a room. Type join." }
}

fn Hall.room_of(self, name: Str) -> read Room { @rooms.at(@room_name_of(name)) }

fn Hall.tell_room(edit self, edit tx: Tx, room_name: Str, lines: Str) {
  @deliver(edit tx, @rooms.at(room_name).members.map(to => Message { to, text: lines }))
}

// A computer isn't a guest, and has no outbox.
fn Hall.deliver(edit self, edit tx: Tx, messages: [Message]) {
  for message in messages {
    if is_person(message.to) { @tell(edit tx, message.to, message.text) }
  }
}

// Every change to a match ends here, so a computer is prompted however the turn came to it.
fn Hall.show_turn(edit self, edit tx: Tx, room_name: Str, screens: [Message]) {
  @deliver(edit tx, screens)
  if @rooms.get(room_name) is some(room) and room.is_computers_turn() {
    @computer_turns.push_back(room_name)
    tx.wake_all(computer_to_move)
  } else {
    @computer_turns.remove(room_name)
  }
}

fn Hall.room_list(self) -> Text {
  open = @rooms.keys_where((_, room) => room.has_free_seat()).sorted()
  if open.is_empty() {
    return "No room is waiting for players. {command.how_to_open_room} to open one."
  }

  var lines =
    open.first_items(max_rooms_listed).map(name => "{name}: {@rooms.at(name).members.join(", ")}")
  if open.size > max_rooms_listed { lines.push("and {open.size - max_rooms_listed} more") }
  lines.join("\n")
}

fn Hall.join(edit self, edit tx: Tx, name: Str, room_name: Name) {
  if @guests.at(name).room_name is some(current) {
    fail Mistake { advice: "You're in {current} already. Type leave first." }
  }

  // allow(slow-guard): it looks through one name, and four members at most.
  @rooms.get_or_insert(room_name, Room()).join(name)
  @guests.at_to_edit(name).room_name = room_name
  @announce_joining(edit tx, name, room_name)
}

fn Hall.seat_computer(edit self, edit tx: Tx, room_name: Str, level: Level) {
  seated = @rooms.at_to_edit(room_name).seat_computer(level)
  @announce_joining(edit tx, seated, room_name)
}

fn Hall.announce_joining(edit self, edit tx: Tx, name: Str, room_name: Str) {
  members = @rooms.at(room_name).members
  advice = if members.size < min_players {
    "Waiting for players.\n{command.how_to_add_computer}"
  } else {
    "Type start to play."
  }

  @tell_room(edit tx, room_name, "{name} joins {room_name}. Here: {members.join(", ")}. {advice}")
}

fn leaving_line(name: Str, room_name: Str) -> Text { "{name} leaves {room_name}." }

fn Hall.dismiss(edit self, edit tx: Tx, room_name: Str, dismissed: Str) {
  @rooms.at_to_edit(room_name).dismiss(dismissed)
  @tell_room(edit tx, room_name, leaving_line(dismissed, room_name))
}

fn Hall.leave(edit self, edit tx: Tx, name: Str, room_name: Str) {
  // allow(slow-guard): it looks through four members at most.
  screens = @rooms.at_to_edit(room_name).leave(name, Clock.monotonic())
  @see_off(edit tx, name, room_name, [], screens)
}

fn Hall.hand_over(edit self, edit tx: Tx, name: Str, room_name: Str, level: Level) {
  // allow(slow-guard): it looks through four members at most.
  handover = @rooms.at_to_edit(room_name).hand_over(name, level)
  (news, screens): (Text, List<Message>) = match take handover {
    some(Handover { successor, screens }) => ("{name} hands the seat to {successor}.", screens)
    none => ("No other person is here, so the match ends.", [])
  }

  @see_off(edit tx, name, room_name, [news], screens)
}

// The room has just let this guest go. They and those who stay read any `news`, and then that
// they leave. `screens` are only for those who stay.
fn Hall.see_off(
  edit self,
  edit tx: Tx,
  name: Str,
  room_name: Str,
  news: [Text],
  screens: [Message],
) {
  for line in news + [leaving_line(name, room_name)] {
    @tell(edit tx, name, line)
    @tell_room(edit tx, room_name, line)
  }

  @guests.at_to_edit(name).room_name = none
  if @rooms.at(room_name).members.is_empty() { @rooms.remove(room_name) }
  @show_turn(edit tx, room_name, screens)
}

// This seed is the only one that comes from outside the program.
fn fresh_setup(words: WordList) -> Setup {
  var rng = random.new(Random.bytes(8).load_le64(0))

  // allow(slow-guard): it adds up five counts at most, one for each length of word.
  Setup.random(words, edit rng)
}

fn Hall.start(edit self, edit tx: Tx, name: Str, take setup: Setup) {
  room_name = @room_name_of(name)
  messages = @rooms.at_to_edit(room_name).start(setup, Clock.monotonic())
  @tell_room(
    edit tx,
    room_name,
    "{name} starts the match.\nEach turn has a limit of {@turn_seconds} s.",
  )
  @show_turn(edit tx, room_name, messages)
}

fn Hall.play(edit self, edit tx: Tx, name: Str, move: Move) {
  room_name = @room_name_of(name)
  messages = @rooms.at_to_edit(room_name).play(name, move, Clock.monotonic())
  @show_turn(edit tx, room_name, messages)
}
