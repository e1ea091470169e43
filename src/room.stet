// One room: who is in it, their match, and what each of them is told of it.
part room_secrecy

import ./command { Mistake, how_to_add_computer, how_to_open_room }
import ./computer { Level, is_person }
import ./game { Game, Turn, hands_look_same, looks_same, max_players, min_players, worth }
import ./move { Move, Refusal }
import ./screen
import ./setup { Setup }
import ./strategy { Choice, Position }

// The match is private, so nothing about it leaves a room except as these methods' text, or
// sealed in a Position.
pub type Room {
  pub readonly members: List<Text> = [],
  game: Game? = none,
  pub readonly turn_began: MonotonicTime? = none,
}
  claim can_sit_together(@members)
  // A match's players are the members, in the same order, and a match that's over is put away.
  claim if @game is some(current) { current.names() == @members and current.ending() is none }
  // Every person's turn has a clock. A computer's has none, and no clock outlasts its match.
  claim (@turn_began is not none) == (@game is some(current) and is_person(current.mover()))
  // Computers are never left by themselves.
  claim @members.is_empty() or has_person(@members)

spec fn can_sit_together(names: [Text]) -> Bool {
  names.size <= max_players and names.all_distinct(name => name)
}

spec fn has_person(names: [Text]) -> Bool {
  any name in names { is_person(name) }
}

spec fn has_other_person(names: [Text], besides: Str) -> Bool {
  any name in names { name != besides and is_person(name) }
}

pub data Message { to: Text, text: Text }

// One message for each of these names, and none for anyone else.
spec fn is_for_each(messages: [Message], names: [Text]) -> Bool {
  messages.map(message => message.to) == names
}

// Each player is sent their own screen.
spec fn are_screens(messages: [Message], current: Game) -> Bool {
  is_for_each(messages, current.names()) and every message in messages {
    screen_for(current, message.to) returns _ and message.text == screen_for(current, message.to)
  }
}

// The room has this match while it's on. Once it's over, its first player goes last in the next.
spec fn Room.keeps(self, current: Game) -> Bool {
  names = current.names()
  if current.ending() is none {
    @game == current and @members == names
  } else {
    @game is none and @members == names[1..] + names[..1]
  }
}

// If it's a person's turn, it's timed from this moment.
spec fn Room.is_timed_from(self, began: MonotonicTime?) -> Bool {
  if @game is some(current) and is_person(current.mover()) { @turn_began == began }
}

// There's a moment to time the turn from, unless the turn needs no clock.
spec fn can_be_timed(current: Game, began: MonotonicTime?) -> Bool {
  began is not none or current.ending() is not none or not is_person(current.mover())
}

pub fn Room.new() -> Room { Room {} }

pub fn Room.has_free_seat(self) -> Bool { @game is none and @members.size < max_players }

pub fn Room.join(edit self, name: Str) fails Mistake {
  require not @members.has(name), is_person(name)
  claim succeeds == (old @game is none and old @members.size < max_players)
  claim @members == if succeeds { old @members + [name] } else { old @members }
  claim @game == old @game and @turn_began == old @turn_began

  if @game is not none {
    fail Mistake { advice: "A match is on in that room. {how_to_open_room} to open another." }
  }

  if not @has_free_seat() {
    fail Mistake { advice: "That room is full. {how_to_open_room} to open another." }
  }

  @members.push(name)
}

// Returns the computer's name.
pub fn Room.seat_computer(edit self, level: Level) -> Text fails Mistake {
  require not @members.is_empty()
  claim succeeds == (old @game is none and old @members.size < max_players)
  claim if succeeds { @members == old @members + [result] } else { @members == old @members }
  claim @game == old @game and @turn_began == old @turn_began

  @check_between_matches()
  if not @has_free_seat() { fail Mistake { advice: "This room is full." } }

  name = computer.new_name(level, @members)
  @members.push(name)
  name
}

pub fn Room.dismiss(edit self, name: Str) fails Mistake {
  claim succeeds == (old @game is none and (old @members).has(name) and not is_person(name))
  claim @members
    == if succeeds { (old @members).filter(each => each != name) } else { old @members }
  claim @game == old @game and @turn_began == old @turn_began

  @check_between_matches()
  if is_person(name) or not @members.has(name) {
    fail Mistake { advice: "There's no computer of that name here." }
  }

  @members.retain(each => each != name)
}

// Every way of going from a room ends here, with those who stay and what's left of their match.
// Returns what they're shown of it.
fn Room.go_on_with(
  edit self,
  staying: [Text],
  take remaining: Game?,
  began: MonotonicTime?,
) -> List<Message> {
  proved require can_sit_together(staying)
  proved require if remaining is some(current) {
    current.names() == staying and can_be_timed(current, began)
  }

  claim every each: Text {
    @members.has(each) == (has_person(staying) and staying.has(each))
  }

  claim never panics

  // Computers never play by themselves, so they and the match go with the last person.
  if not staying.any(each => is_person(each)) {
    self = Room {}
    return []
  }

  current = take remaining else {
    self = Room { members: staying }
    return []
  }

  messages = screens(staying, current)
  self = settled(staying, current, began)
  messages
}

// Returns what those who stay are shown of their match, if one was on.
pub fn Room.leave(edit self, name: Str, now: MonotonicTime) -> List<Message> {
  require @members.has(name)
  spec stays_open = has_other_person(old @members, name)
  claim every each: Text {
    @members.has(each) == (stays_open and (old @members).has(each) and each != name)
  }

  claim never panics
  claim if stays_open and old @game is some(before) {
    @keeps(before.without(name)) and are_screens(result, before.without(name))
  } else {
    @game is none and result.is_empty()
  }

  // Only the leaving of the player whose turn it is begins another turn.
  claim if old @game is some(before) {
    if before.mover() == name { @is_timed_from(now) } else { @is_timed_from(old @turn_began) }
  }

  var staying = copy @members
  _ = staying.remove(staying.find(name) else panic("they're a member"))
  prove every each: Text { staying.has(each) == (@members.has(each) and each != name) }
  before = @game else return @go_on_with(staying, none, none)
  began: MonotonicTime? = if before.mover() == name { now } else { @turn_began }
  @go_on_with(staying, before.without(name), began)
}

// The computer that takes a seat, and what those who stay are shown of their match.
pub data Handover { successor: Text, screens: List<Message> }

// Puts a computer in this member's seat. Returns none if no other person is here, and then the
// computers and the match go instead.
pub fn Room.hand_over(edit self, name: Str, level: Level) -> Handover? fails Mistake {
  require @members.has(name)
  spec stays_open = has_other_person(old @members, name)
  claim succeeds == (old @game is not none)
  claim never panics
  claim if fails { identical(self, old self) }
  claim if succeeds { (result is not none) == stays_open }
  claim if succeeds and result is some(handover) {
    computer.level_of(handover.successor) == level and not (old @members).has(handover.successor)
  }

  claim if succeeds and result is some(handover) and old @game is some(before) {
    @game is some(after)
      and after == before.handed_over(name, handover.successor)
      and are_screens(handover.screens, after)
      and @turn_began == if before.mover() == name { none } else { old @turn_began }
  }

  claim if succeeds and not stays_open { @members.is_empty() and @game is none }

  // The computer that's named has a seat. The one who goes has none, and isn't shown the match.
  claim if succeeds and result is some(handover) {
    @members.has(handover.successor)
      and not @members.has(name)
      and is_for_each(handover.screens, @members)
  }

  successor = computer.new_name(level, @members)
  remaining = @current_game().handed_over(name, successor)
  staying = @members.map(each => if each == name { successor } else { each })
  messages = @go_on_with(staying, remaining, @turn_began)
  if @members.is_empty() { none } else { Handover { successor, screens: messages } }
}

pub fn Room.start(edit self, take setup: Setup, now: MonotonicTime) -> List<Message> fails Mistake {
  claim succeeds == (old @game is none and old @members.size >= min_players)
  claim never panics
  claim if fails { identical(self, old self) }
  claim if succeeds {
    @keeps(Game(old @members, old setup)) and @is_timed_from(now)
  }

  claim if succeeds { are_screens(result, Game(old @members, old setup)) }

  @check_between_matches()
  if @members.size < min_players {
    fail Mistake { advice: "Wait for another player to join.\n{how_to_add_computer}" }
  }

  current = Game(@members, setup)
  messages = screens(@members, current)
  self = settled(@members, current, now)
  messages
}

pub fn Room.play(edit self, name: Str, move: Move, now: MonotonicTime) -> List<Message>
    fails Mistake {
  claim succeeds == (old @game is some(current) and current.accepts(name, move))
  claim never panics
  claim if succeeds { is_for_each(result, old @members) } else { identical(self, old self) }
  claim if succeeds and old @game is some(current) { @keeps(current.played(name, move).after) }
  claim if succeeds { @is_timed_from(now) }

  before = @current_game()
  turn = before.played(name, move) catch refusal { fail Mistake { advice: advice_for(refusal) } }
  messages = news(@members, before, name, move, turn)
  self = settled(@members, turn.after, now)
  messages
}

pub fn Room.is_computers_turn(self) -> Bool {
  @game is some(current) and not is_person(current.mover())
}

// What the computer whose turn it is can see.
pub fn Room.computer_position(self) -> Position? {
  claim (result is not none) == @is_computers_turn()
  claim never panics

  current = try @game
  name = current.mover()
  Position(try computer.level_of(name), current.view(name))
}

// Makes a computer's move, unless the room has gone on since the move was chosen. A choice fits
// only one turn of a match, so it can't be played twice.
pub fn Room.play_choice(edit self, choice: Choice, now: MonotonicTime) -> List<Message> {
  claim never panics
  claim if (old self).computer_position() == choice.position and old @game is some(before) {
    not is_person(before.mover())
      and before.played(before.mover(), choice.move) returns turn
      and @keeps(turn.after)
      and @is_timed_from(now)
      and is_for_each(result, old @members)
  } else {
    identical(self, old self) and result.is_empty()
  }

  // The computer gains as much as any move would have got it.
  claim if (old self).computer_position() == choice.position
      and old @game is some(before)
      and before.played(before.mover(), choice.move) returns made {
    every move: Move {
      if before.played(before.mover(), move) returns other {
        before.gain(other) <= before.gain(made)
      }
    }
  }

  if @computer_position() != choice.position { return [] }
  current = @game else panic("only a match has a position")
  name = current.mover()
  prove every move: Move {
    if current.played(name, move) returns turn {
      current.gain(turn) == worth(move, current.view(name))
    }
  } by {
    game.gain_is_foreseen(current, move)  // The choice is the best by the computer's own view.
  }

  @play(name, choice.move, now) catch _ { panic("a choice is legal in its position") }
}

pub fn Room.is_overdue(self, now: MonotonicTime, limit: Duration) -> Bool {
  @turn_began is some(began) and now - began >= limit
}

// Who ran out of time, and what comes of it.
pub data Lapse { name: Text, penalty: Penalty }

pub type Penalty =
  | missed_turn(screens: List<Message>)
  | put_out  // The room is as it was, and the caller has to make that player leave.

// Ends the current turn if its time is up, unless it's that player's second miss in a row.
pub fn Room.call_time(edit self, now: MonotonicTime, limit: Duration) -> Lapse? {
  claim (result is not none) == (old @turn_began is some(began) and now - began >= limit)
  claim never panics
  claim if result is none { identical(self, old self) }
  claim if result is some(lapse) and old @game is some(before) {
    lapse.name == before.mover() and match lapse.penalty {
      :missed_turn(sent) => not before.mover_has_missed()
        and @keeps(before.missed())
        and @is_timed_from(now)
        and are_screens(sent, before.missed())
      :put_out => before.mover_has_missed() and identical(self, old self)
    }
  }

  if not @is_overdue(now, limit) { return none }
  before = @game else panic("only a turn has a clock")
  name = before.mover()
  if before.mover_has_missed() { return Lapse { name, penalty: :put_out } }

  current = before.missed()
  messages = screens(@members, current)
  self = settled(@members, current, now)
  Lapse { name, penalty: :missed_turn(messages) }
}

pub fn Room.look(self, name: Str) -> Text fails Mistake {
  require @members.has(name)
  claim never panics

  screen.draw_view(@current_game().view(name), name)
}

// This uses only the player's view, so that trying moves can't reveal anyone else's target.
pub fn Room.preview(self, name: Str, move: Move) -> Text fails Mistake {
  require @members.has(name)
  claim never panics

  view = @current_game().view(name)
  placed = move.placed(view.floor, view.bag) catch refusal {
    fail Mistake { advice: advice_for(refusal) }
  }

  screen.draw_preview(placed.tilted(move.direction), view.targets)
}

// The player's own seat, for a hard computer to pick a move in.
pub fn Room.hint_position(self, name: Str) -> Position fails Mistake {
  require @members.has(name)
  claim never panics
  claim succeeds
    == (@game is some(current)
      and current.mover() == name
      and every each in @members { each == name or not is_person(each) })

  current = @current_game()
  if @members.any(each => each != name and is_person(each)) {
    fail Mistake { advice: "Hints are only for matches against computers." }
  }

  if current.mover() != name { fail Mistake { advice: advice_for(:not_your_turn) } }
  Position(:hard, current.view(name))
}

// Nobody can read the first of these, since a room never keeps a match that's over. They're told
// that no match is on.
table advice_for(refusal: Refusal) -> Str {
  :match_over    => "The match is over."
  :not_your_turn => "It isn't your turn."
  :not_in_bag    => "That letter isn't in the bag."
  :square_taken  => "That square isn't empty."
  :no_loose_tile => "There's no loose tile on that square."
}

fn Room.check_between_matches(self) fails Mistake {
  if @game is not none { fail Mistake { advice: "The match has started already." } }
}

fn Room.current_game(self) -> read Game {
  @game else fail Mistake { advice: "No match is on. Type start to begin one." }
}

// The player's own view, or else the result if the match is over.
fn screen_for(current: Game, name: Str) -> Text {
  proved require current.names().has(name)

  view = current.view(name)
  ending = current.ending() else return screen.draw_view(view, name)
  "{screen.draw_result(view, ending)}\nType start for another match, or leave."
}

fn screens(members: [Text], current: Game) -> List<Message> {
  proved require current.names() == members
  claim are_screens(result, current)

  members.map(member => Message { to: member, text: screen_for(current, member) })
}

// What the move did, which of this player's own targets it cost them, and their next screen.
fn news_for(name: Str, seat: Int, before: Game, mover: Str, move: Move, turn: Turn) -> Text {
  proved require before.names().has(name) and turn.after.names() == before.names()
  proved require 0 <= seat < turn.report.claimed.size
    and turn.report.claimed.size == before.names().size

  view = turn.after.view(name)
  moved = screen.draw_move(mover, move, turn.report, view.standings)
  losses = screen.draw_losses(before.view(name), turn.report.claimed[seat], view)
  "\n{moved}\n{losses}{screen_for(turn.after, name)}"
}

fn news(members: [Text], before: Game, mover: Str, move: Move, turn: Turn) -> List<Message> {
  proved require before.names() == members and turn.after.names() == members
  proved require turn.report.claimed.size == members.size
  claim is_for_each(result, members)
  claim every seat, message in result {
    news_for(message.to, seat, before, mover, move, turn) returns _
      and message.text == news_for(message.to, seat, before, mover, move, turn)
  }

  var messages = List<Message>()
  for seat, member in members {
    messages.push(Message { to: member, text: news_for(member, seat, before, mover, move, turn) })
  }

  messages
}

fn settled(members: [Text], take current: Game, began: MonotonicTime?) -> Room {
  proved require can_sit_together(members) and has_person(members) and current.names() == members
  proved require can_be_timed(current, began)
  claim result.keeps(old current) and result.is_timed_from(began)

  if current.ending() is not none { return Room { members: members[1..] + members[..1] } }
  turn_began = if is_person(current.mover()) { began } else { none }
  Room { members, game: current, turn_began }
}
