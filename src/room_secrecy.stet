// Proves that no text that a room sends to one member, the viewer, gives away anyone else's target.
// Each proof does the same thing in two rooms that differ only in what's hidden from the viewer.
// They're sent the same text, and the rooms still look the same, so it holds for a whole match.
//
// A new method of Room that returns text, or fails with it, needs a case in Request, and a proof
// here.
part of room

type Request =
  | join
  | seat_computer(Level)
  | dismiss(Text)
  | leave(MonotonicTime)
  | hand_over(Level)
  | start(Setup, MonotonicTime)
  | play(Move, MonotonicTime)
  | play_choice(Choice, MonotonicTime)
  | call_time(MonotonicTime, Duration)
  | look
  | preview(Move)
  | hint

data Outcome { after: Room, sent: List<Message> }

// Calls the room as the hall does. A refusal is a message too.
fn outcome(before: Room, name: Str, request: Request) -> Outcome fails nothing {
  require before.members.has(name) == (request is not :join)

  var after = copy before
  sent: List<Message> = match request {
    :join => {
      after.join(name)
      []
    }
    :seat_computer(level) => [Message { to: name, text: after.seat_computer(level) }]
    :dismiss(dismissed) => {
      after.dismiss(dismissed)
      []
    }
    :leave(now) => after.leave(name, now)
    :hand_over(level) => after.hand_over(name, level)?.screens else []
    :start(setup, now) => after.start(setup, now)
    :play(move, now) => after.play(name, move, now)
    :play_choice(choice, now) => after.play_choice(choice, now)
    :call_time(now, limit) => match after.call_time(now, limit) {
      some(Lapse { penalty: :missed_turn(messages), .. }) => messages
      else => []
    }
    :look => [Message { to: name, text: after.look(name) }]
    :preview(move) => [Message { to: name, text: after.preview(name, move) }]
    :hint => [Message { to: name, text: screen.draw_hint(after.hint_position(name).choose().move) }]
  } catch mistake {
    [Message { to: name, text: mistake.advice }]
  }

  Outcome { after, sent }
}

spec fn rooms_look_same(a: Room, b: Room, viewer: Str) -> Bool {
  a.members == b.members
    and a.members.has(viewer)
    and a.turn_began == b.turn_began
    and match a.game {
      some(x) => b.game is some(y) and looks_same(x, y, viewer)
      none => b.game is none
    }
}

spec fn reads_same(a: [Message], b: [Message], viewer: Str) -> Bool {
  a.size == b.size and every i, message in a {
    message.to == b[i].to and (message.to != viewer or message.text == b[i].text)
  }
}

spec fn tells_same(a: Outcome, b: Outcome, viewer: Str) -> Bool {
  reads_same(a.sent, b.sent, viewer) and rooms_look_same(a.after, b.after, viewer)
}

// Someone who's turned away isn't a member, so every hand is hidden from them.
pub proof fn joining_keeps_secrets(a: Room, b: Room, name: Str) {
  require a.members == b.members, not a.members.has(name)
  require (a.game is none) == (b.game is none)
  claim if outcome(a, name, :join) returns one and outcome(b, name, :join) returns other {
    one.sent == other.sent
  }
}

pub proof fn seating_keeps_secrets(a: Room, b: Room, viewer: Str, name: Str, request: Request) {
  require rooms_look_same(a, b, viewer), a.members.has(name), is_person(viewer)
  require request is :seat_computer(_) | :dismiss(_)
  claim if outcome(a, name, request) returns one and outcome(b, name, request) returns other {
    tells_same(one, other, viewer)
  }
}

pub proof fn looking_keeps_secrets(a: Room, b: Room, viewer: Str, name: Str) {
  require rooms_look_same(a, b, viewer), a.members.has(name)
  claim if outcome(a, name, :look) returns one and outcome(b, name, :look) returns other {
    tells_same(one, other, viewer)
  }

  if a.game is some(x) and b.game is some(y) { game.targets_are_secret(x, y, viewer) }
}

pub proof fn trying_keeps_secrets(a: Room, b: Room, viewer: Str, name: Str, move: Move) {
  require rooms_look_same(a, b, viewer), a.members.has(name)
  claim if outcome(a, name, :preview(move)) returns one
      and outcome(b, name, :preview(move)) returns other {
    tells_same(one, other, viewer)
  }

  if a.game is some(x) and b.game is some(y) { game.targets_are_secret(x, y, viewer) }
}

pub proof fn hints_keep_secrets(a: Room, b: Room, viewer: Str, name: Str) {
  require rooms_look_same(a, b, viewer), a.members.has(name)
  claim if outcome(a, name, :hint) returns one and outcome(b, name, :hint) returns other {
    tells_same(one, other, viewer)
  }

  if a.game is some(x) and b.game is some(y) { game.targets_are_secret(x, y, viewer) }
}

// Here the viewer is the computer whose turn it is.
pub proof fn computers_dont_cheat(a: Room, b: Room, viewer: Str) {
  require rooms_look_same(a, b, viewer), a.game is some(current) and current.mover() == viewer
  claim a.computer_position() == b.computer_position()
  claim if a.computer_position() is some(one) and b.computer_position() is some(other) {
    one.choose().move == other.choose().move
  }
}

// So `moving_keeps_secrets` covers a computer's move too.
pub proof fn computers_move_as_people_do(a: Room, mover: Str, choice: Choice, now: MonotonicTime) {
  require a.game is some(current) and current.mover() == mover
  require a.computer_position() == choice.position
  claim if outcome(a, mover, :play_choice(choice, now)) returns one
      and outcome(a, mover, :play(choice.move, now)) returns other {
    one == other
  }
}

// Like a deal, leaving may tell the viewer that nobody has a target any more.
pub proof fn leaving_keeps_secrets(a: Room, b: Room, viewer: Str, leaver: Str, now: MonotonicTime) {
  require rooms_look_same(a, b, viewer), a.members.has(leaver), leaver != viewer, is_person(viewer)
  require if a.game is some(x) and b.game is some(y) {
    hands_look_same(x.without(leaver), y.without(leaver), viewer)
  }

  claim if outcome(a, leaver, :leave(now)) returns one
      and outcome(b, leaver, :leave(now)) returns other {
    tells_same(one, other, viewer)
  }

  if a.game is some(x)
      and b.game is some(y)
      and outcome(a, leaver, :leave(now)) returns one
      and outcome(b, leaver, :leave(now)) returns other {
    game.departures_agree(x, y, viewer, leaver)
    prove has_other_person(a.members, leaver)
    next_x = x.without(leaver)
    next_y = y.without(leaver)
    prove one.after.keeps(next_x) and are_screens(one.sent, next_x)
    prove other.after.keeps(next_y) and are_screens(other.sent, next_y)
    began: MonotonicTime? = if x.mover() == leaver { now } else { a.turn_began }
    prove x.mover() == y.mover()
    rooms_agree(one.after, other.after, next_x, next_y, viewer, began)
    outcomes_agree(one, other, next_x, next_y, viewer)
  }
}

pub proof fn handing_over_keeps_secrets(a: Room, b: Room, viewer: Str, leaver: Str, level: Level) {
  require rooms_look_same(a, b, viewer), a.members.has(leaver), leaver != viewer, is_person(viewer)
  claim if outcome(a, leaver, :hand_over(level)) returns one
      and outcome(b, leaver, :hand_over(level)) returns other {
    tells_same(one, other, viewer)
  }

  if a.game is some(x)
      and b.game is some(y)
      and computer.new_name(level, a.members) returns successor
      and outcome(a, leaver, :hand_over(level)) returns one
      and outcome(b, leaver, :hand_over(level)) returns other {
    game.handovers_agree(x, y, viewer, leaver, successor)
    outcomes_agree(
      one,
      other,
      x.handed_over(leaver, successor),
      y.handed_over(leaver, successor),
      viewer,
    )
  }
}

pub proof fn starting_keeps_secrets(
  a: Room,
  b: Room,
  viewer: Str,
  name: Str,
  x: Setup,
  y: Setup,
  now: MonotonicTime,
) {
  require rooms_look_same(a, b, viewer), a.members.has(name)
  require x.floor == y.floor, x.bag == y.bag
  require a.members.size < min_players
    or hands_look_same(Game(a.members, x), Game(b.members, y), viewer)
  claim if outcome(a, name, :start(x, now)) returns one
      and outcome(b, name, :start(y, now)) returns other {
    tells_same(one, other, viewer)
  }

  if a.game is none
      and a.members.size >= min_players
      and outcome(a, name, :start(x, now)) returns one
      and outcome(b, name, :start(y, now)) returns other {
    outcomes_agree(one, other, Game(a.members, x), Game(b.members, y), viewer)
  }
}

// If the move is made in both, the same words score and the viewer is dealt the same.
spec fn shows_same(a: Game, b: Game, viewer: Str, mover: Str, move: Move) -> Bool {
  if a.played(mover, move) returns x and b.played(mover, move) returns y {
    x.report.claimed == y.report.claimed and hands_look_same(x.after, y.after, viewer)
  }
}

pub proof fn moving_keeps_secrets(
  a: Room,
  b: Room,
  viewer: Str,
  mover: Str,
  move: Move,
  now: MonotonicTime,
) {
  require rooms_look_same(a, b, viewer), a.members.has(mover)
  require if a.game is some(x) and b.game is some(y) { shows_same(x, y, viewer, mover, move) }
  claim if outcome(a, mover, :play(move, now)) returns one
      and outcome(b, mover, :play(move, now)) returns other {
    tells_same(one, other, viewer)
  }

  if a.game is some(x) and b.game is some(y) {
    game.refusals_agree(x, y, viewer, mover, move)
    game.turns_agree(x, y, viewer, mover, move)
    if x.played(mover, move) returns next_x
        and y.played(mover, move) returns next_y
        and outcome(a, mover, :play(move, now)) returns one
        and outcome(b, mover, :play(move, now)) returns other {
      news_agrees(x, y, viewer, mover, move, next_x, next_y)
      rooms_agree(one.after, other.after, next_x.after, next_y.after, viewer, now)
    }
  }
}

pub proof fn missing_keeps_secrets(
  a: Room,
  b: Room,
  viewer: Str,
  now: MonotonicTime,
  limit: Duration,
) {
  require rooms_look_same(a, b, viewer)
  claim if outcome(a, viewer, :call_time(now, limit)) returns one
      and outcome(b, viewer, :call_time(now, limit)) returns other {
    tells_same(one, other, viewer)
  }

  if a.game is some(x) and b.game is some(y) { game.misses_agree(x, y, viewer) }
  if a.game is some(x)
      and b.game is some(y)
      and a.is_overdue(now, limit)
      and not x.mover_has_missed()
      and outcome(a, viewer, :call_time(now, limit)) returns one
      and outcome(b, viewer, :call_time(now, limit)) returns other {
    rooms_agree(one.after, other.after, x.missed(), y.missed(), viewer, now)
    outcomes_agree(one, other, x.missed(), y.missed(), viewer)
  }
}

proof fn screens_agree(a: Game, b: Game, viewer: Str) {
  require looks_same(a, b, viewer), hands_look_same(a, b, viewer)
  claim a.names() == b.names() and a.ending() == b.ending()
  claim if screen_for(a, viewer) returns one and screen_for(b, viewer) returns other {
    one == other
  }

  game.targets_are_secret(a, b, viewer)
  game.endings_agree(a, b, viewer)  // Besides the view, this is all that a screen is drawn from.
}

proof fn rooms_agree(a: Room, b: Room, x: Game, y: Game, viewer: Str, began: MonotonicTime?) {
  require looks_same(x, y, viewer), hands_look_same(x, y, viewer)
  require a.keeps(x), a.is_timed_from(began), b.keeps(y), b.is_timed_from(began)
  claim rooms_look_same(a, b, viewer)

  screens_agree(x, y, viewer)
}

proof fn outcomes_agree(one: Outcome, other: Outcome, a: Game, b: Game, viewer: Str) {
  require looks_same(a, b, viewer), hands_look_same(a, b, viewer)
  require one.after.keeps(a), are_screens(one.sent, a)
  require other.after.keeps(b), are_screens(other.sent, b)
  require one.after.game is none
    or other.after.game is none
    or one.after.turn_began == other.after.turn_began
  claim tells_same(one, other, viewer)

  screens_agree(a, b, viewer)
}

proof fn news_agrees(a: Game, b: Game, viewer: Str, mover: Str, move: Move, x: Turn, y: Turn) {
  require looks_same(a, b, viewer),
    looks_same(x.after, y.after, viewer),
    hands_look_same(x.after, y.after, viewer)
  require x.report == y.report,
    x.after.names() == a.names(),
    x.report.claimed.size == a.names().size
  claim if news(a.names(), a, mover, move, x) returns one
      and news(a.names(), b, mover, move, y) returns other {
    reads_same(one, other, viewer)
  }

  game.targets_are_secret(a, b, viewer)
  screens_agree(x.after, y.after, viewer)
}
