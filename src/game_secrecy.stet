// What a player can learn from a match. Each proof compares two matches that differ only in what's
// hidden from one player, the viewer.
part of game

// The matches are the same, apart from their decks and the other players' targets.
pub spec fn looks_same(a: Game, b: Game, viewer: Str) -> Bool {
  a.names().has(viewer)
    and a.floor == b.floor
    and a.bag == b.bag
    and a.turn == b.turn
    and a.round == b.round
    and a.players.size == b.players.size
    and every seat, player in a.players {
      player.name == b.players[seat].name
        and player.score == b.players[seat].score
        and player.has_missed == b.players[seat].has_missed
        and (player.name != viewer or player.targets == b.players[seat].targets)
    }
}

pub proof fn targets_are_secret(a: Game, b: Game, viewer: Str) {
  require looks_same(a, b, viewer)
  claim a.view(viewer) == b.view(viewer)
}

// The rules let the viewer know two things of the hands: their own targets, and whether nobody has
// any, which ends the match.
pub spec fn hands_look_same(a: Game, b: Game, viewer: Str) -> Bool {
  a.players.size == b.players.size
    and a.has_reason(:no_targets) == b.has_reason(:no_targets)
    and every seat, player in a.players {
      player.name != viewer or player.targets == b.players[seat].targets
    }
}

pub proof fn endings_agree(a: Game, b: Game, viewer: Str) {
  require looks_same(a, b, viewer), hands_look_same(a, b, viewer)
  claim a.ending() == b.ending()
}

pub proof fn refusals_agree(a: Game, b: Game, viewer: Str, mover: Str, move: Move) {
  require looks_same(a, b, viewer), a.ending() is none, b.ending() is none
  claim a.accepts(mover, move) == b.accepts(mover, move)
  claim if a.played(mover, move) fails refusal {
    b.played(mover, move) fails other and other == refusal
  }
}

// Besides its deal, a move tells only which words scored.
pub proof fn turns_agree(a: Game, b: Game, viewer: Str, mover: Str, move: Move) {
  require looks_same(a, b, viewer)
  claim if a.played(mover, move) returns x
      and b.played(mover, move) returns y
      and x.report.claimed == y.report.claimed
      and hands_look_same(x.after, y.after, viewer) {
    x.report == y.report and looks_same(x.after, y.after, viewer)
  }
}

pub proof fn misses_agree(a: Game, b: Game, viewer: Str) {
  require looks_same(a, b, viewer), a.ending() is none, b.ending() is none
  claim a.mover() == b.mover() and a.mover_has_missed() == b.mover_has_missed()
  claim looks_same(a.missed(), b.missed(), viewer)
    and hands_look_same(a.missed(), b.missed(), viewer)
}

pub proof fn departures_agree(a: Game, b: Game, viewer: Str, leaver: Str) {
  require looks_same(a, b, viewer), a.ending() is none, b.ending() is none
  require a.names().has(leaver), leaver != viewer
  claim looks_same(a.without(leaver), b.without(leaver), viewer)
}

pub proof fn handovers_agree(a: Game, b: Game, viewer: Str, leaver: Str, successor: Str) {
  require looks_same(a, b, viewer), a.ending() is none, b.ending() is none
  require a.names().has(leaver), leaver != viewer, successor != viewer
  claim looks_same(a.handed_over(leaver, successor), b.handed_over(leaver, successor), viewer)
  claim hands_look_same(a.handed_over(leaver, successor), b.handed_over(leaver, successor), viewer)
}
