// The rules of a turn, each under the name that `Game.played` claims it by.
part of game

// A move that's refused gets the first reason that applies.
spec fn is_first_reason(refusal: Refusal, before: Game, name: Str, move: Move) -> Bool {
  if before.ending() is not none {
    refusal is :match_over
  } else if before.players[before.turn].name != name {
    refusal is :not_your_turn
  } else {
    move.placed(before.floor, before.bag) fails fault and refusal == fault
  }
}

// The next seat moves next. The player whose turn it was has had one more, and nobody else has.
spec fn passes_the_turn(before: Game, after: Game) -> Bool {
  after.turn == (before.turn + 1) % before.players.size and every seat in 0..before.players.size {
    after.turns_had(seat) == before.turns_had(seat) + Int(seat == before.turn)
  }
}

spec fn wipes_only_the_movers_miss(before: Game, after: Game) -> Bool {
  after.players.size == before.players.size and every seat, player in before.players {
    after.players[seat].has_missed == (player.has_missed and seat != before.turn)
  }
}

// The rest of the bag keeps its order, which a player's view has too.
spec fn takes_only_the_dropped_tile(before: Game, move: Move, after: Game) -> Bool {
  match move.action {
    :drop(letter) => before.bag.find(letter) is some(at) and after.bag == before.bag.without(at)
    :wedge => after.bag == before.bag
  }
}

// Until words are cleared, no tile has been lost or has come from nowhere.
spec fn keeps_every_tile(before: Game, turn: Turn) -> Bool {
  every letter: Letter {
    supply(letter, turn.after.bag, turn.report.tilted) == supply(letter, before.bag, before.floor)
  }
}

// Each player keeps their seat, and is judged on the same tilted floor, whoever moved.
spec fn scores_just_the_targets_that_read(before: Game, turn: Turn) -> Bool {
  turn.after.players.size == before.players.size
    and turn.report.claimed.size == before.players.size
    and every seat, player in before.players {
      turn.report.claimed[seat] == player.targets.filter(word => is_on(turn.report.tilted, word))
        and turn.after.players[seat].name == player.name
        and turn.after.players[seat].score
          == player.score + turn.report.claimed[seat].sum(word => points(word))
    }
}

spec fn clears_just_the_words_that_score(turn: Turn) -> Bool {
  is_cleared(turn.report.tilted, turn.report.claimed.flat_map(words => words), turn.after.floor)
}

// A target stays in its hand unless it scored or can't be spelled any more, and then it goes.
spec fn keeps_just_the_live_targets(before: Game, turn: Turn) -> Bool {
  turn.after.players.size == before.players.size and every seat, player in before.players {
    every word in player.targets {
      turn.after.players[seat].targets.has(word)
        == (not is_on(turn.report.tilted, word)
          and is_supplied(word, turn.after.bag, turn.after.floor))
    }
  }
}

// A hand keeps its size, unless the deck has nothing left that could be dealt.
spec fn refills_every_hand(before: Game, after: Game) -> Bool {
  after.players.size == before.players.size and every seat, player in before.players {
    is_filled(after.players[seat].targets, player.targets.size, after.deck, after.bag, after.floor)
  }
}

// A new target comes from the deck, so nobody has held it, and it isn't on the floor already.
spec fn deals_only_fresh_words(before: Game, after: Game) -> Bool {
  after.players.size == before.players.size and every seat, player in before.players {
    every word in after.players[seat].targets {
      player.targets.has(word) or (before.deck.has(word) and not is_on(after.floor, word))
    }
  }
}

// Nobody is dealt a long word while the deck keeps a short one that could have been dealt.
spec fn deals_short_words_first(before: Game, after: Game) -> Bool {
  after.players.size == before.players.size and every seat, player in before.players {
    every word in after.players[seat].targets {
      player.targets.has(word) or is_short_if_possible(word, after.deck, after.bag, after.floor)
    }
  }
}

// So a word that has been dealt can't be dealt again.
spec fn puts_nothing_back_in_the_deck(before: Game, after: Game) -> Bool {
  every word in after.deck { before.deck.has(word) }
}
