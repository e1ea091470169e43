import ./sketch { letters, sketch }

test "players are dealt in turn, and only words that the tiles can spell" {
  deck: List<Word> = ["ZOO", "CAT", "STARE", "RAT", "CART", "SEA", "TOOT", "EAR", "STAR", "REST"]
  game = Game(["ann", "bob"], Setup { floor: sketch("C.O"), bag: letters("AERST"), deck })
  expect game.view("ann").targets == ["CAT", "SEA", "CART", "STARE"]
  expect game.view("bob").targets == ["RAT", "EAR", "STAR", "REST"]
}
