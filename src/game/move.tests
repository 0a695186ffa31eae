import ../witness { name_of }

test "s goes south" {
  var game = Game(3), spelled_out = Game(3)
  expect game.say("n") == spelled_out.say("north")
  expect game.say(each("s", "S", "go s")) == spelled_out.say("south")
  expect game.place == :station and game.world.now == spelled_out.world.now
  expect game.say("S") == "Nothing that way but hedge."
}

test "she doesn't run to where she is, or to where she has never been" {
  var game = Game(3)
  expect game.say("go station") == "I am there already. Good dog."
  expect game.say("go fold") == "I have never been there. I need a trail."
}

test "exit north goes north, and only exit by itself quits" {
  var game = Game(3)
  expect game.say("exit north").starts_with("THE COTTAGES")
  expect game.say("exit to the mill").starts_with("THE MILL")
  expect game.say("exit teapot").starts_with("I put my head on one side.")
  expect game.say("exit").starts_with("I turn round three times") and game.is_over
}

// ## Out of the village

test "she doesn't leave the village until she has the lift piece" {
  var game = Game(3)
  expect game.play("go dairy, north") == needs_a_known_trail
  expect game.play("greet, north") == not_without_lift
  expect game.play("sniff float, north") == not_without_lift
  expect game.play("go school, follow albert, hint") == "I should follow Maud from the school."
  expect game.play("follow maud, follow").contains("THE HIGH PASTURE")
  expect game.say("north") == needs_a_known_trail
}

test "knowing the carter and the boots' owner isn't enough to leave the village" {
  var game = Game(3)
  expect game.play("go dairy, greet, go forge, greet iron, go school, sniff, go dairy, north")
    == not_without_lift
  expect game.play("sniff, sniff boots") == no_trail and game.say("follow his boots") == no_trail
}

test "the wrong carter's cart opens no way, but the lift opens that carter's way too" {
  var game = Game(3)
  expect game.play("north, west, greet onions, sniff cart, west") == not_without_lift
  expect game.play("go dairy, sniff float, south, greet cream, go school, sniff")
    .ends_with(announcement("the lift", "one"))
  expect game.play("go mill, west").starts_with("THE WATER MEADOW")
  expect game.say("west") == needs_a_trail
}

test "a dog who knows everybody, but never sniffs a thing, can't get out" (seed: Int) {
  var game = Game(seed)
  for who in Person.all { game.known.learn(who) }
  _ = game.follow_to_break()
  for lines in ["go mill, west", "go dairy, north", "go forge, east"] {
    expect game.play(lines) == not_without_lift
  }
}

test "no word takes her anywhere new after a stranger" (
  tale: Tale,
  seed: Int,
  friends: List<Person>,
) {
  set_time_limit(120s)
  var before = Game.telling(tale, seed)
  for who in friends { before.known.learn(who) }

  // No missing clue holds her back, so only a scent can.
  before.grant_clues()

  // These are all the places from which prints lead to somewhere new.
  for edge in [Place.mill, :dairy, :forge, tale.errand.country] {
    before.familiar.add(edge)
    _ = before.say("go {edge.word}")
    for word in words_for_scents() {
      var game = copy before
      reply = game.say("follow {word}")
      if before.familiar.has(game.place) { continue }
      expect friends.any(who => reply.lines()[0].contains(" after {name_of(who)}, "))
    }
  }
}

// ## Into the hollow

test "the way into the hollow opens only to the scent on the boots" {
  var game = Game.telling(pears_by_dray, 1)
  game.grant_clues()
  _ = game.say("go forge")
  expect game.say("east") == needs_a_known_trail
  for who in Person.all {
    if who != :baker { game.known.learn(who) }
  }

  expect game.say("east").starts_with("THE WOOD")
  expect game.say(each("east", "follow flour smoke")) == needs_a_known_trail
  expect game.say("go orchard") == "I have never been there. I need a trail."
  game.known.learn(:baker)
  expect game.say("east").contains("THE END")
}

test "she doesn't enter his hollow until she has the boots piece" {
  var game = Game.at_the_pasture_knowing_bram()
  line = each("north", "follow bram", "follow his boots")
  expect game.say(line) == not_without_boots
  expect game == Game.at_the_pasture_knowing_bram()
  ending = game.play("sniff shoes, {line}")
  expect ending.contains("THE OLD FOLD") and ending.contains("some of it is news to me")
  expect ending.ends_with("I had 2 of the 5 pieces, and learned 2 of the 8 people in the village.")
}
