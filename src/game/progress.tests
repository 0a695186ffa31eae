import ../listener { Listener }

// ## Working out the lift and the boots

test "in every tale, she can make out the lift and the boots from nine until dusk" {
  set_time_limit(120s)
  tale = every_tale()
  var game = Game.telling(tale, 1)
  for minute in [morning_train, dusk] {
    game.world.run_until(minute)
    expect trail.break_in(nose.passings(game.world, tale.carters_stop())) is some(:lift(_))
    expect trail.break_in(nose.passings(game.world, tale.errand.country)) is some(:boots(_))
  }
}

const advice_to_sniff = "I should have a proper sniff at the school, where he stops."

test "following nothing doesn't work out the lift" {
  var game = Game.after(3, "go school")
  expect game.say("follow teapot") == no_trail
  expect game.say("think").lines()[0] == "Four naps ago he vanished from the school."
  expect game.say("hint") == advice_to_sniff

  expect game.say("sniff at the school").ends_with("somebody of soap and horse sets off west.")
  expect game.say("think").lines()[0]
    == "Four naps ago he vanished from the school, just as somebody of soap and horse left it."
}

test "without the lift piece, following the carter takes the freshest prints and works nothing out" {
  var game = Game.after(3, "go dairy, greet, go school")
  expect game.say("follow maud").lines()[0] == "Nose down, tail up, west after Maud, one nap old."
  expect game.say("think").lines()[0]
    == "Four naps ago he shook hands with Maud. Then he vanished from the school."
  expect game.say("hint") == advice_to_sniff

  _ = game.say("east")
  expect game.say("sniff").contains("in the very same breath Maud sets off west.")
  expect game.say("follow maud").lines()[0] == "Nose down, tail up, west after Maud, one nap old."
}

test "a refusal to follow the boots doesn't work them out" {
  var game = Game.after(3, "{to_the_lift_piece}, west, north")
  expect game.say("follow boots") == needs_a_known_trail
  expect not game.say(each("think", "hint")).contains("boots")
  expect game.say("hint").contains("I should have a proper sniff at the high pasture")
}

test "where his prints stop, she knows how he left just if her reply has told of it" (
  tale: Tale,
  seed: Int,
  friends: List<Person>,
) {
  set_time_limit(120s)
  var before = Game.telling(tale, seed)
  before.open_the_country()
  for who in friends { before.known.learn(who) }
  others = Idling.all.map(idling => "{idling.line}")
    + words_for_scents().flat_map(word => Verb.all.map(verb => "{verb.name} {word}"))

  for (place, told, retold) in [
    (tale.carters_stop(), "in the very same breath", ", just as "),
    (tale.errand.country, "These are somebody's boots", " in the boots of "),
  ] {
    _ = before.say("go {place.word}")
    revealing: List<Text> = [
      "sniff",
      "sniff {place.word}",
      "follow",
      "follow albert",
      "follow him",
      "follow bacon",
    ]

    for line in revealing + others {
      var game = copy before
      has_told = game.say(line).contains(told)
      if revealing.has(line) { expect has_told }
      expect (line, game.say("think").contains(retold)) == (line, has_told)
      if game.place == place {
        advice = game.say("hint")
        expect (line, advice.contains("a proper sniff at {place.title}")) == (line, not has_told)
      }
    }
  }
}

// ## Pieces

test "she gets his calls and his walk backward, but not by running through the cottages" {
  var game = Game(3)
  expect game.play("go school, south, greet iron, sniff bellows")
    .ends_with(announcement("the call at the forge", "one"))
  expect game.play("west, west, greet cinnamon, sniff counter")
    .ends_with(announcement("the call at the bakery", "two"))
  expect not game.play("south, go station").contains("a piece")
  expect game.say("t").lines()[2..] == [
    "Pieces: the call at the bakery and the call at the forge.",
    "Which way did he walk? The train is seven naps away.",
  ]

  expect game.say("north").ends_with(announcement("the walk", "three"))
  expect game.say("t").lines()[2..] == [
    "Pieces: the walk, the call at the bakery and the call at the forge.",
    "How did he leave, and what would still smell of him? The train is seven naps away.",
  ]
}

test "following him can complete the lift, which she only announces once" {
  var game = Game(3)
  expect game.play("{to_the_float}, go school, follow albert")
    .ends_with("Maud sets off west.{announcement("the lift", "one")}")
  expect game.say("follow albert").ends_with("Maud sets off west.")
}

test "one greeting completes a call and the boots, before the clock strikes" {
  var game = Game(3)
  expect game.play("{to_the_float}, go forge, sniff bellows, north, sniff")
    .ends_with(announcement("the lift", "one"))
  expect game.play("west, north, sniff shoes, sniff, hint").starts_with("He borrowed those boots")
  expect game.play("go forge, greet iron").ends_with(
    announcement("the call at the forge", "two")
      + announcement("the boots", "three")
      + "\nThe church clock bangs ten."
  )
}

test "a piece comes before the train, and before dusk" {
  (minute, next) = each(
    (479, "\nThe church clock bangs one.\nThe train whistles in"),
    (779, "\nThe church clock bangs six.\n\nThe dew comes down"),
  )

  var game = Game.after(3, "go forge, greet iron")
  game.world.run_until(minute)
  expect game.say("sniff bellows").contains(announcement("the call at the forge", "one") + next)
}

test "a thorough dog gets all five pieces, and knows his morning already" {
  var game =
    Game.after(10, "north, sniff gate, follow albert, sniff scales, follow albert, sniff bellows")
  expect game.play(
    "greet iron, follow albert, sniff pump, follow albert, sniff counter, greet cinnamon"
  ).ends_with(announcement("the call at the bakery", "one"))
  expect game.say("follow albert").ends_with(announcement("the walk", "two"))
  expect game.say("think").lines()[2..] == [
    "Pieces: the walk and the call at the bakery.",
    "Who did he stop for, and what did he touch? The train is seven naps away.",
  ]

  _ = game.play("sniff rope, sniff, follow soap horse, follow soap horse, follow soap horse")
  expect game.play("sniff float, follow soap horse, greet cream")
    .ends_with(announcement("the lift", "three"))
  expect game.play("follow soot smoke, greet iron")
    .ends_with(announcement("the call at the forge", "four"))
  expect game.play("go churchyard, follow maud, follow maud, follow maud, think").lines()[2..] == [
    "Pieces: the walk, the call at the forge, the call at the bakery and the lift.",
    "Where did he go next, and what did he leave behind? The train is five naps away.",
  ]

  expect game.play("sniff, sniff shoes").ends_with(announcement("the boots", "five"))
  expect game.say("think").lines()[2..] == [
    "Pieces: the walk, the call at the forge, the call at the bakery, the lift and the boots.",
    "I have it all. The train is five naps away.",
  ]

  ending = game.say("follow boots")
  expect ending.contains("but I know it already") and ending.contains("the whole rasher")
  expect ending.ends_with("I had 5 of the 5 pieces, and learned 3 of the 8 people in the village.")
}

test "she has a piece just when her replies have shown its evidence, and announces it once" (
  seed: Int,
) {
  set_time_limit(120s)
  var player = Listener(Game(seed).world.day.tale)
  gather_evidence(seed, (reply, game) => {
    player.expect_announcements(reply)
    if game.place.zone != :village { expect player.pieces().has("the lift") }
    if game.has_found_him() { expect player.pieces().has("the boots") }
    if not game.is_over {
      expect game.would_tell("think")[2..].join("\n")
        == "{player.thoughts()} {story.time_left(game.world.now)}"
    }
  })
}
