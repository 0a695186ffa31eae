test "think asks a question, and gives no step away" {
  expect Game(3).would_say("think").lines() == [
    "I have nothing of his morning yet.",
    "I have by heart: Albert (bacon, soot, wool).",
    "Pieces: none.",
    "Which way did he walk? The train is eight naps away.",
  ]

  var game = Game(3)
  lines = each("north", "go school, follow teapot", "go school, sniff at the school")
  expect game.play("{lines}, think")
    .ends_with("wool).\nPieces: none.\nWhich way did he walk? The train is eight naps away.")
}

test "she retells his morning in its own order, with its holes" {
  var game = Game.telling(pears_by_dray, 1)
  expect game.say("think").starts_with("I have nothing of his morning yet.")
  _ = game.play("go dairy, go cottages, sniff gate")
  expect game.say("think").lines()[0]
    == "Seven naps ago he had his hand on the gate. Then he went west from the cottages. "
      + "Here there is a hole in the morning. Five naps ago he went south from the dairy."
}

test "a hole in the morning comes before all that he did on the far side of it" {
  var game = Game.after(3, "north, go forge, sniff bellows")
  expect game.say("think").lines()[0]
    == "Six naps ago he went west from the cottages. Here there is a hole in the morning. "
      + "Five naps ago he had his hand on the bellows. Then he went north from the forge."
}

test "a blend in the retelling becomes a name once she has learned it" {
  var game = Game.telling(pears_by_dray, 1)
  _ = game.follow_to_break()
  expect game.say("think").contains("the green, just as somebody of soot and horse left it")
  expect game.say("hint").contains("I must follow somebody of soot and horse")
  game.known.learn(:coalman)
  expect game.say("think").contains("the green, just as Ned left it")
  expect game.say("hint") == "I should find Ned, and sniff the dray."
  game.grant_sniff(:dray)
  expect game.say("hint") == "I should follow Ned from the green."
}

test "she remembers the boots by the notes that they had when she found them" {
  var game = Game.telling(pears_by_dray, 1)
  game.open_the_country()
  _ = game.play("go wood, sniff")
  game.world.run_until(740)
  expect game.say("sniff").contains("a rumor of smoke sets off east")
  expect game.say("think").contains("in the boots of somebody of flour and smoke")
}

test "she remembers the lift by the notes that it had when she found it" {
  var game = Game.telling(pears_by_dray, 1)
  _ = game.follow_to_break()
  game.world.run_until(740)
  expect game.say("sniff").contains("a rumor of horse sets off east")
  expect game.say("think").contains("just as somebody of soot and horse left it")
}

test "a dog who has sniffed it all out retells the whole morning" {
  var game = Game(3)
  walkthrough =
    "north, sniff gate, f, f, f, f, f, sniff, follow soap horse, f, f, greet soap horse, "
      + "sniff float, go school, follow maud, f, sniff, sniff shoes, sniff trough, go forge, greet iron"
  _ = game.play(walkthrough)
  expect game.say("think").lines() == [
    "Nine naps ago he had his hand on the gate. Then he went west from the cottages. Then he went "
      + "north from the mill. Eight naps ago he went east from the bakery. Then he went east from "
      + "the green. Then he shook hands with Bram. Seven naps ago he went north from the forge. "
      + "Six naps ago he shook hands with Maud. Then he vanished from the school, just as Maud "
      + "left it. Then he was riding on the milk float. Then he had his hand on the trough. Then "
      + "he took off his shoes. Then he walked out of the high pasture in the boots of Bram.",
    "I have by heart: Albert (bacon, soot, wool), Maud (cream, soap, horse) and Bram (iron, soot, smoke).",
    "Pieces: the walk, the lift and the boots.",
    "Who did he stop for, and what did he touch? The train is five naps away.",
  ]
  expect game.say("hint") == "I should follow Bram from the high pasture."
}

test "she only retells what he really did, in order, with holes where they are" (seed: Int) {
  set_time_limit(120s)
  roam_with_witness(
    seed,
    (game, onlooker) => onlooker.expect_true_retelling(game.would_tell("think")[0]),
  )
}
