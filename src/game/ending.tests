import ../player { Player }

test "the ending doesn't introduce her to somebody he called on" {
  var game = Game.in_the_wood(300)
  ending = game.say("east")
  expect ending.contains("on Hetty at the bakery, and on somebody at the churchyard,")
  expect ending.contains("a lift on the dray from Ned,")
  expect game.known.learned == Set.of([Person.guard, :coalman, :baker])
}

test "the ending doesn't give the blend of a baker whom she never met" {
  var game = Game.at_the_pasture_knowing_bram()
  expect game.play("sniff shoes, follow his boots")
    .contains("He called on somebody at the bakery, and on Bram at the forge,")
}

test "finding him a minute before one catches the train" {
  var game = Game.in_the_wood(469)
  ending = game.say(each("east", "follow hetty"))
  expect ending.contains("They hold the one o'clock") and not ending.contains("bangs one")
}

test "finding him on the stroke of one misses the train" {
  var game = Game.in_the_wood(470)
  ending = game.say(each("east", "follow hetty"))
  expect ending.contains("The church clock bangs one.\nThe train whistles in")
  expect ending.contains("The train has gone without us") and not ending.contains("They hold")
}

test "a dog who dawdles one step from him hears the train go as she finds him" {
  for_maud = "greet soap horse, follow soap horse, "
  for_silas = "greet paraffin smoke, follow paraffin smoke, "
  var game = Game.after(2, "{along_his_walk}, sniff, {for_maud.repeat(3)}sniff float, follow maud")
  _ = game.play("go wood, sniff, {for_silas}go forge, {for_silas}go coal, {for_silas}go cottages")
  _ = game.play("{for_silas.repeat(3)}greet paraffin smoke, go wood, sniff shoes")
  expect game.play("{"wait, ".repeat(13)}{"sniff stump, ".repeat(4)}think").lines()[2..] == [
    "Pieces: the walk, the lift and the boots.",
    "Who did he stop for, and what did he touch? The train is almost here!",
  ]

  ending = game.say("follow Silas")
  expect ending.contains("The air lies still in here.\nThe church clock bangs one.\nThe train")
  expect ending.contains("The train has gone without us")
  expect ending.ends_with("I had 3 of the 5 pieces, and learned 2 of the 8 people in the village.")
  expect game.say("look") == ""
}

test "a last move that dusk cuts short still finds him" {
  var game = Game.in_the_wood(779)
  ending = game.say("east")
  expect ending.contains("The train has gone without us") and not ending.contains("lanterns")
  expect game.is_over and game.world.now == 780
}

// ## Every morning can be won

fn expect_solved_in_time(tale: Tale, seed: Int) {
  var player = Player { game: Game.telling(tale, seed) }
  player.reply = player.game.follow_to_break()
  player.solve_from_break()
  expect player.game.is_over and player.game.place == tale.errand.hollow
  expect player.reply.contains("the whole rasher")

  // She has only met the two that she needs, so the ending has a stranger in it.
  expect player.game.known.learned == Set.of([Person.guard, tale.lift.person, tale.lender()])
  expect player.reply.count("on somebody at") == 1 and not player.reply.contains("somebody of")
  expect player.reply.ends_with(
    "THE END. I had 3 of the 5 pieces, and learned 2 of the 8 people in the village."
  )
}

test "every tale can be solved from the narration, in time for the train" {
  set_time_limit(120s)
  expect_solved_in_time(every_tale(), 1)
}

test "a tale can be solved from the narration whatever the wind and the villagers do" (
  tale: Tale,
  seed: Int,
) {
  set_time_limit(120s)
  expect_solved_in_time(tale, seed)
}

test "the trail still holds just before dusk" (tale: Tale, seed: Int) {
  set_time_limit(120s)
  var game = Game.telling(tale, seed)
  game.known.learn(tale.lift.person)
  game.known.learn(tale.lender())
  game.world.run_until(dusk - 70)
  game.grant_sniff(tale.lift.vehicle)
  _ = game.follow_to_break()
  while game.place.zone == :village and not game.is_over {
    expect game.say("follow {tale.lift.person.name}").starts_with("Nose down")
  }

  expect game.play("sniff, sniff shoes, follow {tale.lender().name}")
    .contains("The train has gone without us")
}

fn expect_all_five_in_time(tale: Tale, seed: Int) {
  var player = Player { game: Game.telling(tale, seed) }
  player.retrace_calls()
  player.obey_hints()
  expect player.reply.contains("the whole rasher") and player.reply.contains("I had 5 of the 5")
}

fn expect_hints_win_in_time(tale: Tale, seed: Int) {
  var player = Player { game: Game.telling(tale, seed) }
  player.obey_hints()
  expect player.reply.contains("the whole rasher")
}

test "every tale can be won in time with all five pieces, and by only obeying hint" {
  set_time_limit(120s)
  tale = every_tale()
  expect_all_five_in_time(tale, 1)
  expect_hints_win_in_time(tale, 1)
}

test "gathering all five pieces and obeying hint both win, whatever the wind and the villagers do" (
  tale: Tale,
  seed: Int,
) {
  set_time_limit(120s)
  expect_all_five_in_time(tale, seed)
  expect_hints_win_in_time(tale, seed)
}
