import ../witness

test "she only says where a way leads once she has been there" {
  var game = Game.telling(pears_by_dray, 1)
  game.grant_clues()
  game.known.learn(:coalman)
  expect game.say("go forge").contains(
    "north to the school, east to open country, south to the coal yard, west to the green."
  )
  expect game.say("east").contains("I can go east to open country, west to the forge.")
  expect game.say("west").contains("east to the wood")
}

test "the smoke in the churchyard doesn't seem to grow while she waits" {
  var game = Game(4)
  expect game.say("go churchyard").contains("run together: mostly cinnamon, with flour and smoke.")
  expect game.say("wait").contains("run together: mostly flour, with smoke.")
}

test "a place is told as it is: its ground, its wind and who is there" (seed: Int) {
  set_time_limit(120s)
  roam_with_witness(seed, (game, onlooker) => {
    var expected: List<Text> = [onlooker.glance(game.place), onlooker.wind(game.place)]
    expected.retain(line => line != "")
    for who in onlooker.people_at(game.place) {
      expected.push(wording.capitalized(witness.call(game.known.learned, who)))
    }

    // The title and the backdrop come first, and the things and the ways out last.
    told = game.would_tell("look").map(line => "{line.cut_text(" is here, ").0}")
    expect told[2..told.size - 2] == expected
    expect game.would_say("sniff wind") == onlooker.wind(game.place)
  })
}

test "a place is described as it is when she gets there, or has finished waiting" (seed: Int) {
  set_time_limit(120s)
  for before in stops_in_the_village(seed) {
    for line in ["north", "east", "south", "west", "go green", "follow", "wait"] {
      var game = copy before
      reply = game.say(line)
      if game.world.now > before.world.now { expect reply.contains(game.say("look")) }
    }
  }
}
