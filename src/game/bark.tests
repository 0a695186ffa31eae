import ../witness { Witness }

test "a bark is answered by whoever is here, or by the village's dogs, or by nothing" {
  var game = Game(3)
  game.open_the_country()
  _ = game.say("greet")
  expect game.say("bark")
    == "I explain everything, twice. \"Hush,\" says Wilf. It's up to me, then."
  expect Game.after(0, "go bakery, go coal").would_say("bark")
    == "I bark. Three dogs answer, and none of them knows anything."
  _ = game.say("go {each("meadow", "pasture", "wood")}")
  expect game.say("bark") == "I bark, and the country swallows it whole."
}

test "a bark tells her who is next door, and they're still there when she goes" {
  var game = Game(1)
  expect game.play("go bakery, greet cinnamon, go mill, bark")
    == "I bark, and listen. From the north I hear Hetty, humming."
  expect game.say("woof") == "I bark, and listen. From the north I hear Hetty, humming."
  expect game.say("north").contains("Hetty is here, humming.")
}

test "after a bark she hears people clockwise from the north, whatever the wind" {
  var game = Game(2)
  expect game.play("greet peppermint, go mill, greet onions, go coal, greet cream, go cottages")
    .contains("The wind is from the south")
  expect game.say("bark")
    == "I bark, and listen. From the east I hear Maud, with a pony and a clank of cans. From the "
      + "south I hear Wilf, whistling flat. From the west I hear Jonas, arguing with a cob."
}

test "after a bark she hears two in one place, one of whom has only just left her" {
  var game = Game.after(3, "go mill, greet onions, greet cinnamon, go forge, greet iron, go green")
  expect game.say("greet cream").ends_with("Meanwhile, Maud goes away.")
  expect game.say("bark")
    == "I bark, and listen. From the east I hear Bram, breathing like a bull. From the south I hear "
      + "Jonas, arguing with a cob. From the west I hear Maud, with a pony and a clank of cans. "
      + "From the west I hear Hetty, humming."
}

test "she doesn't listen after a bark while somebody is beside her" {
  var game = Game(3)
  expect game.play("go coal, greet beer, go forge, greet iron, bark")
    == "I explain everything, twice. \"Hush,\" says Bram. It's up to me, then."
  expect not game.world.people_next_door(:forge).is_empty()
}

test "a stranger next door is a noise, with no name and no scent" {
  var game = Game(1)
  expect game.play("go bakery, sniff counter, go mill, bark")
    == "I bark, and listen. From the north I hear somebody, humming."
}

test "a bark is answered truly at every minute and in every place" (
  seed: Int,
  friends: List<Person>,
) {
  set_time_limit(120s)
  var game = Game(seed), onlooker = Witness(game.world.day)
  for who in friends { game.known.learn(who) }
  game.open_the_country()
  while game.world.now < dusk {
    onlooker.catch_up(game.world.now, game.known.learned)
    for place in game.familiar.keys() {
      game.place = place
      expect game.act(:bark) == [onlooker.bark(place)]
    }

    game.spend(1)
  }
}
