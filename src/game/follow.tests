import ../witness { Witness, name_of }

// ## A bare follow

test "at the station there's no trail to follow, and barking doesn't help" {
  var game = Game(1)
  expect game.say("follow") == "There is no trail of Albert here."
  expect game.say("bark").contains("\"Hush,\" says somebody of peppermint")
}

test "a bare follow finds no trail of the guard when he's only on a coat" {
  var game = Game.after(20, "go coal, greet")
  expect game.say("follow") == "There is no trail of Albert here."
  expect game.say("follow him") == "No trail here, but it was on Ned's coat: Albert."
}

test "the guard's trail leads to the carters' stop, where only his lift leaves with him" (
  tale: Tale,
  seed: Int,
) {
  var game = Game.telling(tale, seed)
  carter = tale.lift.person
  expect game.follow_to_break().contains("of {carter.heart.name} and {carter.base.name} sets off")
  expect game.place == tale.carters_stop() and game.clues.lift?.prints.who == carter
}

test "a bare follow means the guard again once she leaves a trail" {
  var game = Game.after(3, "north, follow violets")
  expect game.would_say("follow").contains("north after somebody of violets")
  _ = game.say(each("east", "go cottages"))
  expect game.say("follow").contains("west after Albert")
}

test "a bare follow means the guard again once the ride has taken her into the country" {
  var game = Game.telling(pears_by_dray, 1)
  _ = game.follow_to_break()
  game.known.learn(:coalman)
  game.grant_sniff(:dray)
  _ = game.say("follow ned")
  expect game.say("follow").contains("THE WOOD")
  expect game.say("follow").starts_with("Albert comes down out of nowhere")
}

test "a scent on the wind doesn't change which trail a bare follow means" {
  var game = Game.after(3, "north, east, follow violets")
  expect game.say("follow soot horse").starts_with("Only on the wind")
  expect game.say("follow").starts_with("Nose down, tail up, west after somebody of violets")
}

// ## The freshest prints, or those of the ride

test "a stranger's freshest trail leads to the stranger" (tale: Tale, seed: Int) {
  var game = Game.telling(tale, seed)
  carter = tale.lift.person
  _ = game.follow_to_break()
  _ = game.say("follow {carter.heart.name} {carter.base.name}")
  for _ in 0..12 {
    if game.world.people_at(game.place).has(carter) { break }
    _ = game.say("follow")
  }

  expect game.world.people_at(game.place).has(carter)
}

test "once she has the lift piece, she follows the ride and not a later journey" {
  var game = Game.telling(pears_by_dray, 1)
  _ = game.follow_to_break()
  game.known.learn(:coalman)
  expect game.would_say("follow ned").starts_with("Nose down, tail up, east after Ned, still warm.")
  game.grant_sniff(:dray)
  expect game.say("follow ned").starts_with("Nose down, tail up, east after Ned, four naps old.")
}

test "she catches up with the milk float by Maud's freshest prints, and then keeps to the ride" {
  var game = Game(3)
  expect game.play("go dairy, greet, go school, sniff, hint")
    == "I should find Maud, and sniff the milk float."
  expect game.play("wait, follow maud")
    .starts_with("Nose down, tail up, west after Maud, one nap old.")
  expect game.say("follow").starts_with("Nose down, tail up, south after Maud, still warm.")
  expect game.play("follow, sniff the milk float")
    .ends_with("Meanwhile, Maud goes away.{announcement("the lift", "one")}")
  expect game.play("go school, follow maud")
    .starts_with("Nose down, tail up, west after Maud, five naps old.")
}

test "the carter's way home from a short ride is no part of it" {
  tale = Tale { walk: :east_side, borrowed_on: :first, lift: :milkwoman, errand: :pears }
  var game = Game.telling(tale, 0)
  _ = game.follow_to_break()
  game.known.learn(:milkwoman)
  game.grant_sniff(:float)
  game.spend(150)
  _ = game.say("go school")
  expect game.say("follow maud").lines()[0] == "Nose down, tail up, west after Maud, one nap old."
}

// Follows somebody whom she knows, and expects her to take the track that NOTES.md says.
fn Game.expect_to_follow(self, who: Person, onlooker: Witness) {
  name = name_of(who)
  tracks = onlooker.tracks_at(@place).filter(track => track.who == who)
  ride = tracks.first_where(track => @has_piece(:lift) and @has_him_aboard(track))
  freshest = if onlooker.people_at(@place).has(who) { none } else { tracks.first() }

  var game = copy self
  reply = game.say("follow {name}")
  if (ride else freshest) is some(track) and track.way is some(way) {
    is_new = @place.neighbor(way) is some(next) and not @familiar.has(next)
    if is_new and (not @has_piece(:lift) or (track.is_rubbery and not @has_piece(:boots))) {
      expect reply == if @has_piece(:lift) { not_without_boots } else { not_without_lift }
      expect game == self
      return
    }

    expect reply.lines()[0]
      == "Nose down, tail up, {way.name} after {name}, {onlooker.age(track.minute)}."
    expect game.place == @place.neighbor(way)
  } else {
    expect game.place == @place and not reply.starts_with("Nose down")
  }
}

test "she follows a friend's freshest prints, the way that they really went" (seed: Int) {
  set_time_limit(120s)
  roam_with_witness(seed, (game, onlooker) => {
    for who in game.known.learned { game.expect_to_follow(who, onlooker) }
  })
}

test "she only leaves the carter's freshest prints for those of the ride" {
  set_time_limit(120s)
  tale = every_tale()
  var game = Game.telling(tale, 0), onlooker = Witness(Day(tale, 0))
  _ = game.follow_to_break()
  game.known.learn(tale.lift.person)
  game.spend(120)
  for place in game.familiar.keys() {
    _ = game.say("go {place.word}")
    onlooker.catch_up(game.world.now, game.known.learned)
    game.expect_to_follow(tale.lift.person, onlooker)

    var with_lift = copy game
    with_lift.grant_sniff(tale.lift.vehicle)
    expect with_lift.has_piece(:lift) and not game.has_piece(:lift)
    with_lift.expect_to_follow(tale.lift.person, onlooker)
  }
}
