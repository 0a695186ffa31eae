import ../witness { name_of, names }

test "greeting the porter turns his blend into a name" {
  var game = Game(1)
  expect game.say("look").contains("Somebody of peppermint, paraffin and wool is here")
  expect game.say("greet peppermint").contains("So that is Wilf")
  expect game.say("look").contains("Wilf is here")
  expect game.say("greet wilf").contains("Wilf's coat")
}

test "sniffing a friend by name, or greeting them by their job, reads their coat again" {
  var game = Game.after(3, "greet")
  reunion = "I push my nose into Wilf's coat, and am patted.\nThere is more on the coat. Only at "
    + "second hand, off something else: somebody of soap and wool."
  expect game.say("sniff wilf") == reunion and game.say("greet porter") == reunion
  expect game.say("think").lines()[1]
    == "I have by heart: Albert (bacon, soot, wool) and Wilf (peppermint, paraffin, wool)."
}

test "a greeting teaches her that person's own blend, and what's really on their coat" (seed: Int) {
  set_time_limit(120s)
  roam_with_witness(seed, (game, onlooker) => {
    for who in game.world.people_at(game.place) {
      told = game.would_tell("greet {who.top.name}")
      name = name_of(who)
      blend = witness.notes(who, scent.full_strength).join(" over ")
      expect told[0].contains(
        if game.known.knows(who) { "{name}'s coat" } else { "So that is {name}: {blend}." }
      )

      marks = onlooker.rubbed_on(:person(who)).join(" ")
      expect told[1]
        == if marks == "" {
          "There is nobody else on the coat."
        } else {
          "There is more on the coat. {marks}"
        }
    }
  })
}

// ## A stranger has no name

test "the names that these tests look for are the real ones" {
  (who, name) = each(names)
  var known = Acquaintances()
  known.learn(who)
  expect known.call(who) == name and names.size == Person.all.size
}

test "the opening names no stranger" (seed: Int) {
  game = Game(seed)
  witness.expect_no_stranger_named(game.known.learned, game.opening().join("\n"))
}

test "no whim of the player's makes her name a stranger" (seed: Int, whims: List<Whim>) {
  var game = Game(seed)
  for whim in whims { _ = game.say(line_for(whim)) }
}

// Generated lists of whims are short, so this one wanders until the game ends.
test "she names no stranger in a whole day of wandering" (seed: Int, is_country_open: Bool) {
  set_time_limit(120s)
  var game = Game(seed), rng = random.new(seed)
  if is_country_open { game.open_the_country() }
  while not game.is_over { _ = game.say(game.random_line(edit rng)) }
}

test "while she knows nobody, no command in any place names a stranger" (seed: Int) {
  set_time_limit(120s)
  var game = Game(seed)
  game.open_the_country()
  for place in game.familiar.keys() {
    _ = game.say("go {place.word}")
    for idling in Idling.all { _ = game.say(idling.line) }
    for thing in Thing.all { _ = game.say("sniff {thing.name}") }
    for line in ["sniff", "follow", "greet", "quit"] { _ = game.would_say(line) }
    expect game.place == place and game.known.learned.size == 1
  }
}

test "guessing a stranger's name or job gets the same answer as nonsense" {
  var game = Game(1)
  expect game.say(each("greet wilf", "greet porter")) == game.say("greet teapot")
  expect not game.known.knows(:porter)
}

test "a stranger's name or job is nonsense to her, wherever she is and whatever the verb" (
  seed: Int,
) {
  set_time_limit(120s)
  for game in stops_in_the_village(seed) {
    for verb in ["sniff", "follow", "greet", "go"] {
      refusal = game.would_say("{verb} teapot")
      for (who, name) in names.filter(((who, _)) => not game.known.knows(who)) {
        expect game.would_say("{verb} {name}") == refusal
        expect game.would_say("{verb} {who.name}") == refusal
      }
    }
  }
}
