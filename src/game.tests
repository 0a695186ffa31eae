fn Game.say(edit self, line: Str) -> Text { @act(command.parse(line)).join("\n") }

test "greeting the porter turns his blend into a name" {
  var game = Game(1)
  expect game.say("look").contains("Somebody of peppermint, paraffin and wool is here")
  expect game.say("greet peppermint").contains("So that is Wilf")
  expect game.say("look").contains("Wilf is here")
  expect game.say("greet wilf").contains("Wilf's coat")
}

test "guessing a stranger's name or job gets the same answer as nonsense" {
  var game = Game(1)
  expect game.say(each("greet wilf", "greet porter")) == game.say("greet teapot")
  expect not game.known.knows(:porter)
}

test "the guard left his cottage six naps ago, and never came to the station" (seed: Int) {
  var game = Game(seed)
  expect not game.say("sniff").contains("Albert")
  expect game.say("north").contains("Albert going")
  expect game.say("sniff")
    .lines()
    .any(line => line.contains("six naps") and line.contains("Albert"))
}

const pears_by_dray = Tale { walk: :west_side, borrowed_on: :first, lift: :coalman, errand: :pears }

test "things and coats say who has touched them" {
  var game = Game.telling(pears_by_dray, 1)
  expect game.say("sniff gate") == "I can't smell one of those here."
  expect game.say("north").contains("Worth a sniff: the gate")
  expect game.say("sniff gate").contains("Albert, six naps old")

  while not game.world.things_at(game.place).has(:dray) { _ = game.say(command_toward_dray(game)) }
  expect game.say("sniff dray").contains("Albert is all over the tailboard")
  expect game.say("sniff beer").contains("Rubbed straight on: Albert")
}

fn command_toward_dray(game: Game) -> Text {
  place = game.world.day.place_of(:dray, game.world.now)
  if place.zone == :village { "go {place.word}" } else { "wait" }
}

test "she can pick one person out of the layers" {
  var game = Game.telling(pears_by_dray, 1)
  _ = game.say("north")
  expect game.say("sniff albert") == "On top, six naps old: Albert going west."
  expect game.say("sniff ned") == game.say("sniff teapot")
}

// Follows the guard from his gate until his prints stop, and returns what she says there.
fn Game.follow_to_break(edit self) -> Text {
  _ = @say("north")
  for _ in 0..5 { _ = @say("follow") }
  @say("follow")
}

test "the guard's trail leads to the carters' stop, where only his lift leaves with him" (
  tale: Tale,
  seed: Int,
) {
  var game = Game.telling(tale, seed)
  carter = tale.lift.person
  expect game.follow_to_break().contains("of {carter.heart.name} and {carter.base.name} sets off")
  expect game.place == tale.carters_stop() and game.lift?.who == carter
}

test "a stranger's freshest trail leads to the stranger" (tale: Tale, seed: Int) {
  var game = Game.telling(tale, seed)
  carter = tale.lift.person
  _ = game.follow_to_break()
  _ = game.say("follow {carter.heart.name} {carter.base.name}")
  for _ in 0..12 {
    if game.world.people_at(game.place).has(carter) { break }
    _ = game.say("follow")
  }

  expect game.world.people_at(game.place).has(carter)
}

test "once she knows the carter, she follows the ride and not a later journey" {
  var game = Game.telling(pears_by_dray, 1)
  _ = game.follow_to_break()
  game.known.learn(:coalman)
  expect game.say("follow ned").starts_with("Nose down, tail up, east after Ned, four naps old.")
}
