fn Game.say(edit self, line: Str) -> Text { @act(command.parse(line)).join("\n") }

test "greeting the porter turns his blend into a name" {
  var game = Game(1)
  expect game.say("look").contains("Somebody of peppermint, paraffin and wool is here")
  expect game.say("greet peppermint").contains("So that is Wilf")
  expect game.say("look").contains("Wilf is here")
  expect game.say("greet wilf").contains("Wilf's coat")
}

test "guessing a stranger's name or job gets the same answer as nonsense" {
  var game = Game(1)
  expect game.say(each("greet wilf", "greet porter")) == game.say("greet teapot")
  expect not game.known.knows(:porter)
}

test "the guard left his cottage six naps ago, and never came to the station" (seed: Int) {
  var game = Game(seed)
  expect not game.say("sniff").contains("Albert")
  expect game.say("north").contains("Albert going")
  expect game.say("sniff")
    .lines()
    .any(line => line.contains("six naps") and line.contains("Albert"))
}
