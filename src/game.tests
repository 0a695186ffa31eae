fn Game.say(edit self, line: Str) -> Text { @act(command.parse(line)).join("\n") }

test "greeting the porter turns his blend into a name" {
  var game = Game(1)
  expect game.say("look").contains("Somebody of peppermint, paraffin and wool is here")
  expect game.say("greet peppermint").contains("So that is Wilf")
  expect game.say("look").contains("Wilf is here")
  expect game.say("greet wilf").contains("Wilf's coat")
}

test "guessing a stranger's name or job gets the same answer as nonsense" {
  var game = Game(1)
  expect game.say(each("greet wilf", "greet porter")) == game.say("greet teapot")
  expect not game.known.knows(:porter)
}
