fn Game.minutes_taken(edit self, line: Str) -> Int {
  before = @world.now
  _ = @say(line)
  @world.now - before
}

test "each command takes its minutes, and a refused one takes none" {
  var game = Game(3)
  game.open_the_country()
  for (line, minutes) in [
    ("look", 0),
    ("think", 0),
    ("hint", 0),
    ("bark", 0),
    ("help", 0),
    ("sniff wind", 0),
    ("dig", 0),
    ("south", 0),
    ("go station", 0),
    ("go fold", 0),
    ("follow", 0),
    ("sniff gate", 0),
    ("sniff teapot", 0),
    ("greet violets", 0),
    ("sniff", 2),
    ("sniff bench", 2),
    ("sniff soap", 2),
    ("greet", 2),
    ("sniff wilf", 2),
    ("wait", 10),
    ("north", 3),
    ("follow", 3),
    ("west", 10),
    ("west", 0),
    ("east", 10),
    ("go school", 12),
    ("go wood", 13),
    ("go meadow", 29),
  ] {
    expect (line, game.minutes_taken(line)) == (line, minutes)
  }
}

test "a dog who only waits hears the train go, and is beaten by lanterns" {
  var game = Game(1), heard = ""
  while not game.is_over { heard.add(game.say("wait")) }
  expect heard.count("The church clock bangs") == 9 and heard.count("goes on without him") == 1
  expect heard.contains("lanterns") and game.world.now == dusk
  expect game.say("north") == ""
}

test "dusk cuts her last wait short, and ends the game" {
  var game = Game.after(1, "{"wait, ".repeat(52)}wait")
  expect game.say("think").ends_with("Which way did he walk? Dusk is almost here!")
  expect game.play("sniff bench, wait")
    .contains("north to the cottages.\nThe church clock bangs six.\n\nThe dew comes down")
  expect game.say("look") == ""
}
