import ./listener { Listener }
import ./tale { Call, Carter, Errand, Walk }
import ./witness { Track, Witness, names }

// Every reply in every test here is checked for the name or the job of a stranger.
fn Game.say(edit self, line: Str) -> Text {
  reply = @act(command.parse(line)).join("\n")
  witness.expect_no_stranger_named(@known.learned, reply)
  reply
}

type Verb = sniff | follow | greet

type Hint = boots | rubbery | him | his

type Whim =
  | by_name(Verb, Person)
  | by_job(Verb, Person)
  | by_note(Verb, people.Note)
  | by_place(Verb, Place)
  | by_hint(Verb, Hint)
  | any_stranger(Verb)
  | plain(Verb)
  | trot(Direction)
  | run(Place)
  | nose_at(Thing)
  | idle(Idling)
  | babble(Text)

table Idling | line: Str {
  look       | "look"
  sniff_wind | "sniff wind"
  think      | "think"
  hint       | "hint"
  wait       | "wait"
  bark       | "bark"
  help       | "help"
  blank      | ""
  nonsense   | "chase squirrel"
}

fn line_for(whim: Whim) -> Text {
  match whim {
    :by_name(verb, who) => "{verb.name} {names[Int(who)].1}"
    :by_job(verb, who) => "{verb.name} {who.name}"
    :by_note(verb, note) => "{verb.name} {note.name}"
    :by_place(verb, place) => "{verb.name} at {place.title}"
    :by_hint(verb, hint) => "{verb.name} {hint.name}"
    :any_stranger(verb) => "{verb.name} stranger"
    :plain(verb) => "{verb.name}"
    :trot(way) => "{way.name}"
    :run(place) => "go {place.word}"
    :nose_at(thing) => "sniff {thing.name}"
    :idle(idling) => idling.line
    :babble(text) => text
  }
}

// Anything that a player might type here, short of quitting.
fn Game.random_line(self, edit rng: random.Rng) -> Text {
  verb = Verb.all[rng.below(Verb.all.size)]
  who = Person.all[rng.below(Person.all.size)]
  things = @world.things_at(@place)
  whims: List<Whim> = [
    :by_name(verb, who),
    :by_job(verb, who),
    :by_note(verb, people.Note.all[rng.below(people.Note.all.size)]),
    :by_place(verb, Place.all[rng.below(Place.all.size)]),
    :by_hint(verb, Hint.all[rng.below(Hint.all.size)]),
    :any_stranger(verb),
    :plain(verb),
    :trot(Direction.all[rng.below(Direction.all.size)]),
    :run(Place.all[rng.below(Place.all.size)]),
    :nose_at(things[rng.below(things.size)]),
    :nose_at(Thing.all[rng.below(Thing.all.size)]),
    :idle(Idling.all[rng.below(Idling.all.size)]),
  ]
  line_for(whims[rng.below(whims.size)])
}

// Random play seldom earns its way out of the village, so this lets her out knowing nobody.
fn Game.open_the_country(edit self) {
  @familiar.extend(Place.all.filter(place => place.zone == :country))
}

const pears_by_dray = Tale { walk: :west_side, borrowed_on: :first, lift: :coalman, errand: :pears }

// Follows the guard from his gate until his prints stop, and returns what she says there.
fn Game.follow_to_break(edit self) -> Text {
  _ = @say("north")
  for _ in 0..5 { _ = @say("follow") }
  @say("follow")
}

// As if she had found the thing and sniffed it, in no time.
fn Game.grant_sniff(edit self, thing: Thing) { @clues.notice_rubbing(@world, :thing(thing)) }

// As if she had worked out the lift and the boots, and sniffed the vehicle and the shoes. Each
// piece still takes a person's scent.
fn Game.grant_clues(edit self) {
  tale = @world.day.tale
  for place in [tale.carters_stop(), tale.errand.country] {
    found = trail.break_in(nose.passings(@world, place)) else panic("his prints stop there")
    @clues.notice_break(place, found)
  }

  for thing in [tale.lift.vehicle, :shoes] { @grant_sniff(thing) }
}

// A player who goes by nothing but what she says. The reply that's kept is the latest.
type Player { game: Game, reply: Text = "" }

fn Player.say(edit self, line: Str) { @reply = @game.say(line) }

// The notes of the stranger who "sets off" where the guard stops.
fn Player.blend_at_break(self) -> Text {
  (before, _) = @reply.cut_text(" sets off")
  after = before.split_text("somebody of ").last() else panic("nobody sets off")
  "{after}"
}

// Casts about the village until she's on somebody's trail, and follows it. She tries the line in
// each place, and stops when its reply has what's wanted.
fn Player.chase(edit self, who: Str, line: Str, wanted: Str) {
  var unsearched = Place.all.filter(place => place.zone == :village)
  loop {
    @say(line)
    if @reply.contains(wanted) { return }
    @say("follow {who}")
    if not @reply.starts_with("Nose down") {
      next = unsearched.pop() else panic("{who} is nowhere to be found")
      @say("go {next.word}")
    }
  }
}

// Finds the blend's owner, and returns their name.
fn Player.meet(edit self, blend: Str) -> Text {
  @chase(blend, "greet {blend}", "So that is ")
  between(@reply, "So that is ", ":") else panic("an introduction gives a name")
}

// Follows a carter whom she has just met, and sniffs vehicles, until one smells of him.
fn Player.sniff_vehicle(edit self, carter: Str) {
  var untried = Carter.all.map(each => each.vehicle)
  loop {
    @say("look")
    if untried.find_where(vehicle => @reply.contains(vehicle.title)) is some(at) {
      @say("sniff {untried.remove(at).title}")
      if @reply.contains("He has been sitting on this!") { return }
    } else {
      @say("follow {carter}")
      expect @reply.starts_with("Nose down")
    }
  }
}

fn Player.solve(edit self) {
  @reply = @game.follow_to_break()
  @solve_from_break()
}

fn Player.solve_from_break(edit self) {
  stop = @game.place
  carter = @meet(@blend_at_break())
  @sniff_vehicle(carter)
  @say("go {stop.word}")
  while not @reply.contains("the shoes") and not @game.is_over { @say("follow {carter}") }

  country = @game.place
  @say("sniff")
  lender = @meet(@blend_at_break())
  @say("go {country.word}")
  @say("sniff shoes")
  @say("follow {lender}")
}

fn every_tale() -> Tale {
  Tale {
    walk: each(Walk.all),
    borrowed_on: each(Call.all),
    lift: each(Carter.all),
    errand: each(Errand.all),
  }
}

fn expect_solved_in_time(tale: Tale, seed: Int) {
  var player = Player { game: Game.telling(tale, seed) }
  player.solve()
  expect player.game.is_over and player.game.place == tale.errand.hollow
  expect player.reply.contains("the whole rasher")

  // She has only met the two that she needs, so the ending has a stranger in it.
  expect player.game.known.learned == Set.of([Person.guard, tale.lift.person, tale.lender()])
  expect player.reply.count("on somebody at") == 1 and not player.reply.contains("somebody of")
  expect player.reply.ends_with(
    "THE END. I had 3 of the 5 pieces, and learned 2 of the 8 people in the village."
  )
}

test "every tale can be solved from the narration, in time for the train" {
  set_time_limit(120s)
  expect_solved_in_time(every_tale(), 1)
}

test "a tale can be solved from the narration whatever the wind and the villagers do" (
  tale: Tale,
  seed: Int,
) {
  set_time_limit(120s)
  expect_solved_in_time(tale, seed)
}

test "the trail still holds just before dusk" (tale: Tale, seed: Int) {
  set_time_limit(120s)
  var game = Game.telling(tale, seed)
  game.known.learn(tale.lift.person)
  game.known.learn(tale.lender())
  game.world.run_until(dusk - 70)
  game.grant_sniff(tale.lift.vehicle)
  _ = game.follow_to_break()
  while game.place.zone == :village and not game.is_over {
    expect game.say("follow {tale.lift.person.name}").starts_with("Nose down")
  }

  expect game.play("sniff, sniff shoes, follow {tale.lender().name}")
    .contains("The train has gone without us")
}

test "in every tale, she can make out the lift and the boots from nine until dusk" {
  set_time_limit(120s)
  tale = every_tale()
  var game = Game.telling(tale, 1)
  for minute in [morning_train, dusk] {
    game.world.run_until(minute)
    expect trail.break_in(nose.passings(game.world, tale.carters_stop())) is some(:lift(_))
    expect trail.break_in(nose.passings(game.world, tale.errand.country)) is some(:boots(_))
  }
}

// She is one move from him at that minute, and knows only the carter and the boots' owner.
fn Game.in_the_wood(minute: clock.Minute) -> Game {
  var game = Game.telling(pears_by_dray, 1)
  game.open_the_country()
  game.grant_clues()
  game.known.learn(:coalman)
  game.known.learn(:baker)
  _ = game.say("go wood")
  game.world.run_until(minute)
  game
}

test "the ending doesn't introduce her to somebody he called on" {
  var game = Game.in_the_wood(300)
  ending = game.say("east")
  expect ending.contains("on Hetty at the bakery, and on somebody at the churchyard,")
  expect ending.contains("a lift on the dray from Ned,")
  expect game.known.learned == Set.of([Person.guard, :coalman, :baker])
}

test "finding him a minute before one catches the train" {
  var game = Game.in_the_wood(469)
  ending = game.say(each("east", "follow hetty"))
  expect ending.contains("They hold the one o'clock") and not ending.contains("bangs one")
}

test "finding him on the stroke of one misses the train" {
  var game = Game.in_the_wood(470)
  ending = game.say(each("east", "follow hetty"))
  expect ending.contains("The church clock bangs one.\nThe train whistles in")
  expect ending.contains("The train has gone without us") and not ending.contains("They hold")
}

test "a last move that dusk cuts short still finds him" {
  var game = Game.in_the_wood(779)
  ending = game.say("east")
  expect ending.contains("The train has gone without us") and not ending.contains("lanterns")
  expect game.is_over and game.world.now == 780
}

test "she retells his morning in its own order, with its holes" {
  var game = Game.telling(pears_by_dray, 1)
  expect game.say("think").starts_with("I have nothing of his morning yet.")
  for line in ["go dairy", "go cottages", "sniff gate"] { _ = game.say(line) }
  expect game.say("think").lines()[0]
    == "Seven naps ago he had his hand on the gate. Then he went west from the cottages. "
      + "Here there is a hole in the morning. Five naps ago he went south from the dairy."
}

test "a blend in the retelling becomes a name once she has learned it" {
  var game = Game.telling(pears_by_dray, 1)
  _ = game.follow_to_break()
  expect game.say("think").contains("the green, just as somebody of soot and horse left it")
  expect game.say("hint").contains("I must follow somebody of soot and horse")
  game.known.learn(:coalman)
  expect game.say("think").contains("the green, just as Ned left it")
  expect game.say("hint") == "I should find Ned, and sniff the dray."
  game.grant_sniff(:dray)
  expect game.say("hint") == "I should follow Ned from the green."
}

const no_trail = "I cast about, but I find no trail like that here."

fn Game.after(seed: Int, lines: [Str]) -> Game {
  var game = Game(seed)
  for line in lines { _ = game.say(line) }
  game
}

// The game at each stop of a ramble, on which she knows about half of the village.
fn ramble(seed: Int) -> List<Game> {
  var game = Game(seed), rng = random.new(seed), stops = List<Game>()
  for who in Person.all {
    if rng.below(2) == 0 { game.known.learn(who) }
  }

  for _ in 0..6 {
    game.spend(rng.below(40))
    places = game.familiar.keys()
    _ = game.say("go {places[rng.below(places.size)].word}")
    stops.push(game)
  }

  stops
}

// What she would say, without changing this game.
fn Game.would_say(self, line: Str) -> Text {
  var game = copy self
  game.say(line)
}

// Every name, job, note and hint, a word for a stranger, and one that means nothing.
fn words_for_scents() -> List<(Text, Subject)> {
  words = names.flat_map(((who, name)) => [name, "{who.name}"])
    + people.Note.all.map(note => "{note.name}")
    + Hint.all.map(hint => "{hint.name}")
    + ["stranger", "teapot"]
  words.map(word => {
    :sniff(subject) = command.parse("sniff {word}") else panic("{word} is no subject")
    (word, subject)
  })
}

// Plays at random to the end, all over the village and the country. At each stop, `check` gets the
// game and a witness who has kept up with it.
fn tour(seed: Int, check: fn(Game, Witness)) {
  var game = Game(seed), rng = random.new(seed)
  var onlooker = Witness(game.world.day)
  game.open_the_country()
  while not game.is_over {
    onlooker.catch_up(game.world.now, game.known.learned)
    check(game, onlooker)
    for _ in 0..5 {
      _ = game.say(game.random_line(edit rng))
      if game.is_over { return }
    }

    places = game.familiar.keys()
    _ = game.say("go {places[rng.below(places.size)].word}")
  }
}

// The lines of her answer, without what she notices while she's busy, a new piece or dusk.
fn Game.would_tell(self, line: Str) -> List<Text> {
  asides = ["Meanwhile, ", "That's a piece ", "The church clock ", "The train whistles "]
  whole = @would_say(line)
  reply = whole.cut_text("\n\nThe dew comes down").0
  reply.lines()
    .filter(told => not asides.any(aside => told.starts_with(aside)))
    .map(told => "{told}")
}

fn Game.has_him_aboard(self, track: Track) -> Bool {
  track.who == @world.day.tale.lift.person
    and @world.day.stance(:guard, track.minute + 1).footing == :riding
}

test "she only retells what he really did, in order, with holes where they are" (seed: Int) {
  set_time_limit(120s)
  tour(seed, (game, onlooker) => onlooker.expect_true_retelling(game.would_tell("think")[0]))
}

test "a dog who has sniffed it all out retells the whole morning" {
  var game = Game(3)
  walkthrough =
    "north, sniff gate, f, f, f, f, f, sniff, follow soap horse, f, f, greet soap horse, "
      + "sniff float, go school, follow maud, f, sniff, sniff shoes, sniff trough, go forge, greet iron"
  for line in walkthrough.split_text(", ") { _ = game.say(line) }
  expect game.say("think").lines() == [
    "Nine naps ago he had his hand on the gate. Then he went west from the cottages. Then he went "
      + "north from the mill. Eight naps ago he went east from the bakery. Then he went east from "
      + "the green. Then he shook hands with Bram. Seven naps ago he went north from the forge. "
      + "Six naps ago he shook hands with Maud. Then he vanished from the school, just as Maud "
      + "left it. Then he was riding on the milk float. Then he had his hand on the trough. Then "
      + "he took off his shoes. Then he walked out of the high pasture in the boots of Bram.",
    "I have by heart: Albert (bacon, soot, wool), Maud (cream, soap, horse) and Bram (iron, soot, smoke).",
    "Pieces: the walk, the lift and the boots.",
    "Who did he stop for, and what did he touch? The train is five naps away.",
  ]
  expect game.say("hint") == "I should follow Bram from the high pasture."
}

test "she remembers the boots by the notes that they had when she found them" {
  var game = Game.telling(pears_by_dray, 1)
  game.open_the_country()
  for line in ["go wood", "sniff"] { _ = game.say(line) }
  game.world.run_until(740)
  expect game.say("sniff").contains("a rumor of smoke sets off east")
  expect game.say("think").contains("in the boots of somebody of flour and smoke")
}

test "she remembers the lift by the notes that it had when she found it" {
  var game = Game.telling(pears_by_dray, 1)
  _ = game.follow_to_break()
  game.world.run_until(740)
  expect game.say("sniff").contains("a rumor of horse sets off east")
  expect game.say("think").contains("just as somebody of soot and horse left it")
}

test "a hole in the morning comes before all that he did on the far side of it" {
  var game = Game.after(3, ["north", "go forge", "sniff bellows"])
  expect game.say("think").lines()[0]
    == "Six naps ago he went west from the cottages. Here there is a hole in the morning. "
      + "Five naps ago he had his hand on the bellows. Then he went north from the forge."
}

fn Game.at_the_pasture_knowing_bram() -> Game {
  lines =
    "go dairy, greet, sniff float, go forge, greet iron, go school, sniff, go dairy, north, sniff"
  Game.after(3, lines.split_text(", "))
}

// The two lines have to get the same reply, and leave the same game.
fn Game.expect_same(self, line: Str, plain_line: Str) {
  var game = copy self, plain = copy self
  expect "{line}: {game.say(line)}" == "{line}: {plain.say(plain_line)}"
  expect game == plain
}

const advice_to_sniff = "I should have a proper sniff at the school, where he stops."

test "following nothing doesn't work out the lift" {
  var game = Game.after(3, ["go school"])
  expect game.say("follow teapot") == no_trail
  expect game.say("think").lines()[0] == "Four naps ago he vanished from the school."
  expect game.say("hint") == advice_to_sniff

  expect game.say("sniff at the school").ends_with("somebody of soap and horse sets off west.")
  expect game.say("think").lines()[0]
    == "Four naps ago he vanished from the school, just as somebody of soap and horse left it."
}

test "without the lift piece, following the carter takes the freshest prints and works nothing out" {
  var game = Game.after(3, ["go dairy", "greet", "go school"])
  expect game.say("follow maud").lines()[0] == "Nose down, tail up, west after Maud, one nap old."
  expect game.say("think").lines()[0]
    == "Four naps ago he shook hands with Maud. Then he vanished from the school."
  expect game.say("hint") == advice_to_sniff

  _ = game.say("east")
  expect game.say("sniff").contains("in the very same breath Maud sets off west.")
  expect game.say("follow maud").lines()[0] == "Nose down, tail up, west after Maud, one nap old."
}

test "a refusal to follow the boots doesn't work them out" {
  var game = Game.after(3, ["go dairy", "greet", "sniff float", "east", "sniff", "west", "north"])
  expect game.say("follow boots") == needs_a_known_trail
  expect not game.say(each("think", "hint")).contains("boots")
  expect game.say("hint").contains("I should have a proper sniff at the high pasture")
}

test "where his prints stop, she knows how he left just if her reply has told of it" (
  tale: Tale,
  seed: Int,
  friends: List<Person>,
) {
  set_time_limit(120s)
  var before = Game.telling(tale, seed)
  before.open_the_country()
  for who in friends { before.known.learn(who) }
  others = Idling.all.map(idling => "{idling.line}")
    + words_for_scents().flat_map(((word, _)) => Verb.all.map(verb => "{verb.name} {word}"))

  for (place, told, retold) in [
    (tale.carters_stop(), "in the very same breath", ", just as "),
    (tale.errand.country, "These are somebody's boots", " in the boots of "),
  ] {
    _ = before.say("go {place.word}")
    revealing: List<Text> = [
      "sniff",
      "sniff {place.word}",
      "follow",
      "follow albert",
      "follow him",
      "follow bacon",
    ]

    for line in revealing + others {
      var game = copy before
      has_told = game.say(line).contains(told)
      if revealing.has(line) { expect has_told }
      expect (line, game.say("think").contains(retold)) == (line, has_told)
      if game.place == place {
        advice = game.say("hint")
        expect (line, advice.contains("a proper sniff at {place.title}")) == (line, not has_told)
      }
    }
  }
}

test "the ending doesn't give the blend of a baker whom she never met" {
  var game = Game.at_the_pasture_knowing_bram()
  expect game.play("sniff shoes, follow his boots")
    .contains("He called on somebody at the bakery, and on Bram at the forge,")
}

// Says each of the lines, which have commas between them, and returns the last reply.
fn Game.play(edit self, lines: Str) -> Text {
  var reply = ""
  for line in lines.split_text(", ") { reply = @say(line) }
  reply
}

fn announcement(piece: Str, count: Str) -> Text {
  "\nThat's a piece of his morning: {piece}. I have {count} of five."
}

test "she gets his calls and his walk backward, but not by running through the cottages" {
  var game = Game(3)
  expect game.play("go school, south, greet iron, sniff bellows")
    .ends_with(announcement("the call at the forge", "one"))
  expect game.play("west, west, greet cinnamon, sniff counter")
    .ends_with(announcement("the call at the bakery", "two"))
  expect not game.play("south, go station").contains("a piece")
  expect game.say("t").lines()[2..] == [
    "Pieces: the call at the bakery and the call at the forge.",
    "Which way did he walk? The train is seven naps away.",
  ]

  expect game.say("north").ends_with(announcement("the walk", "three"))
  expect game.say("t").lines()[2..] == [
    "Pieces: the walk, the call at the bakery and the call at the forge.",
    "How did he leave, and what would still smell of him? The train is seven naps away.",
  ]
}

test "following him can complete the lift, which she only announces once" {
  var game = Game(3)
  expect game.play("go dairy, greet, sniff float, go school, follow albert")
    .ends_with("Maud sets off west.{announcement("the lift", "one")}")
  expect game.say("follow albert").ends_with("Maud sets off west.")
}

test "one greeting completes a call and the boots, before the clock strikes" {
  var game = Game(3)
  expect game.play("go dairy, greet, sniff float, go forge, sniff bellows, north, sniff")
    .ends_with(announcement("the lift", "one"))
  expect game.play("west, north, sniff shoes, sniff, hint").starts_with("He borrowed those boots")
  expect game.play("go forge, greet iron").ends_with(
    announcement("the call at the forge", "two")
      + announcement("the boots", "three")
      + "\nThe church clock bangs ten."
  )
}

test "a piece comes before the train, and before dusk" {
  (minute, next) = each(
    (479, "\nThe church clock bangs one.\nThe train whistles in"),
    (779, "\nThe church clock bangs six.\n\nThe dew comes down"),
  )

  var game = Game.after(3, ["go forge", "greet iron"])
  game.world.run_until(minute)
  expect game.say("sniff bellows").contains(announcement("the call at the forge", "one") + next)
}

// A place, and a line that may well be evidence there. Some are about the wrong carter or country.
fn Game.random_chore(self, edit rng: random.Rng) -> (Place, Text) {
  (day, tale) = (@world.day, @world.day.tale)
  other = Carter.all[rng.below(Carter.all.size)]
  var chores: List<(Place, Text)> = [
    (tale.carters_stop(), "follow albert"),
    (tale.errand.country, "sniff"),
    (tale.errand.country, "sniff shoes"),
    (tale.errand.country, "follow boots"),
    (Place.all[rng.below(Place.all.size)], "sniff"),
  ]

  for carter in [tale.lift, other] {
    place = day.stance(carter.person, @world.now).place
    chores.push((place, "greet {carter.person.top.name}"))
    chores.push((place, "sniff {carter.vehicle.name}"))
  }

  for friend in tale.walk.calls_on {
    chores.push((day.stance(friend, @world.now).place, "sniff {friend.top.name}"))
    chores.push((friend.home, "sniff {own_thing(friend.home).name}"))
  }

  chores[rng.below(chores.size)]
}

fn own_thing(place: Place) -> Thing {
  people.fixture_at(place) else panic("only a hollow has no fixture")
}

// Plays to the end with no help, coming on the evidence in any order, among random lines. `check`
// gets each reply, and the game after it.
fn hunt(seed: Int, check: fn(Str, Game)) {
  var game = Game(seed), rng = random.new(seed)
  while not game.is_over {
    (goal, chore) = game.random_chore(edit rng)
    var lines = List<Text>(), from = game.place
    for next in game.place.route_to(goal) {
      way = from.way_to(next) else panic("a route never stands still")
      lines.push(way.name)
      from = next
    }

    if rng.below(3) == 0 { lines = ["go {goal.word}"] }
    for line in lines + [chore, game.random_line(edit rng)] {
      if game.is_over { return }
      reply = game.say(line)
      check(reply, game)
    }
  }
}

test "she has a piece just when her replies have shown its evidence, and announces it once" (
  seed: Int,
) {
  set_time_limit(120s)
  var player = Listener(Game(seed).world.day.tale)
  hunt(seed, (reply, game) => {
    player.expect_announcements(reply)
    if game.place.zone != :village { expect player.pieces().has("the lift") }
    if game.has_found_him() { expect player.pieces().has("the boots") }
    if not game.is_over {
      expect game.would_tell("think")[2..].join("\n")
        == "{player.thoughts()} {story.time_left(game.world.now)}"
    }
  })
}

test "think asks a question, and gives no step away" {
  expect Game(3).would_say("think").lines() == [
    "I have nothing of his morning yet.",
    "I have by heart: Albert (bacon, soot, wool).",
    "Pieces: none.",
    "Which way did he walk? The train is eight naps away.",
  ]

  var game = Game(3)
  lines = each("north", "go school, follow teapot", "go school, sniff at the school")
  expect game.play("{lines}, think")
    .ends_with("wool).\nPieces: none.\nWhich way did he walk? The train is eight naps away.")
}

const not_without_lift = "Not yet. I must be sure how he left, and on what."
const not_without_boots = "Not yet. I must be sure what he took off, and what he put on."

test "a thorough dog gets all five pieces, and knows his morning already" {
  var game = Game(10)
  _ = game.play("north, sniff gate, follow albert, sniff scales, follow albert, sniff bellows")
  expect game.play(
    "greet iron, follow albert, sniff pump, follow albert, sniff counter, greet cinnamon"
  ).ends_with(announcement("the call at the bakery", "one"))
  expect game.say("follow albert").ends_with(announcement("the walk", "two"))
  expect game.say("think").lines()[2..] == [
    "Pieces: the walk and the call at the bakery.",
    "Who did he stop for, and what did he touch? The train is seven naps away.",
  ]

  _ = game.play("sniff rope, sniff, follow soap horse, follow soap horse, follow soap horse")
  expect game.play("sniff float, follow soap horse, greet cream")
    .ends_with(announcement("the lift", "three"))
  expect game.play("follow soot smoke, greet iron")
    .ends_with(announcement("the call at the forge", "four"))
  expect game.play("go churchyard, follow maud, follow maud, follow maud, think").lines()[2..] == [
    "Pieces: the walk, the call at the forge, the call at the bakery and the lift.",
    "Where did he go next, and what did he leave behind? The train is five naps away.",
  ]

  expect game.play("sniff, sniff shoes").ends_with(announcement("the boots", "five"))
  expect game.say("think").lines()[2..] == [
    "Pieces: the walk, the call at the forge, the call at the bakery, the lift and the boots.",
    "I have it all. The train is five naps away.",
  ]

  ending = game.say("follow boots")
  expect ending.contains("but I know it already") and ending.contains("the whole rasher")
  expect ending.ends_with("I had 5 of the 5 pieces, and learned 3 of the 8 people in the village.")
}

// Follows him from his gate, and sniffs each place's own thing. Where he touched it, she greets
// everybody, waiting if need be, until she has that call.
fn Player.retrace_calls(edit self) {
  @say("north")
  for _ in 0..5 {
    @say("follow albert")
    @say("sniff {own_thing(@game.place).name}")
    if not listener.has_him_straight_on(@reply) { continue }
    while not @reply.contains("the call at {@game.place.title}") and not @game.is_over {
      @say("greet stranger")
      if @reply.starts_with("Nobody like that") { @say("sniff") }
    }
  }

  @say("sniff")
}

fn expect_all_five_in_time(tale: Tale, seed: Int) {
  var player = Player { game: Game.telling(tale, seed) }
  player.retrace_calls()
  player.obey_hints()
  expect player.reply.contains("the whole rasher") and player.reply.contains("I had 5 of the 5")
}

fn between(text: Str, before: Str, after: Str) -> Text? {
  rest = try text.cut_text(before).1
  (middle, some(_)) = rest.cut_text(after) else return none
  "{middle}"
}

// Tries the line. If its reply doesn't have what's wanted, she has to be able to follow them.
fn Player.try_or_follow(edit self, who: Str, line: Str, wanted: Str) {
  @say(line)
  if @reply.contains(wanted) { return }
  @say("follow {who}")
  expect @reply.starts_with("Nose down")
}

// Does what the hint says, with the names, blends, things and places that it gives.
fn Player.obey(edit self, hint: Str) {
  if hint == "He sleeps at the cottages." {
    @say("go cottages")
  } else if between(hint, "I should go to ", ",") is some(place) {
    @say(hint.trim_prefix("I should "))
    expect @game.place.title == place
  } else if hint == "I should follow his trail." {
    @say("follow his trail")
    expect @reply.starts_with("Nose down")
  } else if between(hint, "a proper sniff at ", ",") is some(place) {
    @say("go {place}")
    @say("sniff at {place}")
  } else if between(hint, "I must follow ", " until") is some(blend) {
    @try_or_follow(blend, "greet {blend}", "So that is ")
  } else if between(hint, "in the village, from ", ".") is some(blend) {
    _ = @meet(blend)
  } else if between(hint, "I should find ", ",") is some(carter) {
    sniffing = between(hint, ", and ", ".") else panic("there's nothing to sniff")
    @try_or_follow(carter, sniffing, "tailboard")
  } else if between(hint, "sniff the shoes at ", ".") is some(place) {
    @say("go {place}")
    @say("sniff the shoes at {place}")
  } else {
    name = between(hint, "I should follow ", " from ") else panic("no player could obey {hint}")
    @say("go {hint.cut_text(" from ").1 else ""}")
    @say(hint.trim_prefix("I should "))
    expect @reply.starts_with("Nose down, tail up, ") and @reply.contains(" after {name}, ")
  }
}

fn Player.obey_hints(edit self) {
  while not @game.is_over {
    before = copy @game
    @obey(@game.would_say("hint"))
    expect @game != before
  }
}

fn expect_hints_win_in_time(tale: Tale, seed: Int) {
  var player = Player { game: Game.telling(tale, seed) }
  player.obey_hints()
  expect player.reply.contains("the whole rasher")
}

test "every tale can be won in time with all five pieces, and by only obeying hint" {
  set_time_limit(120s)
  tale = every_tale()
  expect_all_five_in_time(tale, 1)
  expect_hints_win_in_time(tale, 1)
}

test "gathering all five pieces and obeying hint both win, whatever the wind and the villagers do" (
  tale: Tale,
  seed: Int,
) {
  set_time_limit(120s)
  expect_all_five_in_time(tale, seed)
  expect_hints_win_in_time(tale, seed)
}

// The longest way back to the start of a ride and then along it takes 35 minutes.
const last_start = dusk - 35

// She works out the lift at one drawn minute. At a later one, `check` gets the game in each village
// place, a witness, and the notes that she told of.
fn after_the_lift(tale: Tale, seed: Int, check: fn(Game, Witness, List<Text>)) {
  var game = Game.telling(tale, seed), rng = random.new(seed), onlooker = Witness(game.world.day)
  minutes = List.filled_by(2, _ => rng.between(morning_train, last_start)).sorted()
  game.world.run_until(minutes[0])
  told = between(game.play("go {tale.carters_stop().word}, sniff"), "same breath ", " sets off")
    else panic("a sniff there works out the lift")
  notes = people.Note.all.map(note => "{note.name}").filter(note => told.contains(note))
  game.world.run_until(minutes[1])
  onlooker.catch_up(game.world.now, game.known.learned)
  for place in game.familiar.keys() {
    game.place = place
    game.just_read.clear()
    check(game, onlooker, notes)
  }
}
