// The helpers that the game's tests share. The tests are in game/, beside the part that they try.
import ./tale { Call, Carter, Errand, Walk }
import ./witness { Track, Witness, name_of, names }

// ## Playing

// Every reply in every test of the game is checked for the name or the job of a stranger.
pub fn checked_reply(edit game: Game, line: Str) -> Text {
  reply = game.act(command.parse(line)).join("\n")
  witness.expect_no_stranger_named(game.known.learned, reply)
  reply
}

fn Game.say(edit self, line: Str) -> Text { checked_reply(edit self, line) }

// Says each of the lines, which have commas between them, and returns the last reply.
fn Game.play(edit self, lines: Str) -> Text {
  var reply = ""
  for line in lines.split_text(", ") { reply = @say(line) }
  reply
}

// A new game, once those lines have been played.
fn Game.after(seed: Int, lines: Str) -> Game {
  var game = Game(seed)
  _ = game.play(lines)
  game
}

// What she would say, without changing this game.
fn Game.would_say(self, line: Str) -> Text {
  var game = copy self
  game.say(line)
}

// The lines of her answer, without what she notices while she's busy, a new piece or dusk.
fn Game.would_tell(self, line: Str) -> List<Text> {
  asides = ["Meanwhile, ", "That's a piece ", "The church clock ", "The train whistles "]
  whole = @would_say(line)
  reply = whole.cut_text("\n\nThe dew comes down").0
  reply.lines()
    .filter(told => not asides.any(aside => told.starts_with(aside)))
    .map(told => "{told}")
}

// The two lines have to get the same reply, and leave the same game.
fn Game.expect_same(self, line: Str, plain_line: Str) {
  var game = copy self, plain = copy self
  expect "{line}: {game.say(line)}" == "{line}: {plain.say(plain_line)}"
  expect game == plain
}

// ## Her sentences, written out again so that a slip in the code is caught

const no_trail = "I cast about, but I find no trail like that here."
const not_without_lift = "Not yet. I must be sure how he left, and on what."
const not_without_boots = "Not yet. I must be sure what he took off, and what he put on."

fn announcement(piece: Str, count: Str) -> Text {
  "\nThat's a piece of his morning: {piece}. I have {count} of five."
}

// ## Small helpers

fn pick<T: Copy>(items: [T], edit rng: random.Rng) -> T { items[rng.below(items.size)] }

pub fn between(text: Str, before: Str, after: Str) -> Text? {
  rest = try text.cut_text(before).1
  (middle, some(_)) = rest.cut_text(after) else return none
  "{middle}"
}

pub fn own_thing(place: Place) -> Thing {
  people.fixture_at(place) else panic("only a hollow has no fixture")
}

fn Game.has_him_aboard(self, track: Track) -> Bool {
  track.who == @world.day.tale.lift.person
    and @world.day.stance(:guard, track.minute + 1).footing == :riding
}

// ## Mornings, and ways into them

fn every_tale() -> Tale {
  Tale {
    walk: each(Walk.all),
    borrowed_on: each(Call.all),
    lift: each(Carter.all),
    errand: each(Errand.all),
  }
}

const pears_by_dray = Tale { walk: :west_side, borrowed_on: :first, lift: :coalman, errand: :pears }

// The longest way back to the start of a ride and then along it takes 35 minutes.
const last_start = dusk - 35

// On any morning, these lines follow the guard from his gate to where his prints stop.
const along_his_walk = "north, follow, follow, follow, follow, follow"

// Works out the lift by following him as far as she can, and returns what she says of it.
fn Game.follow_to_break(edit self) -> Text { @play("{along_his_walk}, follow") }

// On seed 3, he borrowed Bram's boots, and rode Maud's float from the school to the high pasture.
// She has the lift piece once she has greeted Maud, sniffed the float and sniffed at the school.
const to_the_float = "go dairy, greet, sniff float"
const to_the_lift_piece = "{to_the_float}, go school, sniff"
const to_the_lift_piece_by_bram = "{to_the_float}, go forge, greet iron, go school, sniff"

// She has worked out the boots, and only lacks a sniff of the shoes for that piece.
fn Game.at_the_pasture_knowing_bram() -> Game {
  Game.after(3, "{to_the_lift_piece_by_bram}, go dairy, north, sniff")
}

// Random play seldom earns its way out of the village, so this lets her out knowing nobody.
fn Game.open_the_country(edit self) {
  @familiar.extend(Place.all.filter(place => place.zone == :country))
}

// As if she had found the thing and sniffed it, in no time.
fn Game.grant_sniff(edit self, thing: Thing) { @clues.notice_rubbing(@world, :thing(thing)) }

// As if she had worked out the lift and the boots, and sniffed the vehicle and the shoes. Each
// piece still takes a person's scent.
fn Game.grant_clues(edit self) {
  tale = @world.day.tale
  for place in [tale.carters_stop(), tale.errand.country] {
    found = trail.break_in(nose.passings(@world, place)) else panic("his prints stop there")
    @clues.notice_break(place, found)
  }

  for thing in [tale.lift.vehicle, :shoes] { @grant_sniff(thing) }
}

// She is one move from him at that minute, and knows only the carter and the boots' owner.
fn Game.in_the_wood(minute: clock.Minute) -> Game {
  var game = Game.telling(pears_by_dray, 1)
  game.open_the_country()
  game.grant_clues()
  game.known.learn(:coalman)
  game.known.learn(:baker)
  _ = game.say("go wood")
  game.world.run_until(minute)
  game
}

// ## What a player might type

type Verb = sniff | follow | greet

// These only count if she understands no name or note in the line.
type FallbackWord = boots | rubbery | him | his

table Idling | line: Str {
  look       | "look"
  sniff_wind | "sniff wind"
  think      | "think"
  hint       | "hint"
  wait       | "wait"
  bark       | "bark"
  help       | "help"
  blank      | ""
  nonsense   | "chase squirrel"
}

type Whim =
  | by_name(Verb, Person)
  | by_job(Verb, Person)
  | by_note(Verb, Note)
  | by_place(Verb, Place)
  | by_fallback(Verb, FallbackWord)
  | any_stranger(Verb)
  | plain(Verb)
  | trot(Direction)
  | run(Place)
  | nose_at(Thing)
  | idle(Idling)
  | babble(Text)

fn line_for(whim: Whim) -> Text {
  match whim {
    :by_name(verb, who) => "{verb.name} {name_of(who)}"
    :by_job(verb, who) => "{verb.name} {who.name}"
    :by_note(verb, note) => "{verb.name} {note.name}"
    :by_place(verb, place) => "{verb.name} at {place.title}"
    :by_fallback(verb, word) => "{verb.name} {word.name}"
    :any_stranger(verb) => "{verb.name} stranger"
    :plain(verb) => "{verb.name}"
    :trot(way) => "{way.name}"
    :run(place) => "go {place.word}"
    :nose_at(thing) => "sniff {thing.name}"
    :idle(idling) => idling.line
    :babble(text) => text
  }
}

// Anything that a player might type here, short of quitting.
fn Game.random_line(self, edit rng: random.Rng) -> Text {
  verb = pick(Verb.all, edit rng)
  who = pick(Person.all, edit rng)
  things = @world.things_at(@place)
  whims: List<Whim> = [
    :by_name(verb, who),
    :by_job(verb, who),
    :by_note(verb, pick(Note.all, edit rng)),
    :by_place(verb, pick(Place.all, edit rng)),
    :by_fallback(verb, pick(FallbackWord.all, edit rng)),
    :any_stranger(verb),
    :plain(verb),
    :trot(pick(Direction.all, edit rng)),
    :run(pick(Place.all, edit rng)),
    :nose_at(pick(things, edit rng)),
    :nose_at(pick(Thing.all, edit rng)),
    :idle(pick(Idling.all, edit rng)),
  ]
  line_for(pick(whims, edit rng))
}

// Every name, job, note and fallback word, a word for a stranger, and one that means nothing.
fn words_for_scents() -> List<Text> {
  names.flat_map(((who, name)) => [name, "{who.name}"])
    + Note.all.map(note => "{note.name}")
    + FallbackWord.all.map(word => "{word.name}")
    + ["stranger", "teapot"]
}

fn Game.meaning_of(self, words: Str) -> Meaning {
  :sniff(subject) = command.parse("sniff {words}") else panic("{words} is no subject")
  @known.understand(subject)
}

// ## Random games

// Runs to one of the places that she knows, and returns her reply.
fn Game.run_somewhere(edit self, edit rng: random.Rng) -> Text {
  @say("go {pick(@familiar.keys(), edit rng).word}")
}

// The game as she arrives at each of six places in the village, at drawn times. She knows about
// half of its people, and has sniffed nothing.
fn stops_in_the_village(seed: Int) -> List<Game> {
  var game = Game(seed), rng = random.new(seed), stops = List<Game>()
  for who in Person.all {
    if rng.below(2) == 0 { game.known.learn(who) }
  }

  for _ in 0..6 {
    game.spend(rng.below(40))
    _ = game.run_somewhere(edit rng)
    stops.push(game)
  }

  stops
}

// Plays at random to the end, all over the village and the country. At each stop, `check` gets the
// game and a witness who has kept up with it.
fn roam_with_witness(seed: Int, check: fn(Game, Witness)) {
  var game = Game(seed), rng = random.new(seed)
  var onlooker = Witness(game.world.day)
  game.open_the_country()
  while not game.is_over {
    onlooker.catch_up(game.world.now, game.known.learned)
    check(game, onlooker)
    for _ in 0..5 {
      _ = game.say(game.random_line(edit rng))
      if game.is_over { return }
    }

    _ = game.run_somewhere(edit rng)
  }
}

// A place, and a line that may well be evidence there. Some are about the wrong carter or country.
fn Game.random_chore(self, edit rng: random.Rng) -> (Place, Text) {
  (day, tale) = (@world.day, @world.day.tale)
  other = pick(Carter.all, edit rng)
  var chores: List<(Place, Text)> = [
    (tale.carters_stop(), "follow albert"),
    (tale.errand.country, "sniff"),
    (tale.errand.country, "sniff shoes"),
    (tale.errand.country, "follow boots"),
    (pick(Place.all, edit rng), "sniff"),
  ]

  for carter in [tale.lift, other] {
    place = day.stance(carter.person, @world.now).place
    chores.push((place, "greet {carter.person.top.name}"))
    chores.push((place, "sniff {carter.vehicle.name}"))
  }

  for friend in tale.walk.calls_on {
    chores.push((day.stance(friend, @world.now).place, "sniff {friend.top.name}"))
    chores.push((friend.home, "sniff {own_thing(friend.home).name}"))
  }

  pick(chores, edit rng)
}

// Plays to the end with no help, coming on the evidence in any order, among random lines. `check`
// gets each reply, and the game after it.
fn gather_evidence(seed: Int, check: fn(Str, Game)) {
  var game = Game(seed), rng = random.new(seed)
  while not game.is_over {
    (goal, chore) = game.random_chore(edit rng)
    var lines = List<Text>(), from = game.place
    for next in game.place.route_to(goal) {
      way = from.way_to(next) else panic("a route never stands still")
      lines.push(way.name)
      from = next
    }

    if rng.below(3) == 0 { lines = ["go {goal.word}"] }
    for line in lines + [chore, game.random_line(edit rng)] {
      if game.is_over { return }
      reply = game.say(line)
      check(reply, game)
    }
  }
}

// She works out the lift at one drawn minute. At a later one, `check` gets the game in each village
// place, a witness, and the notes that she told of.
fn after_the_lift(tale: Tale, seed: Int, check: fn(Game, Witness, List<Text>)) {
  var game = Game.telling(tale, seed), rng = random.new(seed), onlooker = Witness(game.world.day)
  minutes = List.filled_by(2, _ => rng.between(morning_train, last_start)).sorted()
  game.world.run_until(minutes[0])
  told = between(game.play("go {tale.carters_stop().word}, sniff"), "same breath ", " sets off")
    else panic("a sniff there works out the lift")
  notes = Note.all.map(note => "{note.name}").filter(note => told.contains(note))
  game.world.run_until(minutes[1])
  onlooker.catch_up(game.world.now, game.known.learned)
  for place in game.familiar.keys() {
    game.place = place
    game.just_read.clear()
    check(game, onlooker, notes)
  }
}
