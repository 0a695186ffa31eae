import ../listener
import ../witness { Track, name_of, names }

// ## Notes

fn Game.notes_that_fit(self, who: Person, strength: Int) -> List<Text> {
  witness.notes(who, if @known.knows(who) { scent.full_strength } else { strength })
}

test "a note that fades while she's sniffing still finds the trail that she told of" {
  var game = Game.after(3, "north, wait, wait, wait, wait, wait, wait, sniff gate")
  expect game.say(each("sniff", "sniff violets")).contains("somebody of violets, soap and wool")
  expect game.would_say("follow violets")
    .starts_with("Nose down, tail up, west after somebody of soap and wool, two naps old.")

  _ = game.say("sniff gate")
  expect game.say("follow violets") == no_trail
}

test "a trail that a just-faded note picks out is told by the notes that are left" {
  var game = Game.after(3, "north, wait, wait, wait, wait, wait, wait, sniff gate, sniff")
  expect game.say("sniff violets") == "Two naps old: somebody of soap and wool going west."
  expect game.play("sniff gate, follow violets") == no_trail
}

test "the carter's prints still fit the notes that hint gives, once they have lost one" {
  var game = Game.after(6, "{along_his_walk}, sniff")
  for _ in 0..34 { _ = game.say("wait") }
  for prints in ["a rumor of horse, sixteen naps", "somebody of flour and horse, eight naps"] {
    expect game.say("hint").contains("I must follow somebody of flour and horse until")
    expect game.say("follow somebody of flour and horse")
      .starts_with("Nose down, tail up, south after {prints} old.")
  }
}

test "a lead of one note fits all three people who have it" {
  var game = Game(3)
  game.world.run_until(620)
  expect game.play("go school, sniff, hint").contains("I must follow a rumor of horse until")
  meaning = game.meaning_of("a rumor of horse")
  expect Person.all.filter(who => game.impression_of(who, scent.full_strength).fits(meaning))
    == [:milkwoman, :coalman, :miller]
}

fn Game.has_just_read(self, note: Note, track: Track) -> Bool {
  @just_read.any(passing => {
    (passing.who, passing.trace.laid) == (track.who, track.minute)
      and witness.notes(passing.who, passing.trace.strength).has(note.name)
  })
}

test "a friend fits all of their notes, and a stranger those that are left or were at the lift" (
  seed: Int,
) {
  set_time_limit(120s)
  roam_with_witness(seed, (game, onlooker) => {
    for note in Note.all {
      is_in_person = onlooker.people_at(game.place)
        .any(who => { game.notes_that_fit(who, scent.full_strength).has(note.name) })
      if is_in_person { continue }
      ground = onlooker.tracks_at(game.place)
      var tracks = ground.filter(track => {
        game.notes_that_fit(track.who, track.strength).has(note.name)
          or (game.clues.lift?.prints is some(lift)
            and lift.who == track.who
            and witness.notes(lift.who, lift.trace.strength).has(note.name))
      })

      // A note that faded during her last sniff still fits, if it fits nothing else.
      if tracks.is_empty() {
        tracks = ground.filter(track => game.has_just_read(note, track))
      }

      told = game.would_tell("sniff {note.name}")
      if tracks.is_empty() {
        expect told == [no_trail]
          or told[0].starts_with("Only on the wind")
          or (not game.rubbed_off.is_empty() and told[0].starts_with("No trail here, but it was"))
      } else {
        expect told == onlooker.layers(tracks).map(layer => wording.capitalized(layer))
      }
    }

    for who in game.known.learned {
      blend = witness.notes(who, scent.full_strength).join(", ")
      game.expect_same("follow {blend}", "follow {who.name}")
    }
  })
}

test "the carter's prints fit the notes that she told of at the lift, and nobody else's gain any" (
  tale: Tale,
  seed: Int,
) {
  set_time_limit(120s)
  after_the_lift(tale, seed, (game, onlooker, notes) => {
    for words in notes.map(note => List.filled(1, note)) + [notes] {
      is_in_person = onlooker.people_at(game.place)
        .any(who => words.all(word => game.notes_that_fit(who, scent.full_strength).has(word)))
      tracks = onlooker.tracks_at(game.place).filter(track => {
        track.who == tale.lift.person
          or words.all(word => game.notes_that_fit(track.who, track.strength).has(word))
      })

      if is_in_person or tracks.is_empty() { continue }
      expect game.would_tell("sniff {words.join(" ")}")
        == onlooker.layers(tracks).map(layer => wording.capitalized(layer))
    }
  })
}

// ## The boots

test "she can sniff and follow the boots that she has told of" {
  var game = Game.at_the_pasture_knowing_bram()
  expect game.say("sniff boots") == "Four naps old: Bram (but all rubbery) going north."
  expect game.play("sniff shoes, follow his boots")
    .starts_with("Nose down, tail up, north after Bram, five naps old.\n\nTHE OLD FOLD")
}

test "her own words for the boots fit them, once she has learned their owner" {
  var game = Game.after(3, to_the_lift_piece_by_bram)
  expect game.play("follow maud, follow, sniff shoes, sniff").contains("These are somebody's boots")
  expect game.say("sniff somebody's boots") == "Four naps old: Bram (but all rubbery) going north."
  expect game.say("sniff rubbery") == "Five naps old: Bram (but all rubbery) going north."
  expect game.say("follow somebody's boots")
    .starts_with("Nose down, tail up, north after Bram, five naps old.\n\nTHE OLD FOLD")
}

test "greeting somebody's boots greets nobody, be they a stranger or a friend" {
  var game = Game.after(20, each("go coal", "go coal, greet"))
  expect game.say("greet somebody's boots") == "Nobody like that is here to be greeted."
  expect game.say("greet").contains("Ned")
}

test "boots fits the rubbery prints, and not their owner, their own prints or the wind" (
  seed: Int,
) {
  set_time_limit(120s)
  roam_with_witness(seed, (game, onlooker) => {
    rubbery = onlooker.tracks_at(game.place).filter(track => track.is_rubbery)
    if rubbery.first() is some(track) {
      expect game.would_tell("sniff boots")
        == onlooker.layers(rubbery).map(layer => wording.capitalized(layer))
      if game.known.knows(track.who) {
        game.expect_same("follow boots", "follow {track.who.name}")
      } else {
        expect game.would_say("follow boots") == needs_a_known_trail
      }
    } else {
      expect game.would_say("sniff boots") == no_trail
        and game.would_say("follow boots") == no_trail
    }
  })
}

test "whatever she calls the rubbery prints picks them out, whoever she knows and at any hour" (
  tale: Tale,
  seed: Int,
  friends: List<Person>,
) {
  set_time_limit(120s)
  var game = Game.telling(tale, seed), rng = random.new(seed)
  for who in friends { game.known.learn(who) }
  game.open_the_country()
  game.spend(rng.below(480))
  told = game.play("go {tale.errand.country.word}, sniff")
  owner = between(told, "where he stops, ", " sets off") else panic("a sniff tells of the boots")
  boots = between(told, "These are ", ".") else panic("she says what they are")
  aside = between(told, "{owner} (", ")") else panic("she says that they're rubbery")
  for words in [boots, aside, "{owner} ({aside})", "{owner}'s boots"] {
    expect game.would_say("sniff {words}").contains("(but all rubbery) going")
    game.expect_same("follow {words}", "follow boots")
  }
}

// ## Who is here, then the ground, then things and coats, then the wind

test "of several who fit, she greets a stranger first, and follows whoever is here or passed last" {
  var game = Game.after(3, "north")
  expect game.would_say("follow wool").contains("west after somebody of violets, soap and wool")

  // The miller and the baker are both at the mill, and the teacher has just left it.
  _ = game.say("west")
  expect game.say("follow stranger")
    == "No need. Somebody of onions, flour and horse is right here."
  expect game.say("greet flour").contains("So that is Jonas")
  expect game.say("greet flour").contains("So that is Hetty")
}

test "a stranger on the wind answers to the notes that reach her, and to nothing else" {
  var game = Game.after(3, "north, east, west")
  for line in ["sniff soot horse", "follow horse soot"] {
    expect game.say(line) == "Only on the wind, from the east: somebody of soot and horse."
  }

  for line in ["follow beer", "sniff ned", "follow coalman", "sniff teapot"] {
    expect game.say(line) == no_trail
  }

  expect game.say("follow").starts_with("Nose down, tail up, west after Albert, six naps old.")
}

test "a friend on the wind answers to a name or a job, but the ground comes first" {
  var game = Game.after(3, "north, east, greet, west")
  expect game.say("follow ned") == "Only on the wind, from the east: Ned."
  expect game.say("sniff coalman") == "Only on the wind, from the east: Ned."
  expect game.say("sniff horse") == "One nap old: somebody of onions, flour and horse going west."
}

test "the bakery's bread is no trail" {
  var game = Game.after(3, "go bakery")
  expect game.say("sniff bread") == no_trail
  expect game.say("follow soot smoke")
    == "Only on the wind, from the east: somebody of soot and smoke."
}

fn only_rubbed_on(holder: Str, scent: Str) -> Text {
  "No trail here, but it was on {holder}: {scent}."
}

test "she remembers what was on a coat or a thing until she moves" {
  var game = Game(20)
  expect game.play("go coal, follow albert") == no_trail
  expect game.play("greet, sniff Albert") == "No trail here, but it was on Ned's coat: Albert."
  expect game.say("follow flour smoke")
    == only_rubbed_on("Ned's coat", "somebody of flour and smoke")
  expect game.say("follow teapot") == no_trail
  expect game.play("sniff dray, wait, follow him") == only_rubbed_on("the dray", "Albert")
  expect game.play("west, east, follow albert") == no_trail
}

test "the latest thing that had a scent on it comes before the wind, and after the ground" {
  var game = Game(104)
  baker = "somebody of flour and smoke"
  expect game.play("go mill, follow flour smoke") == "Only on the wind, from the north: {baker}."
  expect game.play("sniff sacks, follow flour smoke") == only_rubbed_on("the sacks", baker)
  expect game.play("sniff cart, follow flour smoke") == only_rubbed_on("the flour cart", baker)
  expect game.say("sniff paraffin smoke")
    == only_rubbed_on("the sacks", "somebody of paraffin and smoke")
  expect game.say("follow hetty") == no_trail
  expect game.say("follow albert").starts_with("Nose down, tail up, north after Albert")
}

test "a scent that was rubbed off is named as she told of it, even once she has learned it" {
  var game = Game.after(104, "go mill, sniff sacks")
  game.known.learn(:baker)
  expect game.say("follow flour smoke")
    == only_rubbed_on("the sacks", "somebody of flour and smoke")
  expect not game.say("follow cinnamon").contains("the sacks")
  expect game.play("sniff sacks, follow cinnamon") == only_rubbed_on("the sacks", "Hetty")
}

// Each scent that "sniff wind" tells of, with the direction, and every word that should fit it.
fn Game.wind_as_told(self) -> List<(Text, List<Text>)> {
  (from, carried) =
    @would_say("sniff wind").trim_prefix("The wind is ").cut_text(", and brings me ")
  told = (carried else return []).trim_suffix(".").split_text(", and ")
  var scents = List<(Text, List<Text>)>()
  for index, scent in told {
    (who, trace) = nose.on_the_wind(@world, @place)[index]
    var words = @notes_that_fit(who, trace.strength)
    words.append(if @known.knows(who) { [scent, who.name] } else { ["stranger"] })
    scents.push(("{from}: {scent}", words))
  }

  scents
}

// Whether the word fits a scent, going only by what she called it.
fn fits_as_told(word: Str, called: Str) -> Bool {
  (who, name) = names.first_where(((_, name)) => name == called)
    else return word == "stranger" or called.words().has(word)
  word == name
    or word == who.name
    or witness.notes(who, scent.full_strength).has(word)
    or (who == :guard and word is "him" | "his")
}

// Tries every word that fits nobody who is here and nothing on the ground, which mustn't change the
// game. `told` is what she should recall of things and coats, in the order that she should try it.
fn Game.expect_answers_with_no_trail(self, told: [(Text, Text)]) {
  var game = copy self
  blown = @wind_as_told()
  for word in words_for_scents() {
    meaning = @meaning_of(word)
    on_the_ground = @underfoot(meaning) + @just_faded(meaning)
    if not (@present(meaning).is_empty() and on_the_ground.is_empty()) { continue }
    expected = if told.first_where(((_, scent)) => fits_as_told(word, scent)) is some(found) {
      only_rubbed_on(found.0, found.1)
    } else if blown.first_where(((_, fits)) => fits.has(word)) is some((scent, _)) {
      "Only on the wind, {scent}."
    } else {
      no_trail
    }

    expect game.say("sniff {word}") == expected and game.say("follow {word}") == expected
  }

  expect game == self
}

// Sniffs a thing, greets somebody or waits, and returns her reply.
fn Game.potter(edit self, edit rng: random.Rng) -> Text {
  lines = @world.things_at(@place).map(thing => "sniff {thing.name}")
    + @world.people_at(@place).map(who => "greet {who.top.name}")
    + ["wait"]
  @say(pick(lines, edit rng))
}

test "if she has sniffed nothing, a word that fits nothing here gets the wind or a refusal" (
  seed: Int,
) {
  set_time_limit(120s)
  for game in stops_in_the_village(seed) { game.expect_answers_with_no_trail([]) }
}

test "a word that fits nothing here gets the latest thing or coat that had it, before the wind" (
  seed: Int,
) {
  set_time_limit(120s)
  var game = Game(seed), rng = random.new(seed), told = List<(Text, Text)>()
  game.open_the_country()
  game.spend(rng.below(400))
  for _ in 0..20 {
    was_at = game.place
    reply = match rng.below(6) {
      0 => game.run_somewhere(edit rng)
      1 => game.say(game.random_line(edit rng))
      else => game.potter(edit rng)
    }

    if game.is_over { return }
    told = if game.place == was_at { listener.rubbings_in(reply) + told } else { [] }
    game.expect_answers_with_no_trail(told)
  }
}

// ## Whatever she tells of can be typed back

// The names, blends and run-together notes that are in a reply.
fn Game.scents_told(self, reply: Str) -> List<Text> {
  var scents = List<Text>()
  for who in Person.all {
    for strength in [1_000_000, 300_000, 50_000] {
      scent = @known.call(who, strength)
      if reply.contains(scent) { scents.push_unique(scent) }
    }
  }

  if reply.cut_text("run together: ").1 is some(rest) {
    mixture = rest.cut('.').0
    for note in Note.all {
      if mixture.contains(note.name) { scents.push(note.name) }
    }
  }

  scents
}

fn Game.expect_none_denied(self, reply: Str) {
  for scent in @scents_told(reply) {
    for verb in ["sniff", "follow"] {
      answer = @would_say("{verb} {scent}")
      expect answer != @would_say("{verb} teapot") and not answer.contains("no trail")
    }
  }
}

test "she never denies a scent that she has just told of in describing a place" (seed: Int) {
  set_time_limit(120s)
  for game in stops_in_the_village(seed) { game.expect_none_denied(game.would_say("look")) }
}

// Eighty minutes is long enough for every fresh trail to lose its top note.
test "she never denies a scent that she has just sniffed out, however it's fading" (seed: Int) {
  set_time_limit(120s)
  var game = copy stops_in_the_village(seed)[0]
  for _ in 0..40 {
    if game.present(:stranger).is_empty() {
      var picking = copy game
      picked = picking.say("sniff stranger")
      picking.expect_none_denied(picked)
    }

    studied = game.say("sniff")
    game.expect_none_denied(studied)
  }
}

test "she never denies a scent that she has just found on a thing or a coat" (seed: Int) {
  set_time_limit(120s)
  var rng = random.new(seed)
  for stop in stops_in_the_village(seed) {
    var game = copy stop
    reply = game.potter(edit rng)
    game.expect_none_denied(reply)
    for (_, scent) in listener.rubbings_in(reply) {
      expect not game.would_say("follow {scent}").starts_with("Only on the wind")
    }
  }
}

// ## Which of several words counts

test "a name needn't be the first word, or the only one" {
  game = Game.after(3, "north")
  expect game.would_say("sniff for albert") == "Six naps old: Albert going west."
  for words in ["old Albert", "Albert's wool", "Albert (bacon, soot, wool)"] {
    expect game.would_say("follow {words}").starts_with("Nose down, tail up, west after Albert")
  }
}

test "after sniff, a word for a thing, the wind or the ground wins over a name" {
  game = Game.after(3, "north")
  word = each("gate", "wind", "air", "breeze", "ground", "here", "around")
  game.expect_same(each("sniff albert {word}", "sniff {word} albert"), "sniff {word}")
}

test "a name beside here, the gate or the wind doesn't narrow what she sniffs" {
  var game = Game.after(3, "north")
  expect game.say("sniff albert here").starts_with("I put my nose down and read.\nOn top, still")
  expect game.say("sniff albert gate")
    == "The gate. Tar, rust and sweet peas.\nRubbed straight on: Albert, six naps old."
  expect game.say("sniff wind albert")
    == "The wind is from the east, and brings me somebody of soot and horse."
  expect game.say("sniff albert") == "Six naps old: Albert going west."
}

test "a friend's name means that friend, whatever comes after it" (seed: Int) {
  set_time_limit(120s)
  var rng = random.new(seed)
  game = copy stops_in_the_village(seed)[0]
  words = words_for_scents()
  for who in game.known.learned {
    for verb in Verb.all {
      plain = "{verb.name} {name_of(who)}"
      line = "{plain} {pick(words, edit rng)}"
      expect "{line}: {game.would_say(line)}" == "{line}: {game.would_say(plain)}"
    }
  }
}

test "a name, a note or a thing wins over boots, then him, then here, then elsewhere" (seed: Int) {
  set_time_limit(120s)
  var rng = random.new(seed)
  roam_with_witness(seed, (game, _) => {
    verb = pick(["sniff", "follow"], edit rng)
    var others = game.known.learned.map(who => "{who.name}") + ["horse", "violets"]
    if verb == "sniff" { others.append(["wind", "ground", "gate"]) }
    elsewhere = Place.all.filter(place => place != game.place)
    ranked: List<Text> = [
      pick(others, edit rng),
      pick(["boots", "rubbery"], edit rng),
      pick(["him", "his"], edit rng),
      game.place.word,
      pick(elsewhere, edit rng).word,
      "teapot",
    ]

    for rank, winner in ranked {
      var words = copy ranked[rank..]
      rng.shuffle(edit words)
      game.expect_same("{verb} {words.join(" ")}", "{verb} {winner}")
    }

    // A word for a stranger wins over all that come after boots.
    var words = ranked[2..] + ["stranger"]
    rng.shuffle(edit words)
    game.expect_same("{verb} {words.join(" ")}", "{verb} stranger")
  })
}

test "beside boots or rubbery, a word for a stranger counts for nothing" (seed: Int) {
  set_time_limit(120s)
  var rng = random.new(seed)
  others = words_for_scents().filter(word => word != "stranger")
  roam_with_witness(seed, (game, _) => {
    verb = pick(Verb.all, edit rng).name
    for stranger in ["somebody", "someone", "stranger", "them", "rumor"] {
      var words: List<Text> = [pick(["boots", "rubbery"], edit rng)]
      for _ in 0..rng.below(3) { words.push(pick(others, edit rng)) }
      rng.shuffle(edit words)
      plain = words.join(" ").replace("rubbery", "boots")
      words.insert(rng.below(words.size + 1), stranger)
      game.expect_same("{verb} {words.join(" ")}", "{verb} {plain}")
    }
  })
}

// ## Punctuation

test "punctuation doesn't hide a name or a note" {
  game = Game.after(3, "north")
  words = each("albert?", "Albert’s trail", "soot; wool", "(soot and wool)")
  expect game.would_say("follow {words}").starts_with("Nose down, tail up, west after Albert")
}

test "brackets, curly quotes, slashes and dashes don't hide a word" {
  var game = Game.after(3, "north")
  expect game.say("sniff [albert]") == "Six naps old: Albert going west."
  expect game.say("sniff flour&horse")
    == "One nap old: somebody of onions, flour and horse going west."
  expect game.say("sniff ‘Albert’") == "Six naps old: Albert going west."
  expect game.say("follow flour/horse").starts_with("Nose down, tail up, west after somebody of on")
  expect game.say("follow “Albert”").starts_with("Nose down, tail up, north after Albert")
  expect game.say("follow albert…").starts_with("Nose down, tail up, east after Albert")
  expect game.say("go [south]").starts_with("THE COTTAGES")
  expect game.say("follow flour-and-horse")
    == "No need. Somebody of onions, flour and horse is right here."
}

test "the ending of a name is no direction" {
  var game = Game(3)
  expect game.say("go to Hetty's bakery").starts_with("THE BAKERY")
  expect game.say("follow Albert's trail").starts_with("Nose down, tail up, east after Albert")
  expect game.say("go s").starts_with("THE COTTAGES")
}

test "a name means the same with its ending, and the ending is never a command" {
  (_, name) = each(names)
  owners = each("{name}'s", "{name}'S", "'{name}'s'", "\"{name}'s\"")
  expect command.parse(owners) == :puzzling
  expect command.parse("follow {owners} trail") == command.parse("follow {name}")
  for place in Place.all {
    expect command.parse("go to {owners} {place.word}") == :run_to(place)
  }
}

// X stands for the word that matters.
const paddings: List<Text> = [
  "for X", "that old X please", "X's trail", "X’s trail", "X, please", "X; please", "please: X",
  "(X)", "\"X\"", "'X'", "X.", "X!", "X?",
]

test "a word for a scent means the same among punctuation and words that mean nothing" (seed: Int) {
  set_time_limit(120s)
  var rng = random.new(seed)
  game = copy stops_in_the_village(seed)[0]
  for word in words_for_scents() {
    verb = pick(Verb.all, edit rng).name
    line = "{verb} {pick(paddings, edit rng).replace("X", word)}"
    expect "{line}: {game.would_say(line)}" == "{line}: {game.would_say("{verb} {word}")}"
  }
}
