import ../witness { Track }

// ## The ground

test "the guard left his cottage six naps ago, and never came to the station" (seed: Int) {
  var game = Game(seed)
  expect not game.say("sniff").contains("Albert")
  expect game.say("north").contains("Albert going")
  expect game.say("sniff")
    .lines()
    .any(line => line.contains("six naps") and line.contains("Albert"))
}

test "she can pick one person out of the layers" {
  var game = Game.telling(pears_by_dray, 1)
  _ = game.say("north")
  expect game.say("sniff albert") == "Six naps old: Albert going west."
  expect game.say("sniff ned") == game.say("sniff teapot")
}

test "scents that she picks out have an age and no depth" {
  var game = Game.after(3, "north")
  expect game.would_say("sniff wool").lines() == [
    "Still warm: somebody of violets, soap and wool going west.",
    "Six naps old: Albert going west.",
    "Seven naps old: somebody of paraffin and wool going south, tangled with somebody of soap and wool going north.",
    "Eight naps old: somebody of soap and wool going south, tangled with somebody of paraffin and wool going north.",
  ]
  expect game.say("sniff albert") == "Six naps old: Albert going west."
  expect game.say("sniff").lines() == [
    "I put my nose down and read.",
    "On top, still warm: somebody of violets, soap and wool going west.",
    "Under that, one nap old: somebody of onions, flour and horse going west.",
    "Below that, six naps old: Albert going west.",
    "Deep down, seven naps old: somebody of paraffin and wool going south.",
  ]
}

test "the gumboots' prints are told as all rubbery, and their owner's own aren't" {
  var game = Game.in_the_wood(300)
  line = each("look", "sniff", "sniff hetty")
  expect game.say(line).contains("Hetty (but all rubbery) going east")
  _ = game.say("go bakery")
  expect game.say("sniff").contains("Hetty going")
}

test "she can sniff at the place where she is, and at no other" (seed: Int) {
  set_time_limit(120s)
  var game = Game(seed)
  game.open_the_country()
  for here in game.familiar.keys() {
    _ = game.say("go {here.word}")
    game.expect_same("sniff at {here.title}", "sniff")
    for verb in ["follow", "greet"] { game.expect_same("{verb} {here.title}", "{verb} teapot") }

    before = copy game
    for there in Place.all.filter(place => place != here) {
      expect game.say("sniff at {there.title}") == "I can only sniff where I am."
    }

    expect game == before
  }
}

fn Game.age_of(self, passing: Passing) -> Text { clock.staleness(@world.now - passing.trace.laid) }

test "only the latest layer is ever on top, and what she picks out begins with its age" (
  seed: Int,
) {
  set_time_limit(120s)
  for game in stops_in_the_village(seed) {
    latest =
      nose.passings(game.world, game.place).max_by(passing => passing.trace.laid) else continue
    on_top = "{game.age_of(latest)}: {game.known.call(latest.who, latest.trace.strength)}"
    for line in ["look", "sniff"] {
      reply = game.would_say(line)
      expect reply.count("On top") == 1 and reply.contains("On top, {on_top}")
    }

    for word in words_for_scents() {
      meaning = game.meaning_of(word)
      if not game.present(meaning).is_empty() { continue }
      var ages = game.underfoot(meaning).map(passing => wording.capitalized(game.age_of(passing)))
      ages.dedup()
      reply = game.would_say("sniff {word}")
      expect reply.lines().first_items(ages.size).map(line => "{line.cut(':').0}") == ages
      expect not reply.contains("On top")
    }
  }
}

test "a sniff reads who really passed, when and which way" (seed: Int) {
  set_time_limit(120s)
  roam_with_witness(seed, (game, onlooker) => {
    tracks = onlooker.tracks_at(game.place)
    var told = game.would_tell("sniff")
    if tracks.any(track => track.way is none) {
      tale = game.world.day.tale
      next = if game.place == tale.carters_stop() {
        tracks.first_where(track => game.has_him_aboard(track))
      } else {
        tracks.first_where(track => track.is_rubbery)
      }

      some(Track { who, strength, way: some(way), is_rubbery, .. }) =
        next else panic("nothing took him")
      thought = told.pop() else ""
      expect thought.contains(
        "{witness.call(game.known.learned, who, strength)} sets off {way.name}."
      )
      expect thought.contains("somebody's boots") == is_rubbery
    }

    expect told[1..] == onlooker.study(game.place)

    // Every blend has one of these bases, so between them they pick out every track.
    for base in [Note.wool, :horse, :smoke] {
      picked = tracks.filter(track => track.who.base == base)
      if picked.is_empty() or onlooker.people_at(game.place).any(who => who.base == base) {
        continue
      }

      expect game.would_tell("sniff {base.name}")
        == onlooker.layers(picked).map(layer => wording.capitalized(layer))
    }
  })
}

// ## Things and coats

fn command_toward_dray(game: Game) -> Text {
  place = game.world.day.place_of(:dray, game.world.now)
  if place.zone == :village { "go {place.word}" } else { "wait" }
}

test "things and coats say who has touched them" {
  var game = Game.telling(pears_by_dray, 1)
  expect game.say("sniff gate") == "I can't smell one of those here."
  expect game.say("north").contains("Worth a sniff: the gate")
  expect game.say("sniff gate").contains("Albert, six naps old")

  while not game.world.things_at(game.place).has(:dray) { _ = game.say(command_toward_dray(game)) }
  expect game.say("sniff dray").contains("Albert is all over the tailboard")
  expect game.say("sniff beer").contains("Rubbed straight on: Albert")
}

test "a touch in the day's first minute rubs off" {
  var game = Game.after(3, "go coal")
  expect game.world.day.stance(:coalman, 1).touching == :thing(:scales)
  expect game.say("sniff scales").lines()[1]
    == "Rubbed straight on: somebody of soot and horse, eight naps old."
}

test "an old touch is still first hand after somebody else brings the same scent" {
  var game = Game.after(9, "go green")
  game.known.learn(:coalman)
  expect game.world.day.stance(:coalman, 65).touching == :thing(:pump)
  game.world.run_until(each(729, 730))
  expect game.say("sniff pump").contains("Ned, twenty-two naps old")
}

test "a thing smells of who really touched it and when, and of what they carried" (seed: Int) {
  set_time_limit(120s)
  roam_with_witness(seed, (game, onlooker) => {
    for thing in game.world.things_at(game.place) {
      var expected = onlooker.rubbed_on(:thing(thing))
      if expected.is_empty() { expected.push("Nobody has touched it today.") }
      if thing == game.world.day.tale.lift.vehicle {
        expected.push("Albert is all over the tailboard. He has been sitting on this!")
      }

      expect game.would_tell("sniff {thing.name}")[1..] == expected
    }
  })
}

// ## As time passes

test "she notices the porter leave and come back while she's sniffing" {
  var game = Game(1), heard = game.say("greet")
  while not game.is_over { heard.add(game.say("sniff bench")) }
  (_, later) = heard.cut_text("Meanwhile, Wilf goes away.")
  expect later is some(rest) and rest.contains("Meanwhile, Wilf comes along, whistling flat.")
}

test "whoever hushes her, comes along or goes away really does" (seed: Int) {
  set_time_limit(120s)
  roam_with_witness(seed, (before, onlooker) => {
    var game = copy before
    present = onlooker.people_at(game.place)
    if present.first() is some(who) {
      expect game.say("bark").contains("says {witness.call(game.known.learned, who)}.")
    }

    reply = game.say("sniff")
    for who in Person.all {
      is_here = game.world.day.stance(who, game.world.now).place == game.place
      meanwhile = "Meanwhile, {witness.call(game.known.learned, who)}"
      expect reply.contains("{meanwhile} goes away") == (present.has(who) and not is_here)
      expect reply.contains("{meanwhile} comes along") == (is_here and not present.has(who))
    }
  })
}

// What she tells, with an age, of the ground here and of the thing that's always here.
fn Game.dated_scents(self) -> List<Text> {
  rubbed = @would_tell("sniff {own_thing(@place).name}").filter(line => line.starts_with("Rubbed"))
  @would_tell("sniff") + rubbed.flat_map(line => line.split_text("; ").map(part => "{part}"))
}

// The fewest naps old that she says a word is, or more than a day's if she doesn't say.
fn fewest_naps(dated_scents: [Text], word: Str) -> Int {
  ages = List.filled_by(27, naps => clock.staleness(naps * 30))
  mentions = dated_scents.filter(told => told.contains(word))
  mentions.filter_map(told => ages.find_last_where(age => told.contains(age))).min() else ages.size
}

// This goes by her words and by who was there, so it shares no arithmetic with the code.
test "no note comes back or gets fresher unless somebody who has it came by" (
  seed: Int,
  place: Place,
) {
  set_time_limit(120s)
  var game = Game(seed)
  game.open_the_country()
  _ = game.say("go {place.word}")
  while game.world.now < dusk - minutes_to_wait {
    (since, before) = (game.world.now, game.dated_scents())
    _ = game.say("wait")
    after = game.dated_scents()
    var brought = Set<Text>()
    for minute in since..=game.world.now {
      for who in Person.all {
        if game.world.day.stance(who, minute).place == game.place {
          brought.extend(witness.notes(who, scent.full_strength))
        }
      }
    }

    for word in Note.all.map(note => "{note.name}") + ["Albert"] {
      if not brought.has(word) { expect fewest_naps(after, word) >= fewest_naps(before, word) }
    }
  }
}
