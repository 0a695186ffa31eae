import ../command { Subject }
import ../witness { name_of, names }

test "help gives every line of help" {
  var game = Game(3)
  expect game.say(each("help", "h", "?")) == help_lines.join("\n")
}

test "hint has its own line of help" {
  expect Game(3)
    .would_say("help")
    .contains("\nthink (t): piece his morning together.\nhint: work out what to do next.\nwait: ")
}

// What help's words mean, with each word in capitals filled in with everything that it stands for.
fn meanings(offer: Str) -> List<(Text, Command)> {
  if Direction.from_name(offer) is some(way) {
    return [(offer, :go(way)), ("go {offer}", :go(way))]
  }

  called = names.map(((_, name)) => (name, Subject.words([name.lower_ascii()])))
  smells = Note.all.map(note => (note.name, Subject.words([note.name])))
  match offer {
    "go PLACE" => Place.all.map(place => ("go {place.title}", Command.run_to(place)))
    "look" => [(offer, :look)]
    "sniff" => [(offer, :sniff(:unsaid))]
    "sniff THING" => Thing.all.map(thing => ("sniff {thing.title}", Command.sniff_thing(thing)))
    "sniff NAME" => called.map(((name, who)) => ("sniff {name}", Command.sniff(who)))
    "greet" => [("greet", Command.greet(:unsaid))]
      + smells.map(((note, who)) => ("greet {note}", Command.greet(who)))
    "follow NAME" => called.map(((name, who)) => ("follow {name}", Command.follow(who)))
    "follow SMELL" => smells.map(((note, who)) => ("follow {note}", Command.follow(who)))
    "follow" => [(offer, :follow(:unsaid))]
    "think" => [(offer, :think)]
    "hint" => [(offer, :hint)]
    "wait" => [(offer, :wait)]
    "bark" => [(offer, :bark)]
    "quit" => [(offer, :quit)]
    else => panic("help offers \"{offer}\", so say here what it means")
  }
}

// A line of help begins with its commands, and then has their short forms in brackets.
test "every command and short form that help offers is understood as help says" {
  (heading, _) = each(help_lines).cut(':')
  (offers, brackets) = heading.cut_text(" (")
  short_forms = brackets.map(forms => forms.trim_suffix(")").split_text(", "))
  for index, offer in offers.replace(", or ", ", ").split_text(", ") {
    for (line, meant) in meanings(offer) {
      expect command.parse(line) == meant and command.parse(line.upper_ascii()) == meant
      if short_forms is some(forms) {
        short = line.replace(offer, forms[index])
        expect command.parse(short) == meant and command.parse(short.upper_ascii()) == meant
      }
    }
  }
}

fn help_for(command: Str) -> Text {
  help_lines.first_where(line => line.starts_with("{command}: "))
    else panic("no help for {command}")
}

test "help says that a bark listens" {
  expect help_for("bark") == "bark: bark, and listen for who is next door."
}

test "help doesn't promise the layers that a sniff leaves out" {
  game = Game.after(3, "north")
  expect game.would_say("sniff wool").contains("Eight naps old")
  expect not game.would_say("sniff").contains("eight naps old")
  expect not help_for("sniff").contains("every layer")
}

test "help says that sniffing a friend who is here is a greeting" {
  expect Game.after(3, "greet").would_say("sniff wilf").starts_with("I push my nose into")
  expect help_for("sniff NAME").contains("greet")
}

test "help says that a bare follow drops the trail outside the village" {
  game = Game.after(3, "{to_the_lift_piece}, f maud, f")
  expect game.would_say("follow").starts_with("Albert comes down out of nowhere")
  expect help_for("follow (f)").contains("village")
}

test "she only leaves out a layer, or drops a trail, where help says that she may" (seed: Int) {
  set_time_limit(120s)
  roam_with_witness(seed, (game, onlooker) => {
    tracks = onlooker.tracks_at(game.place)
    studied = game.would_tell("sniff")
    for track in tracks {
      layer = onlooker.layers([track]).join("")
      (age, some(passing)) = layer.trim_suffix(".").cut_text(": ") else panic("a layer has an age")
      is_older = tracks.any(other => other.who == track.who and other.minute > track.minute)
      expect studied.any(line => line.contains(", {age}: ") and line.contains(passing))
        or (is_older and help_for("sniff").contains("latest"))
    }

    for who in game.known.learned {
      name = name_of(who)
      theirs = onlooker.layers(tracks.filter(track => track.who == who))
      if theirs.is_empty() { continue }
      expect game.would_tell("sniff {name}") == theirs.map(layer => wording.capitalized(layer))
        or (onlooker.people_at(game.place).has(who) and help_for("sniff NAME").contains("greet"))

      var follower = copy game
      _ = follower.say("follow {name}")
      if follower.place == game.place { continue }
      is_let_off = follower.place.zone != :village and help_for("follow (f)").contains("village")
      expect follower.would_say("follow")
        == follower.would_say(if is_let_off { "follow guard" } else { "follow {name}" })
    }
  })
}
