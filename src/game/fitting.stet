// What the player's words fit.
part of game

// This is also the answer to a stranger's name, so it mustn't say whether the word meant anything.
const no_such_scent = "I cast about, but I find no trail like that here."

fn Game.present(self, subject: Subject) -> List<Person> {
  meaning = @known.understand(subject)
  @world.people_at(@place).filter(who => @known.could_mean(meaning, who, scent.full_strength))
}

fn Game.underfoot(self, subject: Subject) -> List<Passing> {
  passings = nose.passings(@world, @place)
  found = @fitting(subject, passings)
  if not found.is_empty() { return found }

  // A note that she has just told of may have faded in the time that the sniff took.
  told = @fitting(subject, @just_read)
  passings.filter(passing => {
    told.any(earlier => earlier.who == passing.who and earlier.trace.laid == passing.trace.laid)
  })
}

fn Game.fitting(self, subject: Subject, passings: [Passing]) -> List<Passing> {
  meaning = @known.understand(subject)
  if meaning is :boots { return passings.filter(passing => passing.is_rubbery()) }
  passings.filter(
    passing => @known.could_mean(meaning, passing.who, @clues.recognizable_strength(passing))
  )
}

// Her answer to words that fit nobody who is here and nothing on the ground.
fn Game.cast_about(self, subject: Subject) -> Text {
  meaning = @known.understand(subject)
  for recollection in reverse @rubbed_off {
    if recollection.answer(meaning) is some(answer) { return answer }
  }

  for (who, trace) in layers.clear_on_the_wind(@world, @place) {
    if @known.could_mean(meaning, who, trace.strength) {
      return layers.only_on_the_wind(@world, @known, who, trace)
    }
  }

  no_such_scent
}
