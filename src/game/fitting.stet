// What the player's words fit, once she has understood them.
part of game

// This is also the answer to a stranger's name, so it mustn't say whether the word meant anything.
const no_such_scent = "I cast about, but I find no trail like that here."

type Fit =
  | in_person(Person)
  | on_the_ground(List<Passing>)  // There's at least one, and the latest comes first.
  | no_trail(Text)                // There's nothing to sniff or follow, and this is her answer.

// She tries who is here, then the ground, then things and coats, then the wind.
fn Game.fit(self, meaning: Meaning) -> Fit {
  if @present(meaning).first() is some(who) { return :in_person(who) }

  underfoot = @underfoot(meaning)
  if not underfoot.is_empty() { return :on_the_ground(underfoot) }
  just_faded = @just_faded(meaning)
  if not just_faded.is_empty() { return :on_the_ground(just_faded) }

  for recollection in reverse @rubbed_off {
    if recollection.first_fit(meaning) is some(called) {
      return :no_trail(rubbings.only_rubbed_on(recollection.holder, called))
    }
  }

  for (who, trace) in wind.scents_told(@world, @place) {
    if @impression_of(who, trace.strength).fits(meaning) {
      return :no_trail(wind.only_blown_here(@world, @known.call(who, trace.strength)))
    }
  }

  :no_trail(no_such_scent)
}

fn Game.present(self, meaning: Meaning) -> List<Person> {
  @world.people_at(@place).filter(who => @impression_of(who, scent.full_strength).fits(meaning))
}

fn Game.underfoot(self, meaning: Meaning) -> List<Passing> {
  nose.passings(@world, @place).filter(passing => @impression_of_prints(passing).fits(meaning))
}

// A note that she has just told of may have faded in the time that the sniff took. These are the
// passings that fit as that sniff found them.
fn Game.just_faded(self, meaning: Meaning) -> List<Passing> {
  told = @just_read.filter(passing => @impression_of_prints(passing).fits(meaning))
  if told.is_empty() { return [] }
  nose.passings(@world, @place).filter(passing => {
    told.any(earlier => earlier.who == passing.who and earlier.trace.laid == passing.trace.laid)
  })
}

// All that the player's words can pick a scent out by.
data Impression {
  who: Person,
  is_stranger: Bool,
  note_count: NoteCount,  // How many notes of their blend fit, from the base up.
  is_rubbery: Bool = false,
}

fn Impression.fits(self, meaning: Meaning) -> Bool {
  match meaning {
    :anybody => true
    :friend(friend) => friend == @who
    :stranger => @is_stranger
    :notes(notes) => notes.all(note => @who.blend().last_items(@note_count).has(note))
    :boots => @is_rubbery
    :places(_) | :nobody => false
  }
}

// A friend has all three notes, however faded. A stranger has only those that are left.
fn Game.impression_of(self, who: Person, strength: Strength) -> Impression {
  is_stranger = not @known.knows(who)
  note_count = if is_stranger { nose.notes_left(strength) } else { 3 }
  Impression { who, is_stranger, note_count }
}

// Only prints can be rubbery. The carter's also keep the notes that they had when she worked out
// the lift, since that's how her hints tell of them.
fn Game.impression_of_prints(self, passing: Passing) -> Impression {
  var impression = @impression_of(passing.who, passing.trace.strength)
  impression.is_rubbery = passing.is_rubbery()
  if @clues.lift?.prints is some(lift) and lift.who == passing.who {
    impression.note_count = max(impression.note_count, nose.notes_left(lift.trace.strength))
  }

  impression
}

// What one reply told of a thing or a coat: what she called each scent, and what she made of it.
// Neither changes if the scent fades, or if she learns it later.
data Recollection { holder: Text, scents: List<(Text, Impression)> }

fn Game.recollection_of(self, spot: Spot, holder: Str) -> Recollection {
  scents = rubbings.in_the_order_told(@world, @known, spot).map(((who, trace)) => {
    (@known.call(who, trace.strength), @impression_of(who, trace.strength))
  })

  Recollection { holder, scents }
}

// What she called the first of its scents that fits.
fn Recollection.first_fit(self, meaning: Meaning) -> Text? {
  (called, _) = try @scents.first_where(((_, impression)) => impression.fits(meaning))
  called
}
