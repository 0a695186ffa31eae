// Whose scents the dog has learned. People's names are written here and nowhere else, so all of the
// narration has to come through this module to name anybody.
import ./command { Subject }
import ./nose
import ./people { Note, Person }
import ./scent { Strength }
import ./village { Place }
import ./wording

pub type Acquaintances { pub readonly learned: Set<Person> }
  claim @learned.has(:guard)

// She has had her guard by heart since she was a pup.
pub fn Acquaintances.new() -> Acquaintances {
  claim every who: Person { result.learned.has(who) == (who == :guard) }

  Acquaintances { learned: Set.of([Person.guard]) }
}

pub fn Acquaintances.learn(edit self, who: Person) {
  claim every other: Person {
    @learned.has(other) == (other == who or (old @learned).has(other))
  }

  @learned.add(who)
}

pub fn Acquaintances.knows(self, who: Person) -> Bool { @learned.has(who) }

fn Acquaintances.name(self, who: Person) -> Text {
  // Nobody's name is looked up until she has learned their scent.
  proved require @learned.has(who)

  match who {
    :guard => "Albert"
    :porter => "Wilf"
    :teacher => "Edith"
    :milkwoman => "Maud"
    :coalman => "Ned"
    :miller => "Jonas"
    :baker => "Hetty"
    :smith => "Bram"
    :sexton => "Silas"
  }
}

// What she calls the owner of a scent of that strength.
pub fn Acquaintances.call(self, who: Person, strength: Strength = scent.full_strength) -> Text {
  claim if @learned.has(who) { result == @name(who) } else { result == stranger(who, strength) }

  if @learned.has(who) { @name(who) } else { stranger(who, strength) }
}

// What she calls somebody whom she only hears, or hears of. She has no blend to give for a
// stranger.
pub fn Acquaintances.call_by_ear(self, who: Person) -> Text {
  claim result == if @learned.has(who) { @name(who) } else { "somebody" }

  if @learned.has(who) { @name(who) } else { "somebody" }
}

fn stranger(who: Person, strength: Strength) -> Text {
  notes = nose.notes(who, strength).map(note => "{note.name}")
  if notes.size > 1 { "somebody of {wording.joined(notes)}" } else { "a rumor of {who.base.name}" }
}

pub type Meaning =
  | anybody
  | friend(Person)
  | stranger
  | notes(List<Note>)
  | boots
  | places(List<Place>)
  | nobody

// The first word that she understands decides between a name and a description.
pub fn Acquaintances.understand(self, subject: Subject) -> Meaning {
  claim if result is :friend(who) { @learned.has(who) }

  :words(words) = subject else return :anybody
  notes = words.filter_map(word => Note.from_name(word))
  is_about_boots = words.any(word => word is "boots" | "rubbery")
  for word in words {
    for who in @learned {
      if @answers_to(who, word) { return :friend(who) }
    }

    // She says "somebody's boots" whether or not she knows whose they are.
    is_for_stranger =
      not is_about_boots and word is "somebody" | "someone" | "stranger" | "them" | "rumor"
    if is_for_stranger or Note.from_name(word) is not none {
      return if notes.is_empty() { :stranger } else { :notes(notes) }
    }
  }

  // These words give way to those above, so that "Albert at the bakery" means Albert.
  if is_about_boots { return :boots }
  if words.any(word => word is "him" | "his") { return :friend(:guard) }
  places = Place.all.filter(place => words.has(place.word))
  if places.is_empty() { :nobody } else { :places(places) }
}

// Whether the player's word is this person's name or job. A stranger answers to neither, so
// guessing a name gives nothing away.
fn Acquaintances.answers_to(self, who: Person, word: Str) -> Bool {
  claim if result { @learned.has(who) }

  @learned.has(who) and (word == who.name or word == @name(who).lower_ascii())
}

test "a stranger is only a blend until she learns it" {
  var known = Acquaintances()
  expect known.call(:milkwoman) == "somebody of cream, soap and horse"
  expect known.call(:milkwoman, 50_000) == "a rumor of horse"
  expect known.call_by_ear(:milkwoman) == "somebody"
  expect not known.answers_to(:milkwoman, "maud")

  known.learn(:milkwoman)
  expect known.call(:milkwoman, 50_000) == "Maud"
  expect known.call_by_ear(:milkwoman) == "Maud"
  expect known.answers_to(:milkwoman, "maud") and known.answers_to(:milkwoman, "milkwoman")
}

test "the first word that she understands decides what the player means" {
  known = Acquaintances()
  expect known.understand(:words(["albert", "soap"])) == :friend(:guard)
  expect known.understand(:words(["soap", "albert", "horse"])) == :notes([:soap, :horse])
  expect known.understand(:words(["somebody", "soap", "horse"])) == :notes([:soap, :horse])
  expect known.understand(:words(["maud", "somebody", "albert"])) == :stranger
  expect known.understand(:words(["maud"])) == :nobody
  for note in Note.all {
    expect known.understand(:words([note.name])) == :notes([note])
  }
}
