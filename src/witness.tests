// A plain second account of what she should smell and say, worked out from the day's plan. It uses
// none of the modules that lay scent or describe it, so that a slip in those can't be here too.
import ./clock { Minute }
import ./day { Day }
import ./people { Person }
import ./routine { Touch }
import ./village { Direction, Place }

const in_person = 1_000_000
const faintest = 20_000

pub const names: List<(Person, Text)> = [
  (:guard, "Albert"),
  (:porter, "Wilf"),
  (:teacher, "Edith"),
  (:milkwoman, "Maud"),
  (:coalman, "Ned"),
  (:miller, "Jonas"),
  (:baker, "Hetty"),
  (:smith, "Bram"),
  (:sexton, "Silas"),
]

pub fn name_of(who: Person) -> Text { names[Int(who)].1 }

pub fn expect_no_stranger_named(learned: Set<Person>, reply: Str) {
  lowered = reply.lower_ascii()
  words = lowered.split_in(ascii_set(" \n.,:;!?'\"()-"))
  for (who, name) in names {
    if learned.has(who) { continue }
    expect not words.has(name.lower_ascii()) and not words.has(who.name)
  }
}

pub fn notes(who: Person, strength: Int) -> List<Text> {
  var notes: List<Text> = [who.base.name]
  if strength >= 100_000 { notes.insert(0, who.heart.name) }
  if strength >= 700_000 { notes.insert(0, who.top.name) }
  notes
}

pub fn call(learned: Set<Person>, who: Person, strength: Int = in_person) -> Text {
  if learned.has(who) { return name_of(who) }
  match notes(who, strength) {
    [top, heart, base] => "somebody of {top}, {heart} and {base}"
    [heart, base] => "somebody of {heart} and {base}"
    else => "a rumor of {who.base.name}"
  }
}

// Somebody's scent on a thing or a coat.
data Mark { strength: Int, minute: Minute, is_first_hand: Bool }

// Somebody's leaving a place. With no `way`, their own prints end there.
pub data Track {
  who: Person,
  place: Place,
  way: Direction?,
  minute: Minute,
  strength: Int = in_person,
  is_rubbery: Bool = false,
}

// Somebody's scent in the air of a place, and which way it was blown if it didn't start there.
data Whiff { strength: Int, blown: Direction? }

pub type Witness {
  day: Day,
  now: Minute = 0,
  learned: Set<Person> = Set(),
  marks: Map<(Touch, Person), Mark>,
  tracks: List<Track> = [],
  air: Map<(Place, Person), Whiff> = Map(),
}

pub fn Witness.new(take day: Day) -> Witness {
  own = Mark { strength: in_person, minute: 0, is_first_hand: true }
  Witness { day, marks: Map.of(Person.all, who => ((Touch.person(who), who), own)) }
}

pub fn Witness.catch_up(edit self, now: Minute, take learned: Set<Person>) {
  @learned = learned
  while @now < now {
    @now += 1
    @tread()
    @rub()
    @blow()
  }
}

fn Witness.tread(edit self) {
  for edit track in @tracks {
    kept = if track.place.zone == :village { 995 } else { 997 }
    track.strength = track.strength * kept / 1000
  }

  for who in Person.all {
    stance = @day.stance(who, @now)
    if stance.footing == :on_foot and stance.walks_off is not none {
      @tracks.push(Track { who, place: stance.place, way: stance.walks_off, minute: @now })
    }
  }

  guard = @day.stance(:guard, @now)
  track = Track { who: :guard, place: guard.place, way: guard.walks_off, minute: @now }
  if guard.footing == :on_foot and @day.stance(:guard, @now + 1).footing != :on_foot {
    @tracks.push(track)
  } else if guard.footing == :in_gumboots and guard.walks_off is not none {
    lender = @day.tale.lender()
    strength = @marks[(Touch.thing(:gumboots), lender)].strength * 3 / 5
    @tracks.push(Track { ..track, who: lender, strength, is_rubbery: true })
  }
}

fn Witness.blow(edit self) {
  before = copy @air
  for _, edit whiff in @air { whiff.strength = whiff.strength * 4 / 5 }
  wind = @day.wind_toward(@now)
  for (from, who), whiff in before {
    onto = from.neighbor(wind) else continue
    strength = whiff.strength * 2 / 5
    is_open = from.zone != :hollow and onto.zone != :hollow
    if is_open and strength > (@air.get((onto, who))?.strength else 0) {
      @air[(onto, who)] = Whiff { strength, blown: wind }
    }
  }

  for who in Person.all {
    @air[(@day.stance(who, @now).place, who)] = Whiff { strength: in_person, blown: none }
  }

  @air.retain((_, whiff) => whiff.strength >= faintest)
}

fn Witness.rub(edit self) {
  before = copy @marks
  for _, edit mark in @marks { mark.strength = mark.strength * 998 / 1000 }
  for who in Person.all {
    coat = Touch.person(who)
    @marks[(coat, who)] = Mark { strength: in_person, minute: @now, is_first_hand: true }
    touched = @day.stance(who, @now).touching else continue
    for (from, onto) in [(coat, touched), (touched, coat)] {
      for owner in Person.all {
        strength = (before.get((from, owner))?.strength else 0) * 3 / 5
        is_first_hand = from == :person(owner)
        if not is_first_hand and @marks.get((onto, owner)) is some(there) {
          if there.is_first_hand or there.strength >= strength { continue }
        }

        @marks[(onto, owner)] = Mark { strength, minute: @now, is_first_hand }
      }
    }
  }
}

const numbers =
  "no one two three four five six seven eight nine ten eleven twelve thirteen fourteen "
    + "fifteen sixteen seventeen eighteen nineteen twenty twenty-one twenty-two twenty-three "
    + "twenty-four twenty-five twenty-six"

fn Witness.naps_since(self, minute: Minute) -> Text {
  naps = (@now - minute + 15) / 30
  if naps == 1 { "one nap" } else { "{numbers.split_text(" ")[naps]} naps" }
}

pub fn Witness.age(self, minute: Minute) -> Text {
  if @now - minute < 15 { "still warm" } else { "{@naps_since(minute)} old" }
}

// Her sentences about other people's scents on a thing or a coat.
pub fn Witness.rubbed_on(self, holder: Touch) -> List<Text> {
  found = Person.all
    .filter_map(who => (who, try @marks.get((holder, who))))
    .filter(((who, mark)) => mark.strength >= faintest and holder != :person(who))
    .sorted_by(((_, mark)) => -mark.strength)
  var direct = List<Text>(), carried = List<Text>(), sentences = List<Text>()
  for (who, mark) in found {
    name = call(@learned, who, mark.strength)
    if mark.is_first_hand {
      direct.push("{name}, {@age(mark.minute)}")
    } else {
      carried.push_unique(name)
    }
  }

  if not direct.is_empty() { sentences.push("Rubbed straight on: {direct.join("; ")}.") }
  if not carried.is_empty() {
    sentences.push("Only at second hand, off something else: {carried.first_items(3).join("; ")}.")
  }

  sentences
}

// The tracks that she can smell in a place, latest first.
pub fn Witness.tracks_at(self, place: Place) -> List<Track> {
  @tracks
    .filter(track => track.place == place and track.minute < @now and track.strength >= faintest)
    .sorted_by(track => -track.minute)
}

// Each age among these tracks, and who went which way then.
pub fn Witness.layers(self, tracks: [Track]) -> List<Text> {
  tracks.group_by(track => @age(track.minute)).map((age, layer) => {
    phrases = layer.map(track => {
      var phrase = call(@learned, track.who, track.strength)
      if track.is_rubbery { phrase.add(" (but all rubbery)") }
      phrase + if track.way is some(way) { " going {way.name}" } else { " standing about" }
    })

    "{age}: {phrases.join(if phrases.size == 2 { ", tangled with " } else { "; " })}."
  })
}

fn Witness.from_the_top(self, tracks: [Track]) -> List<Text> {
  layers = @layers(tracks)
  var depths =
    List.filled_by(layers.size, at => if at % 2 == 1 { "Under that" } else { "Below that" })
  if layers.size > 0 { depths[0] = "On top" }
  if layers.size > 2 { depths[layers.size - 1] = "Deep down" }
  List.filled_by(layers.size, at => "{depths[at]}, {layers[at]}")
}

fn is_their_latest(track: Track, tracks: [Track]) -> Bool {
  not tracks.any(other => other.who == track.who and other.minute > track.minute)
}

// What a bare "sniff" reads from the ground.
pub fn Witness.study(self, place: Place) -> List<Text> {
  tracks = @tracks_at(place)
  if tracks.is_empty() { return ["Nobody has been through here."] }
  @from_the_top(tracks.filter(track => {
    is_their_latest(track, tracks)
      or (track.way is some(way) and place.neighbor(way)?.zone != :village)
      or tracks.any(other => other.who == :guard and other.minute == track.minute)
  }))
}

// What the description of a place says of its ground.
pub fn Witness.glance(self, place: Place) -> Text {
  tracks = @tracks_at(place)
  var clear = tracks.filter(track => is_their_latest(track, tracks))
  older = clear.split_off(min(2, clear.size))
  var loudness = Map<Text, Int>()
  for track in older {
    if track.who == :guard {
      clear.push(track)
    } else {
      for note in notes(track.who, track.strength) {
        loudness.get_or_insert(note, 0) += track.strength
      }
    }
  }

  told = @from_the_top(clear).join(" ")
  rest = match loudness.keys().sorted_by(note => -loudness[note]) {
    [] => return told
    [only] => "mostly {only}"
    [first, second] => "mostly {first}, with {second}"
    [first, second, third, ..] => "mostly {first}, with {second} and {third}"
  }

  "{told} The rest has run together: {rest}."
}

pub fn Witness.wind(self, place: Place) -> Text {
  toward = @day.wind_toward(@now)
  from = match toward {
    :north => "south"
    :east => "west"
    :south => "north"
    :west => "east"
  }

  carried = Person.all
    .filter_map(who => (who, try @air.get((place, who))))
    .filter(((_, whiff)) => whiff.blown == toward)
    .sorted_by(((_, whiff)) => -whiff.strength)
    .map(((who, whiff)) => call(@learned, who, whiff.strength))
  if carried.is_empty() { return "The wind is from the {from}, with nobody on it." }
  "The wind is from the {from}, and brings me {carried.first_items(2).join(", and ")}."
}

pub fn Witness.people_at(self, place: Place) -> List<Person> {
  Person.all.filter(who => @day.stance(who, @now).place == place)
}

// In the order of `names`.
const noises: List<Text> = [
  "calling",
  "whistling flat",
  "counting something under her breath",
  "with a pony and a clank of cans",
  "with a great slow horse and a cough",
  "arguing with a cob",
  "humming",
  "breathing like a bull",
  "jingling with keys",
]

// Her whole reply to a bark.
pub fn Witness.bark(self, place: Place) -> Text {
  if @people_at(place).first() is some(who) {
    return "I explain everything, twice. \"Hush,\" says {call(@learned, who)}. It's up to me, then."
  }

  if place.zone != :village { return "I bark, and the country swallows it whole." }
  var heard = ""
  for (side, step) in [("north", (0, 1)), ("east", (1, 0)), ("south", (0, -1)), ("west", (-1, 0))] {
    for (who, name) in names {
      there = @day.stance(who, @now).place
      if there.zone == :village and (there.x - place.x, there.y - place.y) == step {
        called = if @learned.has(who) { name } else { "somebody" }
        heard.add(" From the {side} I hear {called}, {noises[Int(who)]}.")
      }
    }
  }

  if heard == "" {
    return "I bark. Three dogs answer, and none of them knows anything."
  }

  "I bark, and listen.{heard}"
}

// All that she could truly say he did, in order, each with its minute.
fn Witness.deeds(self) -> List<(Minute, Text)> {
  var deeds = List<(Minute, Text)>()
  for minute in 0..@now {
    stance = @day.stance(:guard, minute)
    place = stance.place.title
    if stance.touching is some(touch) {
      deeds.push(
        (
          minute,
          match touch {
            :person(who) => "shook hands with {call(@learned, who)}"
            :thing(:shoes) => "took off his shoes"
            :thing(thing) if stance.footing == :riding => "was riding on {thing.title}"
            :thing(thing) => "had his hand on {thing.title}"
          },
        )
      )
    }

    if stance.footing != :on_foot { continue }
    if stance.walks_off is some(way) { deeds.push((minute, "went {way.name} from {place}")) }
    next = @day.stance(:guard, minute + 1).footing
    if next == :on_foot { continue }
    deeds.push((minute, "vanished from {place}"))

    // She remembers the prints that carry on by the notes that they had when she found them.
    for strength in [100_000, faintest] {
      deeds.push(
        (
          minute,
          if next == :riding {
            "vanished from {place}, just as {call(@learned, @day.tale.lift.person, strength)} left it"
          } else {
            "walked out of {place} in the boots of {call(@learned, @day.tale.lender(), strength)}"
          },
        )
      )
    }
  }

  deeds
}

// Each sentence has to be something that he did, that long ago, and after the one before it. There
// has to be a hole between two of them just if he left a place in between, and she doesn't say so.
pub fn Witness.expect_true_retelling(self, retelling: Str) {
  if retelling == "I have nothing of his morning yet." { return }
  var untold = @deeds(), age = "", has_hole = false, accounted_until: Minute? = none
  for sentence in retelling.trim_suffix(".").split_text(". ") {
    if sentence == "Here there is a hole in the morning" {
      has_hole = true
      continue
    }

    (when, some(deed)) = sentence.cut_text(" he ") else panic("it's no deed that {sentence}")
    if when != "Then" { age = when.lower_ascii() }
    at = untold.find_where(((minute, done)) => done == deed and age == "{@naps_since(minute)} ago")
      else panic("it isn't so, or is out of order, that {age} he {deed}")
    minute = untold[at].0
    expect (sentence, has_hole)
      == (sentence, accounted_until is some(since) and @has_moved(since, minute))
    is_leaving = ["went ", "vanished ", "walked "].any(verb => deed.starts_with(verb))
    accounted_until = if is_leaving { minute + 1 } else { minute }
    has_hole = false
    untold.remove_range(0, at + 1)
  }

  expect not has_hole
}

// Whether he left a place in that time. A ride only counts where it begins.
fn Witness.has_moved(self, from: Minute, to: Minute) -> Bool {
  for minute in from..to {
    stance = @day.stance(:guard, minute)
    if stance.footing == :on_foot and stance.place != @day.stance(:guard, minute + 1).place {
      return true
    }
  }

  false
}
