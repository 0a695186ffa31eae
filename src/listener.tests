// A second account of what she has found, and so of which pieces she should have. It goes only by
// the words of her replies.
import ./people { Person, Thing }
import ./tale { Tale }
import ./village { Place }
import ./witness { name_of }

type Evidence =
  | arrived(Place)
  | learned(Person)
  | sniffed(Thing)
  | him_on_coat(Person)
  | him_on_thing(Thing)
  | lift_told
  | boots_told

pub type Listener { tale: Tale, heard: Set<Evidence> = Set() }

pub fn Listener.new(tale: Tale) -> Listener { Listener { tale } }

pub fn has_him_straight_on(line: Str) -> Bool {
  line.cut_text("Rubbed straight on: ").1 is some(rest) and rest.cut('.').0.contains("Albert")
}

fn person_greeted_in(told: Str) -> Person? {
  Person.all.first_where(who => {
    told.contains("So that is {name_of(who)}:") or told.contains("into {name_of(who)}'s coat")
  })
}

fn thing_sniffed_in(told: Str) -> Thing? {
  Thing.all.first_where(thing => told.lower_ascii().starts_with("{thing.title}. "))
}

// The thing or the coat that a reply is about, if any.
fn holder_in(reply: Str) -> Text? {
  if person_greeted_in(reply) is some(who) { return "{name_of(who)}'s coat" }
  thing_sniffed_in(reply).map(thing => "{thing.title}")
}

// What a reply says that each rubbed-off scent is on, and what it calls it, in its own order.
pub fn rubbings_in(reply: Str) -> List<(Text, Text)> {
  holder = holder_in(reply) else return []
  var found = List<(Text, Text)>()
  for heading in ["Rubbed straight on: ", "off something else: "] {
    rest = reply.cut_text(heading).1 else continue
    for scent in rest.cut('.').0.split_text("; ") { found.push((holder, scent.cut(',').0)) }
  }

  found
}

fn Listener.hear(edit self, lines: [Str]) {
  for at, line in lines {
    for place in Place.all {
      if line == place.title.upper_ascii() { @heard.add(:arrived(place)) }
    }

    if person_greeted_in(line) is some(who) {
      @heard.add(:learned(who))
      if has_him_straight_on(lines[at + 1]) { @heard.add(:him_on_coat(who)) }
    }

    if thing_sniffed_in(line) is some(thing) {
      @heard.add(:sniffed(thing))
      if has_him_straight_on(lines[at + 1]) { @heard.add(:him_on_thing(thing)) }
    }

    if line.contains("in the very same breath") { @heard.add(:lift_told) }
    if line.contains("These are somebody's boots") { @heard.add(:boots_told) }
  }
}

fn call_on(friend: Person) -> (Text, List<Evidence>) {
  match friend {
    :baker => ("the call at the bakery", [:him_on_coat(friend), :him_on_thing(:counter)])
    :sexton => ("the call at the churchyard", [:him_on_coat(friend), :him_on_thing(:rope)])
    :smith => ("the call at the forge", [:him_on_coat(friend), :him_on_thing(:bellows)])
    :teacher => ("the call at the school", [:him_on_coat(friend), :him_on_thing(:railings)])
    else => panic("he never calls on the {friend.name}")
  }
}

// The pieces whose evidence has all been told.
pub fn Listener.pieces(self) -> List<Text> {
  var walk: List<Evidence> = [:arrived(:cottages)]
  for place in @tale.walk.places { walk.push(:arrived(place)) }
  needs: List<(Text, List<Evidence>)> = [
    ("the walk", walk),
    call_on(@tale.walk.calls_on[0]),
    call_on(@tale.walk.calls_on[1]),
    ("the lift", [:lift_told, :learned(@tale.lift.person), :sniffed(@tale.lift.vehicle)]),
    ("the boots", [:boots_told, :learned(@tale.lender()), :sniffed(:shoes)]),
  ]

  needs
    .filter(((_, needed)) => needed.all(evidence => @heard.has(evidence)))
    .map(((piece, _)) => "{piece}")
}

// A reply has to announce just the pieces that it completes, and after them there may only be the
// clock, the train and an ending.
pub fn Listener.expect_announcements(edit self, reply: Str) {
  before = @pieces()
  @hear(reply.lines())
  var expected = List<Text>()
  for piece in @pieces().filter(piece => not before.has(piece)) {
    count = ["one", "two", "three", "four", "five"][before.size + expected.size]
    expected.push("That's a piece of his morning: {piece}. I have {count} of five.")
  }

  told = reply
    .cut_text("\n\nThe dew comes down").0
    .cut_text("\n\nAnd then the whole world").0
    .lines()
    .filter(
      line => not (line.starts_with("The church clock ") or line.starts_with("The train whistles "))
    )
  expect told.last_items(expected.size).join("\n") == expected.join("\n")
  expect reply.count("a piece of his morning") == expected.size
}

// What "think" should say of her pieces.
pub fn Listener.thoughts(self) -> Text {
  held = @pieces()
  list = match held.size {
    0 => "none"
    1 => held[0]
    else => "{held[..held.size - 1].join(", ")} and {held[held.size - 1]}"
  }

  question = if not held.has("the walk") {
    "Which way did he walk?"
  } else if held.count(piece => piece.starts_with("the call")) < 2 {
    "Who did he stop for, and what did he touch?"
  } else if not held.has("the lift") {
    "How did he leave, and what would still smell of him?"
  } else if not held.has("the boots") {
    "Where did he go next, and what did he leave behind?"
  } else {
    "I have it all."
  }

  "Pieces: {list}.\n{question}"
}
