// The five pieces of the guard's morning: what each one takes, and what she says of them.
import ./acquaintance { Acquaintances }
import ./clues { Clues }
import ./people { Person }
import ./tale { Tale }
import ./wording

// She always tells of them in this order.
pub table Piece | question: Str {
  walk          | "Which way did he walk?"
  first_call    | "Who did he stop for, and what did he touch?"
  second_call   | "Who did he stop for, and what did he touch?"
  lift          | "How did he leave, and what would still smell of him?"
  boots         | "Where did he go next, and what did he leave behind?"
}

// The pieces that she has all the evidence for.
pub fn all_held(clues: Clues, tale: Tale, known: Acquaintances) -> List<Piece> {
  Piece.all.filter(piece => piece.is_held(clues, tale, known))
}

pub fn Piece.is_held(self, clues: Clues, tale: Tale, known: Acquaintances) -> Bool {
  match self {
    :walk => tale.walk.route().all(place => clues.arrived_at.has(place))
    :first_call => has_call_on(clues, tale.walk.calls_on[0])
    :second_call => has_call_on(clues, tale.walk.calls_on[1])
    :lift => clues.lift is not none
      and known.knows(tale.lift.person)
      and clues.deeds.has(:handled(tale.lift.vehicle))
    :boots =>
      clues.boots is not none and known.knows(tale.lender()) and clues.deeds.has(:handled(:shoes))
  }
}

fn has_call_on(clues: Clues, friend: Person) -> Bool {
  clues.deeds.has(:met(friend))
    and people.fixture_at(friend.home) is some(thing)
    and clues.deeds.has(:handled(thing))
}

fn Piece.title(self, tale: Tale) -> Text {
  [first, second] = tale.walk.calls_on
  match self {
    :walk => "the walk"
    :first_call => "the call at {first.home.title}"
    :second_call => "the call at {second.home.title}"
    :lift => "the lift"
    :boots => "the boots"
  }
}

// A line for each piece that she has now and didn't have before.
pub fn announce(tale: Tale, before: [Piece], after: [Piece]) -> List<Text> {
  var lines = List<Text>()
  for piece in after {
    if before.has(piece) { continue }
    count = wording.in_words(before.size + lines.size + 1)
    lines.push("That's a piece of his morning: {piece.title(tale)}. I have {count} of five.")
  }

  lines
}

pub fn list(tale: Tale, held: [Piece]) -> Text {
  if held.is_empty() { return "Pieces: none." }
  "Pieces: {wording.joined(held.map(piece => piece.title(tale)))}."
}

pub fn next_question(held: [Piece]) -> Text {
  missing = Piece.all.first_where(piece => not held.has(piece)) else return "I have it all."
  missing.question
}
