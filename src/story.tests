import ./people { Note }
import ./tale { Call, Carter, Walk }
import ./witness

test "he catches the train at every minute before one o'clock, and at none after" (tale: Tale) {
  for minute in clock.morning_train..=clock.dusk {
    ending = found(tale, Acquaintances(), Piece.all, minute).join(" ")
    hour = 5 + minute / 60
    expect ending.contains("They hold the one o'clock") == (hour < 13)
    expect ending.contains("The train has gone without us") == (hour >= 13)
  }
}

test time_left {
  240 => "The train is eight naps away."
  479 => "The train is almost here!"
  480 => "Dusk is ten naps away."
  779 => "Dusk is almost here!"
}

test "the ending tells each tale as it was, and names only those of its people that she knows" {
  walk = each(Walk.all)
  tale = Tale {
    walk,
    borrowed_on: each(Call.all),
    lift: each(Carter.all),
    errand: each(Errand.all),
  }

  [first, second] = walk.calls_on
  var known = Acquaintances(), called = List<Text>()
  for who in [first, second, tale.lift.person] {
    if each(false, true) { known.learn(who) }
    called.push(if known.knows(who) { witness.call(known.learned, who) } else { "somebody" })
  }

  ending = found(tale, known, Piece.all, 400).join(" ")
  witness.expect_no_stranger_named(known.learned, ending)
  lender = if tale.borrowed_on == :first { first } else { second }
  for fact in [
    "He only wanted some {tale.errand.name}",
    "called on {called[0]} at {first.home.title}, and on {called[1]} at {second.home.title},",
    "from {lender.home.title} with the gumboots",
    "At {walk.places[4].title} he begged a lift on {tale.lift.vehicle.title} from {called[2]},",
    "at {tale.errand.country.title} he changed",
  ] {
    expect ending.contains(fact)
  }
}

test "an ending only has the notes of people that she has learned" (
  tale: Tale,
  friends: List<Person>,
) {
  var known = Acquaintances()
  for who in friends { known.learn(who) }
  by_heart = known.learned.keys().flat_map(who => [who.top, who.heart, who.base])
  for ending in [
    found(tale, known, Piece.all, 400),
    found(tale, known, Piece.all, 500),
    dusk(known),
  ] {
    told = ending.join(" ").replace("the flour cart", "the cart")
    expect Note.all.filter(note => told.contains(note.name) and not by_heart.has(note)) == []
  }
}

test "she only knows his morning already with all five pieces" (tale: Tale) {
  var held = List<Piece>()
  for piece in Piece.all {
    if piece is :lift | :boots or each(false, true) { held.push(piece) }
  }

  ending = found(tale, Acquaintances(), held, each(400, 500)).join("\n")
  expect ending.contains("He tells them his morning, but I know it already. He only")
    == (held.size == 5)
  expect ending.contains("He tells them his morning, and some of it is news to me. He only")
    == (held.size < 5)
  expect ending.ends_with(
    "\nTHE END. I had {held.size} of the 5 pieces, and learned 0 of the 8 people in the village."
  )
}
