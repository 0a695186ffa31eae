import ./people { Note, Person }
import ./scent { Strength, Trace }
import ./village { Direction }

fn walked(who: Person, way: Direction, laid: Minute, strength: Strength) -> Passing {
  Passing { who, way, trace: Trace { strength, laid, cause: :visit(who) } }
}

test "passings of one age share a layer, and older ones have fewer notes" {
  passings = [
    walked(:baker, :north, 295, 900_000),
    walked(:guard, :east, 200, 500_000),
    walked(:miller, :west, 198, 500_000),
    walked(:smith, :south, 10, 50_000),
  ]
  expect describe(passings, Acquaintances(), 300) == [
    "On top, still warm: somebody of cinnamon, flour and smoke going north.",
    "Under that, three naps old: Albert going east, tangled with somebody of flour and horse going west.",
    "Deep down, ten naps old: a rumor of smoke going south.",
  ]
}

test "a note that several people share is the loudest in their mixture" {
  passings = [walked(:baker, :north, 0, 400_000), walked(:miller, :west, 0, 300_000)]
  expect describe_mixture(passings)
    == "The rest has run together: mostly flour, with smoke and horse."
}

expect describe_mixture([walked(:smith, :south, 0, 50_000)])
  == "The rest has run together: mostly smoke."

type Smellable = Int where nose.faintest <= it <= scent.full_strength

// A note rises in rank as others fade, so an amount that went by rank would seem to grow.
test "a mixture says which note is loudest, and gives no other an amount" (
  first: (Person, Smellable),
  others: List<(Person, Smellable)>,
) {
  passings = (others + [first]).map(((who, strength)) => walked(who, :north, 0, strength))
  sentence = describe_mixture(passings)
  for word in sentence.trim_prefix("The rest has run together: mostly ").words() {
    expect word is "with" | "and" or Note.from_name(word.trim_chars(ascii_set(",."))) is not none
  }
}
