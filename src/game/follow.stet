// `follow`: she takes a trail one place on.
part of game

// If several trails fit the player's words, she goes after the freshest.
fn Game.follow(edit self, meaning: Meaning) -> Reply {
  claim @has_spent(journey(old @place, @place), old self)

  match @fit(meaning) {
    :in_person(who) => @follow_person(who)
    :on_the_ground(passings) => @follow_person(passings[0].who)
    :no_trail(answer) => [answer]
  }
}

fn Game.follow_person(edit self, who: Person) -> Reply {
  claim @has_spent(journey(old @place, @place), old self)

  passing = @prints_to_follow(who) else {
    if @world.people_at(@place).has(who) { return ["No need. {@title_for(who)} is right here."] }
    return ["There is no trail of {@known.call(who)} here."]
  }

  way = passing.way
    else return [@puzzle_over_break() else panic("only the guard's trail ever stops")]

  name = @known.call(who, passing.trace.strength)
  age = clock.staleness(@world.now - passing.trace.laid)
  if @step(way) is some(refusal) { return [refusal] }

  // The ride ends in the country, and there it's the guard that she wants again.
  if @place.zone == :village { @quarry = who }
  ["Nose down, tail up, {way.name} after {name}, {age}.", ""] + @describe_place()
}

fn Game.title_for(self, who: Person) -> Text { wording.capitalized(@known.call(who)) }

// She takes the freshest prints, which lead to their owner. But once she has the lift piece, she
// keeps to the carter's older ones, which were made with the guard on board.
fn Game.prints_to_follow(self, who: Person) -> Passing? {
  passings = nose.passings(@world, @place)
  if @clues.lift?.prints is some(lift) and lift.who == who and @has_piece(:lift) {
    if trail.part_of_ride(passings, lift) is some(passing) { return passing }
  }

  if @world.people_at(@place).has(who) { return none }
  passings.first_where(passing => passing.who == who)
}
