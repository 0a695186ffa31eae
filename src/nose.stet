// What the dog can make out of the scents that are there.
import ./people { Note, Person }
import ./scent { Spot, Strength, Trace }
import ./village { Direction, Place }
import ./world { World }

// Anything weaker is still there, but she can't smell it.
pub const faintest = 20_000

pub type NoteCount = u8 where it <= 3

// How many of a blend's three notes she can smell at that strength. They fade from the top.
pub fn notes_left(strength: Strength) -> NoteCount {
  if strength >= 700_000 { return 3 }
  if strength >= 100_000 { return 2 }
  if strength >= faintest { 1 } else { 0 }
}

// The notes that are left of a person's blend, from the top down.
pub fn notes(who: Person, strength: Strength) -> List<Note> {
  copy who.blend().last_items(notes_left(strength))
}

// Fading never brings out a note that she couldn't smell before.
pub proof fn fading_only_loses_notes(who: Person, weaker: Strength, stronger: Strength) {
  require weaker <= stronger
  claim every note in notes(who, weaker) { notes(who, stronger).has(note) }
}

test notes {
  :baker, 1_000_000 => [:cinnamon, :flour, :smoke]
  :baker, 300_000   => [:flour, :smoke]
  :baker, 20_000    => [:smoke]
  :baker, 19_999    => []
}

// Somebody's passing through a place. With no `way`, they stood there and no prints of theirs
// leave.
pub data Passing { who: Person, trace: Trace, way: Direction? }

// Whether it was made with something that the scent had only rubbed off on.
pub fn Passing.is_rubbery(self) -> Bool { @trace.cause is :contact(_) }

pub fn smell(world: World, spot: Spot, who: Person) -> Trace? {
  // She smells only what's really there, and all of it that's strong enough.
  claim (result is not none) == (world.scents.strength(spot, who) >= faintest)
  claim if result is some(trace) { world.scents.trace(spot, who) == trace }

  trace = try world.scents.trace(spot, who)
  if trace.strength >= faintest { trace } else { none }
}

// Everybody that she can smell on a spot, strongest first.
pub fn scents_on(world: World, spot: Spot) -> List<(Person, Trace)> {
  claim every (who, trace) in result {
    world.scents.trace(spot, who) == trace and trace.strength >= faintest
  }

  found = Person.all.filter_map(who => (who, try smell(world, spot, who)))
  found.sorted_by(((_, trace)) => -trace.strength)
}

// Everything that the ground here has to tell, latest first. What's laid this very minute is from
// somebody who hasn't gone yet, so it's left out.
pub fn passings(world: World, place: Place) -> List<Passing> {
  claim every passing in result { really_passed(world, place, passing) }
  claim every at in 1..result.size { result[at - 1].trace.laid >= result[at].trace.laid }

  var found = List<Passing>()
  for (spot, who), trace in world.scents.traces {
    if spot is :prints(from, way, _) and from == place and trace.strength >= faintest {
      found.push(Passing { who, trace, way })
    }
  }

  for (who, trace) in scents_on(world, :ground(place)) {
    has_left = found.any(passing => passing.who == who and passing.trace.laid == trace.laid)
    if not has_left { found.push(Passing { who, trace, way: none }) }
  }

  found.retain(passing => passing.trace.laid < world.now)
  found.sorted_by(passing => -passing.trace.laid)
}

// Whether the day's plan has them here at that minute, and going that way. A scent that was only
// rubbed onto the ground has to be from the guard, in the gumboots.
spec fn really_passed(world: World, place: Place, passing: Passing) -> Bool {
  is_rubbed_off = passing.trace.cause is :contact(_)
  stance = world.day.stance(if is_rubbed_off { :guard } else { passing.who }, passing.trace.laid)
  passing.trace.laid <= world.now
    and stance.place == place
    and (passing.way is none or passing.way == stance.walks_off)
    and stance.footing == if is_rubbed_off { :in_gumboots } else { :on_foot }
}

// Whose prints lead that way from here, as far as she can smell.
pub fn walkers(world: World, place: Place, way: Direction) -> List<Person> {
  claim every who: Person { result.has(who) == has_prints(world, place, way, who) }

  var found = List<Person>()
  for (spot, who), trace in world.scents.traces {
    if spot is :prints(from, toward, _) and from == place and toward == way {
      if trace.strength >= faintest { found.push(who) }
    }
  }

  found
}

pub spec fn has_prints(world: World, place: Place, way: Direction, who: Person) -> Bool {
  any (spot, owner), trace in world.scents.traces {
    owner == who
      and trace.strength >= faintest
      and spot is :prints(from, toward, _)
      and from == place
      and toward == way
  }
}

// Who the wind is bringing to this place, strongest first.
pub fn on_the_wind(world: World, place: Place) -> List<(Person, Trace)> {
  // Each is really in the air here, and was blown from the side that the wind is on now.
  claim every (who, trace) in result {
    wind = world.day.wind_toward(world.now)
    world.scents.trace(:air(place), who) == trace
      and trace.cause is :breeze(:air(from))
      and from.x + wind.east_by == place.x
      and from.y + wind.north_by == place.y
  }

  upwind = place.neighbor(world.day.wind_toward(world.now).opposite()) else return []
  scents_on(world, :air(place)).filter(((_, trace)) => trace.cause == :breeze(:air(upwind)))
}

// The notes of several scents run together, loudest first.
pub fn mixture(passings: [Passing]) -> List<Note> {
  var loudness = Map<Note, Int>()
  for passing in passings {
    for note in notes(passing.who, passing.trace.strength) {
      loudness.get_or_insert(note, 0) += passing.trace.strength
    }
  }

  loudness.keys().sorted_by(note => -loudness[note])
}
