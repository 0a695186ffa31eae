// Plays the day out a minute at a time, turning what people and the wind do into scent.
import ./clock { Minute, dusk }
import ./day { Day }
import ./people { Person, Thing }
import ./routine { Stance }
import ./scent { Scents, Source, Spot }
import ./village { Direction, Place }

pub type World { pub readonly day: Day, pub readonly now: Minute, pub readonly scents: Scents }
  // Every scent comes from a visit, a contact or a breeze that has really happened.
  claim every (spot, _), trace in @scents.traces {
    trace.laid <= @now and happens(@day, trace.laid, Source { onto: spot, cause: trace.cause })
  }
  // A visit leaves nobody's scent but the visitor's.
  claim every (_, who), trace in @scents.traces {
    if trace.cause is :visit(visitor) { visitor == who }
  }
  // The wind never gives away where the guard is stuck, and never brings anybody there.
  claim every (spot, _), trace in @scents.traces {
    if trace.cause is :breeze(from) {
      from != :air(@day.tale.errand.hollow) and spot != :air(@day.tale.errand.hollow)
    }
  }
  // The scents depend on the day and the time, and so on nothing that the dog does.
  claim identical(@scents, scents_at(@day, @now))

spec fn scents_at(day: Day, minute: Minute) -> Scents {
  if minute == 0 {
    scents_at_dawn()
  } else {
    scents_at(day, minute - 1).after(sources(day, minute), minute)
  }
}

pub fn World.at_dawn(take day: Day) -> World { World { day, now: 0, scents: scents_at_dawn() } }

// The dew has washed yesterday away, so people smell only of themselves.
fn scents_at_dawn() -> Scents {
  Scents().after(Person.all.map(who => Source { onto: :coat(who), cause: :visit(who) }), 0)
}

pub fn World.tick(edit self) {
  require @now < dusk
  claim @now == old @now + 1
  claim @follows(old self)

  // A smell only grows stronger if something really brings it: its owner, or a contact or a breeze
  // from a spot that smelled of them more strongly still.
  claim every (spot, who), trace in @scents.traces {
    if trace.strength >= (old @scents).strength(spot, who) {
      happens(@day, @now, Source { onto: spot, cause: trace.cause })
        and (old @scents).accounts_for(trace.cause, who, trace.strength)
    }
  }

  now = @now + 1
  @scents = @scents.after(sources(@day, now), now)
  @now = now
}

pub fn World.run_until(edit self, minute: Minute) {
  claim @now == max(old @now, minute)
  claim @follows(old self)

  while @now < minute {
    invariant @follows(old self)

    @tick()
  }
}

// Whether this is the same day, no earlier, and every scent that hasn't been laid since then is one
// that was there, and is weaker if any time has passed.
pub spec fn World.follows(self, earlier: World) -> Bool {
  identical(@day, earlier.day) and earlier.now <= @now and every key, trace in @scents.traces {
    if trace.laid <= earlier.now {
      earlier.scents.traces.get(key) is some(before)
        and if @now == earlier.now { trace == before } else { scent.is_remnant(trace, before) }
    }
  }
}

pub fn World.people_at(self, place: Place) -> List<Person> {
  claim every who: Person { result.has(who) == (@day.stance(who, @now).place == place) }

  Person.all.filter(who => @day.stance(who, @now).place == place)
}

// Everybody in a village place one step from this one, and the way to them, clockwise from north.
pub fn World.people_next_door(self, place: Place) -> List<(Direction, Person)> {
  claim every way: Direction {
    every who: Person { result.has((way, who)) == @is_next_door(place, way, who) }
  }

  Direction.all.flat_map(way => @people_toward(place, way).map(who => (way, who)))
}

fn World.people_toward(self, place: Place, way: Direction) -> List<Person> {
  claim every who: Person { result.has(who) == @is_next_door(place, way, who) }

  next = place.neighbor(way) else return []
  if next.zone == :village { @people_at(next) } else { [] }
}

// Whether the day's plan has them in the village at this minute, one step that way from `place`.
spec fn World.is_next_door(self, place: Place, way: Direction, who: Person) -> Bool {
  there = @day.stance(who, @now).place
  there.zone == :village and there.x == place.x + way.east_by and there.y == place.y + way.north_by
}

// The things here that she can get her nose to, which leaves out what the guard has with him.
pub fn World.things_at(self, place: Place) -> List<Thing> {
  has_guard = @day.stance(:guard, @now).place == place
  Thing.all.filter(thing => {
    @day.place_of(thing, @now) == place and not (has_guard and thing.keeping == :footwear)
  })
}

// What "really happens" means, in terms of where people are, what they touch and how the wind
// blows.
pub spec fn happens(day: Day, minute: Minute, source: Source) -> Bool {
  match source.cause {
    :visit(who) => {
      stance = day.stance(who, minute)
      source.onto == :coat(who)
        or source.onto == :air(stance.place)
        or (stance.footing == :on_foot and is_underfoot(source.onto, stance, minute))
    }
    :contact(from) => {
      guard = day.stance(:guard, minute)
      is_touching(day, minute, from, source.onto)
        or is_touching(day, minute, source.onto, from)
        or (from == :thing(:gumboots)
          and guard.footing == :in_gumboots
          and is_underfoot(source.onto, guard, minute))
    }
    :breeze(from) => {
      wind = day.wind_toward(minute)
      from is :air(upwind)
        and source.onto is :air(downwind)
        and downwind.x == upwind.x + wind.east_by
        and downwind.y == upwind.y + wind.north_by
        and upwind.zone != :hollow
        and downwind.zone != :hollow
    }
  }
}

spec fn is_underfoot(spot: Spot, stance: Stance, minute: Minute) -> Bool {
  match spot {
    :ground(place) => place == stance.place
    :prints(place, way, made) =>
      place == stance.place and stance.walks_off == way and made == minute
    :air(_) | :thing(_) | :coat(_) => false
  }
}

spec fn is_touching(day: Day, minute: Minute, toucher: Spot, touched: Spot) -> Bool {
  :coat(who) = toucher else return false
  stance = day.stance(who, minute)
  match touched {
    :thing(thing) =>
      stance.touching == :thing(thing) and day.place_of(thing, minute) == stance.place
    :coat(other) =>
      stance.touching == :person(other) and day.stance(other, minute).place == stance.place
    :ground(_) | :prints(_, _, _) | :air(_) => false
  }
}

fn sources(day: Day, minute: Minute) -> List<Source> {
  claim every source in result { happens(day, minute, source) }

  var all = breezes(day, minute)
  for who in Person.all {
    all.append(visits(day, minute, who))
    all.append(touches(day, minute, who))
  }

  all + boot_marks(day, minute)
}

fn visits(day: Day, minute: Minute, who: Person) -> List<Source> {
  claim every source in result { happens(day, minute, source) }

  stance = day.stance(who, minute)
  var spots: List<Spot> = [:coat(who), :air(stance.place)]
  if stance.footing == :on_foot { spots.append(underfoot(stance, minute)) }
  spots.map(onto => Source { onto, cause: :visit(who) })
}

// A touch passes scent both ways.
fn touches(day: Day, minute: Minute, who: Person) -> List<Source> {
  claim every source in result { happens(day, minute, source) }

  stance = day.stance(who, minute)
  touch = stance.touching else return []
  (touched, place) = match touch {
    :thing(thing) => (Spot.thing(thing), day.place_of(thing, minute))
    :person(other) => (Spot.coat(other), day.stance(other, minute).place)
  }

  if place != stance.place { panic("no routine reaches for what isn't there") }
  [
    Source { onto: touched, cause: :contact(:coat(who)) },
    Source { onto: :coat(who), cause: :contact(touched) },
  ]
}

// Rubber keeps the guard's own scent in, so his prints smell only of what was on the boots.
fn boot_marks(day: Day, minute: Minute) -> List<Source> {
  claim every source in result { happens(day, minute, source) }

  stance = day.stance(:guard, minute)
  if stance.footing != :in_gumboots { return [] }
  underfoot(stance, minute).map(onto => Source { onto, cause: :contact(:thing(:gumboots)) })
}

fn underfoot(stance: Stance, minute: Minute) -> List<Spot> {
  var spots: List<Spot> = [:ground(stance.place)]
  if stance.walks_off is some(way) { spots.push(:prints(stance.place, way, minute)) }
  spots
}

fn breezes(day: Day, minute: Minute) -> List<Source> {
  claim every source in result { happens(day, minute, source) }

  var all = List<Source>()
  for upwind in Place.all {
    downwind = upwind.neighbor(day.wind_toward(minute)) else continue
    if upwind.zone != :hollow and downwind.zone != :hollow {
      all.push(Source { onto: :air(downwind), cause: :breeze(:air(upwind)) })
    }
  }

  all
}
