// How scents are laid down, passed on and lost. This module knows nothing of who is where.
import ./clock { Minute }
import ./people { Person, Thing }
import ./village { Direction, Place }

pub const full_strength = 1_000_000

pub type Strength = Int where 0 <= it <= full_strength

// Anywhere that a scent can lie. Each line of footprints out of a place is a spot of its own, named
// by when it was made, so a later journey lies over an earlier one and doesn't replace it.
pub type Spot =
  | ground(Place)
  | prints(Place, Direction, Minute)
  | air(Place)
  | thing(Thing)
  | coat(Person)

// A contact or a breeze passes on every scent that's on the spot which it names.
pub type Cause = visit(Person) | contact(Spot) | breeze(Spot)

// Whether a person's scent was rubbed straight on, and didn't come by way of something else.
pub fn Cause.is_touch_of(self, who: Person) -> Bool { self == :contact(:coat(who)) }

pub data Source { onto: Spot, cause: Cause }

// One person's scent on one spot, with the time and the cause of its latest renewal.
pub data Trace { strength: Strength, laid: Minute, cause: Cause }

pub type Scents { pub readonly traces: Map<(Spot, Person), Trace> }

type Thousandths = Int where 0 <= it < 1000

pub fn Scents.new() -> Scents {
  claim result.traces.is_empty()

  Scents { traces: Map() }
}

pub fn Scents.trace(self, spot: Spot, who: Person) -> Trace? { @traces.get((spot, who)) }

pub fn Scents.strength(self, spot: Spot, who: Person) -> Strength {
  @traces.get((spot, who))?.strength else 0
}

// Whether this cause could leave that much of a person's scent: either it's the person, or it comes
// from somewhere that had more.
pub spec fn Scents.accounts_for(self, cause: Cause, who: Person, strength: Int) -> Bool {
  match cause {
    :visit(visitor) => visitor == who
    :contact(from) | :breeze(from) => strength < @strength(from, who)
  }
}

// The scents a minute later. Every source draws on the scents as they were, so their order doesn't
// change any strength, and a breeze carries a scent one place a minute.
pub fn Scents.after(self, sources: [Source], now: Minute) -> Scents {
  // Each scent is either what's left of an old one, which is weaker, or the work of a source.
  claim every (spot, who), trace in result.traces { @explains(sources, now, spot, who, trace) }

  var next = @faded()
  for source in sources {
    invariant every (spot, who), trace in next { @explains(sources, now, spot, who, trace) }

    for person in Person.all {
      if @would_hide_touch(source, person) { continue }
      strength = @passed_on(source.cause, person)
      if strength > 0 and strength > (next.get((source.onto, person))?.strength else 0) {
        next[(source.onto, person)] = Trace { strength, laid: now, cause: source.cause }
      }
    }
  }

  Scents { traces: next }
}

pub spec fn Scents.explains(
  self,
  sources: [Source],
  now: Minute,
  spot: Spot,
  who: Person,
  trace: Trace,
) -> Bool {
  is_left_over = @trace(spot, who) is some(before) and is_remnant(trace, before)
  is_new = trace.laid == now
    and sources.has(Source { onto: spot, cause: trace.cause })
    and @accounts_for(trace.cause, who, trace.strength)
  is_left_over or is_new
}

pub spec fn is_remnant(trace: Trace, before: Trace) -> Bool {
  trace.strength < before.strength and trace.laid == before.laid and trace.cause == before.cause
}

fn Scents.faded(self) -> Map<(Spot, Person), Trace> {
  claim every key, trace in result {
    @traces.get(key) is some(before) and is_remnant(trace, before)
  }

  var faded = Map<(Spot, Person), Trace>()
  for key, trace in @traces {
    strength = trace.strength * kept_each_minute(key.0) / 1000
    if strength > 0 { faded[key] = Trace { ..trace, strength } }
  }

  faded
}

// Scent lasts for hours on the ground, and longest where it's damp, but only minutes in the air.
fn kept_each_minute(spot: Spot) -> Thousandths {
  match spot {
    :ground(place) | :prints(place, _, _) => if place.zone == :village { 995 } else { 997 }
    :air(_) => 800
    :thing(_) | :coat(_) => 998
  }
}

// A spot has one trace of each person, so what's brought at second hand would replace their own.
fn Scents.would_hide_touch(self, source: Source, who: Person) -> Bool {
  there = @trace(source.onto, who) else return false
  there.cause.is_touch_of(who) and not source.cause.is_touch_of(who)
}

fn Scents.passed_on(self, cause: Cause, who: Person) -> Strength {
  claim if result > 0 { @accounts_for(cause, who, result) }

  match cause {
    :visit(visitor) => if visitor == who { full_strength } else { 0 }
    :contact(from) => @strength(from, who) * 3 / 5
    :breeze(from) => @strength(from, who) * 2 / 5
  }
}
