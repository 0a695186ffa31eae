// What the dog has found out about the guard's morning. Clues hold people and not their names, so a
// blend that she learns later gets its name in the retelling.
import ./acquaintance { Acquaintances }
import ./clock { Minute }
import ./nose { Passing }
import ./people { Person, Thing }
import ./rubbings
import ./scent { Spot }
import ./trail { Break }
import ./village { Direction, Place }
import ./world { World }

pub type Deed = met(Person) | handled(Thing) | left(Place, Direction) | stopped(Place)

pub data Occasion { minute: Minute, place: Place }

// Prints that carry on from where the guard's stop, as they were when she first found them.
pub data Lead { place: Place, prints: Passing }

// What she calls whoever made the prints.
pub fn Lead.owner(self, known: Acquaintances) -> Text {
  known.call(@prints.who, @prints.trace.strength)
}

pub type Clues {
  pub readonly deeds: Map<Deed, Occasion>,
  pub readonly arrived_at: Set<Place> = Set(),
  pub readonly lift: Lead? = none,
  pub readonly boots: Lead? = none,
}

pub fn Clues.new() -> Clues { Clues { deeds: Map() } }

pub fn Clues.notice_ground(edit self, world: World, place: Place) {
  @arrived_at.add(place)
  for passing in nose.passings(world, place) {
    if passing.who != :guard { continue }
    deed: Deed = if passing.way is some(way) { :left(place, way) } else { :stopped(place) }
    @deeds[deed] = Occasion { minute: passing.trace.laid, place }
  }
}

// His scent on a thing or a coat only counts if it came straight from him.
pub fn Clues.notice_rubbing(edit self, world: World, spot: Spot) {
  trace = rubbings.guards_touch(world, spot) else return
  occasion = Occasion { minute: trace.laid, place: world.day.stance(:guard, trace.laid).place }
  if spot is :thing(thing) { @deeds[:handled(thing)] = occasion }
  if spot is :coat(who) { @deeds[:met(who)] = occasion }
}

pub fn Clues.notice_break(edit self, place: Place, found: Break) {
  match found {
    :lift(prints) => if @lift is none { @lift = Lead { place, prints } }
    :boots(prints) => if @boots is none { @boots = Lead { place, prints } }
  }
}

// Of the places where she has found that his prints stop, the latest in his morning.
pub fn Clues.last_stop(self) -> Place? {
  stop = try @deeds.keys().filter(deed => deed is :stopped(_)).max_by(deed => @deeds[deed].minute)
  @deeds[stop].place
}
