// One person's day, minute by minute, and a planner that writes it out.
import ./clock { dusk }
import ./people { Person, Thing }
import ./village { Direction, Place }

// Neither a passenger nor somebody in borrowed gumboots puts their own scent on the ground.
pub type Footing = on_foot | riding | in_gumboots

pub type Touch = thing(Thing) | person(Person)

// What somebody is doing during one minute.
pub data Stance {
  place: Place,
  footing: Footing = :on_foot,
  touching: Touch? = none,
  walks_off: Direction? = none,  // They're in the next place that way a minute later.
}

pub type Routine = List<Stance> where it.size == dusk + 1

const minutes_passing_through = 5

pub type Planner { pub readonly place: Place, footing: Footing = :on_foot, stances: List<Stance> }

pub fn Planner.new(home: Place) -> Planner {
  Planner { place: home, stances: [Stance { place: home }] }
}

// The first minute that has no plan yet.
pub fn Planner.now(self) -> Int { @stances.size }

pub fn Planner.stay(edit self, minutes: Size, touching: Touch? = none) {
  @stances.grow_by(minutes, Stance { place: @place, footing: @footing, touching })
}

pub fn Planner.stay_until(edit self, minute: Int) {
  require minute >= @now()

  @stay(minute - @now())
}

pub fn Planner.handle_fixture(edit self) {
  thing = people.fixture_at(@place) else panic("nobody handles anything in a hollow")
  @stay(1, :thing(thing))
}

pub fn Planner.walk_to(edit self, goal: Place) {
  for next in @place.route_to(goal) {
    @stances[@stances.size - 1].walks_off = @place.way_to(next)
    @place = next
    @stay(minutes_passing_through)
  }
}

// Sets off so as to be at `goal`, and free for something else, at exactly that minute.
pub fn Planner.walk_to_by(edit self, goal: Place, minute: Int) {
  @stay_until(minute - minutes_passing_through * @place.distance_to(goal))
  @walk_to(goal)
}

// Goes wherever the driver goes, on the back of the vehicle, and gets down at `goal`.
pub fn Planner.ride(edit self, driver: Routine, vehicle: Thing, goal: Place) {
  while @place != goal {
    @place = driver[@now()].place
    @stances.push(Stance { place: @place, footing: :riding, touching: :thing(vehicle) })
  }
}

pub fn Planner.put_on_gumboots(edit self) { @footing = :in_gumboots }

// Whatever was planned for after dusk never happens.
pub fn Planner.finish(take self) -> Routine {
  var stances = @stances
  stances.grow_to(dusk + 1, Stance { place: @place, footing: @footing })
  stances.truncate(dusk + 1)
  stances
}
