// What really happens in the village from dawn to dusk. It's all settled before the game begins.
import random
import ./clock { Minute, dusk, morning_train }
import ./people { Person, Thing }
import ./routine { Planner, Routine, Stance }
import ./tale { Carter, Errand, Tale }
import ./village { Direction, Place }

const guard_sets_out = 60
const lift_leaves = 135
const wind_spell = 90

type Routines = List<Routine> where it.size == Person.all.size
type Winds = List<Direction> where it.size == dusk / wind_spell + 1

pub type Day { pub readonly tale: Tale, routines: Routines, winds: Winds }

// The seed decides the wind, and everybody's comings and goings that the tale doesn't.
pub fn Day.new(tale: Tale, seed: Int) -> Day {
  var rng = random.new(seed), routines = List<Routine>()
  for who in Person.all {
    routines.push(
      if who == :guard {
        guard_routine(tale)
      } else {
        with_rounds(early_plan(tale, who, edit rng), who.home, edit rng)
      }
    )
  }

  var winds = List<Direction>()
  for _ in 0..=dusk / wind_spell { winds.push(Direction.all[rng.below(Direction.all.size)]) }
  Day { tale, routines, winds }
}

pub fn Day.stance(self, who: Person, minute: Minute) -> Stance { @routines[Int(who)][minute] }

pub fn Day.wind_toward(self, minute: Minute) -> Direction { @winds[minute / wind_spell] }

// The wind changes at most every hour and a half.
pub proof fn wind_holds_steady(day: Day, earlier: Minute, later: Minute) {
  require 0 < earlier < later
  require day.wind_toward(earlier) != day.wind_toward(earlier - 1)
  require day.wind_toward(later) != day.wind_toward(later - 1)
  claim later - earlier >= 90
}

// Where a thing is. The gumboots are the lender's until the guard sets out to borrow them.
pub fn Day.place_of(self, thing: Thing, minute: Minute) -> Place {
  guard = @stance(:guard, minute)
  match thing.keeping {
    :fixed_at(place) => place
    :led_by(carter) => @stance(carter, minute).place
    :footwear if thing == :shoes and guard.footing == :in_gumboots => @tale.errand.country
    :footwear if thing == :gumboots and minute < guard_sets_out => @tale.lender().home
    :footwear => guard.place
  }
}

fn guard_routine(tale: Tale) -> Routine {
  var plan = Planner(Person.guard.home)
  plan.stay_until(guard_sets_out)
  plan.handle_fixture()
  for place in tale.walk.places {
    plan.walk_to(place)
    if tale.walk.calls_on.first_where(who => who.home == place) is some(friend) {
      plan.stay(1, :person(friend))
      plan.handle_fixture()
      plan.stay(12)
    }
  }

  carter = tale.lift.person
  plan.stay_until(lift_leaves - 1)
  plan.stay(1, :person(carter))
  plan.ride(carter_plan(tale, tale.lift).finish(), tale.lift.vehicle, tale.errand.country)
  plan.handle_fixture()
  plan.stay(5, :thing(:shoes))
  plan.put_on_gumboots()
  plan.stay(3)
  plan.walk_to(tale.errand.hollow)
  plan.finish()
}

// The other two carters leave the same stop an hour before and after the lift, for other country.
fn carter_plan(tale: Tale, carter: Carter) -> Planner {
  turn = (Int(carter) - Int(tale.lift)).floor_mod(3)
  leaves = lift_leaves + [0, -60, 60][turn]
  var plan = Planner(carter.person.home)
  plan.handle_fixture()
  plan.stay(1, :thing(carter.vehicle))
  plan.walk_to_by(tale.carters_stop(), leaves - 10)
  plan.handle_fixture()
  plan.stay_until(leaves)
  plan.walk_to(Errand.all[(Int(tale.errand) + turn) % 3].country)
  plan.stay(10, :thing(carter.vehicle))
  plan.walk_to(carter.person.home)

  // An early round could leave the stop in the same minute as the lift, and be mistaken for it.
  if plan.now() < lift_leaves { plan.stay_until(lift_leaves) }
  plan
}

// Gets somebody through the part of the morning that the tale depends on, and home again.
fn early_plan(tale: Tale, who: Person, edit rng: random.Rng) -> Planner {
  if Carter.all.first_where(each => each.person == who) is some(carter) {
    return carter_plan(tale, carter)
  }

  // The boots come first, so that they hold no scent but their owner's.
  var plan = Planner(who.home)
  if who == tale.lender() { plan.stay(5, :thing(:gumboots)) }
  run_errand(edit plan, who.home, edit rng)

  // The porter is there to be met when the game begins, and the rest when the guard calls.
  plan.stay_until(if who == :porter { morning_train + 20 } else { lift_leaves })
  plan
}

fn with_rounds(take early: Planner, home: Place, edit rng: random.Rng) -> Routine {
  var plan = early
  while plan.now() < dusk {
    plan.stay(rng.between(20, 110))
    run_errand(edit plan, home, edit rng)
  }

  plan.finish()
}

fn run_errand(edit plan: Planner, home: Place, edit rng: random.Rng) {
  places = Place.all.filter(place => place.zone == :village and place != home)
  plan.walk_to(places[rng.below(places.size)])
  plan.handle_fixture()
  plan.stay(5)
  plan.walk_to(home)
  plan.handle_fixture()
}
