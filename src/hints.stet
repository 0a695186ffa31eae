// What `hint` says: the next thing worth doing, at the furthest stage that she has reached.
import ./acquaintance { Acquaintances }
import ./clues { Clues, Lead }
import ./nose
import ./people { Person }
import ./pieces { Piece }
import ./tale { Tale }
import ./trail
import ./village { Place }
import ./world { World }

type Stage =
  | tracing_walk
  | where_he_stops(Place)  // This comes twice: before the lift, and again before the boots.
  | seeking_carter(Lead)
  | following_ride(Lead)
  | seeking_boots_owner(Lead)
  | seeking_shoes(Lead)
  | following_boots(Lead)

pub fn advice(clues: Clues, world: World, known: Acquaintances, here: Place) -> Text {
  match furthest_stage(clues, world.day.tale, known) {
    :tracing_walk => about_walk(clues, world, here)
    :where_he_stops(place) => "I should have a proper sniff at {place.title}, where he stops."
    :seeking_carter(lift) => about_carter(lift, world, known, here)
    :following_ride(lift) => follow_from(where_to_join_ride(lift, world, here), lift, known)
    :seeking_boots_owner(boots) =>
      "He borrowed those boots in the village, from {boots.owner(known)}. If I greet their "
        + "owner, I can follow them."
    :seeking_shoes(boots) => "I should sniff the shoes at {boots.place.title}."
    :following_boots(boots) => follow_from(boots.place, boots, known)
  }
}

// She can come on the clues in any order, so this works back from the end of his morning.
fn furthest_stage(clues: Clues, tale: Tale, known: Acquaintances) -> Stage {
  if clues.boots is some(boots) {
    if Piece.boots.is_held(clues, tale, known) { return :following_boots(boots) }
    if known.knows(boots.prints.who) { :seeking_shoes(boots) } else { :seeking_boots_owner(boots) }
  } else if clues.last_stop() is some(place) and clues.lift?.place != place {
    :where_he_stops(place)
  } else if clues.lift is some(lift) {
    if Piece.lift.is_held(clues, tale, known) {
      :following_ride(lift)
    } else {
      :seeking_carter(lift)
    }
  } else {
    :tracing_walk
  }
}

fn about_walk(clues: Clues, world: World, here: Place) -> Text {
  if has_passed(world, here, :guard) { return "I should follow his trail." }
  match world.day.tale.walk.route().last_where(place => clues.arrived_at.has(place)) {
    some(furthest) => "I should go to {furthest.title}, and pick up his trail."
    none => "He sleeps at the cottages."
  }
}

fn about_carter(lift: Lead, world: World, known: Acquaintances, here: Place) -> Text {
  (carter, called) = (lift.prints.who, lift.owner(known))
  if not (world.people_at(here).has(carter) or has_passed(world, here, carter)) {
    "I should go to {lift.place.title}, and pick up the trail of {called}."
  } else if known.knows(carter) {
    "I should find {called}, and sniff {world.day.tale.lift.vehicle.title}."
  } else {
    "He never walks if he can ride. I must follow {called} until I catch up, and greet them."
  }
}

fn where_to_join_ride(lift: Lead, world: World, here: Place) -> Place {
  is_on_ride = here.zone == :village
    and trail.part_of_ride(nose.passings(world, here), lift.prints) is not none
  if is_on_ride { here } else { lift.place }
}

fn follow_from(place: Place, lead: Lead, known: Acquaintances) -> Text {
  "I should follow {lead.owner(known)} from {place.title}."
}

fn has_passed(world: World, place: Place, who: Person) -> Bool {
  nose.passings(world, place).any(passing => passing.who == who)
}
