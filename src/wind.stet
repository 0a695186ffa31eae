// Describes what the wind brings her.
import ./acquaintance { Acquaintances }
import ./nose
import ./people { Person }
import ./scent { Trace }
import ./village { Place }
import ./wording
import ./world { World }

const most_on_the_wind = 2

// The scents on the wind that she tells of, strongest first.
pub fn scents_told(world: World, place: Place) -> List<(Person, Trace)> {
  copy nose.on_the_wind(world, place).first_items(most_on_the_wind)
}

pub fn describe(world: World, known: Acquaintances, place: Place) -> Text {
  from = comes_from(world)
  carried = scents_told(world, place).map(((who, trace)) => known.call(who, trace.strength))
  if carried.is_empty() { return "The wind is from the {from}, with nobody on it." }
  "The wind is from the {from}, and brings me {wording.joined(carried, ", and ")}."
}

pub fn only_blown_here(world: World, called: Str) -> Text {
  "Only on the wind, from the {comes_from(world)}: {called}."
}

fn comes_from(world: World) -> Text { world.day.wind_toward(world.now).opposite().name }
