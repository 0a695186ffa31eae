import ./clock { morning_train }
import ./tale { Tale }

fn at_train_time(tale: Tale, seed: Int) -> World {
  var world = World.at_dawn(Day(tale, seed))
  world.run_until(morning_train)
  world
}

// Whose prints lead from `place` toward `goal`.
fn walkers(world: World, place: Place, goal: Place) -> List<Person> {
  world.scents.traces.keys().filter_map(((spot, who)) => {
    :prints(from, way, _) = spot else return none
    if from == place and from.neighbor(way) == goal { who } else { none }
  })
}

test "the guard's own prints run from his gate to the carters' stop, and no further" (
  tale: Tale,
  seed: Int,
) {
  world = at_train_time(tale, seed)
  var from = Place.cottages
  for next in tale.walk.places {
    expect walkers(world, from, next).has(:guard)
    from = next
  }

  expect world.scents.traces.count((key, _) => key is (:prints(_, _, _), :guard)) == 5
}

test "his lift and his friends carry him on them" (tale: Tale, seed: Int) {
  world = at_train_time(tale, seed)
  expect world.scents.trace(:thing(tale.lift.vehicle), :guard)?.cause == :contact(:coat(:guard))
  expect world.scents.trace(:coat(tale.lender()), :guard)?.cause == :contact(:coat(:guard))
}

test "only his carter's prints ever lead from the village toward him" (tale: Tale, seed: Int) {
  var world = at_train_time(tale, seed)
  world.run_until(dusk)
  village = Place.all.filter(place => place.zone == :village)
  expect village.flat_map(place => walkers(world, place, tale.errand.country)) == [tale.lift.person]
}

test "the prints into the hollow smell only of the boots' owner" (tale: Tale, seed: Int) {
  world = at_train_time(tale, seed)
  expect walkers(world, tale.errand.country, tale.errand.hollow) == [tale.lender()]
}

// No game reaches this, since the carters are all back in the village by nine.
test "somebody in the country isn't next door to the village" (tale: Tale, seed: Int) {
  var world = World.at_dawn(Day(tale, seed))
  while world.people_at(tale.errand.country).is_empty() { world.tick() }
  for place in Place.all.filter(place => place.zone == :village) {
    expect world.people_next_door(place)
      .all(((_, who)) => not world.people_at(tale.errand.country).has(who))
  }
}

test "the porter is on the wind at the cottages only if it blows north" (tale: Tale, seed: Int) {
  world = at_train_time(tale, seed)
  trace = world.scents.trace(:air(:cottages), :porter)
  is_brought = trace?.laid == world.now and trace?.cause == :breeze(:air(:station))
  expect is_brought == (world.day.wind_toward(world.now) == :north)
}
