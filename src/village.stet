// The map. Places lie on a grid, and a path joins each pair that are side by side.
//
//                              fold
//                             pasture
//                churchyard    dairy      school
//                  bakery      green      forge     wood   orchard
//   withies meadow  mill      cottages   coal yard
//                             station

pub table Direction | east_by: Int | north_by: Int {
  north             | 0            | 1
  east              | 1            | 0
  south             | 0            | -1
  west              | -1           | 0
}

pub fn Direction.opposite(self) -> Direction {
  claim result.east_by == -@east_by and result.north_by == -@north_by

  Direction.all[(Int(self) + 2) % 4]
}

// A hollow is the far end of a way out into the country. No wind gets into it or out of it.
pub type Zone = village | country | hollow

// `word` is what the player types for the place.
pub table Place | x: Int | y: Int | zone: Zone | word: Str = name | title: Str {
  station       | 1      | -1     | :village   | _                | "the station"
  mill          | 0      | 0      | :village   | _                | "the mill"
  cottages      | 1      | 0      | :village   | _                | "the cottages"
  coal_yard     | 2      | 0      | :village   | "coal"           | "the coal yard"
  bakery        | 0      | 1      | :village   | _                | "the bakery"
  green         | 1      | 1      | :village   | _                | "the green"
  forge         | 2      | 1      | :village   | _                | "the forge"
  churchyard    | 0      | 2      | :village   | _                | "the churchyard"
  dairy         | 1      | 2      | :village   | _                | "the dairy"
  school        | 2      | 2      | :village   | _                | "the school"
  meadow        | -1     | 0      | :country   | _                | "the water meadow"
  withies       | -2     | 0      | :hollow    | _                | "the withies"
  pasture       | 1      | 3      | :country   | _                | "the high pasture"
  fold          | 1      | 4      | :hollow    | _                | "the old fold"
  wood          | 3      | 1      | :country   | _                | "the wood"
  orchard       | 4      | 1      | :hollow    | _                | "the lost orchard"
}

pub fn Place.neighbor(self, direction: Direction) -> Place? {
  for other in Place.all {
    if other.x == @x + direction.east_by and other.y == @y + direction.north_by { return other }
  }

  none
}

pub fn Place.distance_to(self, other: Place) -> Int { (other.x - @x).abs() + (other.y - @y).abs() }

// The first step of a shortest way to `goal`, or none for somebody who is there already.
pub fn Place.way_to(self, goal: Place) -> Direction? {
  claim (result is none) == (self == goal)
  claim if result is some(way) { @neighbor(way) is some(next) and @steps_toward(next, goal) }

  for direction in Direction.all {
    if @neighbor(direction) is some(next) and next.distance_to(goal) < @distance_to(goal) {
      return direction
    }
  }

  none
}

// The places on a shortest way to `goal`, which include `goal` and leave out this one.
pub fn Place.route_to(self, goal: Place) -> List<Place> {
  claim @starts_route(result, goal)
  claim (result.last() else self) == goal

  var route = List<Place>(), here = self
  while here.way_to(goal) is some(direction) {
    invariant here == (route.last() else self)

    here = here.neighbor(direction) else panic("way_to only gives a direction that has a path")
    route.push(here)
  }

  route
}

// Whether each of these places is a step toward `goal` from the one before, beginning here.
pub spec fn Place.starts_route(self, route: [Place], goal: Place) -> Bool {
  every at in 0..route.size {
    (if at == 0 { self } else { route[at - 1] }).steps_toward(route[at], goal)
  }
}

pub spec fn Place.steps_toward(self, next: Place, goal: Place) -> Bool {
  @distance_to(next) == 1 and next.distance_to(goal) < @distance_to(goal)
}

test "there's a shortest route between any two places" {
  from = each(Place.all)
  to = each(Place.all)
  route = from.route_to(to)
  expect route.size == from.distance_to(to)
  expect (route.last() else from) == to
}

test "the only way into a hollow is from the country" {
  hollow = each(Place.withies, :fold, :orchard)
  expect Direction.all.filter_map(way => hollow.neighbor(way)).map(next => next.zone) == [:country]
}
