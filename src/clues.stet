// What the dog has found out about the guard's morning, and how she pieces it together. Clues hold
// people and not their names, so a blend that she learns later gets its name in the retelling.
import ./acquaintance { Acquaintances }
import ./clock { Minute }
import ./nose { Passing }
import ./people { Person, Thing }
import ./pieces { Piece }
import ./rubbings
import ./scent { Spot }
import ./tale { Tale }
import ./trail { Break }
import ./village { Direction, Place }
import ./wording
import ./world { World }

type Deed = met(Person) | handled(Thing) | left(Place, Direction) | stopped(Place)

// Within one minute, he touches things before he goes.
fn Deed.is_departure(self) -> Bool { self is :left(_, _) | :stopped(_) }

// Where he was next, if the deed tells her, given where he did it.
fn Deed.leads_to(self, place: Place) -> Place? {
  match self {
    :met(_) | :handled(_) => place
    :left(_, way) => place.neighbor(way)
    :stopped(_) => none
  }
}

data Occasion { minute: Minute, place: Place }

// Prints that carry on from where the guard's stop, as they were when she first found them.
pub data Lead { place: Place, prints: Passing }

// What she calls whoever made the prints.
pub fn Lead.owner(self, known: Acquaintances) -> Text {
  known.call(@prints.who, @prints.trace.strength)
}

pub type Clues {
  deeds: Map<Deed, Occasion>,
  pub readonly arrived_at: Set<Place> = Set(),
  pub readonly lift: Lead? = none,
  pub readonly boots: Lead? = none,
}

pub fn Clues.new() -> Clues { Clues { deeds: Map() } }

pub fn Clues.notice_ground(edit self, world: World, place: Place) {
  @arrived_at.add(place)
  for passing in nose.passings(world, place) {
    if passing.who != :guard { continue }
    deed: Deed = if passing.way is some(way) { :left(place, way) } else { :stopped(place) }
    @deeds[deed] = Occasion { minute: passing.trace.laid, place }
  }
}

// His scent on a thing or a coat only counts if it came straight from him.
pub fn Clues.notice_rubbing(edit self, world: World, spot: Spot) {
  trace = rubbings.guards_touch(world, spot) else return
  occasion = Occasion { minute: trace.laid, place: world.day.stance(:guard, trace.laid).place }
  if spot is :thing(thing) { @deeds[:handled(thing)] = occasion }
  if spot is :coat(who) { @deeds[:met(who)] = occasion }
}

pub fn Clues.notice_break(edit self, place: Place, found: Break) {
  match found {
    :lift(prints) => if @lift is none { @lift = Lead { place, prints } }
    :boots(prints) => if @boots is none { @boots = Lead { place, prints } }
  }
}

// Of the places where she has found that his prints stop, the latest in his morning.
pub fn Clues.last_stop(self) -> Place? {
  stop = try @deeds.keys().filter(deed => deed is :stopped(_)).max_by(deed => @deeds[deed].minute)
  @deeds[stop].place
}

// The pieces that she has all the evidence for.
pub fn Clues.pieces(self, tale: Tale, known: Acquaintances) -> List<Piece> {
  Piece.all.filter(piece => @has_piece(piece, tale, known))
}

pub fn Clues.has_piece(self, piece: Piece, tale: Tale, known: Acquaintances) -> Bool {
  match piece {
    :walk => tale.walk.route().all(place => @arrived_at.has(place))
    :first_call => @has_call_on(tale.walk.calls_on[0])
    :second_call => @has_call_on(tale.walk.calls_on[1])
    :lift => @lift is not none
      and known.knows(tale.lift.person)
      and @deeds.has(:handled(tale.lift.vehicle))
    :boots => @boots is not none and known.knows(tale.lender()) and @deeds.has(:handled(:shoes))
  }
}

fn Clues.has_call_on(self, friend: Person) -> Bool {
  @deeds.has(:met(friend))
    and people.fixture_at(friend.home) is some(thing)
    and @deeds.has(:handled(thing))
}

// His morning in the order that it happened, whatever order she found it in.
pub fn Clues.retell(self, known: Acquaintances, now: Minute) -> Text {
  if @deeds.is_empty() { return "I have nothing of his morning yet." }
  in_order = @deeds.entry_list().sorted_by(entry => (entry.value.minute, entry.key.is_departure()))
  var sentences = List<Text>(), last_age: Text? = none, next_place: Place? = none
  for entry in in_order {
    if next_place is some(expected) and expected != entry.value.place {
      sentences.push("Here there is a hole in the morning.")
    }

    next_place = entry.key.leads_to(entry.value.place)
    age = clock.in_naps(now - entry.value.minute)
    when = if last_age == age { "Then" } else { "{wording.capitalized(age)} ago" }
    sentences.push("{when} he {@describe(entry.key, known)}.")
    last_age = age
  }

  sentences.join(" ")
}

fn Clues.describe(self, deed: Deed, known: Acquaintances) -> Text {
  match deed {
    :met(who) => "shook hands with {known.call(who)}"
    :handled(:shoes) => "took off his shoes"
    :handled(thing) if thing.keeping is :led_by(_) => "was riding on {thing.title}"
    :handled(thing) => "had his hand on {thing.title}"
    :left(place, way) => "went {way.name} from {place.title}"
    :stopped(place) => if @lift is some(lead) and lead.place == place {
      "vanished from {place.title}, just as {lead.owner(known)} left it"
    } else if @boots is some(lead) and lead.place == place {
      "walked out of {place.title} in the boots of {lead.owner(known)}"
    } else {
      "vanished from {place.title}"
    }
  }
}
