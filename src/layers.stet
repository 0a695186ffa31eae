// Describes the scents that lie on the ground of a place, from the top layer down.
import ./acquaintance { Acquaintances }
import ./clock { Minute }
import ./nose { Passing }
import ./village { Place }
import ./wording
import ./world { World }

const people_at_a_glance = 2
const notes_in_a_mixture = 3

// What she notices on arriving: the latest people and her guard, with the rest as one mixture.
pub fn glance(world: World, known: Acquaintances, place: Place) -> List<Text> {
  var clear = List<Passing>(), blurred = List<Passing>()
  for depth, passing in latest_of_each(nose.passings(world, place)) {
    if depth < people_at_a_glance or passing.who == :guard {
      clear.push(passing)
    } else {
      blurred.push(passing)
    }
  }

  var sentences = describe(clear, known, world.now)
  if not blurred.is_empty() { sentences.push(describe_mixture(blurred)) }
  sentences
}

// What she finds with her nose down: everybody's latest passing, and any older one that stands out,
// by leading into the country or by being exactly as old as the guard's.
pub fn study(world: World, known: Acquaintances, place: Place) -> List<Text> {
  all = nose.passings(world, place)
  latest = latest_of_each(all)
  guards_time = all.first_where(passing => passing.who == :guard)?.trace.laid
  telling = all.filter(passing => {
    leaves_village = passing.way is some(way) and place.neighbor(way)?.zone != :village
    latest.has(passing) or leaves_village or guards_time == passing.trace.laid
  })

  describe(telling, known, world.now)
}

// Some of the passings here, latest first. Others may lie over them, so she gives no depths.
pub fn pick_out(passings: [Passing], known: Acquaintances, now: Minute) -> List<Text> {
  in_layers(passings, now).map(layer => wording.capitalized(describe_layer(layer, known, now)))
}

// One sentence for each layer of these passings, which have to run down from the top of the ground.
fn describe(passings: [Passing], known: Acquaintances, now: Minute) -> List<Text> {
  layers = in_layers(passings, now)
  var sentences = List<Text>()
  for depth, layer in layers {
    position = if depth == 0 {
      "On top"
    } else if depth > 1 and depth == layers.size - 1 {
      "Deep down"
    } else {
      ["Below that", "Under that"][depth % 2]
    }

    sentences.push("{position}, {describe_layer(layer, known, now)}")
  }

  sentences
}

fn describe_layer(layer: [Passing], known: Acquaintances, now: Minute) -> Text {
  joint = if layer.size == 2 { ", tangled with " } else { "; " }
  people = layer.map(passing => describe_passing(passing, known)).join(joint)
  "{clock.staleness(now - layer[0].trace.laid)}: {people}."
}

fn describe_passing(passing: Passing, known: Acquaintances) -> Text {
  name = known.call(passing.who, passing.trace.strength)
  way = passing.way else return "{name} standing about"
  "{name}{if passing.is_rubbery() { " (but all rubbery)" } else { "" }} going {way.name}"
}

fn describe_mixture(passings: [Passing]) -> Text {
  notes = nose.mixture(passings).first_items(notes_in_a_mixture).map(note => "{note.name}")
  others = if notes.size > 1 { ", with {wording.joined(notes[1..])}" } else { "" }
  "The rest has run together: mostly {notes[0]}{others}."
}

fn latest_of_each(passings: [Passing]) -> List<Passing> {
  var latest = List<Passing>()
  for passing in passings {
    if not latest.any(later => later.who == passing.who) { latest.push(passing) }
  }

  latest
}

// She can't tell ages apart by less than a nap, so what's that close makes one layer.
fn in_layers(passings: [Passing], now: Minute) -> List<List<Passing>> {
  passings.group_by(passing => clock.naps(now - passing.trace.laid)).values()
}
