// Describes what has rubbed off on a thing or a coat.
import ./acquaintance { Acquaintances }
import ./nose
import ./people { Person, Thing }
import ./scent { Spot, Trace }
import ./wording
import ./world { World }
import ./clock

const most_at_second_hand = 3

table own_smell(thing: Thing) -> Str {
  :bench    => "Green paint and the backs of knees."
  :sacks    => "Hemp and husk. Something small holds very still behind them."
  :gate     => "Tar, rust and sweet peas."
  :scales   => "Cold brass under black dust."
  :counter  => "I am not allowed to put my paws up. I put my paws up. Butter."
  :pump     => "Wet metal and moss."
  :bellows  => "Old leather, which would be good to chew."
  :rope     => "Hemp, bat, and the sweat of many Sundays."
  :churn    => "Scalded tin, with one drip that the scalding missed. Not any more."
  :railings => "Jam, all along, at the height of my nose."
  :stile    => "Damp oak and lichen."
  :trough   => "Green water and sheep's chins."
  :stump    => "Toadstools and beetle."
  :float    => "Sour milk in the cracks of the boards."
  :dray     => "Axle grease and wet sacking."
  :cart     => "Chaff, harness and sparrow."
  :shoes    => "Railway shoes, side by side on a stone, with nobody in them. Who takes off his paws?"
  :gumboots => "Rubber."
}

pub fn on_thing(world: World, known: Acquaintances, thing: Thing) -> List<Text> {
  found = describe(world, known, :thing(thing))
  var reply: List<Text> = ["{wording.capitalized(thing.title)}. {own_smell(thing)}"]
  reply.append(if found.is_empty() { ["Nobody has touched it today."] } else { found })
  if thing.keeping is :led_by(_) and guards_touch(world, :thing(thing)) is not none {
    reply.push("{known.call(:guard)} is all over the tailboard. He has been sitting on this!")
  }

  reply
}

pub fn on_coat(world: World, known: Acquaintances, who: Person) -> List<Text> {
  found = describe(world, known, :coat(who))
  if found.is_empty() { return ["There is nobody else on the coat."] }
  ["There is more on the coat."] + found
}

pub fn only_rubbed_on(holder: Str, called: Str) -> Text {
  "No trail here, but it was on {holder}: {called}."
}

pub fn guards_touch(world: World, spot: Spot) -> Trace? {
  trace = try nose.smell(world, spot, :guard)
  if trace.cause.is_touch_of(:guard) { trace } else { none }
}

// The scents on a spot that she tells of, strongest first: all that were rubbed straight on, and a
// few at second hand that she can tell apart.
data Rubbings { first_hand: List<(Person, Trace)>, second_hand: List<(Person, Trace)> }

fn rubbings_on(world: World, known: Acquaintances, spot: Spot) -> Rubbings {
  var first_hand = List<(Person, Trace)>(), carried = Map<Text, (Person, Trace)>()
  for (who, trace) in nose.scents_on(world, spot) {
    if spot == :coat(who) { continue }
    if trace.cause.is_touch_of(who) {
      first_hand.push((who, trace))
    } else {
      _ = carried.get_or_insert(known.call(who, trace.strength), (who, trace))
    }
  }

  Rubbings { first_hand, second_hand: carried.values().first_items(most_at_second_hand) }
}

pub fn in_the_order_told(world: World, known: Acquaintances, spot: Spot) -> List<(Person, Trace)> {
  found = rubbings_on(world, known, spot)
  found.first_hand + found.second_hand
}

fn describe(world: World, known: Acquaintances, spot: Spot) -> List<Text> {
  found = rubbings_on(world, known, spot)
  direct = found.first_hand.map(((who, trace)) => {
    "{known.call(who, trace.strength)}, {clock.staleness(world.now - trace.laid)}"
  })

  carried = found.second_hand.map(((who, trace)) => known.call(who, trace.strength))
  var sentences = List<Text>()
  if not direct.is_empty() { sentences.push("Rubbed straight on: {direct.join("; ")}.") }
  if not carried.is_empty() {
    sentences.push("Only at second hand, off something else: {carried.join("; ")}.")
  }

  sentences
}
