// What people are like to meet. She goes by their noises and their hands, and hardly looks up.
import ./acquaintance { Acquaintances }
import ./people { Person }
import ./village { Place }
import ./wording
import ./world { World }

table noise(who: Person) -> Str {
  :guard     => "calling"
  :porter    => "whistling flat"
  :teacher   => "counting something under her breath"
  :milkwoman => "with a pony and a clank of cans"
  :coalman   => "with a great slow horse and a cough"
  :miller    => "arguing with a cob"
  :baker     => "humming"
  :smith     => "breathing like a bull"
  :sexton    => "jingling with keys"
}

pub fn presence(known: Acquaintances, who: Person) -> Text {
  line = "{wording.capitalized(known.call(who))} is here, {noise(who)}."
  if known.knows(who) { line } else { "{line} I could greet them." }
}

// Call this once she has learned them, since they say their names.
pub fn introduction(known: Acquaintances, who: Person) -> Text {
  name = known.call(who)
  said = match who {
    :guard => "\"There's my girl,\" says {name}."
    :porter =>
      "A sticky hand finds my ears. \"No use asking {name}, old girl. He never signed on.\""
    :teacher =>
      "A cool, chalky hand is offered to me properly. \"Good day. You may call me {name}.\""
    :milkwoman =>
      "A wet red hand, which I wash for her. \"Get on with you! {name} has nothing for dogs.\""
    :coalman => "A hand like a shovel thumps my side. \"Come to see old {name}, have you?\""
    :miller => "He pats me, and we both sneeze. \"Bless you,\" he says, \"and bless {name}.\""
    :baker =>
      "Warm fingers, with a crust in them! \"Now don't go telling folk that {name} is soft.\""
    :smith => "One huge, careful finger scratches my chin. \"{name},\" he says. It's a long speech."
    :sexton => "Cold knuckles, smelling of digging. \"We're in the same trade, you and {name}.\""
  }

  blend = "{who.top.name} over {who.heart.name} over {who.base.name}"
  "{said} So that is {name}: {blend}. I have it by heart now, however faint it gets."
}

pub fn reunion(known: Acquaintances, who: Person) -> Text {
  "I push my nose into {known.call(who)}'s coat, and am patted."
}

pub fn by_heart(known: Acquaintances) -> Text {
  blends = known.learned.map(who => {
    "{known.call(who)} ({who.top.name}, {who.heart.name}, {who.base.name})"
  })

  "I have by heart: {wording.joined(blends)}."
}

pub fn answer_to_bark(world: World, known: Acquaintances, place: Place) -> Text {
  if world.people_at(place).first() is some(who) {
    return "I explain everything, twice. \"Hush,\" says {known.call(who)}. It's up to me, then."
  }

  if place.zone != :village { return "I bark, and the country swallows it whole." }
  heard = world.people_next_door(place).map(((way, who)) => {
    "From the {way.name} I hear {known.call_by_ear(who)}, {noise(who)}."
  })

  if heard.is_empty() {
    return "I bark. Three dogs answer, and none of them knows anything."
  }

  "I bark, and listen. {heard.join(" ")}"
}

pub fn comings_and_goings(known: Acquaintances, before: [Person], after: [Person]) -> List<Text> {
  gone = before.filter(who => not after.has(who))
  come = after.filter(who => not before.has(who))
  gone.map(who => "Meanwhile, {known.call(who)} goes away.")
    + come.map(who => "Meanwhile, {known.call(who)} comes along, {noise(who)}.")
}
