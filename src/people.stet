// The villagers, the blend that each one smells of, and the things that they handle.
import ./village { Place }

pub type Note =
  | bacon
  | peppermint
  | violets
  | cream
  | beer
  | onions
  | cinnamon
  | iron
  | beeswax
  | soot
  | paraffin
  | soap
  | flour
  | wool
  | horse
  | smoke

// As a scent fades, its top note goes first, and then its heart. People share hearts and bases, so
// one note of an old trail could be any of three people.
pub table Person | home: Place | top: Note   | heart: Note | base: Note {
  guard          | :cottages   | :bacon      | :soot       | :wool
  porter         | :station    | :peppermint | :paraffin   | :wool
  teacher        | :school     | :violets    | :soap       | :wool
  milkwoman      | :dairy      | :cream      | :soap       | :horse
  coalman        | :coal_yard  | :beer       | :soot       | :horse
  miller         | :mill       | :onions     | :flour      | :horse
  baker          | :bakery     | :cinnamon   | :flour      | :smoke
  smith          | :forge      | :iron       | :soot       | :smoke
  sexton         | :churchyard | :beeswax    | :paraffin   | :smoke
}

pub fn Person.blend(self) -> [Note; 3] { [@top, @heart, @base] }

// Two notes are always enough to tell people apart.
claim every one: Person {
  every other: Person {
    one == other or one.heart != other.heart or one.base != other.base
  }
}

pub type Keeping = fixed_at(Place) | led_by(Person) | footwear

// A thing's `name` is what the player types for it.
pub table Thing | keeping: Keeping       | title: Str {
  bench         | :fixed_at(:station)    | "the bench"
  sacks         | :fixed_at(:mill)       | "the sacks"
  gate          | :fixed_at(:cottages)   | "the gate"
  scales        | :fixed_at(:coal_yard)  | "the scales"
  counter       | :fixed_at(:bakery)     | "the counter"
  pump          | :fixed_at(:green)      | "the pump"
  bellows       | :fixed_at(:forge)      | "the bellows"
  rope          | :fixed_at(:churchyard) | "the bell rope"
  churn         | :fixed_at(:dairy)      | "the churn"
  railings      | :fixed_at(:school)     | "the railings"
  stile         | :fixed_at(:meadow)     | "the stile"
  trough        | :fixed_at(:pasture)    | "the trough"
  stump         | :fixed_at(:wood)       | "the stump"
  float         | :led_by(:milkwoman)    | "the milk float"
  dray          | :led_by(:coalman)      | "the dray"
  cart          | :led_by(:miller)       | "the flour cart"
  shoes         | :footwear              | "the shoes"
  gumboots      | :footwear              | "the gumboots"
}

pub fn fixture_at(place: Place) -> Thing? {
  Thing.all.first_where(thing => thing.keeping == :fixed_at(place))
}
