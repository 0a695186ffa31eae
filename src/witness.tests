// What the tests know of the village without asking the code that they check.
import ./people { Person }

pub const names: List<(Person, Text)> = [
  (:guard, "Albert"),
  (:porter, "Wilf"),
  (:teacher, "Edith"),
  (:milkwoman, "Maud"),
  (:coalman, "Ned"),
  (:miller, "Jonas"),
  (:baker, "Hetty"),
  (:smith, "Bram"),
  (:sexton, "Silas"),
]

pub fn expect_no_stranger_named(learned: Set<Person>, reply: Str) {
  lowered = reply.lower_ascii()
  words = lowered.split_in(ascii_set(" \n.,:;!?'\"()-"))
  for (who, name) in names {
    if learned.has(who) { continue }
    expect not words.has(name.lower_ascii()) and not words.has(who.name)
  }
}

// What she should call somebody whom she smells in person.
pub fn call(learned: Set<Person>, who: Person) -> Text {
  if learned.has(who) { return names[Int(who)].1 }
  "somebody of {who.top.name}, {who.heart.name} and {who.base.name}"
}
