// What the dog can make out of the scents that are there.
import ./people { Note, Person }
import ./scent { Strength }

// Anything weaker is still there, but she can't smell it.
pub const faintest = 20_000

// The notes that are left of a person's blend, from the top down.
pub fn notes(who: Person, strength: Strength) -> List<Note> {
  if strength >= 700_000 { return [who.top, who.heart, who.base] }
  if strength >= 100_000 { return [who.heart, who.base] }
  if strength >= faintest { [who.base] } else { [] }
}

// Fading never brings out a note that she couldn't smell before.
pub proof fn fading_only_loses_notes(who: Person, weaker: Strength, stronger: Strength) {
  require weaker <= stronger
  claim every note in notes(who, weaker) { notes(who, stronger).has(note) }
}

test notes {
  :baker, 1_000_000 => [:cinnamon, :flour, :smoke]
  :baker, 300_000   => [:flour, :smoke]
  :baker, 20_000    => [:smoke]
  :baker, 19_999    => []
}
