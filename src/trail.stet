// Which prints to follow, and what to make of a place where the guard's own stop.
import ./acquaintance { Acquaintances }
import ./nose { Passing }

// The most minutes between a ride's first prints and its last. It has little room to grow, since
// after a short ride the carter is soon back in the village, making prints that lead home.
const longest_ride = 20

// The guard stood here, and none of his prints leave. These are the prints that may be his way out.
pub type Break =
  | lift(Passing)   // They leave in the very minute that he stops.
  | boots(Passing)  // They were made with something that the scent had only rubbed off on.

pub fn break_in(passings: [Passing]) -> Break? {
  guard = try passings.first_where(passing => passing.who == :guard)
  if guard.way is not none { return none }
  for passing in passings {
    if passing.way is none { continue }
    if passing.is_rubbery() { return :boots(passing) }
    if passing.trace.laid == guard.trace.laid { return :lift(passing) }
  }

  panic("the prints that carry on from the guard's last until dusk")
}

pub fn describe_break(found: Break, known: Acquaintances) -> Text {
  guard = known.call(:guard)
  match found {
    :lift(passing) =>
      "{guard} stands here, and stands, and then stops, like a sausage. Not one print of his "
        + "leaves. But in the very same breath {sets_off(passing, known)}."
    :boots(passing) =>
      "{guard} comes down out of nowhere, stands about, and stops again! And where he stops, "
        + "{sets_off(passing, known)}. But it's all rubber, with no warm foot behind it. "
        + "These are somebody's boots, without the somebody."
  }
}

fn sets_off(passing: Passing, known: Acquaintances) -> Text {
  way = passing.way else panic("a break only holds prints that leave")
  "{known.call(passing.who, passing.trace.strength)} sets off {way.name}"
}

// The prints here that belong to the same journey as the guard's lift, under any later ones.
pub fn part_of_ride(passings: [Passing], lift: Passing) -> Passing? {
  passings.last_where(passing => {
    passing.who == lift.who and 0 <= passing.trace.laid - lift.trace.laid <= longest_ride
  })
}
