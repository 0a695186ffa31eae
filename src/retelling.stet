// How she retells the guard's morning from her clues, when she thinks.
import ./acquaintance { Acquaintances }
import ./clock { Minute }
import ./clues { Clues, Deed }
import ./village { Place }
import ./wording

// His morning in the order that it happened, whatever order she found it in.
pub fn retell(clues: Clues, known: Acquaintances, now: Minute) -> Text {
  if clues.deeds.is_empty() { return "I have nothing of his morning yet." }
  in_order =
    clues.deeds.entry_list().sorted_by(entry => (entry.value.minute, is_departure(entry.key)))
  var sentences = List<Text>(), last_age: Text? = none, next_place: Place? = none
  for entry in in_order {
    if next_place is some(expected) and expected != entry.value.place {
      sentences.push("Here there is a hole in the morning.")
    }

    next_place = place_after(entry.key, entry.value.place)
    age = clock.in_naps(now - entry.value.minute)
    when = if last_age == age { "Then" } else { "{wording.capitalized(age)} ago" }
    sentences.push("{when} he {describe(entry.key, clues, known)}.")
    last_age = age
  }

  sentences.join(" ")
}

// Within one minute, he touches things before he goes.
fn is_departure(deed: Deed) -> Bool { deed is :left(_, _) | :stopped(_) }

// Where he was next, if the deed tells her, given where he did it.
fn place_after(deed: Deed, place: Place) -> Place? {
  match deed {
    :met(_) | :handled(_) => place
    :left(_, way) => place.neighbor(way)
    :stopped(_) => none
  }
}

fn describe(deed: Deed, clues: Clues, known: Acquaintances) -> Text {
  match deed {
    :met(who) => "shook hands with {known.call(who)}"
    :handled(:shoes) => "took off his shoes"
    :handled(thing) if thing.keeping is :led_by(_) => "was riding on {thing.title}"
    :handled(thing) => "had his hand on {thing.title}"
    :left(place, way) => "went {way.name} from {place.title}"
    :stopped(place) => if clues.lift is some(lead) and lead.place == place {
      "vanished from {place.title}, just as {lead.owner(known)} left it"
    } else if clues.boots is some(lead) and lead.place == place {
      "walked out of {place.title} in the boots of {lead.owner(known)}"
    } else {
      "vanished from {place.title}"
    }
  }
}
