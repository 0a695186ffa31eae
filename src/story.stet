// The beginning, the passing of the day, and the ways that it can end.
import ./acquaintance { Acquaintances }
import ./clock { Minute, afternoon_train }
import ./people { Person }
import ./pieces { Piece }
import ./tale { Errand, Tale }

pub fn opening(known: Acquaintances) -> List<Text> {
  guard = known.call(:guard)
  [
    "THE BRANCH LINE BY NOSE",
    "",
    "Every morning I race the nine o'clock from the bridge to the platform, and every morning I "
      + "win, and every morning {guard} leans out of the guard's van and throws me his bacon rind. "
      + "I have had him by heart since I was a pup: bacon over soot over wool.",
    "",
    "Today I win, and the van goes by, and it smells of nobody at all.",
    "",
    "The train comes back at one. He is going to be on it. He sleeps at the cottages, so that is "
      + "where his morning starts. (Type \"help\" for the words I know.)",
    "",
  ]
}

// What she hears, wherever she is, as the time goes from one minute to another.
pub fn sounds_between(from: Minute, to: Minute) -> List<Text> {
  var sounds = List<Text>()
  for minute in from + 1..=to {
    if minute % 60 == 0 {
      sounds.push("The church clock bangs {clock.hour_in_words(minute)}.")
    }

    if minute == afternoon_train {
      sounds.push("The train whistles in, waits, and goes on without him. I don't stop looking.")
    }
  }

  sounds
}

pub fn time_left(now: Minute) -> Text {
  (event, minute) = if now < afternoon_train {
    ("The train", afternoon_train)
  } else {
    ("Dusk", clock.dusk)
  }

  if clock.naps(minute - now) == 0 { return "{event} is almost here!" }
  "{event} is {clock.in_naps(minute - now)} away."
}

fn discovery(errand: Errand) -> Text {
  match errand {
    :watercress =>
      "He is in the black mud up to both knees, and the gumboots will not let go of it, or of him. "
        + "There is watercress in his cap."
    :mushrooms =>
      "He is on the wrong side of the shepherd's hut door, which only opens from mine. Under it "
        + "comes a draft of mushrooms, and language."
    :pears => "He is coming from above. Here is a ladder, lying down. Up there is a tree, with pears in it, "
      + "and a guard."
  }
}

pub fn found(tale: Tale, known: Acquaintances, held: [Piece], now: Minute) -> List<Text> {
  guard = known.call(:guard)
  [first, second] = tale.walk.calls_on
  has_it_all = Piece.all.all(piece => held.has(piece))
  news = if has_it_all { "but I know it already" } else { "and some of it is news to me" }
  [
    "And then the whole world is bacon, soot and wool, not old, not rubbed off on anything, but "
      + "warm and happening now. {guard}! {discovery(tale.errand)}",
    "",
    "\"There's my girl,\" he says, and his voice wobbles. I bark until people come.",
    "",
    "He tells them his morning, {news}. He only wanted some {tale.errand.name} for "
      + "the driver's birthday. He called on {known.call_by_ear(first)} at {first.home.title}, and "
      + "on {known.call_by_ear(second)} at {second.home.title}, and came away from "
      + "{tale.lender().home.title} with the gumboots. At {tale.carters_stop().title} he begged a "
      + "lift on {tale.lift.vehicle.title} from {known.call_by_ear(tale.lift.person)}, because of "
      + "his knee, and at {tale.errand.country.title} he changed, to save his good shoes.",
    "",
    if now < afternoon_train {
      "They hold the one o'clock for him, and I wait on the bridge. It comes round the bend with a "
        + "guard in it, and I run as I have never run, and I lose, because halfway along he throws "
        + "me the whole rasher."
    } else {
      "The train has gone without us, so we walk home, slowly, with his hand on my head. There "
        + "will be a nine o'clock tomorrow. I intend to win."
    },
    "",
    "THE END. I had {held.size} of the {Piece.all.size} pieces, and learned "
      + "{known.learned.size - 1} of the {Person.all.size - 1} people in the village.",
  ]
}

pub fn dusk(known: Acquaintances) -> List<Text> {
  [
    "The dew comes down and puts the whole day out, trail by trail. People go by with lanterns, "
      + "calling, and in the end it's they who bring {known.call(:guard)} home, cold and sheepish. "
      + "People! With those noses! I lie across his feet all night so that it can't happen again.",
    "",
    "THE END.",
  ]
}
