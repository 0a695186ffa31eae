import ./clock { Minute, dusk, morning_train }
import ./day { Day }
import ./routine { Touch }
import ./tale { Tale }
import ./witness { names }

// Everybody who has touched that thing or person so far, with the age of their latest touch.
fn touchers(day: Day, now: Minute, touched: Touch) -> List<Text> {
  minutes = List.filled_by(now + 1, minute => minute)
  names.filter_map(((who, name)) => {
    latest = try minutes.last_where(minute => {
      day.stance(who, minute).touching == touched
        or (touched is :person(other) and day.stance(other, minute).touching == :person(who))
    })

    "{name}, {clock.staleness(now - latest)}"
  })
}

fn told_at_first_hand(reply: [Text]) -> List<Text> {
  for line in reply {
    told = line.strip_prefix("Rubbed straight on: ") else continue
    return told.trim_suffix(".").split_text("; ").map(part => "{part}")
  }

  []
}

// This goes by the plan alone. It has no strengths in it, so it can't share a slip with the code.
test "all day, she tells of just those who touched a thing or a coat as rubbed straight on" (
  tale: Tale,
  seed: Int,
) {
  set_time_limit(120s)
  var world = World.at_dawn(Day(tale, seed)), known = Acquaintances()
  for who in Person.all { known.learn(who) }
  for now in morning_train..=dusk by 60 {
    world.run_until(now)
    for thing in Thing.all {
      expect told_at_first_hand(on_thing(world, known, thing)).sorted()
        == touchers(world.day, now, :thing(thing)).sorted()
    }

    for who in Person.all {
      expect told_at_first_hand(on_coat(world, known, who)).sorted()
        == touchers(world.day, now, :person(who)).sorted()
    }
  }
}
