test "everybody moves along the paths, and walks off the way that they go" (tale: Tale, seed: Int) {
  day = Day(tale, seed)
  for who in Person.all {
    for minute in 0..dusk {
      now = day.stance(who, minute)
      next = day.stance(who, minute + 1)
      if now.walks_off is some(direction) {
        expect now.place.neighbor(direction) == next.place
      } else if next.footing == :riding {
        expect now.place.distance_to(next.place) <= 1
      } else {
        expect now.place == next.place
      }
    }
  }
}

test "nobody reaches for what isn't there" (tale: Tale, seed: Int) {
  day = Day(tale, seed)
  for who in Person.all {
    for minute in 0..=dusk {
      stance = day.stance(who, minute)
      touch = stance.touching else continue
      expect stance.place == match touch {
        :thing(thing) => day.place_of(thing, minute)
        :person(other) => day.stance(other, minute).place
      }
    }
  }
}

test "all through the game, each vehicle is with its carter and his shoes are where he left them" (
  tale: Tale,
  seed: Int,
) {
  day = Day(tale, seed)
  for minute in morning_train..=dusk {
    expect day.place_of(:shoes, minute) == tale.errand.country
    expect day.place_of(:gumboots, minute) == tale.errand.hollow
    for carter in Carter.all {
      expect day.place_of(carter.vehicle, minute) == day.stance(carter.person, minute).place
    }
  }
}

test "the guard is alone in his hollow all through the game" (tale: Tale, seed: Int) {
  day = Day(tale, seed)
  for minute in morning_train..=dusk {
    expect day.stance(:guard, minute).place == tale.errand.hollow
    expect Person.all.count(who => day.stance(who, minute).place.zone == :hollow) == 1
  }
}

test "the porter meets the morning train" (tale: Tale, seed: Int) {
  expect Day(tale, seed).stance(:porter, morning_train).place == :station
}

fn expect_one_leaves_with_guard(tale: Tale, seed: Int) {
  day = Day(tale, seed)
  leavers = Person.all.filter(who => {
    stance = day.stance(who, lift_leaves - 1)
    stance.place == tale.carters_stop() and stance.walks_off is not none
  })

  expect leavers == [tale.lift.person]
}

test "nobody but his carter leaves the stop with the guard" (tale: Tale, seed: Int) {
  expect_one_leaves_with_guard(tale, seed)
}

test "not even a carter who is home early" {
  tale = Tale { walk: :west_loop, borrowed_on: :second, lift: :miller, errand: :watercress }
  expect_one_leaves_with_guard(tale, 17)
}
