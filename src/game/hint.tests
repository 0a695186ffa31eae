import ../player { Player }
import ../witness { name_of }

test "hint gives just her advice, and changes nothing" {
  var game = Game(3)
  expect game.say("hint") == "He sleeps at the cottages."
  expect game == Game(3)
}

test "hint is about the furthest point that she has reached" {
  var game = Game.telling(pears_by_dray, 1)
  game.known.learn(:coalman)
  _ = game.say("go green")
  expect game.say("hint").contains("a proper sniff at the green")
  game.grant_sniff(:dray)
  _ = game.play("sniff, east, east")
  expect game.say("hint").contains("a proper sniff at the wood")
  _ = game.say("sniff")
  expect game.say("hint").contains("borrowed those boots in the village, from somebody of flour")
}

test "hint sends her to the shoes before it sends her after the boots" {
  var game = Game.after(3, to_the_lift_piece_by_bram)
  expect game.play("go dairy, north, hint")
    == "I should have a proper sniff at the high pasture, where he stops."
  expect game.play("sniff, hint") == "I should sniff the shoes at the high pasture."
  expect game.say("sniff the shoes at the high pasture").ends_with(announcement("the boots", "two"))
  expect not game.say("sniff shoes").contains("a piece")
  expect game.say("hint") == "I should follow Bram from the high pasture."
}

// ## Advice that can be carried out

test "she follows his trail when she has advised it, and knows him by his bacon" {
  var game = Game.after(3, "north")
  expect game.say("hint") == "I should follow his trail."
  expect game.say("follow his trail")
    .starts_with("Nose down, tail up, west after Albert, six naps old.\n\nTHE MILL")
  expect game.say("follow bacon")
    .starts_with("Nose down, tail up, north after Albert, six naps old.\n\nTHE BAKERY")
  expect game.say("sniff him").lines()[0] == "Six naps old: Albert going east."
  expect game.say("sniff Albert at the bakery") == "Six naps old: Albert going east."
  expect game.say("follow boots") == no_trail and game.say("sniff teapot") == no_trail
}

test "she sniffs at the school when she has advised it, but not at the forge from there" {
  var game = Game.after(3, "go school")
  expect game.say("hint").contains("I should have a proper sniff at the school")
  expect game.say("sniff at the forge") == "I can only sniff where I am."
  expect game.would_say("sniff at the school") == game.would_say("sniff")
}

fn Game.expect_advice_understood(self) {
  hint = @would_say("hint")
  if hint.cut_text("I should ").1 is some(rest) {
    advice = rest.cut('.').0.trim_prefix("have a proper ")
    if advice == "follow his trail" {
      @expect_same(advice, "follow albert")
    } else if advice.starts_with("go to ") {
      @expect_same(advice, advice.cut(',').0)
    } else if advice.starts_with("follow ") {
      @expect_same(advice, advice.cut_text(" from ").0)
    } else if advice.cut_text(", and ") is (finding, some(sniffing)) {
      lift = @world.day.tale.lift
      @expect_same(advice, "follow {lift.person.name}")
      @expect_same(finding, "follow {lift.person.name}")
      @expect_same(sniffing, "sniff {lift.vehicle.name}")
    } else if advice.starts_with("sniff the shoes ") {
      @expect_same(advice, "sniff shoes")
    } else if advice.starts_with("sniff at {@place.title}") {
      @expect_same(advice, "sniff")
    } else {
      expect @would_say(advice) == "I can only sniff where I am."
    }
  }
}

test "whatever she says that she should do, typing it back does it" (seed: Int) {
  set_time_limit(120s)
  roam_with_witness(seed, (game, _) => game.expect_advice_understood())
  gather_evidence(seed, (_, game) => game.expect_advice_understood())
}

// The words for whoever the hint says that she should follow from where she is.
fn Game.trail_advised(self) -> Text? {
  hint = @would_say("hint")
  if hint == "I should follow his trail." { return "his trail" }
  between(hint, "I must follow ", " until")
    else between(hint, "I should find ", ",")
    else between(hint, "I should follow ", " from {@place.title}.")
}

// If the hint sends her to pick up a trail, it has to advise following one when she gets there.
// Following as it advises has to take her along a trail, unless its owner is beside her.
fn Game.expect_hint_leads_on(self) {
  var game = copy self
  hint = game.say("hint")
  elsewhere = between(hint, "I should go to ", ",") else between(hint, "He sleeps at ", ".")
  if elsewhere is some(place) {
    expect place != @place.title
    _ = game.say("go {place}")
    if game.is_over { return }
    expect game.trail_advised() is not none
  }

  words = game.trail_advised() else return
  reply = game.say("follow {words}")
  expect reply.starts_with("Nose down, tail up, ") or reply.starts_with("No need. ")
}

test "she never denies a trail that hint has just advised, from nine until dusk" (seed: Int) {
  set_time_limit(120s)
  gather_evidence(seed, (_, game) => game.expect_hint_leads_on())
}

test "hint leads to him from wherever a morning's wandering has left her" (seed: Int) {
  set_time_limit(120s)
  var tried = Set<Text>()
  gather_evidence(seed, (_, game) => {
    hint = game.would_say("hint")
    if game.world.now < clock.afternoon_train and not tried.has(hint) {
      tried.add(hint)
      var player = Player { game }
      player.obey_hints()
      expect player.game.has_found_him()
    }
  })
}

// ## His walk

test "off his walk, hint sends her back to pick up his trail" {
  var game = Game(3)
  expect game.play("north, south, hint") == "I should go to the cottages, and pick up his trail."
  expect game.say("go to the cottages, and pick up his trail").starts_with("THE COTTAGES")
  expect game.say("hint") == "I should follow his trail."
  expect game.play("follow his trail, follow, go dairy, hint")
    == "I should go to the bakery, and pick up his trail."
}

test "hint names the furthest place of his walk that she has been to, or else where he sleeps" {
  var game = Game(3)
  expect game.play("go dairy, greet, hint") == "He sleeps at the cottages."
  expect game.play("go forge, go cottages, hint") == "I should follow his trail."
  expect game.play("south, hint") == "I should go to the forge, and pick up his trail."
}

test "until she finds where he stops, hint keeps her on his walk or sends her back to it" (
  tale: Tale,
  seed: Int,
) {
  set_time_limit(120s)
  var game = Game.telling(tale, seed), rng = random.new(seed), walk = List<Place>()
  for minute in 0..morning_train {
    stance = game.world.day.stance(:guard, minute)
    if stance.footing == :on_foot and stance.walks_off is not none { walk.push(stance.place) }
  }

  var places = game.familiar.keys().filter(place => place != tale.carters_stop())
  rng.shuffle(edit places)
  for at, here in places {
    game.spend(rng.below(90))
    _ = game.play("go {here.word}, greet, sniff {own_thing(here).name}")
    if game.is_over { return }
    expect game.say("hint") == match walk.last_where(place => places[..at + 1].has(place)) {
      none => "He sleeps at the cottages."
      some(_) if walk.has(here) => "I should follow his trail."
      some(furthest) => "I should go to {furthest.title}, and pick up his trail."
    }

    game.expect_hint_leads_on()
  }
}

// ## The carter

test "off the carter's trail, hint sends her back to where the ride began" {
  var game = Game.after(3, "{along_his_walk}, sniff")
  advice = "go to the school, and pick up the trail of somebody of soap and horse"
  expect game.play("south, hint") == "I should {advice}."
  expect game.say(advice).starts_with("THE SCHOOL")
  expect game.say("hint").contains("I must follow somebody of soap and horse until")
  expect game.play("follow soap horse, follow, follow, greet cream, hint")
    == "I should find Maud, and sniff the milk float."
  expect game.play("go forge, hint") == "I should go to the school, and pick up the trail of Maud."
}

test "hint advises following the carter just where there's a carter or a trail, at any hour" (
  tale: Tale,
  seed: Int,
) {
  set_time_limit(120s)
  carter = tale.lift.person
  after_the_lift(tale, seed, (before, onlooker, notes) => {
    can_follow = onlooker.people_at(before.place).has(carter)
      or onlooker.tracks_at(before.place).any(track => track.who == carter)
    var friendly = copy before
    friendly.known.learn(carter)
    blend = witness.call(Set(), carter, if notes.size == 2 { 100_000 } else { 20_000 })
    for (game, name) in [(before, blend), (friendly, name_of(carter))] {
      if can_follow {
        expect game.trail_advised() == name
      } else {
        expect game.would_say("hint")
          == "I should go to {tale.carters_stop().title}, and pick up the trail of {name}."
      }

      game.expect_hint_leads_on()
    }
  })
}

// ## The ride

test "hint moves on along the ride, and sends her back to its start from anywhere else" {
  var game = Game(3)
  expect game.play("{to_the_lift_piece}, hint") == "I should follow Maud from the school."
  expect game.play("follow maud, hint") == "I should follow Maud from the dairy."
  expect game.say("go green").contains("Maud is here")
  expect game.say("hint") == "I should follow Maud from the school."
  expect game.play("go dairy, hint") == "I should follow Maud from the dairy."
  expect game.say("follow maud").starts_with("Nose down, tail up, north after Maud, four naps old.")
  expect game.say("bark") == "I bark, and the country swallows it whole."
  expect game.say("hint") == "I should have a proper sniff at the high pasture, where he stops."
}

// The places of the ride in order, from where he got on to where he got down.
fn ride_in(day: Day) -> List<Place> {
  var places: List<Place> = [day.tale.carters_stop()]
  for minute in 0..morning_train {
    stance = day.stance(:guard, minute)
    if stance.footing == :riding { places.push_unique(stance.place) }
  }

  places
}

// She has the lift piece, and starts from each place that she could be in before the ride's end.
fn expect_hints_lead_along_ride(tale: Tale, seed: Int, minutes: [Int]) {
  var before = Game.telling(tale, seed)
  _ = before.follow_to_break()
  before.known.learn(tale.lift.person)
  before.grant_sniff(tale.lift.vehicle)
  ride = ride_in(before.world.day)
  name = name_of(tale.lift.person)
  for minute in minutes {
    before.world.run_until(minute)
    for start in Place.all.filter(place => place.zone != :hollow and place != tale.errand.country) {
      var player = Player { game: before }
      player.game.familiar.add(start)
      player.game.place = start
      for place in ride[(ride.find(start) else 0)..ride.size - 1] {
        hint = player.game.say("hint")
        expect hint == "I should follow {name} from {place.title}."
        player.obey(hint)
      }

      expect player.game.place == tale.errand.country
    }
  }
}

test "in every tale, a hint before each step takes her to the end of the ride, early or late" {
  set_time_limit(120s)
  expect_hints_lead_along_ride(every_tale(), 1, [morning_train, last_start])
}

test "hints take her to the end of the ride at any hour, wherever the carter has been since" (
  tale: Tale,
  seed: Int,
) {
  set_time_limit(120s)
  var rng = random.new(seed)
  minutes = List.filled_by(4, _ => rng.between(morning_train, last_start)).sorted()
  expect_hints_lead_along_ride(tale, seed, minutes)
}
