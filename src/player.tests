// A player who goes by nothing but what she says. From outside the game's module, it can't peek.
import ./game { Game, between, checked_reply, own_thing }
import ./listener
import ./tale { Carter }
import ./village { Place }

// The reply that's kept is the latest.
pub data Player { game: Game, reply: Text = "" }

fn Player.say(edit self, line: Str) { @reply = checked_reply(edit @game, line) }

// The notes of the stranger who "sets off" where the guard stops.
fn Player.blend_at_break(self) -> Text {
  (before, _) = @reply.cut_text(" sets off")
  after = before.split_text("somebody of ").last() else panic("nobody sets off")
  "{after}"
}

// Casts about the village until she's on somebody's trail, and follows it. She tries the line in
// each place, and stops when its reply has what's wanted.
fn Player.chase(edit self, who: Str, line: Str, wanted: Str) {
  var unsearched = Place.all.filter(place => place.zone == :village)
  loop {
    @say(line)
    if @reply.contains(wanted) { return }
    @say("follow {who}")
    if not @reply.starts_with("Nose down") {
      next = unsearched.pop() else panic("{who} is nowhere to be found")
      @say("go {next.word}")
    }
  }
}

// Finds the blend's owner, and returns their name.
fn Player.meet(edit self, blend: Str) -> Text {
  @chase(blend, "greet {blend}", "So that is ")
  between(@reply, "So that is ", ":") else panic("an introduction gives a name")
}

// Follows a carter whom she has just met, and sniffs vehicles, until one smells of him.
fn Player.sniff_vehicle(edit self, carter: Str) {
  var untried = Carter.all.map(each => each.vehicle)
  loop {
    @say("look")
    if untried.find_where(vehicle => @reply.contains(vehicle.title)) is some(at) {
      @say("sniff {untried.remove(at).title}")
      if @reply.contains("He has been sitting on this!") { return }
    } else {
      @say("follow {carter}")
      expect @reply.starts_with("Nose down")
    }
  }
}

// Finds him, once she has just told of the lift, and meets only the two people that it takes.
pub fn Player.solve_from_break(edit self) {
  stop = @game.place
  carter = @meet(@blend_at_break())
  @sniff_vehicle(carter)
  @say("go {stop.word}")
  while not @reply.contains("the shoes") and not @game.is_over { @say("follow {carter}") }

  country = @game.place
  @say("sniff")
  lender = @meet(@blend_at_break())
  @say("go {country.word}")
  @say("sniff shoes")
  @say("follow {lender}")
}

// Follows him from his gate, and sniffs each place's own thing. Where he touched it, she greets
// everybody, waiting if need be, until she has that call.
pub fn Player.retrace_calls(edit self) {
  @say("north")
  for _ in 0..5 {
    @say("follow albert")
    @say("sniff {own_thing(@game.place).name}")
    if not listener.has_him_straight_on(@reply) { continue }
    while not @reply.contains("the call at {@game.place.title}") and not @game.is_over {
      @say("greet stranger")
      if @reply.starts_with("Nobody like that") { @say("sniff") }
    }
  }

  @say("sniff")
}

// Tries the line. If its reply doesn't have what's wanted, she has to be able to follow them.
fn Player.try_or_follow(edit self, who: Str, line: Str, wanted: Str) {
  @say(line)
  if @reply.contains(wanted) { return }
  @say("follow {who}")
  expect @reply.starts_with("Nose down")
}

// Does what the hint says, with the names, blends, things and places that it gives.
pub fn Player.obey(edit self, hint: Str) {
  if hint == "He sleeps at the cottages." {
    @say("go cottages")
  } else if between(hint, "I should go to ", ",") is some(place) {
    @say(hint.trim_prefix("I should "))
    expect @game.place.title == place
  } else if hint == "I should follow his trail." {
    @say("follow his trail")
    expect @reply.starts_with("Nose down")
  } else if between(hint, "a proper sniff at ", ",") is some(place) {
    @say("go {place}")
    @say("sniff at {place}")
  } else if between(hint, "I must follow ", " until") is some(blend) {
    @try_or_follow(blend, "greet {blend}", "So that is ")
  } else if between(hint, "in the village, from ", ".") is some(blend) {
    _ = @meet(blend)
  } else if between(hint, "I should find ", ",") is some(carter) {
    sniffing = between(hint, ", and ", ".") else panic("there's nothing to sniff")
    @try_or_follow(carter, sniffing, "tailboard")
  } else if between(hint, "sniff the shoes at ", ".") is some(place) {
    @say("go {place}")
    @say("sniff the shoes at {place}")
  } else {
    name = between(hint, "I should follow ", " from ") else panic("no player could obey {hint}")
    @say("go {hint.cut_text(" from ").1 else ""}")
    @say(hint.trim_prefix("I should "))
    expect @reply.starts_with("Nose down, tail up, ") and @reply.contains(" after {name}, ")
  }
}

pub fn Player.obey_hints(edit self) {
  while not @game.is_over {
    before = copy @game
    @say("hint")
    @obey(@reply)
    expect @game != before
  }
}
