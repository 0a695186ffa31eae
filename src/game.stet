// The dog, and what holds of every command. The parts in game/ carry the commands out. Nothing here
// or there reads or prints.
import random
import ./acquaintance { Acquaintances, Meaning }
import ./clock { dusk, morning_train }
import ./clues { Clues }
import ./command { Command }
import ./company
import ./day { Day }
import ./hints
import ./layers
import ./nose { NoteCount, Passing }
import ./people { Note, Person, Thing }
import ./pieces { Piece }
import ./retelling
import ./rubbings
import ./scenery
import ./scent { Spot, Strength }
import ./story
import ./tale { Tale }
import ./trail
import ./village { Direction, Place }
import ./wind
import ./wording
import ./world { World }

part game/bark
part game/ending
part game/fitting
part game/follow
part game/greet
part game/help
part game/hint
part game/look
part game/move
part game/progress
part game/sniff
part game/think
part game/time

// What she says in answer to a command, as paragraphs.
pub type Reply = List<Text>

pub type Game {
  world: World,
  known: Acquaintances,
  clues: Clues,
  pub readonly place: Place = :station,
  familiar: Set<Place>,
  quarry: Person = :guard,  // Whose trail a bare "follow" means.
  just_read: List<Passing> = [],  // The ground as her last sniff found it, until more time passes.
  rubbed_off: List<Recollection> = [],  // The things and coats sniffed since she last moved.
  pub readonly is_over: Bool = false,
}
  // All that she can do to the world is let time pass.
  claim every method { @world.follows(old @world) }
  // She learns a scent only from its owner, where they both are, and never forgets one.
  claim every method {
    every who: Person {
      if @known.knows(who) != (old @known).knows(who) {
        @known.knows(who) and (old @world).day.stance(who, old @world.now).place == old @place
      }
    }
  }
  // She only reaches somewhere new along the prints of somebody whose scent she has learned. The
  // callers of travel_to answer for where it takes her.
  claim every method except [travel_to] {
    if not (old @familiar).has(@place) and @place != old @place {
      any way in Direction.all {
        (old self).leads_on(way) and (old @place).neighbor(way) == @place
      }
    }
  }
  claim every method {
    every place in @familiar { (old @familiar).has(place) or place == @place }
  }
  claim every method {
    every place in old @familiar { @familiar.has(place) }
  }
  // She keeps every piece.
  claim every method {
    every piece: Piece {
      if (old self).has_piece(piece) { @has_piece(piece) }
    }
  }
  // She's never outside the village without the lift piece, or in a hollow without the boots too.
  claim @familiar.has(@place)
  claim every place in @familiar {
    (place.zone == :village or Piece.lift.is_held(@clues, @world.day.tale, @known))
      and (place.zone != :hollow or Piece.boots.is_held(@clues, @world.day.tale, @known))
  }

// When the game begins and when dusk ends it, in minutes since five o'clock. Only the claims use
// these. They aren't the clock's `morning_train` and `dusk`, so that a slip in those is caught.
const nine_in_the_morning = 240
const six_in_the_evening = 780

pub fn Game.new(seed: Int) -> Game {
  // She starts out knowing nobody but her guard, and nowhere outside the village.
  claim every who: Person { result.known.knows(who) == (who == :guard) }
  claim every place in result.familiar { place.zone == :village }

  // She has worked out neither the lift nor the boots.
  claim result.clues.lift is none and result.clues.boots is none

  // She has no piece of his morning.
  claim every piece: Piece { not result.has_piece(piece) }

  // It's nine o'clock, at the station.
  claim result.world.now == nine_in_the_morning and result.place == :station

  var rng = random.new(seed)
  Game.telling(Tale.draw(edit rng), rng.below(1 << 32))
}

fn Game.telling(tale: Tale, seed: Int) -> Game {
  var world = World.at_dawn(Day(tale, seed))
  world.run_until(morning_train)
  familiar = Set.of(Place.all.filter(place => place.zone == :village))
  Game { world, known: Acquaintances(), clues: Clues(), familiar }
}

pub fn Game.opening(self) -> Reply { story.opening(@known) + @describe_place() }

pub fn Game.act(edit self, command: Command) -> Reply {
  // Only a greeting or a sniff teaches her anybody.
  claim if command is not :greet(_) | :sniff(_) { identical(@known, old @known) }

  // A greeting teaches her the first stranger here that the player could mean.
  claim if not old @is_over { @has_learned_whom_she_greeted(command, old self) }

  // She learns nobody else: no bystander, and nobody at all by reading the ground.
  claim @has_only_learned((old self).stranger_met_by(command), old self)

  // She only works out the lift or the boots in a reply that tells of them.
  claim @has_told_new_leads(result, old self)

  // Whatever makes a piece, she can't blunder into a hollow without knowing how he got there.
  claim if @place.zone == :hollow {
    tale = @world.day.tale
    @clues.lift is not none
      and @clues.boots is not none
      and @known.knows(tale.lift.person)
      and @known.knows(tale.lender())
  }

  // A path is always open if she has been there before, or else can smell a friend's prints on it
  // and has the pieces that it takes.
  claim if not old @is_over and command is :go(way) and (old @place).neighbor(way) is some(next) {
    if (old @familiar).has(next) or ((old self).leads_on(way) and (old self).has_pieces_for(next)) {
      @place == next and @familiar.has(next)
    }
  }

  // The world moves on by the command's minutes, as far as dusk.
  claim if not old @is_over {
    @has_spent((old self).minutes_for(command, @place), old self)
  }

  // The game ends when she quits, finds him or runs out of day, and then nothing more happens.
  claim if old @is_over {
    identical(self, old self) and result.is_empty()
  } else {
    is_with_him = @world.day.stance(:guard, @world.now).place == @place
    @is_over == (command is :quit or is_with_him or @world.now == six_in_the_evening)
  }

  if @is_over { return [] }
  started = @world.now
  had = @pieces()
  var reply = @obey(command)
  reply.append(pieces.announce(@world.day.tale, had, @pieces()))
  reply.append(story.sounds_between(started, @world.now))
  if @ending() is some(ending) {
    @is_over = true
    reply.append([""] + ending)
  }

  reply
}

spec fn Game.stranger_met_by(self, command: Command) -> Person? {
  match command {
    :sniff(:unsaid) => none
    :greet(subject) | :sniff(subject) => @first_stranger_here(@known.understand(subject))
    else => none
  }
}

spec fn Game.first_stranger_here(self, meaning: Meaning) -> Person? {
  @present(meaning).first_where(who => not @known.knows(who))
}

spec fn Game.has_learned_whom_she_greeted(self, command: Command, before: Game) -> Bool {
  if command is :greet(_) and before.stranger_met_by(command) is some(who) { @known.knows(who) }
}

spec fn Game.has_only_learned(self, met: Person?, before: Game) -> Bool {
  every who: Person {
    if @known.knows(who) { before.known.knows(who) or met == who }
  }
}

// Whether the reply tells of the lift, and of the boots, if she has worked it out since `before`.
spec fn Game.has_told_new_leads(self, reply: Reply, before: Game) -> Bool {
  has_told_lift = if @clues.lift != before.clues.lift {
    @clues.lift is some(lead) and reply.has(trail.describe_break(:lift(lead.prints), @known))
  }

  has_told_boots = if @clues.boots != before.clues.boots {
    @clues.boots is some(lead) and reply.has(trail.describe_break(:boots(lead.prints), @known))
  }

  has_told_lift and has_told_boots
}

spec fn Game.has_spent(self, minutes: Int, before: Game) -> Bool {
  @world.now == min(before.world.now + minutes, six_in_the_evening)
}

// How long a command takes, if it leaves her at `goal`. The numbers are those of README.md, and not
// the constants in game/time.stet, so that a slip in one of those is caught.
spec fn Game.minutes_for(self, command: Command, goal: Place) -> Int {
  match command {
    :go(_) | :run_to(_) | :follow(_) => journey(@place, goal)
    :sniff(:unsaid) => 2
    :sniff(subject) => @minutes_to_sniff_for(@known.understand(subject))
    :sniff_thing(thing) => if @world.things_at(@place).has(thing) { 2 } else { 0 }
    :greet(subject) => @minutes_to_greet(@known.understand(subject))
    :wait => 10
    :look | :sniff_wind | :think | :hint | :bark | :help | :quit | :blank | :puzzling => 0
  }
}

spec fn Game.minutes_to_sniff_for(self, meaning: Meaning) -> Int {
  is_this_place = meaning is :places(places) and places.has(@place)
  fits_nothing_here = @present(meaning).is_empty()
    and @underfoot(meaning).is_empty()
    and @just_faded(meaning).is_empty()
  if is_this_place or not fits_nothing_here { 2 } else { 0 }
}

spec fn Game.minutes_to_greet(self, meaning: Meaning) -> Int {
  if @present(meaning).is_empty() { 0 } else { 2 }
}

// Each step of a shortest way takes 3 minutes within the village, and otherwise 10.
spec fn journey(start: Place, goal: Place) -> Int {
  steps = start.distance_to(goal)
  (from, to) = (steps_outside(start), steps_outside(goal))

  // A way between two different parts of the country goes back through the village.
  in_country = if steps <= 1 { (from - to).abs() } else { from + to }
  3 * (steps - in_country) + 10 * in_country
}

spec fn steps_outside(place: Place) -> Int {
  match place.zone {
    :village => 0
    :country => 1
    :hollow => 2
  }
}

fn Game.obey(edit self, command: Command) -> Reply {
  claim @has_spent((old self).minutes_for(command, @place), old self)
  claim @has_only_learned((old self).stranger_met_by(command), old self)
  claim @has_learned_whom_she_greeted(command, old self)
  claim @has_told_new_leads(result, old self)

  match command {
    :go(direction) => @go(direction)
    :run_to(place) => @run_to(place)
    :look => @describe_place()
    :sniff(:unsaid) => @sniff_ground()
    :sniff(subject) => @sniff_for(@known.understand(subject))
    :sniff_thing(thing) => @sniff_thing(thing)
    :sniff_wind => [wind.describe(@world, @known, @place)]
    :follow(:unsaid) => @follow_person(@quarry)
    :follow(subject) => @follow(@known.understand(subject))
    :greet(subject) => @greet(@known.understand(subject))
    :think => @think()
    :hint => @hint()
    :wait => @wait()
    :bark => @bark()
    :help => help_lines
    :quit => {
      @is_over = true
      ["I turn round three times and lie down, with one nostril still working."]
    }
    :blank => []
    :puzzling => ["I put my head on one side. (Type \"help\" for the words I know.)"]
  }
}

spec fn Game.leads_on(self, way: Direction) -> Bool {
  any who: Person {
    @known.knows(who) and nose.has_prints(@world, @place, way, who)
  }
}

spec fn Game.has_pieces_for(self, place: Place) -> Bool {
  @has_piece(:lift) and (place.zone != :hollow or @has_piece(:boots))
}
