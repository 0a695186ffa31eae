// The dog, and what each command does. Nothing here reads or prints.
import ./command { Command }
import ./scenery
import ./village { Direction, Place }

// What she says in answer to a command, as paragraphs.
pub type Reply = List<Text>

pub type Game {
  pub readonly place: Place = :station,
  familiar: Set<Place>,
  pub readonly is_over: Bool = false,
}

const help_lines: List<Text> = [
  "north, east, south, west (n, e, s, w): trot that way.",
  "go PLACE: run to a place I know, as in \"go bakery\".",
  "look: take in this place again.",
  "quit: go home to my basket.",
]

pub fn Game.new() -> Game {
  Game { familiar: Set.of(Place.all.filter(place => place.zone == :village)) }
}

pub fn Game.opening(self) -> Reply { @describe_place() }

pub fn Game.act(edit self, command: Command) -> Reply {
  match command {
    :go(direction) => @go(direction)
    :run_to(place) => @run_to(place)
    :look => @describe_place()
    :help => help_lines
    :quit => {
      @is_over = true
      ["I turn round three times and lie down, with one nostril still working."]
    }
    :blank => []
    :puzzling => ["I put my head on one side. (Type \"help\" for the words I know.)"]
  }
}

fn Game.go(edit self, direction: Direction) -> Reply {
  next = @place.neighbor(direction) else return ["Nothing that way but hedge."]
  if not @familiar.has(next) {
    return ["Out there the world is enormous, and all of it smells. I need a trail."]
  }

  @place = next
  @describe_place()
}

fn Game.run_to(edit self, goal: Place) -> Reply {
  if goal == @place { return ["I am there already. Good dog."] }
  if not @familiar.has(goal) { return ["I have never been there. I need a trail."] }
  @place = goal
  @describe_place()
}

fn Game.describe_place(self) -> Reply {
  [@place.title.upper_ascii(), scenery.backdrop(@place), scenery.ways_out(@place, @familiar)]
}
