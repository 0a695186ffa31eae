// Going from place to place, and what it takes to get somewhere new.
part of game

const needs_a_trail = "Out there the world is enormous, and all of it smells. I need a trail."

const needs_a_known_trail = "A stranger has gone that way, but in open country a trail comes to "
  + "pieces, and I can only put it together if I have the scent by heart. I must find them and "
  + "greet them."

const needs_the_lift = "Not yet. I must be sure how he left, and on what."

const needs_the_boots = "Not yet. I must be sure what he took off, and what he put on."

fn Game.go(edit self, way: Direction) -> Reply {
  if @step(way) is some(refusal) { [refusal] } else { @describe_place() }
}

// Takes her one place that way, or else returns why not. It's the only way to anywhere new.
fn Game.step(edit self, way: Direction) -> Text? {
  claim @has_spent(journey(old @place, @place), old self)

  next = @place.neighbor(way) else return "Nothing that way but hedge."
  if not @familiar.has(next) {
    walkers = nose.walkers(@world, @place, way)
    if walkers.is_empty() { return needs_a_trail }
    if not walkers.any(who => @known.knows(who)) { return needs_a_known_trail }
    if not @has_piece(:lift) { return needs_the_lift }
    if next.zone == :hollow and not @has_piece(:boots) { return needs_the_boots }
    @familiar.add(next)
  }

  @travel_to(next)
  none
}

fn Game.run_to(edit self, goal: Place) -> Reply {
  claim @has_spent(journey(old @place, @place), old self)

  if goal == @place { return ["I am there already. Good dog."] }
  if not @familiar.has(goal) { return ["I have never been there. I need a trail."] }
  @travel_to(goal)
  @describe_place()
}

fn Game.travel_to(edit self, goal: Place) {
  proved require @familiar.has(goal)
  claim @place == goal and @has_spent(journey(old @place, goal), old self)

  @spend(minutes_between(@place, goal))
  @place = goal
  @clues.notice_ground(@world, goal)
  @quarry = :guard
  @rubbed_off.clear()
}
