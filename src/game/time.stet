// How long things take, and `wait`.
part of game

const minutes_to_trot = 3
const minutes_to_cross_country = 10
const minutes_to_sniff = 2
const minutes_to_wait = 10

fn minutes_between(start: Place, goal: Place) -> Size {
  claim result == journey(start, goal)

  var minutes = 0, from = start
  for at, next in start.route_to(goal) {
    invariant from == if at == 0 { start } else { start.route_to(goal)[at - 1] }
    invariant minutes + journey(from, goal) == journey(start, goal)

    proof one_step_nearer(from, next, goal)
    is_lane = from.zone == :village and next.zone == :village
    minutes += if is_lane { minutes_to_trot } else { minutes_to_cross_country }
    from = next
  }

  minutes
}

proof fn one_step_nearer(from: Place, next: Place, goal: Place) {
  require from.steps_toward(next, goal)
  claim journey(from, goal)
    == journey(next, goal) + if from.zone == :village and next.zone == :village { 3 } else { 10 }
}

// The day stops at dusk, whatever she's in the middle of.
fn Game.spend(edit self, minutes: Size) {
  @world.run_until(min(@world.now + minutes, dusk))
  @just_read.clear()
}

fn Game.wait(edit self) -> Reply {
  @spend(minutes_to_wait)
  ["I sit, and scratch, and let the wind do the walking."] + @describe_place()
}
