// The game ends when she finds him, or at dusk.
part of game

fn Game.has_found_him(self) -> Bool { @world.people_at(@place).has(:guard) }

fn Game.ending(self) -> Reply? {
  if @has_found_him() {
    return story.found(@world.day.tale, @known, @pieces(), @world.now)
  }

  if @world.now == dusk { story.dusk(@known) } else { none }
}
