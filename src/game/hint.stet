// `hint`: she says what to do next.
part of game

fn Game.hint(self) -> Reply { [hints.advice(@clues, @world, @known, @place)] }
