// `hint`: she says what to do next.
part of game

fn Game.hint(self) -> Reply { [@clues.hunch(@world, @known, @place)] }
