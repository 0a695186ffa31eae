// `bark`: she is hushed, or hears who is next door.
part of game

fn Game.bark(self) -> Reply { [company.answer_to_bark(@world, @known, @place)] }
