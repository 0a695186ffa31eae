// What she has worked out: how he left where his prints stop, and the pieces of his morning.
part of game

// If the guard's trail stops here, she works out what carries on. The caller has to tell of it.
fn Game.puzzle_over_break(edit self) -> Text? {
  found = try trail.break_in(nose.passings(@world, @place))
  @clues.notice_break(@place, found)
  trail.describe_break(found, @known)
}

fn Game.pieces(self) -> List<Piece> { pieces.all_held(@clues, @world.day.tale, @known) }

fn Game.has_piece(self, piece: Piece) -> Bool { piece.is_held(@clues, @world.day.tale, @known) }
