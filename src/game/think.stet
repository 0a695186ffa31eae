// `think`: his morning so far, whom she has by heart, her pieces and the next question.
part of game

fn Game.think(self) -> Reply {
  [
    retelling.retell(@clues, @known, @world.now),
    company.by_heart(@known),
    pieces.list(@world.day.tale, @pieces()),
    "{pieces.next_question(@pieces())} {story.time_left(@world.now)}",
  ]
}
