// What each place smells of when nobody has been by. None of it changes or travels.
import ./village { Direction, Place }

pub table backdrop(place: Place) -> Str {
  :station    => "Creosote, cinders, and rails still warm with other places."
  :mill       => "Wet oak, weed, and generations of mice. The wheel thumps in my ribs."
  :cottages   => "Cabbage water and washday, with That Cat along the whole of the wall."
  :coal_yard  => "Black grit in the nose, and a very old forest somewhere inside it. I sneeze."
  :bakery     => "Bread. Oh, bread. Bread so deep that I have to dig for anything else."
  :green      => "Bruised grass, goose, and a post where every dog I know has left the news."
  :forge      => "Scorched hoof and quenching water. The air is warm on one side of my nose."
  :churchyard => "Yew, moss, cold stone, and a great many bones that are not for me."
  :dairy      => "Cow, in all its chapters, sluiced over with cold water."
  :school     => "Ink, wet coats, and a crust that somebody small has hidden in the wall."
  :meadow     => "Mint, frog, and slow brown water. The ground sucks at each paw."
  :withies    => "Bitter willow bark, and black mud that breathes out eggs. No wind gets in."
  :pasture    => "Sheep, thyme, sheep, rabbit, sheep, and a very large amount of sky."
  :fold       => "Nettles, and the ghosts of old fleeces. The walls shut the wind out."
  :wood       => "Leaf mold a hundred autumns deep, with fox scribbled all over it."
  :orchard    => "Windfalls going to cider, and drunk wasps. The air lies still in here."
}

// She only knows where a way leads if she has been there.
pub fn ways_out(place: Place, familiar: Set<Place>) -> Text {
  ways = Direction.all.filter_map(direction => {
    next = try place.neighbor(direction)
    "{direction.name} to {if familiar.has(next) { next.title } else { "open country" }}"
  })

  "I can go {ways.join(", ")}."
}
