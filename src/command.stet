// Reads what the player types.
import ./village { Direction, Place }

pub type Command = go(Direction) | run_to(Place) | look | help | quit | blank | puzzling

const filler: List<Text> = ["the", "a", "an", "to", "at", "of", "and", "my"]

pub fn parse(line: Str) -> Command {
  if line.is_blank() { return :blank }
  words = meaningful_words(line)
  verb = words.first() else return :puzzling
  rest = words[1..]
  match verb {
    "go" | "run" | "walk" => parse_destination(rest)
    "look" | "l" | "where" => :look
    "help" | "h" | "?" => :help
    "quit" | "q" | "exit" => :quit
    else => parse_destination(words)
  }
}

fn meaningful_words(line: Str) -> List<Text> {
  lowered = line.lower_ascii()
  parts = lowered.split_in(ascii_set(" \t\r,.!'\""))
  parts.map(part => "{part}").filter(word => not word.is_empty() and not filler.has(word))
}

fn parse_destination(words: [Text]) -> Command {
  for word in words {
    for direction in Direction.all {
      if word == direction.name or word == direction.name[..1] { return :go(direction) }
    }

    for place in Place.all {
      if word == place.word { return :run_to(place) }
    }
  }

  :puzzling
}

test parse {
  "n"                    => :go(:north)
  "  Go WEST! "          => :go(:west)
  "run to the coal yard" => :run_to(:coal_yard)
  "high pasture"         => :run_to(:pasture)
  "look"                 => :look
  "q"                    => :quit
  " "                    => :blank
  "go"                   => :puzzling
  "the"                  => :puzzling
  "chase squirrel"       => :puzzling
}
