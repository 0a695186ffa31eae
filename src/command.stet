// Reads what the player types.
import unicode
import ./people { Thing }
import ./village { Direction, Place }

pub type Command =
  | go(Direction)
  | run_to(Place)
  | look
  | sniff(Subject)
  | sniff_thing(Thing)
  | sniff_wind
  | follow(Subject)
  | greet(Subject)
  | think
  | hint
  | wait
  | bark
  | help
  | quit
  | blank
  | puzzling

// The player's words for somebody. What they mean depends on which names she knows.
pub type Subject = unsaid | words(List<Text>)

const filler: List<Text> = ["the", "a", "an", "to", "at", "of", "and", "my", "trail", "scent"]

pub fn parse(line: Str) -> Command {
  if line.is_blank() { return :blank }
  if line.trim().starts_with("?") { return :help }
  var words = split_words(line)
  ends_with_filler = words.last() is some(last) and filler.has(last)
  words.retain(word => not filler.has(word))
  verb = words.first() else return :puzzling
  rest = words[1..]
  match verb {
    "go" | "run" | "walk" => parse_destination(rest)
    "look" | "l" | "where" => :look
    "sniff" | "smell" | "x" => parse_sniff(rest)
    "follow" | "f" | "track" | "find" => :follow(parse_subject(rest))
    "greet" | "g" | "meet" | "learn" | "lick" => :greet(parse_subject(rest))
    "think" | "t" | "remember" => :think
    "hint" => :hint
    "wait" | "z" | "sit" => :wait
    "bark" | "woof" => :bark
    "help" | "h" => :help
    "quit" | "q" => :quit
    "exit" => if rest.is_empty() and not ends_with_filler { :quit } else { parse_destination(rest) }
    else => parse_destination(words)
  }
}

fn split_words(line: Str) -> List<Text> {
  lowered = line.lower_ascii().replace("’", "'")
  var words = List<Text>()
  for part in unicode.split_where(lowered, is_between_words) {
    for index, word in part.trim_chars("'").split('\'') {
      is_ending = index > 0 and word == "s"  // As in "Albert's". An s by itself is south.
      if not (word.is_empty() or is_ending) { words.push(word) }
    }
  }

  words
}

// Blanks, and every punctuation mark but the apostrophe. Unicode counts some of the keyboard's
// marks, such as + and |, as symbols.
fn is_between_words(c: Char) -> Bool {
  match c {
    '\'' => false
    ' ' | '\t' | '\r' => true
    '!'..='~' => unicode.is_punctuation_or_symbol(c)
    else => unicode.category(c).label.starts_with("P")
  }
}

fn parse_destination(words: [Text]) -> Command {
  for word in words {
    for direction in Direction.all {
      if word == direction.name or word == direction.name[..1] { return :go(direction) }
    }

    for place in Place.all {
      if word == place.word { return :run_to(place) }
    }
  }

  :puzzling
}

fn parse_sniff(words: [Text]) -> Command {
  if words.filter_map(word => Thing.from_name(word)).first() is some(thing) {
    return :sniff_thing(thing)
  }

  if words.any(word => word is "wind" | "air" | "breeze") { return :sniff_wind }
  if words.any(word => word is "ground" | "here" | "around") { return :sniff(:unsaid) }
  :sniff(parse_subject(words))
}

fn parse_subject(words: [Text]) -> Subject {
  if words.is_empty() { :unsaid } else { :words(words) }
}

test parse {
  "f"                            => :follow(:unsaid)
  "follow Albert's trail"        => :follow(:words(["albert"]))
  "sniff"                        => :sniff(:unsaid)
  "smell the ground"             => :sniff(:unsaid)
  "sniff flour"                  => :sniff(:words(["flour"]))
  "sniff the flour cart"         => :sniff_thing(:cart)
  "x wind"                       => :sniff_wind
  "greet"                        => :greet(:unsaid)
  "greet Maud"                   => :greet(:words(["maud"]))
  "g somebody of soap and horse" => :greet(:words(["somebody", "soap", "horse"]))
  "n"                            => :go(:north)
  "go 's'"                       => :go(:south)
  "let's go north"               => :go(:north)
  "  Go WEST! "                  => :go(:west)
  "run to the coal yard"         => :run_to(:coal_yard)
  "high pasture"                 => :run_to(:pasture)
  "look"                         => :look
  "remember"                     => :think
  "hint"                         => :hint
  "q"                            => :quit
  " "                            => :blank
  "go"                           => :puzzling
  "the"                          => :puzzling
  "chase squirrel"               => :puzzling
}

test "exit with any words after it means go, even if she skips them" {
  words = Direction.all.map(way => "{way.name}")
    + Place.all.map(place => "{place.word}")
    + filler
    + ["s", "exit", "quit", "teapot"]
  pairs = words.flat_map(first => words.map(second => "{first} {second}"))
  for rest in words + pairs {
    expect parse("exit {rest}") == parse("go {rest}") and parse("exit {rest}") != :quit
    expect parse("quit {rest}") == :quit and parse("q {rest}") == :quit
  }
}

expect parse(each("exit", " EXIT ", "exit!", "\"exit\" .")) == :quit

test "every punctuation mark but an apostrophe counts as a space, wherever it is in a line" {
  ranges = unicode.category_ranges("P") else panic("P is Unicode's punctuation")
  var marks = "$+<=>^`|~".char_list()  // Unicode counts these of the keyboard's marks as symbols.
  for range in ranges.chunks(2) {
    for code in range[0]..=range[1] { marks.push(Char.of(u32(code)) else panic("it's assigned")) }
  }

  expect "-/&[_“”‘…—«¿。".chars.all(mark => marks.has(mark))
  lines = ["follow flour_horse", "sniff _gate_", "go_s", "_north", "greet_", "exit_", "exit_the"]
  for mark in marks.filter(mark => mark is not '\'' | '’') {
    for line in lines.map(line => " {line}") {
      typed = line.replace("_", "{mark}")
      meant = if typed.starts_with(" ?") { Command.help } else { parse(line.replace("_", " ")) }
      expect (typed, parse(typed)) == (typed, meant)
    }
  }
}

// Letters, digits and bytes that weren't text are part of a word.
expect parse(each("quité", "q2", "q\u{FFFD}")) == :puzzling
