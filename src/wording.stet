// Small pieces of English.

pub fn joined(items: [Text], last_joint: Str = " and ") -> Text {
  last = items.last() else return ""
  if items.size == 1 { return last }
  "{items[..items.size - 1].join(", ")}{last_joint}{last}"
}

const number_words: List<Text> = [
  "no", "one", "two", "three", "four", "five", "six", "seven", "eight", "nine", "ten", "eleven",
  "twelve", "thirteen", "fourteen", "fifteen", "sixteen", "seventeen", "eighteen", "nineteen",
  "twenty",
]

pub fn in_words(number: Int) -> Text {
  require 0 <= number < 30

  if number > 20 { "twenty-{number_words[number - 20]}" } else { number_words[number] }
}

// All of the narration is ASCII.
pub fn capitalized(text: Str) -> Text {
  if text.is_empty() { "" } else { "{text[..1].upper_ascii()}{text[1..]}" }
}

expect joined(["soap"]) == "soap"
expect joined(["cream", "soap", "horse"]) == "cream, soap and horse"
expect capitalized("somebody of wool") == "Somebody of wool"
