// Small pieces of English.

pub fn joined(items: [Text], last_joint: Str = " and ") -> Text {
  last = items.last() else return ""
  if items.size == 1 { return last }
  "{items[..items.size - 1].join(", ")}{last_joint}{last}"
}

// All of the narration is ASCII.
pub fn capitalized(text: Str) -> Text {
  if text.is_empty() { "" } else { "{text[..1].upper_ascii()}{text[1..]}" }
}

expect joined(["soap"]) == "soap"
expect joined(["cream", "soap", "horse"]) == "cream, soap and horse"
expect capitalized("somebody of wool") == "Somebody of wool"
