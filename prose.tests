// This is outside src/ because a file can only embed a folder that's below it.
import ./src/witness { names }

const sources: [(Str, Str)] = embed "src/"

// A module's own tests may say what they like.
fn lines_outside_tests(source: Str) -> List<Text> {
  var lines = List<Text>(), is_in_test = false
  for line in source.lines() {
    if line.starts_with("test ") { is_in_test = true }
    if not is_in_test { lines.push(line) }
    if line == "}" { is_in_test = false }
  }

  lines
}

// The words of a line of code from its first quote on. A case such as :smith keeps its colon.
fn quoted_words(line: Str) -> List<Text> {
  quoted = (line.cut('"').1 else "").lower_ascii()
  quoted.split_in(ascii_set(" .,;!?'\"()\\-")).map(word => "{word.trim_suffix(":")}")
}

// Play only checks the sentences that it reaches, and this reads the rest too.
test "no other module writes out the name or the job of anybody who could be a stranger" {
  modules = sources.filter(((path, _)) => path.ends_with(".stet") and path != "acquaintance.stet")
  expect modules.any(((path, _)) => path == "story.stet")
  expect modules.any(((path, _)) => path == "game/hint.stet")
  secrets = names
    .filter(((who, _)) => who != :guard)
    .flat_map(((who, name)) => [name.lower_ascii(), "{who.name}"])
  for (_, source) in modules {
    lines = lines_outside_tests(source)
    expect lines.filter(line => quoted_words(line).any(word => secrets.has(word))) == []
  }
}
