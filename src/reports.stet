// The text of the replies that team leads read.
import ./state { State }

// A listing is "OK n", and then n lines.
fn listing(lines: [Text]) -> Text {
  var text = "OK {lines.size}"
  for line in lines { text.add("\n{line}") }
  text
}

pub fn policies(state: State) -> Text {
  listing(state.policies.all().map(row => "{row.key()} {row.value().categories.join(" ")}"))
}
