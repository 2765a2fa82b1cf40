// The text of the replies that team leads read.
import ./decision { ItemNumber }
import ./evidence { Evidence }
import ./protocol { Report }
import ./refusal { Refusal }
import ./state { State }

// A listing is "OK n", and then n lines.
fn listing(lines: [Text]) -> Text {
  var text = "OK {lines.size}"
  for line in lines { text.add("\n{line}") }
  text
}

pub fn policies(state: State) -> Text {
  listing(state.policies.all().map(row => "{row.key()} {row.value().categories.join(" ")}"))
}

pub fn write(evidence: Evidence, report: Report) -> Text {
  listing(match report {
    :item(number) => item_lines(evidence, number)
  })
}

fn item_lines(evidence: Evidence, number: ItemNumber) -> List<Text> {
  item = evidence.items.get(number) else fail Refusal.no_item
  categories = evidence.policy.categories
  var lines = List<Text>()
  if item.expert is some(expert) {
    lines.push("answer={categories[expert.category]} basis=expert expert={expert.judge}")
  }

  for verdict in item.verdicts {
    lines.push("reviewer={verdict.judge} chose={categories[verdict.category]}")
  }

  lines
}
