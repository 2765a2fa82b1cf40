// Runs README.md's example.
import server/scenarios { write_bytes }
import ./stage { send_accepted, with_server }

with scenarios

const readme: [u8] = embed "../../README.md"

// In each of two months, three reviewers judge 20 spam posts and 20 fine ones. Ann passes eight of
// the spam posts in January, and one in February.
fn send_anns_two_months() {
  var lines: List<Text> = ["POLICY v2 fine spam", "EXPERT v2 1 eve spam 2026-01-30T09:00:00Z"]
  for item in 1..=80 {
    month = if item <= 40 { "01" } else { "02" }
    for name in ["ann", "bob", "cy"] {
      is_passed = item is 21..=40 | 61..=80 or (name == "ann" and item is 1..=8 | 41)
      choice = if is_passed { "fine" } else { "spam" }
      lines.push("VERDICT v2 {item} {name} {choice} 2026-{month}-05T09:00:00Z")
    }
  }

  send_accepted("lead", lines)
}

// A session is an indented block, whose requests are marked with ">".
test "README.md's session gets just the replies that it shows" {
  page = readme.utf8_lossy()
  sessions = page.split_text("\n\n").filter(block => block.contains("    > "))
  expect not sessions.is_empty()

  with_server(() => {
    send_anns_two_months()
    for session in sessions {
      var transcript = List<Text>()
      for request in session.lines().filter_map(line => line.strip_prefix("    > ")) {
        transcript.push("    > {request}")
        reply = write_bytes("reader", "{request}\n", 10s).bytes().utf8_lossy()
        for line in reply.lines() { transcript.push("    {line}") }
      }

      expect transcript.join("\n") == session
    }
  })
}
