// Helpers for scenes, which are tests that run the real main on a simulated network, disk and
// clock.
import server/scenarios { close, power_loss, start, write_bytes }
import ../main

pub const tool_token = "tool-0123456789abcdef"
pub const lead_token = "lead-0123456789abcdef"

// These are for decisions whose dates don't matter.
pub const any_time = "2020-01-01T09:00:00Z"
pub const later_time = "2020-01-01T10:00:00Z"

// Starts the server, and signs in the connections "tool" and "lead".
pub fn with_server(scenario: fn()) {
  settings: List<Text> = [
    "--listen",
    "127.0.0.1:8090",
    "TOOL_TOKENS=queue:{tool_token}",
    "LEAD_TOKENS=lee:{lead_token}",
  ]

  scenarios.run(main.main, settings: settings.map(setting => setting[..]), () => {
    sign_in_both()
    scenario()
  })
}

// The same, with the version `v` declared. Every helper works on that one, unless it's given
// another.
pub fn with_policy(categories: Str, scenario: fn()) {
  with_server(() => {
    expect send("lead", "POLICY v {categories}") == "OK"
    scenario()
  })
}

fn sign_in_both() {
  sign_in_tool("tool")
  sign_in_lead("lead")
}

// Replaces "tool" and "lead", which a failure may have closed, with new connections.
pub fn reconnect() {
  for connection in ["tool", "lead"] { close(connection) }
  sign_in_both()
}

pub fn restart_after_power_loss() {
  power_loss()
  start([])
  reconnect()
}

pub fn sign_in_tool(connection: Str) { expect send(connection, "AUTH tool {tool_token}") == "OK" }

pub fn sign_in_lead(connection: Str) { expect send(connection, "AUTH lead {lead_token}") == "OK" }

// ## Sending

// Sends lines on the named connection, which stays open, and returns the replies.
pub fn send(connection: Str, lines: Str) -> Text {
  without_explanations(write_bytes(connection, "{lines}\n", 10s).bytes())
}

pub fn without_explanations(replies: [u8]) -> Text {
  replies.utf8_lossy().lines().map(line => without_explanation(line)).join("\n")
}

fn without_explanation(line: Str) -> Text {
  if line.words().list() is ["ERR", code, ..] { "ERR {code}" } else { line }
}

pub fn send_accepted(connection: Str, lines: [Text]) {
  expect send(connection, lines.join("\n")) == lines.map(_ => "OK").join("\n")
}

// Each of `verdicts` is a reviewer and a category, and is given on every item from `first` to
// `last`. So is eve's expert answer, if there is one.
pub fn send_items(
  first: Int,
  last: Int,
  verdicts: [Str],
  answer: Str? = none,
  at: Str = any_time,
  version: Str = "v",
) {
  var lines = List<Text>()
  for item in first..=last {
    for verdict in verdicts { lines.push("VERDICT {version} {item} {verdict} {at}") }
    if answer is some(category) { lines.push("EXPERT {version} {item} eve {category} {at}") }
  }

  send_accepted("tool", lines)
}

// Eve answers the items from `first` to `last`, and everyone in `wrong_counts` judges them all.
// Each calls that many of them `chosen`, from the first on.
pub fn send_answered(first: Int, last: Int, truth: Str, chosen: Str, wrong_counts: [(Str, Int)]) {
  send_items(first, last, [], answer: truth)
  for (name, count) in wrong_counts {
    if count > 0 { send_items(first, first + count - 1, ["{name} {chosen}"]) }
    send_items(first + count, last, ["{name} {truth}"])
  }
}

// Ann, Bob and Cy judge 20 fine posts and 10 spam posts on January 5, and 10 more spam posts a week
// later, when Ann is called `later_name`. She passes the first few of each week's spam as fine, and
// Eve answers the first of those.
pub fn send_two_weeks(passed: (Int, Int), later_name: Str = "ann", version: Str = "v") {
  (january_5, january_12) = ("2026-01-05T09:00:00Z", "2026-01-12T09:00:00Z")
  send_items(1, 20, ["ann fine", "bob fine", "cy fine"], at: january_5, version: version)
  for (first, count, ann, at) in [
    (21, passed.0, "ann", january_5),
    (31, passed.1, later_name, january_12),
  ] {
    send_items(first, first + count - 1, ["{ann} fine"], at: at, version: version)
    send_items(first + count, first + 9, ["{ann} spam"], at: at, version: version)
    send_items(first, first + 9, ["bob spam", "cy spam"], at: at, version: version)
  }

  send_items(21, 21, [], answer: "spam", at: "2026-01-19T09:00:00Z", version: version)
}

// ## Reading reports

// Sends a lead's request on a new connection, which no earlier failure can have closed.
pub fn ask_afresh(request: Str) -> Text {
  sign_in_lead("reader")
  reply = send("reader", request)
  close("reader")
  reply
}

// Returns the reviewer and the category of each verdict on an item.
pub fn verdicts_on(item: Int) -> List<Text> {
  ask_afresh("ITEM v {item}").lines().filter_map(line => {
    [reviewer, chose, ..] = line.words().list() else return none
    some("{try reviewer.strip_prefix("reviewer=")} {try chose.strip_prefix("chose=")}")
  })
}

pub fn rating_of(reviewer: Str) -> Text { send("lead", "REVIEWER v {reviewer}").lines()[1] }

pub fn mixups_of(reviewer: Str) -> Text {
  send("lead", "REVIEWER v {reviewer}").lines()[2..].join("\n")
}
