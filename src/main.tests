// These scenes are of starting, stopping and who may connect. src/scenes has the rest, by subject.
import server/scenarios { checkpoint, close, send_sigterm, start, write_bytes }
import ./scenes/stage {
  any_time, later_time, lead_token, send, send_items, tool_token, with_policy, with_server,
}

with scenarios

test "a stranger is turned away before any command is run" {
  with_server(() => {
    for (first_line, refusal) in [
      ("POLICIES", "ERR not_signed_in"),
      ("AUTH admin {lead_token}", "ERR not_signed_in"),
      ("AUTH lead guess-0123456789abcdef", "ERR bad_token"),
      ("AUTH lead {tool_token}", "ERR bad_token"),
    ] {
      expect send(first_line, "{first_line}\nAUTH lead {lead_token}\nPOLICY v a b") == refusal
    }

    expect send("lead", "POLICIES") == "OK 0"
  })
}

test "a tool can't do what only leads may" {
  with_server(() => {
    expect send("tool", "POLICY v a b") == "ERR forbidden"
    for line in [
      "ITEM v 7",
      "SUMMARY v",
      "DOUBTS v",
      "PAIRS v",
      "REVIEWERS v",
      "REVIEWER v ann",
      "EXAMPLES v * * *",
      "TREND v * * * 2020-01-01T00:00:00Z 7 3",
      "RENAME v ann zoe",
    ] {
      expect send("tool", line) == "ERR forbidden"
    }

    expect send("tool", "POLICIES") == "OK 0"
  })
}

// Returns all that a tool and some strangers are sent, after Ann has given five items one category
// and Eve has answered them with another.
fn told_to_outsiders(verdict: Str, answer: Str) -> List<List<u8>> {
  var told = List<List<u8>>()
  with_policy("fine hate spam", () => {
    send_items(0, 4, ["ann {verdict}"], answer)
    accuracy = if verdict == answer { "100.0%" } else { "0.0%" }
    expect send("lead", "REVIEWERS v").contains("reviewer=ann rated=5 accuracy={accuracy}")

    probes = probing_requests()
    told.push(write_bytes("tool", probes.join(""), 10s).bytes())
    expect told[0].count(byte => byte == '\n') == probes.size + 1  // POLICIES gets two lines.
    for probe in probes + ["AUTH lead {tool_token}\n", "AUTH tool guess-0123456789abcdef\n"] {
      told.push(write_bytes("stranger", "{probe}REVIEWERS v\n", 10s).bytes())
      close("stranger")
    }
  })

  told
}

// Every kind of request, with decisions from before, at and after the time of the stored ones.
fn probing_requests() -> List<Text> {
  var lines: List<Text> = [
    "POLICIES",
    "POLICY v a b",
    "ITEM v 0",
    "ITEM v 9",
    "SUMMARY v",
    "DOUBTS v",
    "PAIRS v",
    "REVIEWERS v",
    "REVIEWER v ann",
    "REVIEWER v bob",
    "EXAMPLES v * * *",
    "EXAMPLES v bob gore *",
    "TREND v ann * * 2020-01-01T00:00:00Z 7 3",
    "RENAME v ann zoe",
    "RENAME v zed zoe",
  ]

  for item, at in ["2020-01-01T08:00:00Z", any_time, later_time] {
    for (command, judge) in [("VERDICT", "bob"), ("VERDICT", "ann"), ("EXPERT", "eve")] {
      lines.push("{command} v {item} {judge} fine {at}")
    }
  }

  lines.map(line => "{line}\n")
}

test "neither a tool nor a stranger can tell what others chose, or how they're rated" {
  (verdict, answer) = each(("fine", "hate"), ("hate", "fine"), ("spam", "spam"))
  expect told_to_outsiders(verdict, answer) == told_to_outsiders("fine", "fine")
}

test "a line that isn't a command closes the connection, and the lines after it aren't run" {
  with_server(() => {
    reply = write_bytes("lead", "HELLO\nPOLICY v a b\n", 1s)
    expect reply.bytes() == "ERR unknown_command there's no such command\n"
    expect reply.is_closed()
    expect send("tool", "POLICIES") == "OK 0"
  })
}

test "a line that's too long is refused" {
  with_server(() => {
    expect send("lead", "POLICY {"a".repeat(9_000)}") == "ERR too_long"
  })
}

test "a shutdown doesn't wait for an idle client" {
  with_server(() => {
    expect send("lead", "POLICIES") == "OK 0"
    since = checkpoint()
    send_sigterm()
    expect since.exit_codes() == [0]
    expect checkpoint().at - since.at < 1000
  })
}

test "the server doesn't start if one token is both a tool's and a lead's" {
  with_policy("fine hate spam threat", () => {
    send_sigterm()
    since = checkpoint()
    start(["TOOL_TOKENS=queue:{lead_token}"])
    expect since.exit_codes() == [2]
    expect not since.output().contains("listening")
  })
}

test "a second server on the same data doesn't start, and the first goes on answering" {
  with_policy("fine hate spam threat", () => {
    second = scenarios.run_command("--listen 127.0.0.1:8091")
    expect second.exit_code == 3 and not second.stdout.contains("listening")
    expect send("lead", "POLICIES") == "OK 1\nv fine hate spam threat"
  })
}
