// These scenes are of starting, stopping and who may connect. src/scenes has the rest, by subject.
import tasks
import server/scenarios {
  checkpoint, close, send_sigterm, set_disk_fault, start, write_bytes, write_bytes_until,
}
import ./scenes/stage {
  any_time, later_time, lead_token, reconnect, restart_after_power_loss, send, send_accepted,
  send_answered, send_items, sign_in_lead, sign_in_tool, tool_token, verdicts_on, with_policy,
  with_server, without_explanations,
}

with scenarios

test "a policy version's categories are declared once, and survive a power failure" {
  with_server(() => {
    expect send("lead", "POLICY v spam fine") == "OK"
    restart_after_power_loss()
    expect send("lead", "POLICY v fine spam") == "OK"
    expect send("lead", "POLICY v fine spam hate") == "ERR policy_exists"
    expect send("lead", "POLICY w fine spam hate") == "OK"
    expect send("lead", "POLICIES") == "OK 2\nv fine spam\nw fine hate spam"
  })
}

test "when two leads declare one version differently at once, only one succeeds" {
  with_server(() => {
    for i in 0..2 { sign_in_lead("lead-{i}") }
    replies = simulate(only: [], () => tasks.map_index(2, i => send("lead-{i}", "POLICY v a b{i}")))
    expect replies.sorted() == ["ERR policy_exists", "OK"]
  })
}

test "a replayed verdict doesn't undo its correction, even after a power failure" {
  with_policy("fine spam", () => {
    expect send("tool", "VERDICT v 7 ann spam 2020-01-01T09:05:00Z") == "OK"
    restart_after_power_loss()
    expect send("tool", "VERDICT v 7 ANN fine 2020-01-01T09:00:00Z") == "OK outdated"
    expect send("tool", "VERDICT v 7 ann fine 9999-01-01T00:00:00Z") == "ERR future_time"
  })
}

test "an item shows its expert answer and its latest verdicts, under one policy version" {
  with_server(() => {
    expect send("lead", "POLICY v fine spam\nPOLICY v0 fine spam") == "OK\nOK"
    for line in [
      "VERDICT v 7 bob fine 2020-01-01T09:00:00Z",
      "EXPERT v 7 eve spam 2020-01-01T09:01:00Z",
      "VERDICT v 7 ann spam 2020-01-01T09:02:00Z",
      "VERDICT v 7 ann fine 2020-01-01T09:03:00Z",
      "VERDICT v0 7 cy fine 2020-01-01T09:04:00Z",
      "VERDICT v0 8 cy fine 2020-01-01T09:04:00Z",
    ] {
      expect send("tool", line) == "OK"
    }

    expect send("lead", "ITEM v 7") == """
      OK 3
      answer=spam basis=expert expert=eve
      reviewer=ann chose=fine cause=slip
      reviewer=bob chose=fine cause=slip
      """
    expect send("lead", "ITEM v 8\nITEM w 7") == "ERR no_item\nERR no_policy"
  })
}

test "leads read the doubtful items, until an expert or a correction settles them" {
  with_server(() => {
    expect send("lead", "POLICY v fine hate spam\nDOUBTS v") == "OK\nOK 0"
    send_items(1, 1, ["ann spam", "bob spam"])
    send_items(2, 2, ["ann fine", "bob hate"])
    send_items(3, 3, ["cy fine", "di spam"])
    send_items(4, 4, ["ann hate"])

    first = "item=3 reason=uncertain answer=spam confidence=64.9% runner_up=fine"
    second = "item=2 reason=uncertain answer=fine confidence=66.9% runner_up=hate"
    expect send("lead", "DOUBTS v") == "OK 2\n{first}\n{second}"
    expect send("lead", "DOUBTS v 1") == "OK 1\n{first}"
    expect send("lead", "DOUBTS v 5 1") == "OK 1\n{second}"
    expect send("lead", "DOUBTS v 5 9") == "OK 0"
    expect send("lead", "ITEM v 1")
      .starts_with("OK 3\nanswer=spam basis=estimate confidence=98.6% runner_up=fine\n")
    expect send("lead", "ITEM v 2").ends_with("reviewer=bob chose=hate cause=open")
    expect send("lead", "ITEM v 4") == "OK 2\nanswer=hate basis=unchecked\nreviewer=ann chose=hate"
    expect send("lead", "SUMMARY v")
      == "OK 1\nitems=4 shared=3 verdicts=7 expert_answers=0 doubts=2 rounds=17 settled=yes"

    expect send("tool", "EXPERT v 2 eve spam {later_time}") == "OK"
    expect send("tool", "VERDICT v 3 cy spam {later_time}") == "OK"
    expect send("lead", "DOUBTS v") == "OK 0"
  })
}

// Eve answers 20 insults and 20 spam posts. Each of three reviewers calls a different five of the
// insults hate. Cy also passes eight of the spam posts as fine, and Bob passes one.
fn with_audit(scenario: fn()) {
  with_policy("fine hate insult spam", () => {
    send_items(0, 4, ["ann hate", "bob insult", "cy insult"], answer: "insult")
    send_items(5, 9, ["ann insult", "bob hate", "cy insult"], answer: "insult")
    send_items(10, 14, ["ann insult", "bob insult", "cy hate"], answer: "insult")
    send_items(15, 19, ["ann insult", "bob insult", "cy insult"], answer: "insult")
    send_items(20, 27, ["ann spam", "bob spam", "cy fine"], answer: "spam")
    send_items(28, 38, ["ann spam", "bob spam", "cy spam"], answer: "spam")
    send_items(39, 39, ["ann spam", "bob fine", "cy spam"], answer: "spam")
    scenario()
  })
}

test "leads read the pair that confuses everyone, and not one reviewer's habit" {
  with_audit(() => {
    expect send("lead", "PAIRS v")
      == "OK 1\na=hate b=insult reviewers=3/3 a_as_b=unknown b_as_a=25.0%"
  })
}

test "leads read each reviewer's mistakes, and what's behind them" {
  with_audit(() => {
    send_items(100, 100, ["ann fine"])  // Nobody else judges these two.
    send_items(101, 101, ["di fine"])
    expect send("lead", "REVIEWERS v") == """
      OK 3
      reviewer=ann rated=40 accuracy=87.5% habits=0 doubted=0
      reviewer=bob rated=40 accuracy=85.0% habits=0 doubted=0
      reviewer=cy rated=40 accuracy=67.5% habits=1 doubted=0
      """
    expect send("lead", "REVIEWER v cy") == """
      OK 3
      reviewer=cy rated=40 accuracy=67.5% habits=1 doubted=0
      right=spam chose=fine items=8/20 rate=40.0% typical=5.0% cause=habit
      right=insult chose=hate items=5/20 rate=25.0% typical=25.0% cause=guidance
      """
    expect send("lead", "REVIEWER v di\nREVIEWER v eve") == "ERR unrated\nERR unrated"
    for (item, dissent) in [
      (0, "reviewer=ann chose=hate cause=guidance"),
      (20, "reviewer=cy chose=fine cause=habit"),
      (39, "reviewer=bob chose=fine cause=slip"),
    ] {
      reply = send("lead", "ITEM v {item}")
      expect reply.lines().filter(line => line.contains("cause=")) == [dissent]
    }
  })
}

test "each lead sees their own expert answer at once, while others write and read too" {
  with_policy("fine spam", () => {
    for i in 0..3 { sign_in_lead("lead-{i}") }
    replies = simulate(only: [], () => tasks.map_index(3, i => {
      send("lead-{i}", "DOUBTS v\nEXPERT v {i} eve spam {any_time}\nITEM v {i}")
    }))

    expect replies.all(reply => reply == "OK 0\nOK\nOK 1\nanswer=spam basis=expert expert=eve")
  })
}

test "versions with equally many decisions don't share an analysis" {
  with_server(() => {
    for i in 0..6 {
      expect send("lead", "POLICY v{i} a c{i}\nVERDICT v{i} 7 ann c{i} {any_time}") == "OK\nOK"
    }

    for i in [0, 1, 0, 2, 3, 4, 5, 0, 1] {
      expect send("lead", "ITEM v{i} 7")
        == "OK 2\nanswer=c{i} basis=unchecked\nreviewer=ann chose=c{i}"
    }
  })
}

test "a stream gets a reply for each line, in order, and a bad line doesn't spoil the rest" {
  with_server(() => {
    stream = """
      POLICY v fine spam
      VERDICT v 7 ann spam 2020-01-01T09:05:00Z
      VERDICT v 7 bob hate 2020-01-01T09:05:00Z
      VERDICT v 7 ann fine 2020-01-01T09:00:00Z\r
      VERDICT v 7 bob fine yesterday
      EXPERT v 7 eve spam 2020-01-01T09:06:00Z
      POLICIES
      VERDICT v 7 bob spam 2020-01-01T09:05:00Z
      """
    expect send("lead", stream)
      == "OK\nOK\nERR no_category\nOK outdated\nERR bad_time\nOK\nOK 1\nv fine spam\nOK"
    expect verdicts_on(7) == ["ann spam", "bob spam"]
  })
}

test "a stream doesn't wait for the disk once for each line" {
  with_policy("fine spam", () => {
    set_disk_fault(:slow(1s))
    stream = List.filled_by(100, i => "VERDICT v {i} ann spam {any_time}\n").join("")
    expected = "OK\n".repeat(100)
    reply = write_bytes_until("tool", stream, 5s, so_far => so_far.bytes() == expected)
    expect reply.bytes() == expected
  })
}

test "when several tools send one reviewer's verdicts at once, the latest counts" {
  with_policy("c0 c1 c2", () => {
    for i in 0..3 { sign_in_tool("tool-{i}") }
    replies = simulate(only: [], () => {
      tasks.map_index(3, i => send("tool-{i}", "VERDICT v 7 ann c{i} 2020-01-01T09:00:0{i}Z"))
    })

    expect replies[2] == "OK" and verdicts_on(7) == ["ann c2"]
  })
}

test "a decision that can't be saved isn't confirmed or shown" {
  with_policy("fine spam", () => {
    set_disk_fault(:full)
    expect send("tool", "VERDICT v 7 ann spam {any_time}") == "ERR down"
    expect send("lead", "ITEM v 7") == "ERR no_item"
  })
}

// A stream's lines may arrive apart, so a failure can leave just the first of them confirmed.
fn confirmed_count(replies: Str) -> Size { replies.lines().count(line => line == "OK") }

// This runs many times, with a crash, a power loss, a full disk or a failed sync at each step.
test "whatever fails, a confirmed decision is kept, and sending it again counts it once" {
  with_policy("fine spam", () => {
    stream = "VERDICT v 7 ann spam {any_time}\nVERDICT v 7 bob fine {any_time}"
    replies = simulate(() => send("tool", stream))
    sent: List<Text> = ["ann spam", "bob fine"]
    confirmed = confirmed_count(replies)
    expect verdicts_on(7).first_items(confirmed) == sent[..confirmed]

    reconnect()
    expect send("tool", stream) == "OK\nOK"
    expect verdicts_on(7) == sent
  })
}

test "whatever fails, a confirmed expert answer and correction replace what a lead read before" {
  with_policy("fine spam", () => {
    send_items(7, 7, ["ann fine"])
    expect verdicts_on(7) == ["ann fine"]  // This leaves an analysis in the cache.
    stream = "EXPERT v 7 eve spam {later_time}\nVERDICT v 7 ann spam {later_time}"
    replies = simulate(() => send("tool", stream))

    reconnect()
    for line in stream.lines()[confirmed_count(replies)..] { expect send("lead", line) == "OK" }
    expect send("lead", "ITEM v 7")
      == "OK 2\nanswer=spam basis=expert expert=eve\nreviewer=ann chose=spam"
  })
}

test "a stranger is turned away before any command is run" {
  with_server(() => {
    for (first_line, refusal) in [
      ("POLICIES", "ERR not_signed_in"),
      ("AUTH admin {lead_token}", "ERR not_signed_in"),
      ("AUTH lead guess-0123456789abcdef", "ERR bad_token"),
      ("AUTH lead {tool_token}", "ERR bad_token"),
    ] {
      expect send(first_line, "{first_line}\nAUTH lead {lead_token}\nPOLICY v a b") == refusal
    }

    expect send("lead", "POLICIES") == "OK 0"
  })
}

test "a tool can't do what only leads may" {
  with_server(() => {
    expect send("tool", "POLICY v a b") == "ERR forbidden"
    for line in [
      "ITEM v 7",
      "SUMMARY v",
      "DOUBTS v",
      "PAIRS v",
      "REVIEWERS v",
      "REVIEWER v ann",
      "EXAMPLES v * * *",
      "TREND v * * * 2020-01-01T00:00:00Z 7 3",
      "RENAME v ann zoe",
    ] {
      expect send("tool", line) == "ERR forbidden"
    }

    expect send("tool", "POLICIES") == "OK 0"
  })
}

// Returns all that a tool and some strangers are sent, after Ann has given five items one category
// and Eve has answered them with another.
fn told_to_outsiders(verdict: Str, answer: Str) -> List<List<u8>> {
  var told = List<List<u8>>()
  with_policy("fine hate spam", () => {
    send_items(0, 4, ["ann {verdict}"], answer)
    accuracy = if verdict == answer { "100.0%" } else { "0.0%" }
    expect send("lead", "REVIEWERS v").contains("reviewer=ann rated=5 accuracy={accuracy}")

    probes = probing_requests()
    told.push(write_bytes("tool", probes.join(""), 10s).bytes())
    expect told[0].count(byte => byte == '\n') == probes.size + 1  // POLICIES gets two lines.
    for probe in probes + ["AUTH lead {tool_token}\n", "AUTH tool guess-0123456789abcdef\n"] {
      told.push(write_bytes("stranger", "{probe}REVIEWERS v\n", 10s).bytes())
      close("stranger")
    }
  })

  told
}

// Every kind of request, with decisions from before, at and after the time of the stored ones.
fn probing_requests() -> List<Text> {
  var lines: List<Text> = [
    "POLICIES",
    "POLICY v a b",
    "ITEM v 0",
    "ITEM v 9",
    "SUMMARY v",
    "DOUBTS v",
    "PAIRS v",
    "REVIEWERS v",
    "REVIEWER v ann",
    "REVIEWER v bob",
    "EXAMPLES v * * *",
    "EXAMPLES v bob gore *",
    "TREND v ann * * 2020-01-01T00:00:00Z 7 3",
    "RENAME v ann zoe",
    "RENAME v zed zoe",
  ]

  for item, at in ["2020-01-01T08:00:00Z", any_time, later_time] {
    for (command, judge) in [("VERDICT", "bob"), ("VERDICT", "ann"), ("EXPERT", "eve")] {
      lines.push("{command} v {item} {judge} fine {at}")
    }
  }

  lines.map(line => "{line}\n")
}

test "neither a tool nor a stranger can tell what others chose, or how they're rated" {
  (verdict, answer) = each(("fine", "hate"), ("hate", "fine"), ("spam", "spam"))
  expect told_to_outsiders(verdict, answer) == told_to_outsiders("fine", "fine")
}

test "a line that isn't a command closes the connection, and the lines after it aren't run" {
  with_server(() => {
    reply = write_bytes("lead", "HELLO\nPOLICY v a b\n", 1s)
    expect reply.bytes() == "ERR unknown_command there's no such command\n"
    expect reply.is_closed()
    expect send("tool", "POLICIES") == "OK 0"
  })
}

test "a line that's too long is refused" {
  with_server(() => {
    expect send("lead", "POLICY {"a".repeat(9_000)}") == "ERR too_long"
  })
}

test "a shutdown doesn't wait for an idle client" {
  with_server(() => {
    expect send("lead", "POLICIES") == "OK 0"
    since = checkpoint()
    send_sigterm()
    expect since.exit_codes() == [0]
    expect checkpoint().at - since.at < 1000
  })
}

// ## Ties and edges

const four_categories = "fine hate spam threat"

test "a version with no decision has empty reports" {
  with_policy(four_categories, () => {
    expect send("lead", "PAIRS v\nDOUBTS v\nREVIEWERS v") == "OK 0\nOK 0\nOK 0"
    expect send("lead", "SUMMARY v")
      == "OK 1\nitems=0 shared=0 verdicts=0 expert_answers=0 doubts=0 rounds=1 settled=yes"
  })
}

test "pairs and mixups that tie keep the order of their categories" {
  with_policy(four_categories, () => {
    var sent = 0
    for name in ["ann", "bob"] {
      for (one, other) in [("hate", "spam"), ("fine", "threat")] {
        send_answered(sent + 1, sent + 20, one, other, [(name, 5)])
        send_answered(sent + 21, sent + 40, other, one, [(name, 5)])
        sent += 40
      }
    }

    expect send("lead", "PAIRS v") == """
      OK 2
      a=fine b=threat reviewers=2/2 a_as_b=25.0% b_as_a=25.0%
      a=hate b=spam reviewers=2/2 a_as_b=25.0% b_as_a=25.0%
      """
    expect send("lead", "REVIEWER v ann") == """
      OK 5
      reviewer=ann rated=80 accuracy=75.0% habits=0 doubted=0
      right=fine chose=threat items=5/20 rate=25.0% typical=25.0% cause=guidance
      right=threat chose=fine items=5/20 rate=25.0% typical=25.0% cause=guidance
      right=hate chose=spam items=5/20 rate=25.0% typical=25.0% cause=guidance
      right=spam chose=hate items=5/20 rate=25.0% typical=25.0% cause=guidance
      """
  })
}

test "a reviewer is rated against their own expert answer only if someone else judged the item" {
  with_policy(four_categories, () => {
    send_items(1, 1, ["ann spam", "bob fine"])
    send_items(2, 2, ["ann fine"])
    send_accepted("tool", [1, 2].map(item => "EXPERT v {item} ann spam {any_time}"))
    expect send("lead", "REVIEWERS v") == """
      OK 2
      reviewer=ann rated=1 accuracy=100.0% habits=0 doubted=0
      reviewer=bob rated=1 accuracy=0.0% habits=0 doubted=0
      """
    expect send("lead", "ITEM v 2")
      == "OK 2\nanswer=spam basis=expert expert=ann\nreviewer=ann chose=fine"
  })
}

test "equally uncertain doubts come in the order of their numbers" {
  with_policy(four_categories, () => {
    for item in [10, 9, 100] { send_items(item, item, ["ann spam", "bob fine"]) }
    send_items(1, 8, ["ann fine", "bob fine"])
    expect send("lead", "DOUBTS v") == """
      OK 3
      item=9 reason=contested answer=fine confidence=98.1% runner_up=spam
      item=10 reason=contested answer=fine confidence=98.1% runner_up=spam
      item=100 reason=contested answer=fine confidence=98.1% runner_up=spam
      """
  })
}

test "a line in a stream may have 8,192 bytes, and a longer one ends the stream" {
  (size, replies, recorded): (Size, Str, List<Int>) =
    each((8_192, "OK\nOK\nOK", [1, 2, 3]), (8_193, "OK\nERR too_long", [1]))
  with_policy(four_categories, () => {
    lines = [1, 2, 3].map(item => "VERDICT v {item} ann spam {any_time}")
    reply = write_bytes("tool", "{lines[0]}\n{lines[1].pad_end(size)}\n{lines[2]}\n", 10s)
    expect without_explanations(reply.bytes()) == replies
    expect reply.is_closed() == (size > 8_192)
    expect [1, 2, 3].filter(item => verdicts_on(item) == ["ann spam"]) == recorded
  })
}

test "the server doesn't start if one token is both a tool's and a lead's" {
  with_policy(four_categories, () => {
    send_sigterm()
    since = checkpoint()
    start(["TOOL_TOKENS=queue:{lead_token}"])
    expect since.exit_codes() == [2]
    expect not since.output().contains("listening")
  })
}

test "a second server on the same data doesn't start, and the first goes on answering" {
  with_policy(four_categories, () => {
    second = scenarios.run_command("--listen 127.0.0.1:8091")
    expect second.exit_code == 3 and not second.stdout.contains("listening")
    expect send("lead", "POLICIES") == "OK 1\nv fine hate spam threat"
  })
}

// ## README.md

const readme: [u8] = embed "../README.md"

// In each of two months, three reviewers judge 20 spam posts and 20 fine ones. Ann passes eight of
// the spam posts in January, and one in February.
fn send_anns_two_months() {
  var lines: List<Text> = ["POLICY v2 fine spam", "EXPERT v2 1 eve spam 2026-01-30T09:00:00Z"]
  for item in 1..=80 {
    month = if item <= 40 { "01" } else { "02" }
    for name in ["ann", "bob", "cy"] {
      is_passed = item is 21..=40 | 61..=80 or (name == "ann" and item is 1..=8 | 41)
      choice = if is_passed { "fine" } else { "spam" }
      lines.push("VERDICT v2 {item} {name} {choice} 2026-{month}-05T09:00:00Z")
    }
  }

  send_accepted("lead", lines)
}

// A session is an indented block, whose requests are marked with ">".
test "README.md's session gets just the replies that it shows" {
  page = readme.utf8_lossy()
  sessions = page.split_text("\n\n").filter(block => block.contains("    > "))
  expect not sessions.is_empty()

  with_server(() => {
    send_anns_two_months()
    for session in sessions {
      var transcript = List<Text>()
      for request in session.lines().filter_map(line => line.strip_prefix("    > ")) {
        transcript.push("    > {request}")
        reply = write_bytes("reader", "{request}\n", 10s).bytes().utf8_lossy()
        for line in reply.lines() { transcript.push("    {line}") }
      }

      expect transcript.join("\n") == session
    }
  })
}
