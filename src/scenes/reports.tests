// Scenes of the reports that a lead reads every day.
import tasks
import server/scenarios
import ./stage {
  any_time, later_time, send, send_accepted, send_answered, send_items, sign_in_lead, with_policy,
  with_server,
}

with scenarios

test "a version with no decision has empty reports" {
  with_policy("fine hate spam threat", () => {
    expect send("lead", "PAIRS v\nDOUBTS v\nREVIEWERS v") == "OK 0\nOK 0\nOK 0"
    expect send("lead", "SUMMARY v")
      == "OK 1\nitems=0 shared=0 verdicts=0 expert_answers=0 doubts=0 rounds=1 settled=yes"
  })
}

test "an item shows its expert answer and its latest verdicts, under one policy version" {
  with_server(() => {
    expect send("lead", "POLICY v fine spam\nPOLICY v0 fine spam") == "OK\nOK"
    for line in [
      "VERDICT v 7 bob fine 2020-01-01T09:00:00Z",
      "EXPERT v 7 eve spam 2020-01-01T09:01:00Z",
      "VERDICT v 7 ann spam 2020-01-01T09:02:00Z",
      "VERDICT v 7 ann fine 2020-01-01T09:03:00Z",
      "VERDICT v0 7 cy fine 2020-01-01T09:04:00Z",
      "VERDICT v0 8 cy fine 2020-01-01T09:04:00Z",
    ] {
      expect send("tool", line) == "OK"
    }

    expect send("lead", "ITEM v 7") == """
      OK 3
      answer=spam basis=expert expert=eve
      reviewer=ann chose=fine cause=slip
      reviewer=bob chose=fine cause=slip
      """
    expect send("lead", "ITEM v 8\nITEM w 7") == "ERR no_item\nERR no_policy"
  })
}

test "leads read the doubtful items, until an expert or a correction settles them" {
  with_server(() => {
    expect send("lead", "POLICY v fine hate spam\nDOUBTS v") == "OK\nOK 0"
    send_items(1, 1, ["ann spam", "bob spam"])
    send_items(2, 2, ["ann fine", "bob hate"])
    send_items(3, 3, ["cy fine", "di spam"])
    send_items(4, 4, ["ann hate"])

    first = "item=3 reason=uncertain answer=spam confidence=64.9% runner_up=fine"
    second = "item=2 reason=uncertain answer=fine confidence=66.9% runner_up=hate"
    expect send("lead", "DOUBTS v") == "OK 2\n{first}\n{second}"
    expect send("lead", "DOUBTS v 1") == "OK 1\n{first}"
    expect send("lead", "DOUBTS v 5 1") == "OK 1\n{second}"
    expect send("lead", "DOUBTS v 5 9") == "OK 0"
    expect send("lead", "ITEM v 1")
      .starts_with("OK 3\nanswer=spam basis=estimate confidence=98.6% runner_up=fine\n")
    expect send("lead", "ITEM v 2").ends_with("reviewer=bob chose=hate cause=open")
    expect send("lead", "ITEM v 4") == "OK 2\nanswer=hate basis=unchecked\nreviewer=ann chose=hate"
    expect send("lead", "SUMMARY v")
      == "OK 1\nitems=4 shared=3 verdicts=7 expert_answers=0 doubts=2 rounds=17 settled=yes"

    expect send("tool", "EXPERT v 2 eve spam {later_time}") == "OK"
    expect send("tool", "VERDICT v 3 cy spam {later_time}") == "OK"
    expect send("lead", "DOUBTS v") == "OK 0"
  })
}

test "equally uncertain doubts come in the order of their numbers" {
  with_policy("fine hate spam threat", () => {
    for item in [10, 9, 100] { send_items(item, item, ["ann spam", "bob fine"]) }
    send_items(1, 8, ["ann fine", "bob fine"])
    expect send("lead", "DOUBTS v") == """
      OK 3
      item=9 reason=contested answer=fine confidence=98.1% runner_up=spam
      item=10 reason=contested answer=fine confidence=98.1% runner_up=spam
      item=100 reason=contested answer=fine confidence=98.1% runner_up=spam
      """
  })
}

// Eve answers 20 insults and 20 spam posts. Each of three reviewers calls a different five of the
// insults hate. Cy also passes eight of the spam posts as fine, and Bob passes one.
fn with_audit(scenario: fn()) {
  with_policy("fine hate insult spam", () => {
    send_items(0, 4, ["ann hate", "bob insult", "cy insult"], answer: "insult")
    send_items(5, 9, ["ann insult", "bob hate", "cy insult"], answer: "insult")
    send_items(10, 14, ["ann insult", "bob insult", "cy hate"], answer: "insult")
    send_items(15, 19, ["ann insult", "bob insult", "cy insult"], answer: "insult")
    send_items(20, 27, ["ann spam", "bob spam", "cy fine"], answer: "spam")
    send_items(28, 38, ["ann spam", "bob spam", "cy spam"], answer: "spam")
    send_items(39, 39, ["ann spam", "bob fine", "cy spam"], answer: "spam")
    scenario()
  })
}

test "leads read the pair that confuses everyone, and not one reviewer's habit" {
  with_audit(() => {
    expect send("lead", "PAIRS v")
      == "OK 1\na=hate b=insult reviewers=3/3 a_as_b=unknown b_as_a=25.0%"
  })
}

test "leads read each reviewer's mistakes, and what's behind them" {
  with_audit(() => {
    send_items(100, 100, ["ann fine"])  // Nobody else judges these two.
    send_items(101, 101, ["di fine"])
    expect send("lead", "REVIEWERS v") == """
      OK 3
      reviewer=ann rated=40 accuracy=87.5% habits=0 doubted=0
      reviewer=bob rated=40 accuracy=85.0% habits=0 doubted=0
      reviewer=cy rated=40 accuracy=67.5% habits=1 doubted=0
      """
    expect send("lead", "REVIEWER v cy") == """
      OK 3
      reviewer=cy rated=40 accuracy=67.5% habits=1 doubted=0
      right=spam chose=fine items=8/20 rate=40.0% typical=5.0% cause=habit
      right=insult chose=hate items=5/20 rate=25.0% typical=25.0% cause=guidance
      """
    expect send("lead", "REVIEWER v di\nREVIEWER v eve") == "ERR unrated\nERR unrated"
    for (item, dissent) in [
      (0, "reviewer=ann chose=hate cause=guidance"),
      (20, "reviewer=cy chose=fine cause=habit"),
      (39, "reviewer=bob chose=fine cause=slip"),
    ] {
      reply = send("lead", "ITEM v {item}")
      expect reply.lines().filter(line => line.contains("cause=")) == [dissent]
    }
  })
}

test "pairs and mixups that tie keep the order of their categories" {
  with_policy("fine hate spam threat", () => {
    var sent = 0
    for name in ["ann", "bob"] {
      for (one, other) in [("hate", "spam"), ("fine", "threat")] {
        send_answered(sent + 1, sent + 20, one, other, [(name, 5)])
        send_answered(sent + 21, sent + 40, other, one, [(name, 5)])
        sent += 40
      }
    }

    expect send("lead", "PAIRS v") == """
      OK 2
      a=fine b=threat reviewers=2/2 a_as_b=25.0% b_as_a=25.0%
      a=hate b=spam reviewers=2/2 a_as_b=25.0% b_as_a=25.0%
      """
    expect send("lead", "REVIEWER v ann") == """
      OK 5
      reviewer=ann rated=80 accuracy=75.0% habits=0 doubted=0
      right=fine chose=threat items=5/20 rate=25.0% typical=25.0% cause=guidance
      right=threat chose=fine items=5/20 rate=25.0% typical=25.0% cause=guidance
      right=hate chose=spam items=5/20 rate=25.0% typical=25.0% cause=guidance
      right=spam chose=hate items=5/20 rate=25.0% typical=25.0% cause=guidance
      """
  })
}

test "a reviewer is rated against their own expert answer only if someone else judged the item" {
  with_policy("fine hate spam threat", () => {
    send_items(1, 1, ["ann spam", "bob fine"])
    send_items(2, 2, ["ann fine"])
    send_accepted("tool", [1, 2].map(item => "EXPERT v {item} ann spam {any_time}"))
    expect send("lead", "REVIEWERS v") == """
      OK 2
      reviewer=ann rated=1 accuracy=100.0% habits=0 doubted=0
      reviewer=bob rated=1 accuracy=0.0% habits=0 doubted=0
      """
    expect send("lead", "ITEM v 2")
      == "OK 2\nanswer=spam basis=expert expert=ann\nreviewer=ann chose=fine"
  })
}

test "each lead sees their own expert answer at once, while others write and read too" {
  with_policy("fine spam", () => {
    for i in 0..3 { sign_in_lead("lead-{i}") }
    replies = simulate(only: [], () => tasks.map_index(3, i => {
      send("lead-{i}", "DOUBTS v\nEXPERT v {i} eve spam {any_time}\nITEM v {i}")
    }))

    expect replies.all(reply => reply == "OK 0\nOK\nOK 1\nanswer=spam basis=expert expert=eve")
  })
}

test "versions with equally many decisions don't share an analysis" {
  with_server(() => {
    for i in 0..6 {
      expect send("lead", "POLICY v{i} a c{i}\nVERDICT v{i} 7 ann c{i} {any_time}") == "OK\nOK"
    }

    for i in [0, 1, 0, 2, 3, 4, 5, 0, 1] {
      expect send("lead", "ITEM v{i} 7")
        == "OK 2\nanswer=c{i} basis=unchecked\nreviewer=ann chose=c{i}"
    }
  })
}
