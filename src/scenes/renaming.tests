// Scenes of correcting a person's name, and of joining two records.
import tasks
import server/scenarios { set_disk_fault }
import ./stage {
  any_time, ask_afresh, reconnect, restart_after_power_loss, send, send_accepted, send_items,
  send_two_weeks, sign_in_lead, verdicts_on, with_policy,
}

with scenarios

const join = "RENAME v anne ann"

fn with_split_record(scenario: fn()) {
  with_policy("fine hate spam", () => {
    send_two_weeks(passed: (4, 4), later_name: "anne")
    scenario()
  })
}

fn rated_names() -> List<Text> {
  send("lead", "REVIEWERS v").lines()[1..].map(line => line.cut(' ').0.trim_prefix("reviewer="))
}

fn expect_joined_record() {
  expect rated_names() == ["ann", "bob", "cy"]
  for request in ["REVIEWER v anne", "EXAMPLES v anne * *", "TREND v anne * * {any_time} 7 3"] {
    expect send("lead", request) == "ERR unrated"
  }

  expect send("lead", "REVIEWER v ann") == """
    OK 2
    reviewer=ann rated=40 accuracy=80.0% habits=1 doubted=0
    right=spam chose=fine items=8/20 rate=40.0% typical=0.0% cause=habit
    """
}

test "joined records show a habit that neither did, also after a repeat and a restart" {
  with_split_record(() => {
    for name in ["ann", "anne"] {
      expect send("lead", "REVIEWER v {name}").lines()[1].ends_with(" habits=0 doubted=0")
    }

    for _ in 0..2 {
      expect send("lead", join) == "OK"
      expect_joined_record()
    }

    restart_after_power_loss()
    expect_joined_record()
  })
}

test "an item shows its reviewers and its expert by their new names, in that version alone" {
  with_split_record(() => {
    send_accepted("lead", ["POLICY w fine hate spam"])
    send_two_weeks(passed: (4, 4), later_name: "anne", version: "w")
    before = send("lead", "ITEM w 21")
    expect before.contains("expert=eve\n") and before.contains("reviewer=cy ")
    expect send("lead", "RENAME v CY al\nRENAME v eve eva") == "OK\nOK"
    expect send("lead", "ITEM v 21") == """
      OK 4
      answer=spam basis=expert expert=eva
      reviewer=al chose=spam
      reviewer=ann chose=fine cause=slip
      reviewer=bob chose=spam
      """
    expect send("tool", "VERDICT w 41 cy fine {any_time}") == "OK"  // So w is analyzed again.
    expect send("lead", "ITEM w 21") == before
  })
}

test "after a restart, an earlier name still corrects a verdict, and a replay doesn't undo that" {
  with_split_record(() => {
    expect send("lead", join) == "OK"
    restart_after_power_loss()
    expect send("tool", "VERDICT v 31 anne spam 2026-01-19T09:00:00Z") == "OK"
    expect send("tool", "VERDICT v 31 anne fine 2026-01-12T09:00:00Z") == "OK outdated"
    expect send("lead", "TREND v ann spam fine 2026-01-05T00:00:00Z 7 3") == """
      OK 3
      from=2026-01-05T00:00:00Z dissents=4/10 doubted=0 rate=40.0% others=0.0%
      from=2026-01-12T00:00:00Z dissents=3/9 doubted=0 rate=33.3% others=0.0%
      from=2026-01-19T00:00:00Z dissents=0/1 doubted=0 rate=unknown others=unknown
      """
  })
}

test "a decision under any earlier name is recorded under the current one" {
  with_split_record(() => {
    send_accepted("lead", [join, "RENAME v ann zoe"])
    send_accepted("tool", ["VERDICT v 41 anne hate {any_time}", "EXPERT v 42 ann hate {any_time}"])
    expect send("lead", "ITEM v 41") == "OK 2\nanswer=hate basis=unchecked\nreviewer=zoe chose=hate"
    expect send("lead", "ITEM v 42") == "OK 1\nanswer=hate basis=expert expert=zoe"
  })
}

test "a person who is renamed back keeps both records" {
  with_split_record(() => {
    send_accepted("lead", [join, "RENAME v ann anne"])
    expect send("lead", "REVIEWER v anne").lines()[1]
      == "reviewer=anne rated=40 accuracy=80.0% habits=1 doubted=0"
    expect send("lead", "REVIEWER v ann") == "ERR unrated"
    expect send("tool", "VERDICT v 41 ann hate {any_time}") == "OK"
    expect send("lead", "ITEM v 41").lines()[2] == "reviewer=anne chose=hate"
  })
}

test "a rename to an unused name changes no pair or cause, also after a restart" {
  with_policy("fine spam", () => {
    var sent = 0
    for (first, second, split_count) in [("ann", "bob", 8), ("bob", "cy", 2), ("cy", "dee", 3)] {
      for (one, other) in [("fine", "fine"), ("spam", "spam"), ("spam", "fine"), ("fine", "spam")] {
        count = if one == other { 20 } else { split_count }
        send_items(sent + 1, sent + count, ["{first} {one}", "{second} {other}"])
        sent += count
      }
    }

    requests = "PAIRS v\nREVIEWER v cy"
    before = send("lead", requests)
    expect before.contains("reviewer=cy rated=90 ")
    expect send("lead", "RENAME v ann zoe") == "OK"
    expect send("lead", requests) == before

    restart_after_power_loss()
    expect send("lead", requests) == before
  })
}

test "a rename needs no room, and a join frees a reviewer's place" {
  with_policy("fine spam", () => {
    send_accepted("tool", List.filled_by(2_000, i => "VERDICT v {i} r{i} fine {any_time}"))
    dees = "VERDICT v 2000 dee fine {any_time}"
    expect send("tool", dees) == "ERR full"
    expect send("lead", "RENAME v r0 al") == "OK"
    expect send("tool", dees) == "ERR full"
    expect send("tool", "VERDICT v 2001 r0 fine {any_time}") == "OK"
    expect send("lead", "RENAME v r1 r2") == "OK"
    expect send("tool", dees) == "OK"
    expect send("tool", "VERDICT v 2002 fay fine {any_time}") == "ERR full"
  })
}

test "a rename is refused with its reason, changes nothing, and leaves the connection open" {
  with_split_record(() => {
    expect send("lead", join) == "OK"
    for (request, code) in [
      ("RENAME v bob", "bad_arguments"),
      ("RENAME v * rob", "bad_name"),
      ("RENAME v9 bob BOB", "same_name"),
      ("RENAME v9 bob rob", "no_policy"),
      ("RENAME v zed anne", "no_person"),
      ("RENAME v anne bob", "no_person"),
      ("RENAME v bob anne", "name_taken"),
    ] {
      expect send("lead", request) == "ERR {code}"
    }

    expect send("tool", "RENAME v9 bob BOB") == "ERR same_name"
    expect send("tool", "{join}\nRENAME v9 bob rob") == "ERR forbidden\nERR forbidden"
    expect_joined_record()
  })
}

// Anne has a verdict of her own, an expert answer, and a later verdict than Ann's on item 7.
fn with_two_names(scenario: fn()) {
  with_policy("fine spam", () => {
    send_items(7, 7, ["ann fine", "anne spam"])
    send_items(8, 8, ["anne fine"])
    expect send("tool", "EXPERT v 9 anne spam {any_time}") == "OK"
    expect names_shown() == names_apart  // This leaves an analysis in the cache.
    scenario()
  })
}

const names_apart: List<Text> = ["ann fine", "anne spam", "anne fine", "expert=anne"]
const names_joined: List<Text> = ["ann spam", "ann fine", "expert=ann"]

fn names_shown() -> List<Text> {
  answer = ask_afresh("ITEM v 9")
  expert = answer.cut_last(' ').1 else ""
  verdicts_on(7) + verdicts_on(8) + ["{expert}"]
}

test "whatever fails, a rename is whole or not done, and a confirmed one is kept" {
  with_two_names(() => {
    reply = simulate(() => send("lead", "RENAME v anne ann"))
    shown = names_shown()
    expect shown == names_joined or (reply != "OK" and shown == names_apart)

    reconnect()
    expect send("lead", "RENAME v anne ann") == "OK"
    restart_after_power_loss()
    expect names_shown() == names_joined
  })
}

test "a rename that can't be saved isn't confirmed or shown" {
  with_two_names(() => {
    set_disk_fault(:full)
    expect send("lead", "RENAME v anne ann") == "ERR down"
    expect names_shown() == names_apart
  })
}

test "a lead sees their rename at once, while a tool sends the old name and another lead reads" {
  with_two_names(() => {
    sign_in_lead("other")
    requests = [
      ("lead", "RENAME v anne ann\nITEM v 8"),
      ("tool", "VERDICT v 10 anne fine {any_time}"),
      ("other", "ITEM v 8"),
    ]

    replies = simulate(only: [], () => tasks.map(requests, it => send(it.0, it.1)))
    expect replies[0] == "OK\nOK 2\nanswer=fine basis=unchecked\nreviewer=ann chose=fine"
    expect replies[1] == "OK"
    expect names_shown() == names_joined and verdicts_on(10) == ["ann fine"]
  })
}

test "when two leads rename one person differently at once, only one succeeds" {
  with_two_names(() => {
    for i in 0..2 { sign_in_lead("lead-{i}") }
    replies =
      simulate(only: [], () => tasks.map_index(2, i => send("lead-{i}", "RENAME v anne new{i}")))
    expect replies.sorted() == ["ERR no_person", "OK"]
    expect verdicts_on(8) == ["new{Int(replies[1] == "OK")} fine"]
  })
}
