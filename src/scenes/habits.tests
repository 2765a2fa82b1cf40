// Scenes of who is blamed for a mixup, and on what evidence.
import server/scenarios
import ./stage {
  any_time, mixups_of, rating_of, send, send_accepted, send_answered, send_items, with_policy,
  with_server,
}

with scenarios

// Hate is rare, so only Ann has seen much of it. She passes half of it as fine, and her colleagues
// pass three quarters.
test "the only reviewer who has seen much of a category isn't blamed for finding it hard" {
  with_policy("fine hate", () => {
    var sent = 0
    for (name, caught, missed) in [("ann", 6, 6), ("bob", 1, 3), ("cy", 1, 3)] {
      for (truth, choice, count) in [
        ("fine", "fine", 5),
        ("hate", "hate", caught),
        ("hate", "fine", missed),
      ] {
        send_items(sent + 1, sent + count, ["{name} {choice}"], answer: truth)
        sent += count
      }
    }

    expect send("lead", "REVIEWER v ann") == """
      OK 2
      reviewer=ann rated=17 accuracy=64.7% habits=0 doubted=0
      right=hate chose=fine items=6/12 rate=50.0% typical=unknown cause=guidance
      """
  })
}

// Ann and Bob work a queue that's mostly spam, and Cy and Dee one that's mostly fine. They never
// err. Zed works in both, and passes 30% of the posts unread.
fn send_two_queues(usual_count: Int) {
  var lines: List<Text> = ["POLICY v fine spam"]
  for item in 0..2_000 {
    is_in_spam_queue = item < 1_000
    truth = if is_in_spam_queue == (item % 1_000 < usual_count) { "spam" } else { "fine" }
    team = if is_in_spam_queue { ["ann", "bob", "zed"] } else { ["cy", "dee", "zed"] }
    for name in team {
      choice = if name == "zed" and item % 10 < 3 { "fine" } else { truth }
      lines.push("VERDICT v {item} {name} {choice} {any_time}")
    }
  }

  send_accepted("lead", lines)
}

fn accuracy_of(reviewer: Str) -> F64? {
  (try rating_of(reviewer).cut_text("accuracy=").1).cut('%').0.to_float()
}

fn habits_of(reviewer: Str) -> List<Text> {
  habits = mixups_of(reviewer)
  habits.lines().filter(line => line.ends_with("=habit")).map(line => line.cut_text(" items=").0)
}

test "a careless reviewer in two lopsided queues has the habit, and those who outvote him don't" {
  (usual_count, answer_count) = each((950, 0), (980, 0), (980, 30))
  with_server(() => {
    send_two_queues(usual_count)
    for i in 0..answer_count { send_items(10 * i, 10 * i, [], answer: "spam") }

    expect accuracy_of("zed") is some(his) and 84.0 <= his <= 86.0
    expect habits_of("zed") == ["right=spam chose=fine"]
    for name in ["ann", "bob", "cy", "dee"] {
      expect accuracy_of(name) is some(theirs) and theirs >= 99.0
      expect habits_of(name) == []
    }

    expect send("lead", "ITEM v 1").contains("answer=spam ")
  })
}

test "a rating that rests on duels says how many are doubts, until an expert answers them" {
  var lines: List<Text> = ["POLICY v fine spam"]
  names = ["ann", "bob", "cy", "dee", "zed"]
  for item in 0..1_000 {
    truth = if item < 200 { "spam" } else { "fine" }
    lines.push("VERDICT v {item} {names[item % 4]} {truth} {any_time}")
    lines.push("VERDICT v {item} zed fine {any_time}")
  }

  with_server(() => {
    send_accepted("lead", lines)
    for (his, theirs) in [(200, 50), (180, 45)] {
      listing = send("lead", "REVIEWERS v")
      for i, name in names {
        expect rating_of(name).ends_with(" doubted={if name == "zed" { his } else { theirs }}")
        expect rating_of(name) == listing.lines()[1 + i]
      }

      send_items(0, 19, [], answer: "spam")
    }
  })
}

test "one reviewer's gross error is a habit, though the whole team errs the other way" {
  with_policy("fine hate", () => {
    team = ["ann", "bob", "cy", "dan", "dee"]
    send_answered(1, 100, "hate", "fine", team.map(name => (name, 25)))
    send_answered(101, 1_100, "fine", "hate", team.map(name => (name, 400 * Int(name == "dan"))))
    expect send("lead", "PAIRS v") == "OK 1\na=fine b=hate reviewers=5/5 a_as_b=0.0% b_as_a=25.0%"
    expect team.filter(name => habits_of(name) != []) == ["dan"]
    expect send("lead", "REVIEWER v dan") == """
      OK 3
      reviewer=dan rated=1100 accuracy=61.4% habits=1 doubted=0
      right=fine chose=hate items=400/1000 rate=40.0% typical=0.0% cause=habit
      right=hate chose=fine items=25/100 rate=25.0% typical=25.0% cause=guidance
      """
  })
}

test "exactly twice the norm is a habit, and one item fewer isn't" {
  with_policy("fine spam", () => {
    send_answered(1, 200, "spam", "fine", [("ann", 80), ("bob", 40), ("cy", 40)])
    send_answered(201, 400, "fine", "spam", [("ann", 20), ("bob", 20), ("cy", 20)])
    expect send("lead", "REVIEWER v ann") == """
      OK 3
      reviewer=ann rated=400 accuracy=75.0% habits=1 doubted=0
      right=spam chose=fine items=80/200 rate=40.0% typical=20.0% cause=habit
      right=fine chose=spam items=20/200 rate=10.0% typical=10.0% cause=guidance
      """

    send_items(80, 80, ["ann spam"])
    expect rating_of("ann").contains(" habits=0 ")
    expect mixups_of("ann").lines()[0]
      == "right=spam chose=fine items=79/200 rate=39.5% typical=20.0% cause=guidance"
  })
}

test "a habit's chance is at most 2%, shared among the records with a mistake" {
  (bobs_count, does_bob_err, cause) = each(
    (16, false, "habit"),  // The chance of Ann's record is 1.99%.
    (15, false, "open"),   // 2.39%
    (16, true, "open"),
    (20, true, "open"),   // 1.01%
    (21, true, "habit"),  // 0.86%
  )

  with_policy("fine hate spam threat", () => {
    send_answered(1, 20, "spam", "fine", [("ann", 6)])
    send_items(21, 20 + bobs_count, ["bob spam"], answer: "spam")
    if does_bob_err { send_items(100, 100, ["bob spam"], answer: "fine") }
    expect mixups_of("ann")
      == "right=spam chose=fine items=6/20 rate=30.0% typical=0.0% cause={cause}"
  })
}
