// Scenes of a pair that only its misses can list, since one of its categories is rare.
import server/scenarios
import ./stage { later_time, mixups_of, send, send_items, with_policy }

with scenarios

// Starts with 20 items that r1 to r8 and eve all call fine.
fn with_team_of_eight(scenario: fn()) {
  with_policy("fine hate", () => {
    send_items(1, 20, [], answer: "fine")
    for i in 1..=8 { send_items(1, 20, ["r{i} fine"]) }
    scenario()
  })
}

test "a category that only three of eight get is listed if they all miss half of it" {
  with_team_of_eight(() => {
    send_items(21, 26, ["r1 fine", "r2 fine", "r3 fine"], answer: "hate")
    send_items(27, 32, ["r1 hate", "r2 hate", "r3 hate"], answer: "hate")
    expect send("lead", "PAIRS v") == "OK 1\na=fine b=hate reviewers=3/3 a_as_b=0.0% b_as_a=50.0%"
    expect mixups_of("r1")
      == "right=hate chose=fine items=6/12 rate=50.0% typical=50.0% cause=guidance"
    expect send("lead", "ITEM v 21").count("chose=fine cause=guidance") == 3
  })
}

// Each of the eight gives the only verdict on three items that eve answers hate, and calls the
// first few of them fine.
fn send_three_each(missed: [Int; 8]) {
  for i in 0..24 {
    choice = if i % 3 < missed[i / 3] { "fine" } else { "hate" }
    send_items(21 + i, 21 + i, ["r{i / 3 + 1} {choice}"], answer: "hate")
  }
}

test "a category that nobody has seen five of is listed while five misses outlast any one of them" {
  with_team_of_eight(() => {
    send_three_each([1, 1, 1, 1, 1, 1, 0, 0])
    mixup = "right=hate chose=fine items=1/3 rate=33.3% typical=unknown"
    expect send("lead", "PAIRS v") == "OK 1\na=fine b=hate reviewers=6/8 a_as_b=0.0% b_as_a=25.0%"
    expect mixups_of("r1") == "{mixup} cause=guidance"

    expect send("tool", "VERDICT v 36 r6 hate {later_time}") == "OK"
    expect send("lead", "PAIRS v") == "OK 0"
    expect mixups_of("r1") == "{mixup} cause=slip"
  })
}

test "a rare category that just half of the team misses isn't listed" {
  with_team_of_eight(() => {
    send_three_each([3, 3, 3, 3, 0, 0, 0, 0])
    expect send("lead", "PAIRS v") == "OK 0"
  })
}

test "duels count among the items of which a reviewer has to miss a tenth" {
  (duel_count, pairs) =
    each((27, "OK 1\na=fine b=hate reviewers=3/3 a_as_b=0.0% b_as_a=10.0%"), (28, "OK 0"))
  with_team_of_eight(() => {
    send_items(21, 26, ["r1 fine", "r2 fine", "r3 fine"], answer: "hate")
    send_items(101, 100 + duel_count, ["r1 hate", "r2 hate"])
    send_items(201, 200 + duel_count, ["r2 hate", "r3 hate"])
    send_items(301, 300 + duel_count, ["r3 hate", "r1 hate"])
    expect send("lead", "PAIRS v") == pairs
  })
}

test "third verdicts can get a rare category listed without an expert" {
  with_team_of_eight(() => {
    send_items(21, 50, ["r1 hate", "r2 hate", "r3 hate"])
    send_items(51, 55, ["r1 fine", "r2 hate", "r3 hate"])
    send_items(56, 60, ["r1 hate", "r2 fine", "r3 hate"])
    send_items(61, 65, ["r1 hate", "r2 hate", "r3 fine"])
    expect send("lead", "DOUBTS v") == "OK 0"
    expect send("lead", "PAIRS v") == "OK 1\na=fine b=hate reviewers=3/3 a_as_b=0.0% b_as_a=11.1%"
  })
}

test "duels don't get a category listed that only three of eight get" {
  with_team_of_eight(() => {
    send_items(21, 50, ["r1 hate", "r2 hate", "r3 hate"])
    send_items(51, 55, ["r1 fine", "r2 hate"])
    send_items(56, 60, ["r2 fine", "r3 hate"])
    send_items(61, 65, ["r3 fine", "r1 hate"])
    expect send("lead", "PAIRS v") == "OK 0"
  })
}
