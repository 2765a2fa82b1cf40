// Scenes of following a mixup with EXAMPLES and TREND.
import tasks
import server/scenarios
import ./stage {
  restart_after_power_loss, send, send_items, send_two_weeks, sign_in_lead, with_policy,
}

with scenarios

// Item 41 is the only doubt.
fn with_anns_mixup(scenario: fn()) {
  with_policy("fine hate spam", () => {
    send_two_weeks(passed: (3, 1))
    send_items(41, 41, ["ann fine", "bob spam"], at: "2026-01-12T09:00:00Z")
    scenario()
  })
}

const anns_examples = "EXAMPLES v ann spam fine"
const anns_trend = "TREND v ann spam fine 2026-01-05T00:00:00Z 7 3"
const anns_weeks = """
  OK 3
  from=2026-01-05T00:00:00Z dissents=3/10 doubted=0 rate=30.0% others=0.0%
  from=2026-01-12T00:00:00Z dissents=2/11 doubted=1 rate=18.2% others=0.0%
  from=2026-01-19T00:00:00Z dissents=0/0 doubted=0 rate=unknown others=unknown
  """

table anns_evidence_on(item: Int) -> Str {
  21   => "votes=1/3 basis=expert time=2026-01-05T09:00:00Z"
  31   => "votes=1/3 basis=estimate time=2026-01-12T09:00:00Z"
  41   => "votes=1/2 basis=doubt time=2026-01-12T09:00:00Z"
  50   => "votes=1/1 basis=expert time=2026-01-12T09:00:00Z"
  else => "votes=1/3 basis=estimate time=2026-01-05T09:00:00Z"
}

fn anns_lines_for(items: [Int]) -> Text {
  var reply = "OK {items.size}"
  for item in items {
    reply.add("\nitem={item} reviewer=ann right=spam chose=fine {anns_evidence_on(item)}")
  }

  reply
}

test "leads read a mixup's examples in pages, the firmest and newest first" {
  with_anns_mixup(() => {
    expect send("lead", anns_examples) == """
      OK 5
      item=21 reviewer=ann right=spam chose=fine votes=1/3 basis=expert time=2026-01-05T09:00:00Z
      item=31 reviewer=ann right=spam chose=fine votes=1/3 basis=estimate time=2026-01-12T09:00:00Z
      item=22 reviewer=ann right=spam chose=fine votes=1/3 basis=estimate time=2026-01-05T09:00:00Z
      item=23 reviewer=ann right=spam chose=fine votes=1/3 basis=estimate time=2026-01-05T09:00:00Z
      item=41 reviewer=ann right=spam chose=fine votes=1/2 basis=doubt time=2026-01-12T09:00:00Z
      """
    expect send("lead", "{anns_examples} 2 1") == anns_lines_for([31, 22])
    expect send("lead", "{anns_examples} 2 5\nEXAMPLES v bob * *") == "OK 0\nOK 0"
  })
}

test "leads read a mixup's trend, whose rates are unknown under five verdicts" {
  with_anns_mixup(() => {
    expect send("lead", anns_trend) == anns_weeks
    for count in 1..=5 {
      send_items(100 + count, 100 + count, ["ann spam", "bob spam"], at: "2026-01-19T09:00:00Z")
      rate = if count < 5 { "unknown" } else { "0.0%" }
      expect send("lead", anns_trend).lines()[3]
        == "from=2026-01-19T00:00:00Z dissents=0/{count} doubted=0 rate={rate} others={rate}"
    }
  })
}

test "a trend compares a reviewer with everyone else, and the whole team with nobody" {
  with_anns_mixup(() => {
    expect send("lead", "TREND v bob spam * 2026-01-05T00:00:00Z 14 1")
      == "OK 1\nfrom=2026-01-05T00:00:00Z dissents=0/21 doubted=0 rate=0.0% others=12.2%"
    expect send("lead", "TREND v * * * 2025-12-29T10:00:00+01:00 7 2") == """
      OK 2
      from=2025-12-29T09:00:00Z dissents=0/0 doubted=0 rate=unknown others=unknown
      from=2026-01-05T09:00:00Z dissents=3/90 doubted=0 rate=3.3% others=unknown
      """
  })
}

test "a corrected verdict is no dissent, even after a replay and a restart" {
  with_anns_mixup(() => {
    expect send("lead", anns_examples) == anns_lines_for([21, 31, 22, 23, 41])
    expect send("tool", "VERDICT v 22 ann spam 2026-01-19T09:00:00Z") == "OK"
    expect send("tool", "VERDICT v 22 ann fine 2026-01-05T09:00:00Z") == "OK outdated"
    for _ in 0..2 {
      expect send("lead", anns_examples) == anns_lines_for([21, 31, 23, 41])
      expect send("lead", anns_trend) == """
        OK 3
        from=2026-01-05T00:00:00Z dissents=2/9 doubted=0 rate=22.2% others=0.0%
        from=2026-01-12T00:00:00Z dissents=2/11 doubted=1 rate=18.2% others=0.0%
        from=2026-01-19T00:00:00Z dissents=0/1 doubted=0 rate=unknown others=unknown
        """
      restart_after_power_loss()
    }
  })
}

test "an expert answer makes dissents of all the earlier verdicts against it" {
  with_anns_mixup(() => {
    expect send("tool", "EXPERT v 31 eve hate 2026-01-26T09:00:00Z") == "OK"
    expect send("lead", anns_trend).lines()[2]
      == "from=2026-01-12T00:00:00Z dissents=1/10 doubted=1 rate=10.0% others=0.0%"
    expect send("lead", "EXAMPLES v * hate *") == """
      OK 3
      item=31 reviewer=ann right=hate chose=fine votes=1/3 basis=expert time=2026-01-12T09:00:00Z
      item=31 reviewer=bob right=hate chose=spam votes=2/3 basis=expert time=2026-01-12T09:00:00Z
      item=31 reviewer=cy right=hate chose=spam votes=2/3 basis=expert time=2026-01-12T09:00:00Z
      """
  })
}

test "a verdict is no dissent until someone else has judged its item" {
  with_anns_mixup(() => {
    expect send("tool", "VERDICT v 50 ann fine 2026-01-12T09:00:00.9Z") == "OK"
    expect send("tool", "EXPERT v 50 ann spam 2026-01-19T09:00:00Z") == "OK"
    expect send("tool", "VERDICT v 51 dee spam 2026-01-12T09:00:00Z") == "OK"
    expect send("lead", anns_examples) == anns_lines_for([21, 31, 22, 23, 41])
    expect send("lead", anns_trend) == anns_weeks
    expect send("lead", "EXAMPLES v dee * *") == "ERR unrated"

    expect send("tool", "EXPERT v 50 eve spam 2026-01-26T09:00:00Z") == "OK"
    expect send("lead", anns_examples) == anns_lines_for([50, 21, 31, 22, 23, 41])
  })
}

test "each lead follows a mixup to their own expert answer at once, while others do so too" {
  with_anns_mixup(() => {
    for i in 0..3 { sign_in_lead("lead-{i}") }
    replies = simulate(only: [], () => tasks.map_index(3, i => {
      send(
        "lead-{i}",
        """
          VERDICT v {60 + i} new{i} fine 2026-02-0{1 + i}T09:00:00Z
          EXPERT v {60 + i} eve hate 2026-02-09T09:00:00Z
          EXAMPLES v new{i} * *
          TREND v new{i} * * 2026-02-0{1 + i}T00:00:00Z 1 1
          """,
      )
    }))

    for i, reply in replies {
      day = "2026-02-0{1 + i}"
      expect reply == """
        OK
        OK
        OK 1
        item={60 + i} reviewer=new{i} right=hate chose=fine votes=1/1 basis=expert time={day}T09:00:00Z
        OK 1
        from={day}T00:00:00Z dissents=1/1 doubted=0 rate=unknown others=unknown
        """
    }
  })
}

test "a request to follow a mixup is refused with its reason, and the connection stays open" {
  with_anns_mixup(() => {
    for (request, code) in [
      ("EXAMPLES v ann spam SPAM", "same_category"),
      ("EXAMPLES * ann spam fine", "bad_name"),
      ("EXAMPLES v ann spam fine 0", "bad_page"),
      ("EXAMPLES v9 zed gore fine", "no_policy"),
      ("EXAMPLES v zed gore fine", "no_category"),
      ("EXAMPLES v zed fine gore", "no_category"),
      ("EXAMPLES v eve spam fine", "unrated"),
      ("TREND v ann * * 2026-01-05 7 3", "bad_time"),
      ("TREND v ann * * 2026-01-05T00:00:00Z 0 3", "bad_period"),
      ("TREND v ann * * 2026-01-05T00:00:00Z 367 3", "bad_period"),
      ("TREND v ann * * 2026-01-05T00:00:00Z 7 1001", "bad_period"),
      ("TREND v ann * * 9999-12-31T00:00:00Z 1 2", "bad_period"),
      ("TREND v9 zed gore gore 2026-01-05T00:00:00Z 7 3", "same_category"),
      ("TREND v9 zed gore * 2026-01-05T00:00:00Z 7 3", "no_policy"),
      ("TREND v zed gore * 2026-01-05T00:00:00Z 7 3", "no_category"),
      ("TREND v zed * * 2026-01-05T00:00:00Z 7 3", "unrated"),
    ] {
      expect send("lead", request) == "ERR {code}"
    }

    expect send("lead", "TREND v ann * * 9999-12-31T00:00:00Z 1 1")
      == "OK 1\nfrom=9999-12-31T00:00:00Z dissents=0/0 doubted=0 rate=unknown others=unknown"
    expect send("tool", "EXAMPLES v ann spam SPAM") == "ERR same_category"
    expect send("tool", "EXAMPLES v * * *") == "ERR forbidden"
    expect send("tool", "TREND v9 * * * 2026-01-05T00:00:00Z 7 3") == "ERR forbidden"
  })
}
