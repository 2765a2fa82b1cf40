// Scenes of declaring policy versions and recording decisions, whatever fails.
import tasks
import server/scenarios { set_disk_fault, write_bytes, write_bytes_until }
import ./stage {
  any_time, later_time, reconnect, restart_after_power_loss, send, send_items, sign_in_lead,
  sign_in_tool, verdicts_on, with_policy, with_server, without_explanations,
}

with scenarios

test "a policy version's categories are declared once, and survive a power failure" {
  with_server(() => {
    expect send("lead", "POLICY v spam fine") == "OK"
    restart_after_power_loss()
    expect send("lead", "POLICY v fine spam") == "OK"
    expect send("lead", "POLICY v fine spam hate") == "ERR policy_exists"
    expect send("lead", "POLICY w fine spam hate") == "OK"
    expect send("lead", "POLICIES") == "OK 2\nv fine spam\nw fine hate spam"
  })
}

test "when two leads declare one version differently at once, only one succeeds" {
  with_server(() => {
    for i in 0..2 { sign_in_lead("lead-{i}") }
    replies = simulate(only: [], () => tasks.map_index(2, i => send("lead-{i}", "POLICY v a b{i}")))
    expect replies.sorted() == ["ERR policy_exists", "OK"]
  })
}

test "a replayed verdict doesn't undo its correction, even after a power failure" {
  with_policy("fine spam", () => {
    expect send("tool", "VERDICT v 7 ann spam 2020-01-01T09:05:00Z") == "OK"
    restart_after_power_loss()
    expect send("tool", "VERDICT v 7 ANN fine 2020-01-01T09:00:00Z") == "OK outdated"
    expect send("tool", "VERDICT v 7 ann fine 9999-01-01T00:00:00Z") == "ERR future_time"
  })
}

test "a stream gets a reply for each line, in order, and a bad line doesn't spoil the rest" {
  with_server(() => {
    stream = """
      POLICY v fine spam
      VERDICT v 7 ann spam 2020-01-01T09:05:00Z
      VERDICT v 7 bob hate 2020-01-01T09:05:00Z
      VERDICT v 7 ann fine 2020-01-01T09:00:00Z\r
      VERDICT v 7 bob fine yesterday
      EXPERT v 7 eve spam 2020-01-01T09:06:00Z
      POLICIES
      VERDICT v 7 bob spam 2020-01-01T09:05:00Z
      """
    expect send("lead", stream)
      == "OK\nOK\nERR no_category\nOK outdated\nERR bad_time\nOK\nOK 1\nv fine spam\nOK"
    expect verdicts_on(7) == ["ann spam", "bob spam"]
  })
}

test "a stream doesn't wait for the disk once for each line" {
  with_policy("fine spam", () => {
    set_disk_fault(:slow(1s))
    stream = List.filled_by(100, i => "VERDICT v {i} ann spam {any_time}\n").join("")
    expected = "OK\n".repeat(100)
    reply = write_bytes_until("tool", stream, 5s, so_far => so_far.bytes() == expected)
    expect reply.bytes() == expected
  })
}

test "a line in a stream may have 8,192 bytes, and a longer one ends the stream" {
  (size, replies, recorded): (Size, Str, List<Int>) =
    each((8_192, "OK\nOK\nOK", [1, 2, 3]), (8_193, "OK\nERR too_long", [1]))
  with_policy("fine hate spam threat", () => {
    lines = [1, 2, 3].map(item => "VERDICT v {item} ann spam {any_time}")
    reply = write_bytes("tool", "{lines[0]}\n{lines[1].pad_end(size)}\n{lines[2]}\n", 10s)
    expect without_explanations(reply.bytes()) == replies
    expect reply.is_closed() == (size > 8_192)
    expect [1, 2, 3].filter(item => verdicts_on(item) == ["ann spam"]) == recorded
  })
}

test "when several tools send one reviewer's verdicts at once, the latest counts" {
  with_policy("c0 c1 c2", () => {
    for i in 0..3 { sign_in_tool("tool-{i}") }
    replies = simulate(only: [], () => {
      tasks.map_index(3, i => send("tool-{i}", "VERDICT v 7 ann c{i} 2020-01-01T09:00:0{i}Z"))
    })

    expect replies[2] == "OK" and verdicts_on(7) == ["ann c2"]
  })
}

test "a decision that can't be saved isn't confirmed or shown" {
  with_policy("fine spam", () => {
    set_disk_fault(:full)
    expect send("tool", "VERDICT v 7 ann spam {any_time}") == "ERR down"
    expect send("lead", "ITEM v 7") == "ERR no_item"
  })
}

// A stream's lines may arrive apart, so a failure can leave just the first of them confirmed.
fn confirmed_count(replies: Str) -> Size { replies.lines().count(line => line == "OK") }

// This runs many times, with a crash, a power loss, a full disk or a failed sync at each step.
test "whatever fails, a confirmed decision is kept, and sending it again counts it once" {
  with_policy("fine spam", () => {
    stream = "VERDICT v 7 ann spam {any_time}\nVERDICT v 7 bob fine {any_time}"
    replies = simulate(() => send("tool", stream))
    sent: List<Text> = ["ann spam", "bob fine"]
    confirmed = confirmed_count(replies)
    expect verdicts_on(7).first_items(confirmed) == sent[..confirmed]

    reconnect()
    expect send("tool", stream) == "OK\nOK"
    expect verdicts_on(7) == sent
  })
}

test "whatever fails, a confirmed expert answer and correction replace what a lead read before" {
  with_policy("fine spam", () => {
    send_items(7, 7, ["ann fine"])
    expect verdicts_on(7) == ["ann fine"]  // This leaves an analysis in the cache.
    stream = "EXPERT v 7 eve spam {later_time}\nVERDICT v 7 ann spam {later_time}"
    replies = simulate(() => send("tool", stream))

    reconnect()
    for line in stream.lines()[confirmed_count(replies)..] { expect send("lead", line) == "OK" }
    expect send("lead", "ITEM v 7")
      == "OK 2\nanswer=spam basis=expert expert=eve\nreviewer=ann chose=spam"
  })
}
