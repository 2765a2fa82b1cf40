// These tests compare EXAMPLES and TREND with a slow model of README.md's words. The model sees
// only the decisions that were sent, and the text of ITEM and DOUBTS.
import random
import time
import ./decision { Decision }
import ./protocol
import ./reports
import ./streams { analysis_after }

// Times crowd around the midnights from 1969-12-30 to 1970-01-02, so that they often tie, fall on a
// period's edge or differ only in their fraction.
fn drawn_time(edit rng: random.Rng) -> Moment {
  Moment.epoch() + 24h * (rng.below(4) - 2) + [-1us, 0s, 500ms][rng.below(3)]
}

// It has corrections, replays, another version, and expert answers from the reviewers themselves.
fn drawn_stream(edit rng: random.Rng) -> List<Decision> {
  item_count = 1 + rng.below(40)
  List.filled_by(rng.below(160), _ => Decision {
    kind: if rng.below(8) == 0 { :expert_answer } else { :verdict },
    version: if rng.below(8) == 0 { "v1.1" } else { "v1" },
    item: ItemNumber(rng.below(item_count)),
    judge: "r{8 + rng.below(4)}",
    category: "c{rng.below(3)}",
    at: drawn_time(edit rng),
  })
}

// Returns the reply's lines, after "OK n".
fn ask(found: Analysis, request: Str) -> List<Text> {
  :report(_, report) = protocol.parse(request) else panic("it asks for a report")
  reports.write(found, report).lines()[1..].map(line => "{line}")
}

fn field(line: Str, name: Str) -> Text {
  line.words().filter_map(word => word.strip_prefix("{name}="))[0]
}

fn latest_under_v1(stream: [Decision]) -> List<Decision> {
  var latest = List<Decision>()
  for sent in stream.filter(it => it.version == "v1").sorted_by(it => it.at) {
    latest.retain(it => {
      it.item != sent.item
        or it.kind != sent.kind
        or (it.kind is :verdict and it.judge != sent.judge)
    })

    latest.push(sent)
  }

  latest
}

// A latest verdict on a shared item.
data Modeled { sent: Decision, right: Text, votes: Text, basis: Text }

fn modeled_verdicts(stream: [Decision], found: Analysis) -> List<Modeled> {
  latest = latest_under_v1(stream)
  verdicts = latest.filter(it => it.kind is :verdict)
  doubts = ask(found, "DOUBTS v1").map(line => field(line, "item"))
  verdicts.filter_map(sent => {
    if not latest.any(it => it.item == sent.item and it.judge != sent.judge) { return none }

    answer = ask(found, "ITEM v1 {sent.item}")[0]
    on_item = verdicts.filter(it => it.item == sent.item)
    some(Modeled {
      sent,
      right: field(answer, "answer"),
      votes: "{on_item.count(it => it.category == sent.category)}/{on_item.size}",
      basis: if doubts.has("{sent.item}") { "doubt" } else { field(answer, "basis") },
    })
  })
}

fn fits(name: Str, word: Str) -> Bool { word == "*" or word == name }

fn dissents_among(counted: [Modeled], chose: Str) -> List<Modeled> {
  counted.filter(it => fits(it.sent.category, chose) and it.sent.category != it.right)
}

fn shown(moment: Moment) -> Text { "{time.format(moment)[..19]}Z" }

fn modeled_examples(counted: [Modeled], chose: Str) -> List<Text> {
  // The sorts are stable, so the last one matters most.
  in_order = dissents_among(counted, chose)
    .sorted_by(it => it.sent.judge)
    .sorted_by(it => it.sent.item)
    .sorted_by(it => Moment.epoch() - it.sent.at)
  ["expert", "estimate", "doubt"]
    .flat_map(basis => in_order.filter(it => it.basis == basis))
    .map(it => {
      "item={it.sent.item} reviewer={it.sent.judge} right={it.right} chose={it.sent.category}"
        + " votes={it.votes} basis={it.basis} time={shown(it.sent.at)}"
    })
}

fn modeled_rate(counted: [Modeled], chose: Str) -> Text {
  if counted.size < 5 { return "unknown" }
  "{(F64(dissents_among(counted, chose).size) / F64(counted.size) * 100.0).to_fixed(1)}%"
}

fn modeled_period(from: Moment, in_period: [Modeled], reviewer: Str, chose: Str) -> Text {
  own = in_period.filter(it => fits(it.sent.judge, reviewer))
  others = in_period.filter(it => not fits(it.sent.judge, reviewer))
  against = dissents_among(own, chose)
  "from={shown(from)} dissents={against.size}/{own.size}"
    + " doubted={against.count(it => it.basis == "doubt")}"
    + " rate={modeled_rate(own, chose)} others={modeled_rate(others, chose)}"
}

test "examples and trends are just those of the model" (seed: Int) {
  var rng = random.new(seed)
  stream = drawn_stream(edit rng)
  found = analysis_after(stream)
  verdicts = modeled_verdicts(stream, found)
  for _ in 0..10 {
    reviewer = ["*", "*", "r9", "r10"][rng.below(4)]
    right = ["*", "*", "c0", "c1"][rng.below(4)]
    chose = ["*", "*", "c1", "c2"][rng.below(4)]
    (start, days) = (drawn_time(edit rng), 1 + rng.below(2))
    examples_request = "EXAMPLES v1 {reviewer} {right} {chose} 200"
    trend_request = "TREND v1 {reviewer} {right} {chose} {time.format(start)} {days} 2"
    if right == chose and right != "*" {
      for request in [examples_request, trend_request] {
        expect ask(found, request) fails :same_category
      }
    } else if reviewer != "*" and not verdicts.any(it => it.sent.judge == reviewer) {
      for request in [examples_request, trend_request] { expect ask(found, request) fails :unrated }
    } else {
      on_right = verdicts.filter(it => fits(it.right, right))
      expect ask(found, examples_request)
        == modeled_examples(on_right.filter(it => fits(it.sent.judge, reviewer)), chose)
      expect ask(found, trend_request) == [start, start + 24h * days].map(from => {
        in_period = on_right.filter(it => from <= it.sent.at < from + 24h * days)
        modeled_period(from, in_period, reviewer, chose)
      })
    }
  }
}
