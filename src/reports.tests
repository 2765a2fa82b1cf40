// These tests take random streams of decisions from the store to the text that leads read.
import random
import ./decision { Decision, Kind, Receipt }
import ./streams { analysis_after, analysis_of, now, state_after, versions }
import ./teams { OneOfThree }

// There are few of everything, so that decisions often overlap.
data Step {
  kind: Kind,
  is_under_v1: Bool,
  item: OneOfThree,
  judge: OneOfThree,
  category: OneOfThree,
  second: OneOfThree,
}

fn decisions_of(steps: [Step]) -> List<Decision> {
  steps.map(step => Decision {
    kind: step.kind,
    version: if step.is_under_v1 { "v1" } else { "v1.1" },
    item: ItemNumber(step.item),
    judge: "r{step.judge}",
    category: "c{step.category}",
    at: Moment.epoch() + 1s * step.second,
  })
}

// The reports that rate people or depend on their ratings.
fn estimates_after(steps: [Step]) -> List<Text> {
  found = analysis_after(decisions_of(steps))
  var reports: List<Report> = [:doubts(Page {}), :pairs, :reviewers]
  for name in found.findings.ratings.keys().sorted() { reports.push(:reviewer(name)) }
  reports.map(report => write(found, report))
}

fn items_after(steps: [Step]) -> List<Text> {
  found = analysis_after(decisions_of(steps))
  found.evidence.items.keys().sorted().map(number => write(found, :item(number)))
    + [write(found, :summary)]
}

// The steps that count under v1, by the spec's words.
fn latest_under_v1(steps: [Step]) -> List<Step> {
  var latest = List<Step>()
  for i, step in steps {
    var counts = step.is_under_v1
    for j, other in steps {
      competes = other.is_under_v1
        and other.item == step.item
        and other.kind == step.kind
        and (step.kind is :expert_answer or other.judge == step.judge)
      if competes and (other.second, j) > (step.second, i) { counts = false }
    }

    if counts { latest.push(step) }
  }

  latest
}

fn judged_by_others_too(steps: [Step]) -> List<Step> {
  steps.filter(step => steps.any(other => other.item == step.item and other.judge != step.judge))
}

test "replaced decisions and other policy versions affect no report" (steps: [Step]) {
  latest = latest_under_v1(steps)
  expect estimates_after(steps) == estimates_after(latest)
  expect items_after(steps) == items_after(latest)
}

test "items that only one person judged affect nobody's rating" (steps: [Step]) {
  expect estimates_after(steps) == estimates_after(judged_by_others_too(latest_under_v1(steps)))
}

test "each reviewer is rated once on each item that someone else judged too" (steps: [Step]) {
  shared = judged_by_others_too(latest_under_v1(steps))
  ratings = analysis_after(decisions_of(steps)).findings.ratings
  for judge in 0..3 {
    expect (ratings.get("r{judge}")?.rated else 0)
      == shared.count(step => step.kind is :verdict and step.judge == judge)
  }
}

test "a rating ends with how many of the listed doubts show that reviewer's verdict" (
  steps: [Step],
) {
  found = analysis_after(decisions_of(steps))
  doubts = write(found, :doubts(Page {}))
  items = doubts.lines()[1..].map(line => {
    number = line.cut(' ').0.trim_prefix("item=").to_u64() else panic("a doubt names its item")
    write(found, :item(number))
  })

  listing = write(found, :reviewers)
  for i, name in found.findings.ratings.keys().sorted() {
    line = listing.lines()[1 + i]
    expect line.ends_with(" doubted={items.count(item => item.contains("reviewer={name} "))}")
    expect write(found, :reviewer(name)).lines()[1] == line
  }
}

test "an item's answer is the expert's, and every verdict against it is marked" (steps: [Step]) {
  found = analysis_after(decisions_of(steps))
  latest = latest_under_v1(steps)
  for answer in latest.filter(step => step.kind is :expert_answer) {
    reply = write(found, :item(ItemNumber(answer.item)))
    expect reply.lines()[1] == "answer=c{answer.category} basis=expert expert=r{answer.judge}"
    expect reply.count("cause=") == judged_by_others_too(latest).count(step => {
      step.item == answer.item and step.category != answer.category
    })
  }
}

test "where experts answer everything, a reviewer's report counts just their own verdicts" (
  choices: [[OneOfThree?; 2]; 3],
  truths: [OneOfThree; 3],
) {
  var steps = List<Step>()
  for item, truth in truths {
    answer = Step {
      kind: :expert_answer,
      is_under_v1: true,
      item,
      judge: 2,
      category: truth,
      second: 0,
    }

    steps.push(answer)
    for judge, choice in choices[item] {
      if choice is some(category) {
        steps.push(Step { ..answer, kind: :verdict, judge, category })
      }
    }
  }

  judge = each(0, 1)
  own = steps.filter(step => step.judge == judge).map(step => (truths[step.item], step.category))
  found = analysis_after(decisions_of(steps))
  if own.is_empty() {
    expect write(found, :reviewer("r{judge}")) fails :unrated
    return
  }

  lines = write(found, :reviewer("r{judge}")).lines().map(line => "{line}")
  wrong = own.filter(((truth, chosen)) => truth != chosen)
  accuracy = (100.0 * F64(own.size - wrong.size) / F64(own.size)).to_fixed(1)
  expect lines[1] == "reviewer=r{judge} rated={own.size} accuracy={accuracy}% habits=0 doubted=0"
  expect lines.size == 2 + Set.of(wrong).size
  for (truth, chosen) in wrong {
    made = own.count(it => it == (truth, chosen))
    seen = own.count(it => it.0 == truth)
    expect lines.any(
      line => line.starts_with("right=c{truth} chose=c{chosen} items={made}/{seen} ")
    )
  }
}

// ## Renaming

// A slow model of one version, which rewrites its decisions as README.md says. They're in the order
// that they arrived, and each of `earlier` is an earlier name and the current one.
data Model { decisions: List<Decision> = [], earlier: List<(Name, Name)> = [] }

fn are_rivals(one: Decision, other: Decision) -> Bool {
  one.item == other.item
    and one.kind == other.kind
    and (one.kind is :expert_answer or one.judge == other.judge)
}

fn Model.record(edit self, sent: Decision) -> Receipt {
  judge = @earlier.first_where(it => it.0 == sent.judge)?.1 else sent.judge
  decision = Decision { ..sent, judge }
  if @decisions.any(it => are_rivals(it, decision) and it.at > decision.at) { return :outdated }
  @decisions.retain(it => not are_rivals(it, decision))
  @decisions.push(decision)
  :recorded
}

fn Model.rename(edit self, old_name: Name, new_name: Name) -> Refusal? {
  if @earlier.has((old_name, new_name)) { return none }
  if not @decisions.any(it => it.judge == old_name) { return :no_person }
  if @earlier.any(it => it.0 == new_name and it.1 != old_name) { return :name_taken }

  @earlier.retain(it => it.0 != new_name)
  @earlier = @earlier.map(it => (it.0, if it.1 == old_name { new_name } else { it.1 }))
  @earlier.push((old_name, new_name))
  for decision in replace(edit @decisions, []) { _ = @record(decision) }
  none
}

fn refusal_of_rename(edit state: State, version: Name, old_name: Name, new_name: Name) -> Refusal? {
  state.rename(version, old_name, new_name) catch reason { return reason }
  none
}

fn every_report(state: State, version: Name) -> List<Text> {
  found = analysis_of(state, version)
  anyone = dissents.Subject { reviewer: none, right: none, chose: none }
  var reports: List<Report> = [:summary, :doubts(Page {}), :pairs, :reviewers]
  reports.push(:examples(anyone, Page {}))
  for number in found.evidence.items.keys() { reports.push(:item(number)) }
  for name in found.findings.ratings.keys() { reports.push(:reviewer(name)) }
  reports.map(report => write(found, report))
}

// There are few names, items and times, so people are often joined and renamed back, and their
// verdicts often overlap and tie.
test "after any renames, it's as if everyone had always used their current name" (seed: Int) {
  var rng = random.new(seed), state = state_after([]), models = [Model {}, Model {}]
  (name_count, item_count, step_count) = (2 + rng.below(9), 1 + rng.below(8), rng.below(120))
  rename_odds = 2 + rng.below(20)
  for _ in 0..step_count {
    which = Int(rng.below(5) == 0)
    name: Name = "r{rng.below(name_count)}"
    other: Name = "r{rng.below(name_count + 3)}"
    if name != other and rng.below(rename_odds) == 0 {
      expect refusal_of_rename(edit state, versions[which], name, other)
        == models[which].rename(name, other)
    } else {
      decision = Decision {
        kind: if rng.below(6) == 0 { :expert_answer } else { :verdict },
        version: versions[which],
        item: ItemNumber(rng.below(item_count)),
        judge: name,
        category: "c{rng.below(3)}",
        at: Moment.epoch() + 1s * rng.below(3),
      }

      expect state.record(decision, now) == models[which].record(decision)
    }
  }

  for which, model in models {
    version = versions[which]
    var plain = state_after([])
    expect plain.record_all(model.decisions, now).all(receipt => receipt is :recorded)
    shown = every_report(state, version)
    expect shown == every_report(plain, version)
    for (name, _) in model.earlier { expect not "{shown.join(" ")} ".contains("={name} ") }

    // These are what the limits go by.
    expect state.verdict_count(version) == model.decisions.count(it => it.kind is :verdict)
    expect state.reviewers.all().under(version).keys() == plain.reviewers.all().keys()
  }
}

// Small groups each agree on some items, and split others evenly, so many counts and estimates tie.
fn evenly_split_decisions(edit rng: random.Rng, take people: List<Name>) -> List<Decision> {
  var decisions = List<Decision>(), item: ItemNumber = 0
  for _ in 0..1 + rng.below(4) {
    rng.shuffle(edit people)
    group = people.first_items([2, 2, 2, 3, 4][rng.below(5)])
    (agreed_count, split_count) = (rng.below(20), rng.below(10))
    for i in 0..2 * (agreed_count + split_count) {
      item += 1
      for seat, judge in group {
        category: Name = "c{(if i < 2 * agreed_count { i } else { i + seat }) % 2}"
        decisions.push(Decision { kind: :verdict, version: "v1", item, judge, category, at: now })
      }
    }
  }

  if rng.below(4) == 0 and rng.choice(decisions) is some(verdict) {
    decisions.push(Decision { ..verdict, kind: :expert_answer })
  }

  decisions
}

// All that's found of the team, and of each of these people in turn, with no name in it.
fn findings_on(state: State, people: [Name]) -> List<Text> {
  found = analysis_of(state)
  var lines: List<Text> = [write(found, :pairs), write(found, :summary), "{found.doubts}"]
  for name in people {
    rating = found.findings.ratings.get(name) else continue
    lines.push("{rating} {found.doubt_count(name)}")
    for number, item in found.evidence.items {
      verdict = item.verdicts.first_where(it => it.judge == name) else continue
      if found.cause_of_dissent(number, verdict) is some(cause) { lines.push("{number} {cause}") }
    }
  }

  lines
}

test "renaming people to unused names changes no pair, rating or cause, to the last digit" (
  seed: u32,
) {
  var rng = random.new(seed), state = state_after([])
  var people = List.filled_by(3 + rng.below(4), i => Name("r{i}"))
  decisions = evenly_split_decisions(edit rng, people)
  expect state.record_all(decisions, now).all(receipt => receipt is :recorded)
  people.retain(name => decisions.any(decision => decision.judge == name))

  before = findings_on(state, people)
  for i in 0..people.size {
    unused: Name = "{["a", "z"][rng.below(2)]}{rng.below(10)}-{i}"
    state.rename("v1", people[i], unused)
    people[i] = unused
    expect findings_on(state, people) == before
  }
}
