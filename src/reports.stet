// The text of the replies that team leads read.
import time
import ./analysis { Analysis }
import ./confusions { Confusion }
import ./dawid_skene { Estimate }
import ./decision { ItemNumber }
import ./dissents { Filter }
import ./names { Name }
import ./periods { Periods }
import ./protocol { Page, Report }
import ./ratings { Rating }
import ./refusal { Refusal }
import ./state { State }

// A listing is "OK n", and then n lines.
fn listing(lines: [Text]) -> Text {
  var text = "OK {lines.size}"
  for line in lines { text.add("\n{line}") }
  text
}

pub fn policies(state: State) -> Text {
  listing(state.policies.all().map(row => "{row.key()} {row.value().categories.join(" ")}"))
}

pub fn write(analysis: Analysis, report: Report) -> Text {
  listing(match report {
    :summary => [summary_line(analysis)]
    :item(number) => item_lines(analysis, number)
    :doubts(page) => doubt_lines(analysis, page)
    :pairs => analysis.findings.confusions.map(confusion => confusion_line(analysis, confusion))
    :reviewers => rating_lines(analysis)
    :reviewer(name) => reviewer_lines(analysis, name)
    :examples(subject, page) => example_lines(analysis, Filter.of(subject, analysis), page)
    :trend(subject, periods) => trend_lines(analysis, Filter.of(subject, analysis), periods)
  })
}

fn summary_line(analysis: Analysis) -> Text {
  items = analysis.evidence.items
  var verdict_count = 0
  for _, item in items { verdict_count += item.verdicts.size }
  answer_count = items.count((_, item) => item.expert is not none)

  "items={items.size} shared={analysis.shared_item_count()} verdicts={verdict_count}"
    + " expert_answers={answer_count} doubts={analysis.doubts.size}"
    + " rounds={analysis.rounds} settled={if analysis.has_settled { "yes" } else { "no" }}"
}

fn item_lines(analysis: Analysis, number: ItemNumber) -> List<Text> {
  item = analysis.evidence.items.get(number) else fail Refusal.no_item
  answer = analysis.answer(number) else panic("every known item has an answer")
  categories = analysis.evidence.policy.categories
  basis: Text = match answer {
    :expert(expert) => "expert expert={expert.judge}"
    :estimated(estimate) => "estimate {odds(analysis, estimate)}"
    :unchecked(_) => "unchecked"
  }

  var lines: List<Text> = ["answer={categories[answer.category()]} basis={basis}"]
  for verdict in item.verdicts {
    var line = "reviewer={verdict.judge} chose={categories[verdict.category]}"
    if analysis.cause_of_dissent(number, verdict) is some(cause) { line.add(" cause={cause.name}") }
    lines.push(line)
  }

  lines
}

fn on_page<T>(all: [T], page: Page) -> [T] {
  if page.skip >= all.size { return [] }
  all[page.skip..].first_items(page.count)
}

fn doubt_lines(analysis: Analysis, page: Page) -> List<Text> {
  on_page(analysis.doubts, page).map(doubt => {
    answer = analysis.evidence.policy.categories[doubt.estimate.best]
    "item={doubt.item} reason={doubt.reason.name} answer={answer} {odds(analysis, doubt.estimate)}"
  })
}

fn confusion_line(analysis: Analysis, confusion: Confusion) -> Text {
  categories = analysis.evidence.policy.categories
  "a={categories[confusion.a]} b={categories[confusion.b]}"
    + " reviewers={confusion.team.prone}/{confusion.team.compared}"
    + " a_as_b={percent_if_known(confusion.a_as_b)} b_as_a={percent_if_known(confusion.b_as_a)}"
}

fn rating_lines(analysis: Analysis) -> List<Text> {
  var lines = analysis.findings.ratings.map((name, rating) => rating_line(analysis, name, rating))
  lines.sort()  // Each line begins with the reviewer's name.
  lines
}

fn rating_line(analysis: Analysis, name: Name, rating: Rating) -> Text {
  habit_count = rating.tendencies.count(tendency => tendency.cause is :habit)
  "reviewer={name} rated={rating.rated} accuracy={percent(rating.accuracy)} habits={habit_count}"
    + " doubted={analysis.doubt_count(name)}"
}

fn reviewer_lines(analysis: Analysis, name: Name) -> List<Text> {
  rating = analysis.findings.ratings.get(name) else fail Refusal.unrated
  categories = analysis.evidence.policy.categories
  var lines: List<Text> = [rating_line(analysis, name, rating)]
  for tendency in rating.tendencies {
    tally = tendency.tally
    lines.push(
      "right={categories[tendency.mixup.truth]} chose={categories[tendency.mixup.chosen]}"
        + " items={tally.made}/{tally.seen}"
        + " rate={percent(tally.rate())} typical={percent_if_known(tendency.typical)}"
        + " cause={tendency.cause.name}"
    )
  }

  lines
}

fn example_lines(analysis: Analysis, filter: Filter, page: Page) -> List<Text> {
  categories = analysis.evidence.policy.categories
  examples = dissents.examples(analysis, filter)
  on_page(examples, page).map(example => {
    item = analysis.evidence.items[example.item]
    verdict = example.verdict
    "item={example.item} reviewer={verdict.judge}"
      + " right={categories[example.right]} chose={categories[verdict.category]}"
      + " votes={item.votes_for(verdict.category)}/{item.verdicts.size}"
      + " basis={example.basis.name} time={to_the_second(verdict.at)}"
  })
}

fn trend_lines(analysis: Analysis, filter: Filter, periods: Periods) -> List<Text> {
  var lines = List<Text>()
  for position, totals in dissents.trend(analysis, filter, periods) {
    own = totals.own
    lines.push(
      "from={to_the_second(periods.beginning(position))}"
        + " dissents={own.dissents}/{own.counted} doubted={own.doubted}"
        + " rate={percent_if_known(own.rate())} others={percent_if_known(totals.others.rate())}"
    )
  }

  lines
}

fn to_the_second(moment: Moment) -> Text { time.Timestamp.of(moment).format_fixed(0) }

fn odds(analysis: Analysis, estimate: Estimate) -> Text {
  runner_up = analysis.evidence.policy.categories[estimate.runner_up]
  "confidence={percent(estimate.confidence)} runner_up={runner_up}"
}

fn percent_if_known(fraction: F64?) -> Text { fraction.map(known => percent(known)) else "unknown" }

fn percent(fraction: F64) -> Text { "{(100.0 * fraction).to_fixed(1)}%" }
