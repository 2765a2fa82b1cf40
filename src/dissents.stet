// The verdicts behind a mixup. They're counted plainly against each item's answer, so they may
// differ from a rating's estimates.
import ./analysis { Analysis }
import ./decision { ItemNumber }
import ./evidence { Opinion }
import ./names { Name }
import ./periods { Periods }
import ./policy { Category, Policy }
import ./refusal { Refusal }

const min_counted = 5  // A rate is unknown with fewer verdicts than this.

// What a lead asks about, by name. In each field, none stands for any.
pub data Subject { reviewer: Name?, right: Name?, chose: Name? }

// A subject that has been looked up in one policy version.
pub data Filter { reviewer: Name?, right: Category?, chose: Category? }

pub fn Filter.of(subject: Subject, analysis: Analysis) -> Filter fails Refusal {
  right = category_or_any(analysis.evidence.policy, subject.right)
  chose = category_or_any(analysis.evidence.policy, subject.chose)
  if subject.reviewer is some(name) and not analysis.findings.ratings.has(name) {
    fail Refusal.unrated
  }

  Filter { reviewer: subject.reviewer, right, chose }
}

fn category_or_any(policy: Policy, name: Name?) -> Category? {
  some(policy.category_named(try name) else fail Refusal.no_category)
}

// What an answer rests on, with the firmest first.
pub type Basis = expert | estimate | doubt

// A verdict on a shared item, beside that item's answer.
pub data Checked { item: ItemNumber, verdict: read Opinion, right: Size, basis: Basis }

fn Filter.has_reviewer_of(self, checked: Checked) -> Bool {
  @reviewer is none or @reviewer == checked.verdict.judge
}

fn Filter.has_answer_of(self, checked: Checked) -> Bool {
  @right is none or @right == checked.right
}

fn Filter.is_dissent(self, checked: Checked) -> Bool {
  chosen = checked.verdict.category
  chosen != checked.right and (@chose is none or @chose == chosen)
}

fn checked_verdicts(analysis: Analysis) -> List<Checked> {
  claim every checked in result { checked.is_from(analysis) }
  claim every checked in result { analysis.answer(checked.item)?.category() == checked.right }
  claim every checked in result {
    (checked.basis is :doubt) == any doubt in analysis.doubts { doubt.item == checked.item }
  }

  // Each verdict on an item that someone else judged too is there once.
  claim every number: ItemNumber {
    every name: Name {
      copies_in(result, number, name) == Int(has_shared_verdict(analysis, number, name))
    }
  }

  doubts = Set.of(analysis.doubts.map(doubt => doubt.item))
  var all = List<Checked>()
  for number, item in analysis.evidence.items {
    invariant every other: ItemNumber {
      every name: Name {
        copies_in(all, other, name)
          == Int(not _rest.has(other) and has_shared_verdict(analysis, other, name))
      }
    }

    if not item.is_shared() { continue }

    right = analysis.answer(number)?.category() else panic("every known item has an answer")
    basis: Basis = if item.expert is not none {
      :expert
    } else if doubts.has(number) {
      :doubt
    } else {
      :estimate
    }

    spec before = all
    for done, verdict in item.verdicts {
      invariant every other: ItemNumber {
        every name: Name {
          copies_in(all, other, name)
            == copies_in(before, other, name)
              + Int(other == number and any i in 0..done { item.verdicts[i].judge == name })
        }
      }

      all.push(Checked { item: number, verdict, right, basis })
    }
  }

  all
}

// Returns the dissents, with the firmest first and then the newest.
pub fn examples(analysis: Analysis, filter: Filter) -> List<Checked> {
  claim is_permutation(
    result,
    checked_verdicts(analysis).filter(it => filter.covers_reviewer(it) and filter.covers_mixup(it)),
  )

  // Nobody is blamed for a verdict that no one else checked, or that matches its item's answer.
  claim every example in result {
    example.is_from(analysis)
      and analysis.answer(example.item)?.category() == example.right
      and example.verdict.category != example.right
  }

  var found = checked_verdicts(analysis)
  found.retain(
    it => filter.has_reviewer_of(it) and filter.has_answer_of(it) and filter.is_dissent(it)
  )
  found.sort_by(it => (Int(it.basis), -it.verdict.at.micros(), it.item, it.verdict.judge[..]))
  found
}

// How many verdicts were counted, how many of those are dissents, and how many of the dissents are
// on doubts.
pub data Totals { counted: Size = 0, dissents: Size = 0, doubted: Size = 0 }

pub fn Totals.rate(self) -> F64? {
  if @counted < min_counted { none } else { F64(@dissents) / F64(@counted) }
}

fn Totals.add(edit self, checked: Checked, filter: Filter) {
  @counted += 1
  if not filter.is_dissent(checked) { return }
  @dissents += 1
  if checked.basis is :doubt { @doubted += 1 }
}

// One period's totals, for the filter's reviewer and for everyone else.
pub data PeriodTotals { own: Totals = Totals {}, others: Totals = Totals {} }

pub fn trend(analysis: Analysis, filter: Filter, periods: Periods) -> List<PeriodTotals> {
  claim are_totals_of(result, checked_verdicts(analysis), filter, periods)

  var by_period = List.filled(periods.count, PeriodTotals {})
  all = checked_verdicts(analysis)
  for done, checked in all {
    invariant are_totals_of(by_period, all[..done], filter, periods)

    if not filter.has_answer_of(checked) { continue }

    position = periods.position_of(checked.verdict.at) else continue
    edit period = by_period[position]
    edit totals = if filter.has_reviewer_of(checked) { period.own } else { period.others }
    totals.add(checked, filter)
  }

  by_period
}

// ## What's listed and counted

// The dissents that a trend counts in a period are the examples from that period.
pub proof fn trend_counts_the_examples(
  analysis: Analysis,
  filter: Filter,
  periods: Periods,
  position: Size,
) {
  require position < periods.count
  claim if trend(analysis, filter, periods) returns by_period {
    if examples(analysis, filter) returns listed {
      by_period[position].own.dissents
        == listed.count(it => periods.includes(position, it.verdict.at))
    }
  }
}

pub proof fn no_example_is_repeated(
  analysis: Analysis,
  filter: Filter,
  number: ItemNumber,
  name: Name,
) {
  claim if examples(analysis, filter) returns listed { copies_in(listed, number, name) <= 1 }

  if examples(analysis, filter) returns listed {
    all = checked_verdicts(analysis)
    kept = all.filter(it => filter.covers_reviewer(it) and filter.covers_mixup(it))
    prove copies_in(listed, number, name) == copies_in(kept, number, name)
    prove copies_in(kept, number, name) <= copies_in(all, number, name)
  }
}

// Whether the evidence has this verdict, on an item that someone else judged too, and any expert's
// answer is the right one.
spec fn Checked.is_from(self, analysis: Analysis) -> Bool {
  analysis.evidence.items.get(@item) is some(item)
    and item.verdicts.has(@verdict)
    and item.has_judge_besides(@verdict.judge)
    and (item.expert is none or item.expert?.category == @right)
}

spec fn has_shared_verdict(analysis: Analysis, number: ItemNumber, name: Name) -> Bool {
  analysis.evidence.items.get(number) is some(item)
    and item.has_verdict_by(name)
    and item.has_judge_besides(name)
}

spec fn copies_in(all: [Checked], number: ItemNumber, name: Name) -> Int {
  all.count(it => it.item == number and it.verdict.judge == name)
}

spec fn Filter.covers_reviewer(self, checked: Checked) -> Bool {
  if @reviewer is some(name) { checked.verdict.judge == name } else { true }
}

spec fn Filter.covers_answer(self, checked: Checked) -> Bool {
  if @right is some(category) { checked.right == category } else { true }
}

spec fn Filter.covers_mixup(self, checked: Checked) -> Bool {
  chosen = checked.verdict.category
  @covers_answer(checked) and (@chose else chosen) == chosen and chosen != checked.right
}

spec fn are_totals_of(
  by_period: [PeriodTotals],
  all: [Checked],
  filter: Filter,
  periods: Periods,
) -> Bool {
  by_period.size == periods.count and every position, totals in by_period {
    totals.own.are_of(
      all,
      filter,
      it => filter.covers_reviewer(it) and periods.includes(position, it.verdict.at),
    )
      and totals.others.are_of(
        all,
        filter,
        it => not filter.covers_reviewer(it) and periods.includes(position, it.verdict.at),
      )
  }
}

spec fn Totals.are_of(
  self,
  all: [Checked],
  filter: Filter,
  is_theirs: fn(Checked) -> Bool,
) -> Bool {
  @counted == all.count(it => is_theirs(it) and filter.covers_answer(it))
    and @dissents == all.count(it => is_theirs(it) and filter.covers_mixup(it))
    and @doubted
      == all.count(it => is_theirs(it) and filter.covers_mixup(it) and it.basis is :doubt)
}
