// The verdicts behind a mixup. They're counted plainly against each item's answer, so they may
// differ from a rating's estimates.
import ./analysis { Analysis }
import ./decision { ItemNumber }
import ./evidence { Opinion }
import ./names { Name }
import ./periods { Periods }
import ./policy { Category, Policy }
import ./refusal { Refusal }

const min_counted = 5  // A rate is unknown with fewer verdicts than this.

// What a lead asks about, by name. In each field, none stands for any.
pub data Subject { reviewer: Name?, right: Name?, chose: Name? }

// A subject that has been looked up in one policy version.
pub data Filter { reviewer: Name?, right: Category?, chose: Category? }

pub fn Filter.of(subject: Subject, analysis: Analysis) -> Filter fails Refusal {
  right = category_or_any(analysis.evidence.policy, subject.right)
  chose = category_or_any(analysis.evidence.policy, subject.chose)
  if subject.reviewer is some(name) and not analysis.findings.ratings.has(name) {
    fail Refusal.unrated
  }

  Filter { reviewer: subject.reviewer, right, chose }
}

fn category_or_any(policy: Policy, name: Name?) -> Category? {
  some(policy.category_named(try name) else fail Refusal.no_category)
}

// What an answer rests on, with the firmest first.
pub type Basis = expert | estimate | doubt

// A verdict on a shared item, beside that item's answer.
pub data Checked { item: ItemNumber, verdict: read Opinion, right: Size, basis: Basis }

fn Filter.has_reviewer_of(self, checked: Checked) -> Bool {
  @reviewer is none or @reviewer == checked.verdict.judge
}

fn Filter.has_answer_of(self, checked: Checked) -> Bool {
  @right is none or @right == checked.right
}

fn Filter.is_dissent(self, checked: Checked) -> Bool {
  chosen = checked.verdict.category
  chosen != checked.right and (@chose is none or @chose == chosen)
}

fn checked_verdicts(analysis: Analysis) -> List<Checked> {
  doubts = Set.of(analysis.doubts.map(doubt => doubt.item))
  var all = List<Checked>()
  for number, item in analysis.evidence.items {
    if not item.is_shared() { continue }

    right = analysis.answer(number)?.category() else panic("every known item has an answer")
    basis: Basis = if item.expert is not none {
      :expert
    } else if doubts.has(number) {
      :doubt
    } else {
      :estimate
    }

    for verdict in item.verdicts { all.push(Checked { item: number, verdict, right, basis }) }
  }

  all
}

// Returns the dissents, with the firmest first and then the newest.
pub fn examples(analysis: Analysis, filter: Filter) -> List<Checked> {
  var found = checked_verdicts(analysis)
  found.retain(
    it => filter.has_reviewer_of(it) and filter.has_answer_of(it) and filter.is_dissent(it)
  )
  found.sort_by(it => (Int(it.basis), -it.verdict.at.micros(), it.item, it.verdict.judge[..]))
  found
}

// How many verdicts were counted, how many of those are dissents, and how many of the dissents are
// on doubts.
pub data Totals { counted: Size = 0, dissents: Size = 0, doubted: Size = 0 }

pub fn Totals.rate(self) -> F64? {
  if @counted < min_counted { none } else { F64(@dissents) / F64(@counted) }
}

fn Totals.add(edit self, checked: Checked, filter: Filter) {
  @counted += 1
  if not filter.is_dissent(checked) { return }
  @dissents += 1
  if checked.basis is :doubt { @doubted += 1 }
}

// One period's totals, for the filter's reviewer and for everyone else.
pub data PeriodTotals { own: Totals = Totals {}, others: Totals = Totals {} }

pub fn trend(analysis: Analysis, filter: Filter, periods: Periods) -> List<PeriodTotals> {
  var by_period = List.filled(periods.count, PeriodTotals {})
  for checked in checked_verdicts(analysis) {
    if not filter.has_answer_of(checked) { continue }

    position = periods.position_of(checked.verdict.at) else continue
    edit period = by_period[position]
    edit totals = if filter.has_reviewer_of(checked) { period.own } else { period.others }
    totals.add(checked, filter)
  }

  by_period
}
