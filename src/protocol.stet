// Parses a line into a request. README.md describes the protocol.
import time
import ./access { Role }
import ./decision { Decision, ItemNumber, Kind }
import ./dissents { Subject }
import ./names { Name }
import ./periods { Periods }
import ./policy { Policy }
import ./refusal { Refusal }

pub const max_line_size = 8_192  // The longest POLICY line takes about half of this.

pub type Request =
  | declare(version: Name, policy: Policy)
  | decide(Decision)
  | list_policies
  | rename(version: Name, old_name: Name, new_name: Name)
  | report(version: Name, report: Report)

// What a team lead can ask about one policy version.
pub type Report =
  | summary
  | item(ItemNumber)
  | doubts(Page)
  | pairs
  | reviewers
  | reviewer(Name)
  | examples(subject: Subject, page: Page)
  | trend(subject: Subject, periods: Periods)

pub type PageSize = Int where 1 <= it <= 10_000
pub data Page { count: PageSize = 100, skip: Size = 0 }

// Parses a connection's first line, and returns the role and the token that it gives.
pub fn parse_sign_in(line: [u8]) -> (Role, Text) fails Refusal {
  text = line.utf8_lossy()
  ["AUTH", role, token] = text.words().list() else fail Refusal.not_signed_in
  (Role.from_name(role) else fail Refusal.not_signed_in, token)
}

pub fn parse(line: [u8]) -> Request fails Refusal {
  text = line.utf8_lossy()
  words = text.words().list()
  command = words.first() else fail Refusal.unknown_command
  arguments = words[1..]
  match command {
    "POLICY" => {
      [version, ..] = arguments else fail Refusal.bad_arguments
      :declare(parse_name(version), Policy(arguments[1..].map(word => parse_name(word))))
    }
    "VERDICT" => :decide(parse_decision(:verdict, arguments))
    "EXPERT" => :decide(parse_decision(:expert_answer, arguments))
    "POLICIES" => {
      [] = arguments else fail Refusal.bad_arguments
      :list_policies
    }
    "RENAME" => {
      [version, old_name, new_name] = arguments else fail Refusal.bad_arguments
      rename_request(parse_name(version), parse_name(old_name), parse_name(new_name))
    }
    "SUMMARY" => :report(parse_only_name(arguments), :summary)
    "PAIRS" => :report(parse_only_name(arguments), :pairs)
    "REVIEWERS" => :report(parse_only_name(arguments), :reviewers)
    "REVIEWER" => {
      [version, name] = arguments else fail Refusal.bad_arguments
      :report(parse_name(version), :reviewer(parse_name(name)))
    }
    "DOUBTS" => {
      [version, ..] = arguments else fail Refusal.bad_arguments
      :report(parse_name(version), :doubts(parse_page(arguments[1..])))
    }
    "ITEM" => {
      [version, item] = arguments else fail Refusal.bad_arguments
      :report(parse_name(version), :item(parse_item(item)))
    }
    "EXAMPLES" => {
      [version, reviewer, right, chose, ..] = arguments else fail Refusal.bad_arguments
      :report(
        parse_name(version),
        :examples(parse_subject(reviewer, right, chose), parse_page(arguments[4..])),
      )
    }
    "TREND" => {
      [version, reviewer, right, chose, start, days, count] =
        arguments else fail Refusal.bad_arguments
      :report(
        parse_name(version),
        :trend(parse_subject(reviewer, right, chose), parse_periods(start, days, count)),
      )
    }
    else => fail Refusal.unknown_command
  }
}

fn parse_decision(kind: Kind, arguments: [Str]) -> Decision {
  [version, item, judge, category, at] = arguments else fail Refusal.bad_arguments
  Decision {
    kind,
    version: parse_name(version),
    item: parse_item(item),
    judge: parse_name(judge),
    category: parse_name(category),
    at: time.parse(at) else fail Refusal.bad_time,
  }
}

fn rename_request(version: Name, old_name: Name, new_name: Name) -> Request {
  if old_name == new_name { fail Refusal.same_name }
  :rename(version, old_name, new_name)
}

fn parse_subject(reviewer: Str, right: Str, chose: Str) -> Subject {
  subject = Subject {
    reviewer: parse_name_or_any(reviewer),
    right: parse_name_or_any(right),
    chose: parse_name_or_any(chose),
  }

  if subject.right is not none and subject.right == subject.chose { fail Refusal.same_category }
  subject
}

fn parse_periods(start: Str, days: Str, count: Str) -> Periods {
  first = time.Timestamp.parse(start) catch error {
    // An offset can put a well-formed time after the year 9999.
    if error is :too_large and start.starts_with("9999") { fail Refusal.bad_period }
    fail Refusal.bad_time
  }

  Periods(
    first.moment(),
    parse_size(days) else fail Refusal.bad_period,
    parse_size(count) else fail Refusal.bad_period,
  )
}

fn parse_page(arguments: [Str]) -> Page {
  match arguments {
    [] => Page {}
    [count] => Page { count: parse_page_size(count) else fail Refusal.bad_page }
    [count, skip] => Page {
      count: parse_page_size(count) else fail Refusal.bad_page,
      skip: parse_size(skip) else fail Refusal.bad_page,
    }
    else => fail Refusal.bad_arguments
  }
}

fn parse_page_size(word: Str) -> PageSize? { PageSize.of(try parse_size(word)) }

fn parse_size(word: Str) -> Size? { Size.of(try word.parse_digits(10)) }

fn parse_only_name(arguments: [Str]) -> Name {
  [name] = arguments else fail Refusal.bad_arguments
  parse_name(name)
}

fn parse_item(word: Str) -> ItemNumber { word.to_u64() else fail Refusal.bad_item }

fn parse_name(word: Str) -> Name { names.parse(word) else fail Refusal.bad_name }

fn parse_name_or_any(word: Str) -> Name? {
  if word == "*" { none } else { parse_name(word) }
}
