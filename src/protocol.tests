fn policy_line(category_count: Size) -> Text {
  "POLICY v1 {List.filled_by(category_count, i => "{i}".pad_start(64, 'c')).join(" ")}"
}

test "a policy version has 2 to 64 different categories" {
  expect parse("POLICY V1 spam Fine") == :declare("v1", Policy { categories: ["fine", "spam"] })
  expect parse(policy_line(64)) is :declare(_, _) and policy_line(64).size <= max_line_size
  expect parse(policy_line(each(0, 1, 65))) fails :bad_categories
  expect parse("POLICY v1 spam fine SPAM") fails :bad_categories
}

test "a malformed line is refused with its reason" {
  expect parse(each("", "  ", "HELLO", "policies")) fails :unknown_command
  expect parse(each("POLICY", "POLICIES v1", "EXPERT v1", "ITEM v1")) fails :bad_arguments
  expect parse("POLICY v1 spam fi/ne") fails :bad_name
}

test "a verdict has an item, a reviewer, a category and a time in any zone" {
  expect parse("VERDICT v1 18446744073709551615 Ann SPAM 1970-01-01T01:00:02+01:00")
    == :decide(Decision {
      kind: :verdict,
      version: "v1",
      item: u64.max_value(),
      judge: "ann",
      category: "spam",
      at: Moment.epoch() + 2s,
    })

  expect parse("VERDICT v1 7 ann spam") fails :bad_arguments
  expect parse("VERDICT v1 {each("-1", "x", "18446744073709551616")} a b c") fails :bad_item
  expect parse("VERDICT v1 7 ann spam {each("1700000000", "2020-02-30T00:00:00Z")}") fails :bad_time
}

test "a rename has a version and two different names" {
  expect parse("RENAME V1 Anne ANN") == :rename("v1", "anne", "ann")
  expect parse("RENAME {each("", "v1", "v1 a", "v1 a b c", "* a a a")}") fails :bad_arguments
  expect parse("RENAME {each("* a a", "v1 * *", "v1 a b/c")}") fails :bad_name
  expect parse("RENAME v1 bob BOB") fails :same_name
}

test "doubts come in pages" {
  expect parse("DOUBTS v1") == :report("v1", :doubts(Page { count: 100, skip: 0 }))
  expect parse("DOUBTS v1 10000 5") == :report("v1", :doubts(Page { count: 10_000, skip: 5 }))
  expect parse(
    "DOUBTS v1 {each("0", "10001", "x", "5 -1", "5 99999999999999999999")}"
  ) fails :bad_page
  expect parse(each("DOUBTS", "DOUBTS v1 1 2 3", "SUMMARY", "SUMMARY v1 v2")) fails :bad_arguments
}

test "examples are of a reviewer, a right category and a chosen one, or of any" {
  expect parse("EXAMPLES v1 Ann * FINE 5 2") == :report(
    "v1",
    :examples(Subject { reviewer: "ann", right: none, chose: "fine" }, Page { count: 5, skip: 2 }),
  )
  expect parse("EXAMPLES v1 * * *")
    == :report("v1", :examples(Subject { reviewer: none, right: none, chose: none }, Page {}))
  expect parse("EXAMPLES v1 {each("a* * *", "* ** *", "* * a/b 0")}") fails :bad_name
  expect parse("EXAMPLES v1 {each("", "* *", "* * * 1 2 3")}") fails :bad_arguments
}

test "a trend has a start, and 1 to 1,000 periods of 1 to 366 days" {
  request = "TREND v1 * * * 1970-01-01T01:00:00.5+01:00"
  expect parse("{request} 366 1000") is :report("v1", :trend(_, periods))
    and periods == Periods { start: Moment.epoch() + 500ms, days: 366, count: 1_000 }
  expect parse(
    "{request} {each("1 0", "-1 1", "x 1", "1 1.5", "1 99999999999999999999")}"
  ) fails :bad_period
  expect parse("{request} {each("", "1", "1 1 1")}") fails :bad_arguments
}

test "a trend's start has to be within the years 0 to 9999 in UTC" {
  expect parse("TREND v1 * * * 9999-12-31T23:00:00-01:00 1 1") fails :bad_period
  expect parse("TREND v1 * * * 9999-12-32T00:00:00Z 1 1") fails :bad_time
  expect parse("TREND v1 * * * 0000-01-01T00:00:00+01:00 1 1") fails :bad_time
}
