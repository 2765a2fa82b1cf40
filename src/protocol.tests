fn policy_line(category_count: Size) -> Text {
  "POLICY v1 {List.filled_by(category_count, i => "{i}".pad_start(64, 'c')).join(" ")}"
}

test "a policy version has 2 to 64 different categories" {
  expect parse("POLICY V1 spam Fine") == :declare("v1", Policy { categories: ["fine", "spam"] })
  expect parse(policy_line(64)) is :declare(_, _) and policy_line(64).size <= max_line_size
  expect parse(policy_line(each(0, 1, 65))) fails :bad_categories
  expect parse("POLICY v1 spam fine SPAM") fails :bad_categories
}

test "a malformed line is refused with its reason" {
  expect parse(each("", "  ", "HELLO", "policies")) fails :unknown_command
  expect parse(each("POLICY", "POLICIES v1")) fails :bad_arguments
  expect parse("POLICY v1 spam fi/ne") fails :bad_name
}
