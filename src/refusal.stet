// Why a request was refused. The client gets "ERR", the case's name and the explanation. Where the
// client is a stranger or may be speaking another protocol, the server then closes the connection.
pub table Refusal | closes: Bool | explanation: Str {
  not_signed_in   | true         | "begin with AUTH tool TOKEN or AUTH lead TOKEN"
  bad_token       | true         | "that token isn't known for that role"
  too_many_tries  | true         | "this address has sent too many wrong tokens"
  unknown_command | true         | "there's no such command"
  forbidden       | false        | "only a team lead may do that"
  bad_arguments   | false        | "the command has the wrong number of arguments"
  bad_name        | false        | "a name is 1 to 64 letters, digits or any of - _ . @ +"
  bad_categories  | false        | "a policy version has 2 to 64 different categories"
  bad_item        | false        | "an item's number is from 0 to 18446744073709551615"
  bad_page        | false        | "a page has a count from 1 to 10000, and may skip 0 or more"
  bad_time        | false        | "a time is written like 2027-01-08T09:30:00Z"
  bad_period      | false        | "give 1 to 1000 periods of 1 to 366 days, all begun by year 9999"
  same_category   | false        | "the right category and the chosen one have to differ"
  same_name       | false        | "the old name and the new one have to differ"
  future_time     | false        | "that time is over a minute ahead of the server's clock"
  no_policy       | false        | "that policy version hasn't been declared"
  no_category     | false        | "that policy version has no such category"
  no_item         | false        | "nobody has judged that item under that policy version"
  no_person       | false        | "that name has no decision under that policy version"
  name_taken      | false        | "the new name is an earlier name of someone else"
  unrated         | false        | "that reviewer has judged no item that someone else judged too"
  policy_exists   | false        | "that policy version already has other categories"
  busy            | false        | "the server is too busy, so try again later"
  full            | false        | "the server has no room for that"
}
