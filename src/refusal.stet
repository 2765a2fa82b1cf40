// Why a request was refused. The client gets "ERR", the case's name and the explanation. Where the
// client is a stranger or may be speaking another protocol, the server then closes the connection.
pub table Refusal | closes: Bool | explanation: Str {
  not_signed_in   | true         | "begin with AUTH tool TOKEN or AUTH lead TOKEN"
  bad_token       | true         | "that token isn't known for that role"
  too_many_tries  | true         | "this address has sent too many wrong tokens"
  unknown_command | true         | "there's no such command"
  forbidden       | false        | "only a team lead may do that"
  bad_arguments   | false        | "the command has the wrong number of arguments"
  bad_name        | false        | "a name is 1 to 64 letters, digits or any of - _ . @ +"
  bad_categories  | false        | "a policy version has 2 to 64 different categories"
  policy_exists   | false        | "that policy version already has other categories"
  full            | false        | "the server has no room for that"
}
