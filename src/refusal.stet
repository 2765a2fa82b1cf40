// Why a request was refused. The client gets "ERR", the case's name and the explanation.
pub table Refusal | explanation: Str {
  unknown_command | "there's no such command"
  bad_arguments   | "the command has the wrong number of arguments"
  bad_name        | "a name is 1 to 64 letters, digits or any of - _ . @ +"
  bad_categories  | "a policy version has 2 to 64 different categories"
  policy_exists   | "that policy version already has other categories"
  full            | "the server has no room for that"
}
