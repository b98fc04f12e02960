// Stops a script at the first wrong answer. Unlike `expect`, this works in a built program.

data WrongAnswer { call: Text, key: Int? }

pub fn check(is_right: Bool, call: Str, key: Int? = none) {
  if not is_right { fail WrongAnswer { call, key } }
}
