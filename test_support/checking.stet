// How a script fails, since it can't use `expect`.

pub data Wrong { what: Text }

pub fn check(is_right: Bool, what: Str) {
  if not is_right { fail Wrong { what } }
}
