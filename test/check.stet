// How the scripts in this folder say that an answer is wrong, since `expect` is only for tests.

pub data Wrong { what: Text }

pub fn check(holds: Bool, what: Str) {
  if not holds { fail Wrong { what } }
}
