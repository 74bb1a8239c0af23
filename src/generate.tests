// The stages in which a draft is checked. Most kinds of problem have a file of tests to themselves.

// Returns the lines that say why a draft is rejected, or none if it's accepted.
pub fn complaints(text: Str) -> List<Text> {
  _ = generate(text) catch e {
    return e.problems.flat_map(problem => [problem.message] + problem.details)
  }

  []
}

test "a type may be used before it's defined, and inside itself" {
  expect complaints(`interface I { f(a: Menu, b: I); } record Menu { items: list<Menu>; }`) == []
}

test "every unknown name is reported, in the draft's order" {
  expect complaints(`interface I { f(a: A); g(a: list<null | B>); f(a: C); } record R { a: D; }`)
    == ["A", "B", "C", "D"].map(name => "there's no type named {name}")
}

test "every bad default and every clash is reported together, in the draft's order" {
  draft = `interface I { f(a: null = 1); g(); g(); } record R { b: I = 2; c: I = 3; }`
    + `interface J { h(); h(); }`
  expect complaints(draft).filter(line => not line.starts_with("overload ")) == [
    "the default for a doesn't convert to null: the value is a number",
    "no position tells these overloads of I.g apart in a call with 0 arguments",
    "the default for b doesn't convert to I: the value is a number",
    "the default for c doesn't convert to I: the value is a number",
    "no position tells these overloads of J.h apart in a call with 0 arguments",
  ]
}

test "a stage's problems hide those of the later stages" {
  later = `interface I { f(); f(); } record R { a: null = 1; b: I | I; c: list<R | R>; }`
  expect complaints(later) == [
    "a union can't tell I from I when the value is an instance of I",
    "a union can't tell R from R when the value is a record",
  ]
  expect complaints(later + `record S { a: T; }`) == ["there's no type named T"]
}
