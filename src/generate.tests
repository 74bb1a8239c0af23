// Returns the lines that say why a draft is rejected, or none if it's accepted.
fn complaints(text: Str) -> List<Text> {
  check(text) catch e {
    return e.problems.flat_map(problem => [problem.message] + problem.details)
  }

  []
}

test "a type may be used before it's defined, and inside itself" {
  expect complaints(`interface I { f(a: Menu, b: I); } record Menu { items: list<Menu>; }`) == []
}

test "every unknown name is reported, in the draft's order" {
  expect complaints(`interface I { f(a: A); g(a: list<null | B>); f(a: C); } record R { a: D; }`)
    == ["A", "B", "C", "D"].map(name => "there's no type named {name}")
}

test "a union's members have to be of different kinds" {
  expect complaints(`interface A {} interface B {} record R { a: A | B | R | list<R> | null; }`)
    == []
  expect complaints(`record R { a: list<integer | string | number>; }`)
    == ["a union can't tell integer from number when the value is a number"]
  expect complaints(`enum E { "a" } interface I { f(a: E | string); }`)
    == ["a union can't tell E from string when the value is a string"]
  expect complaints(`record R { a: list<string> | list<null>; }`)
    == ["a union can't tell list<string> from list<null> when the value is a list"]
}
