import ./families { nodes }

// Returns the lines that say why a draft is rejected, or none if it's accepted.
pub fn complaints(text: Str) -> List<Text> {
  _ = generate(text) catch e {
    return e.problems.flat_map(problem => [problem.message] + problem.details)
  }

  []
}

test "a type may be used before it's defined, and inside itself" {
  expect complaints(`interface I { f(a: Menu, b: I); } record Menu { items: list<Menu>; }`) == []
}

test "every unknown name is reported, in the draft's order" {
  expect complaints(`interface I { f(a: A); g(a: list<null | B>); f(a: C); } record R { a: D; }`)
    == ["A", "B", "C", "D"].map(name => "there's no type named {name}")
}

test "every bad default and every clash is reported together, in the draft's order" {
  draft = `interface I { f(a: null = 1); g(); g(); } record R { b: I = 2; c: I = 3; }`
    + `interface J { h(); h(); }`
  expect complaints(draft).filter(line => not line.starts_with("overload ")) == [
    "the default for a doesn't convert to null: the value is a number",
    "no position tells these overloads of I.g apart in a call with 0 arguments",
    "the default for b doesn't convert to I: the value is a number",
    "the default for c doesn't convert to I: the value is a number",
    "no position tells these overloads of J.h apart in a call with 0 arguments",
  ]
}

test "a stage's problems hide those of the later stages" {
  later = `interface I { f(); f(); } record R { a: null = 1; b: I | I; c: list<R | R>; }`
  expect complaints(later) == [
    "a union can't tell I from I when the value is an instance of I",
    "a union can't tell R from R when the value is a record",
  ]
  expect complaints(later + `record S { a: T; }`) == ["there's no type named T"]
}

test "a default may leave a record's own defaults to be filled in" {
  expect complaints(
    `record R { a: null = null; b?: R; c: list<R> = []; }`
      + `interface I { f(r: list<R> = [{}, {a: undefined, b: {}}]); }`
  ) == []
}

test "a default has to convert to its type" {
  expect complaints(`interface I { f(a: string = null); }`)
    == ["the default for a doesn't convert to string: the value is null"]
  expect complaints(`interface I { f(a: string = undefined); }`)
    == ["the default for a doesn't convert to string: the value is missing"]
  expect complaints(`record R { b: null; } record S { a: R = {}; }`)
    == ["the default for a doesn't convert to R at a.b: a required value is missing"]
}

test "a default may not be changed by its conversion" {
  expect complaints(`interface I { f(a: boolean = "false"); }`)
    == ["the default for a would change to true when converted to boolean"]
  expect complaints(`interface I { f(a: list<integer> = [1, 2.5]); }`)
    == ["the default for a would change to [1, 2] when converted to list<integer>"]
  expect complaints(`record R { width?: number; } interface I { f(a: R = {widht: 1}); }`)
    == [`the default for a would change to {} when converted to R`]
  expect complaints(`record R { width?: number; } interface I { f(a: R = {width: "1"}); }`)
    == [`the default for a would change to {width: 1} when converted to R`]
}

test "a default may not have null in a record's place, however deep" {
  records = `record R { r?: R; } record Point { x: number; }`
  (type, default, changed) = each(
    ("R", "null", `{}`),
    ("R", `{r: null}`, `{r: {}}`),
    ("list<R>", `[{}, null]`, `[{}, {}]`),
    ("R | boolean", "null", `{}`),
    ("list<string | R>", `["a", null]`, `["a", {}]`),
  )
  expect complaints(records + "record S \{ a: {type} = {default}; }")
    == ["the default for a would change to {changed} when converted to {type}"]
  expect complaints(records + `record S { a: Point = null; }`)
    == ["the default for a doesn't convert to Point at a.x: a required value is missing"]
}

test "a default of null for its own record is wrong, and not endless" {
  expect complaints(`record R { a: R = null; } interface I { f(r: R = {}); }`)
    == [`the default for a would change to {} when converted to R`]
}

test "a wrong default is reported only where it's declared" {
  expect complaints(`record R { a: null = 1; } interface I { f(r: R = {}); }`)
    == ["the default for a doesn't convert to null: the value is a number"]
}

test "a default that contains itself is rejected" {
  expect complaints(each(`record R { a: R = {}; }`, `record R { a: list<R | null> = [{}, {}]; }`))
    == [
      "the default for a contains itself, or nests too deeply, once its own defaults are filled in",
    ]
}

test "each default on a loop is rejected, and so is one that uses them" {
  draft = `record A { b: B = {}; } record B { a: list<A> | string = [{}]; }`
    + `interface I { f(a: A = {}); }`
  fault = "contains itself, or nests too deeply, once its own defaults are filled in"
  expect complaints(draft) == ["b", "a", "a"].map(name => "the default for {name} {fault}")
}

test "defaults that double at each level are checked without delay" {
  var draft = "record D40 \{}"
  for level in 0..40 {
    draft.add("record D{level} \{ a: D{level + 1} = \{}; b: D{level + 1} = \{}; }")
  }

  expect complaints(draft) == []
}

test "the checks on defaults count inherited members" {
  records = `record A { a: null; } record B : A {}`
  expect complaints(records + `interface I { f(b: B = {a: null}); }`) == []
  expect complaints(records + `interface I { f(b: B = {}); }`)
    == ["the default for b doesn't convert to B at b.a: a required value is missing"]
  expect complaints(`record A { next: B = {}; } record B : A {}`) == [
    "the default for next contains itself, or nests too deeply, once its own defaults are filled in",
  ]
}

test "a wrong default isn't reported again for the records that inherit it" {
  expect complaints(`record A { a: null = 1; } record B : A {} interface I { f(b: B = {}); }`)
    == ["the default for a doesn't convert to null: the value is a number"]
}

test "a default may be an instance of a descendant, but not of an ancestor" {
  expect complaints(nodes + `record R { a: list<Node | null> = [new Div]; b: Node = new Text; }`)
    == []
  expect complaints(nodes + `record R { a: Element = new Node; }`)
    == ["the default for a doesn't convert to Element: the value is an instance of Node"]
}
