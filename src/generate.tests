import ./drafts { SmallOverload, SmallType }

// Returns the lines that say why a draft is rejected, or none if it's accepted.
pub fn complaints(text: Str) -> List<Text> {
  _ = generate(text) catch e {
    return e.problems.flat_map(problem => [problem.message] + problem.details)
  }

  []
}

test "a type may be used before it's defined, and inside itself" {
  expect complaints(`interface I { f(a: Menu, b: I); } record Menu { items: list<Menu>; }`) == []
}

test "every unknown name is reported, in the draft's order" {
  expect complaints(`interface I { f(a: A); g(a: list<null | B>); f(a: C); } record R { a: D; }`)
    == ["A", "B", "C", "D"].map(name => "there's no type named {name}")
}

test "a union's members have to be of different kinds" {
  expect complaints(`interface A {} interface B {} record R { a: A | B | R | list<R> | null; }`)
    == []
  expect complaints(`record R { a: list<integer | string | number>; }`)
    == ["a union can't tell integer from number when the value is a number"]
  expect complaints(`enum E { "a" } interface I { f(a: E | string); }`)
    == ["a union can't tell E from string when the value is a string"]
  expect complaints(`record R { a: list<string> | list<null>; }`)
    == ["a union can't tell list<string> from list<null> when the value is a list"]
}

test "each member of a union that shares an earlier one's kind is reported" {
  expect complaints(`enum E { "a" } record R { a: integer | E | number | null | string | E; }`) == [
    "a union can't tell integer from number when the value is a number",
    "a union can't tell E from string when the value is a string",
    "a union can't tell E from E when the value is a string",
  ]
}

test "operations only clash with others of the same name and interface" {
  expect complaints(`interface A { f(); g(); } interface B { f(); }`) == []
}

test "a clash leaves out the overloads that aren't at fault" {
  expect complaints(`interface I { f(a: null, b: I); f(a: null, b: null); f(c: null, d: null); }`)
    == [
      "no position tells these overloads of I.f apart in a call with 2 arguments",
      "overload 2, line 1: f(a: null, b: null)",
      "overload 3, line 1: f(c: null, d: null)",
      "overloads 2 and 3 both apply if argument 1 is null",
      "overloads 2 and 3 both apply if argument 2 is null",
    ]
}

test "a pair that clashes at several counts is reported once" {
  expect complaints(`record R {} record S {} interface I { f(a: R = {}); f(a?: S); }`) == [
    "no position tells these overloads of I.f apart in a call with 0 arguments",
    `overload 1, line 1: f(a: R = {})`,
    "overload 2, line 1: f(a?: S)",
  ]
}

test "each clashing pair is reported" {
  found = complaints(`interface I { f(a: I); f(a: null); f(b: I); f(b: null); }`)
  expect found.filter(line => line.contains("both")) == [
    "overloads 1 and 3 both apply if argument 1 is an instance of I",
    "overloads 2 and 4 both apply if argument 1 is null",
  ]
}

test "three overloads clash if no one position separates them all" {
  draft = """
    interface I \{
      f(a: string, b: string);
      f(a: null, b: null);
      f(a: string, b: number);
      f(a: number, b: number);
    }
    """
  expect complaints(draft) == [
    "no position tells these overloads of I.f apart in a call with 2 arguments",
    "overload 1, line 2: f(a: string, b: string)",
    "overload 3, line 4: f(a: string, b: number)",
    "overload 4, line 5: f(a: number, b: number)",
    "overloads 1 and 3 both apply if argument 1 is a string",
    "overloads 3 and 4 both apply if argument 2 is a number",
  ]
}

test "a pair doesn't hide a clash of three" {
  expect complaints(
    `interface I { f(a: string, b: string); f(a: string, b: number); f(a: number, b: number); `
      + `f(a: null, b: null); f(c: null, d: null); }`
  )
    == [
      "no position tells these overloads of I.f apart in a call with 2 arguments",
      "overload 1, line 1: f(a: string, b: string)",
      "overload 2, line 1: f(a: string, b: number)",
      "overload 3, line 1: f(a: number, b: number)",
      "overloads 1 and 2 both apply if argument 1 is a string",
      "overloads 2 and 3 both apply if argument 2 is a number",
      "no position tells these overloads of I.f apart in a call with 2 arguments",
      "overload 4, line 1: f(a: null, b: null)",
      "overload 5, line 1: f(c: null, d: null)",
      "overloads 4 and 5 both apply if argument 1 is null",
      "overloads 4 and 5 both apply if argument 2 is null",
    ]
}

// Returns the numbers of the overloads that each problem shows. An overload is written as the
// letters of its parameters' types, as in "A B|C".
fn groups_shown(overloads: [Str]) -> List<List<Int>> {
  var text = "interface I \{"
  for overload in overloads {
    types = overload.words().list()
    text.add("f({List.filled_by(types.size, at => "p{at}: {types[at]}").join(", ")});")
  }

  text.add("}")
  for letter in "ABCDE".chars { text.add("interface {letter} \{}") }
  _ = generate(text) catch e { return e.problems.map(problem => numbers_shown(problem)) }
  []
}

fn numbers_shown(problem: Problem) -> List<Int> {
  problem.details.filter_map(line => line.strip_prefix("overload ")?.cut(',').0.to_int())
}

test "a clash is reported at the last of its overloads" {
  draft = `interface I { f(a: I, b: I); f(a: I, b: null); f(a: null, b: null); }`
  _ = generate(draft) catch e {
    expect e.problems.map(problem => "{draft[problem.offset..]}") == [`f(a: null, b: null); }`]
    return
  }

  panic("the draft was accepted")
}

test "a clash of three doesn't hide another" {
  expect groups_shown(["A A", "A B", "B B", "C C", "C D", "D D"]) == [[1, 2, 3], [4, 5, 6]]
}

test "overloads that are each shown in a pair are shown again if they clash together" {
  expect groups_shown(["A A", "A B", "B B", "A A", "A B", "B B"])
    == [[1, 2, 3], [1, 4], [2, 5], [3, 6]]
}

test "an overload is shown with each of the others that it clashes with" {
  expect groups_shown(["A", "B", "A|B"]) == [[1, 3], [2, 3]]
  expect groups_shown(["C C", "B|C B|C", "A A", "A B"]) == [[1, 2], [2, 3, 4]]
}

test "each overload is paired with the first earlier one that it clashes with" {
  expect groups_shown(["A", "A|B", "B|C", "C"]) == [[1, 2], [2, 3], [3, 4]]
}

test "different overloads are reported for each count at which they clash" {
  expect groups_shown(["A", "", "A A", "A", "A A", ""]) == [[1, 4], [3, 5], [2, 6]]
}

test "a group leaves out an overload that it would clash without" {
  expect groups_shown(["A A A", "A B B", "B C C", "B C D", "C D D"]) == [[3, 4, 5]]
}

test "every bad default and every clash is reported together, in the draft's order" {
  draft = `interface I { f(a: null = 1); g(); g(); } record R { b: I = 2; c: I = 3; }`
    + `interface J { h(); h(); }`
  expect complaints(draft).filter(line => not line.starts_with("overload ")) == [
    "the default for a doesn't convert to null: the value is a number",
    "no position tells these overloads of I.g apart in a call with 0 arguments",
    "the default for b doesn't convert to I: the value is a number",
    "the default for c doesn't convert to I: the value is a number",
    "no position tells these overloads of J.h apart in a call with 0 arguments",
  ]
}

test "a stage's problems hide those of the later stages" {
  later = `interface I { f(); f(); } record R { a: null = 1; b: I | I; c: list<R | R>; }`
  expect complaints(later) == [
    "a union can't tell I from I when the value is an instance of I",
    "a union can't tell R from R when the value is a record",
  ]
  expect complaints(later + `record S { a: T; }`) == ["there's no type named T"]
}

test "a default may leave a record's own defaults to be filled in" {
  expect complaints(
    `record R { a: null = null; b?: R; c: list<R> = []; }`
      + `interface I { f(r: list<R> = [{}, {a: undefined, b: {}}]); }`
  ) == []
}

test "a default has to convert to its type" {
  expect complaints(`interface I { f(a: string = null); }`)
    == ["the default for a doesn't convert to string: the value is null"]
  expect complaints(`interface I { f(a: string = undefined); }`)
    == ["the default for a doesn't convert to string: the value is missing"]
  expect complaints(`record R { b: null; } record S { a: R = {}; }`)
    == ["the default for a doesn't convert to R at a.b: a required value is missing"]
}

test "a default may not be changed by its conversion" {
  expect complaints(`interface I { f(a: boolean = "false"); }`)
    == ["the default for a would change to true when converted to boolean"]
  expect complaints(`interface I { f(a: list<integer> = [1, 2.5]); }`)
    == ["the default for a would change to [1, 2] when converted to list<integer>"]
  expect complaints(`record R { width?: number; } interface I { f(a: R = {widht: 1}); }`)
    == [`the default for a would change to {} when converted to R`]
  expect complaints(`record R { width?: number; } interface I { f(a: R = {width: "1"}); }`)
    == [`the default for a would change to {width: 1} when converted to R`]
}

test "a default may not have null in a record's place, however deep" {
  records = `record R { r?: R; } record Point { x: number; }`
  (type, default, changed) = each(
    ("R", "null", `{}`),
    ("R", `{r: null}`, `{r: {}}`),
    ("list<R>", `[{}, null]`, `[{}, {}]`),
    ("R | boolean", "null", `{}`),
    ("list<string | R>", `["a", null]`, `["a", {}]`),
  )
  expect complaints(records + "record S \{ a: {type} = {default}; }")
    == ["the default for a would change to {changed} when converted to {type}"]
  expect complaints(records + `record S { a: Point = null; }`)
    == ["the default for a doesn't convert to Point at a.x: a required value is missing"]
}

test "a record can be told from null, so a union of the two may default to null" {
  expect complaints(`record R {} interface I { f(a: R); f(a: null); g(a: R | null = null); }`) == []
}

test "a default of null for its own record is wrong, and not endless" {
  expect complaints(`record R { a: R = null; } interface I { f(r: R = {}); }`)
    == [`the default for a would change to {} when converted to R`]
}

test "a wrong default is reported only where it's declared" {
  expect complaints(`record R { a: null = 1; } interface I { f(r: R = {}); }`)
    == ["the default for a doesn't convert to null: the value is a number"]
}

test "a default that contains itself is rejected" {
  expect complaints(each(`record R { a: R = {}; }`, `record R { a: list<R | null> = [{}, {}]; }`))
    == [
      "the default for a contains itself, or nests too deeply, once its own defaults are filled in",
    ]
}

test "each default on a loop is rejected, and so is one that uses them" {
  draft = `record A { b: B = {}; } record B { a: list<A> | string = [{}]; }`
    + `interface I { f(a: A = {}); }`
  fault = "contains itself, or nests too deeply, once its own defaults are filled in"
  expect complaints(draft) == ["b", "a", "a"].map(name => "the default for {name} {fault}")
}

test "a draft is rejected exactly when the model says so" (
  others: List<SmallOverload>,
  last: SmallOverload,
) {
  overloads = drafts.without_clashes(others) + [last]
  found = complaints(drafts.draft_text(overloads))
  expect found.is_empty() == drafts.is_acceptable(overloads)

  // The others get along, so the last has to be among the signatures that are shown.
  expect found.is_empty() or found.any(line => line.starts_with("overload {overloads.size}, line"))
}

type FewOverloads = List<SmallOverload> where it.size <= 6

test "the report shows real clashes, with their signatures, and covers all that the model finds" (
  overloads: FewOverloads,
) {
  text = drafts.draft_text(overloads)
  lines = text.lines()
  heading = lines.find("interface I \{") else panic("the draft has it")
  var problems = List<Problem>()
  _ = generate(text) catch e { problems = e.problems }

  groups = problems.map(problem => numbers_shown(problem))
  expect Set.of(groups).size == groups.size
  for index, problem in problems {
    group = groups[index]
    count = problem.message.cut_text("with ").1?.cut(' ').0.to_int() else panic("no count")
    expect drafts.is_clash(group.map(number => overloads[number - 1]), count)
    expect text[..problem.offset].count("\n") == heading + group[group.size - 1]
    for at, number in group {
      signature = lines[heading + number].trim_chars(" ").trim_suffix(";")
      expect problem.details[at] == "overload {number}, line {heading + number + 1}: {signature}"
    }
  }

  var sets: List<List<Int>> = [[]]
  for number in 1..=overloads.size { sets.append(sets.map(set => set + [number])) }
  for set in sets {
    for count in 0..=3 {
      if not drafts.is_clash(set.map(number => overloads[number - 1]), count) { continue }
      expect groups.any(group => set.has(group[group.size - 1]))
      expect set.count(number => groups.any(group => group.has(number))) >= 2
    }
  }
}

test "defaults that double at each level are checked without delay" {
  var draft = "record D40 \{}"
  for level in 0..40 {
    draft.add("record D{level} \{ a: D{level + 1} = \{}; b: D{level + 1} = \{}; }")
  }

  expect complaints(draft) == []
}

test "the checks on defaults count inherited members" {
  records = `record A { a: null; } record B : A {}`
  expect complaints(records + `interface I { f(b: B = {a: null}); }`) == []
  expect complaints(records + `interface I { f(b: B = {}); }`)
    == ["the default for b doesn't convert to B at b.a: a required value is missing"]
  expect complaints(`record A { next: B = {}; } record B : A {}`) == [
    "the default for next contains itself, or nests too deeply, once its own defaults are filled in",
  ]
}

test "a wrong default isn't reported again for the records that inherit it" {
  expect complaints(`record A { a: null = 1; } record B : A {} interface I { f(b: B = {}); }`)
    == ["the default for a doesn't convert to null: the value is a number"]
}

const nodes = `interface Node {} interface Element : Node {} interface Div : Element {} `
  + `interface Text : Node {} `

test "an interface clashes with its ancestor, and the report names the descendant" {
  (first, second) = each(("Div", "Node | null"), ("Node | null", "Div"))
  expect complaints(nodes + "interface View \{ show(a: {first}); show(a: {second}); }") == [
    "no position tells these overloads of View.show apart in a call with 1 argument",
    "overload 1, line 1: show(a: {first})",
    "overload 2, line 1: show(a: {second})",
    "overloads 1 and 2 both apply if argument 1 is an instance of Div",
  ]
}

test "of several descendants that clash, the report names the first that's written" {
  (first, second) = each(("Div", "Text"), ("Text", "Div"))
  union = "show(a: {first} | {second});"
  overloads = each(union + "show(a: Node);", "show(a: Node);" + union)
  expect complaints(nodes + "interface View \{ {overloads} }").last()
    == "overloads 1 and 2 both apply if argument 1 is an instance of {first}"
}

test "a union can't have an interface and its ancestor, but may have two that share one" {
  expect complaints(nodes + `interface View { show(a: Div | Text); }`) == []
  expect complaints(nodes + `interface View { show(a: list<Node | string | Div>); }`)
    == ["a union can't tell Node from Div when the value is an instance of Div"]
  expect complaints(nodes + `record R { a: Div | Text | Node | Element; }`) == [
    "a union can't tell Div from Node when the value is an instance of Div",
    "a union can't tell Div from Element when the value is an instance of Div",
  ]
}

test "a default may be an instance of a descendant, but not of an ancestor" {
  expect complaints(nodes + `record R { a: list<Node | null> = [new Div]; b: Node = new Text; }`)
    == []
  expect complaints(nodes + `record R { a: Element = new Node; }`)
    == ["the default for a doesn't convert to Element: the value is an instance of Node"]
}

type SmallUnion = List<SmallType> where 2 <= it.size <= 4

test "a union is accepted exactly when the model has no value that fits two members" (
  members: SmallUnion,
) {
  letters = members.map(member => "{member.kinds}").join("")
  union = members.map(member => "{member.spelling}").join(" | ")
  expect complaints(drafts.draft_text([]) + "record U \{ a: {union}; }").is_empty()
    == (Set.of(letters.bytes).size == letters.size)
}
