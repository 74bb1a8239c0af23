// Which overloads clash, and how that's reported. groups.tests checks the search for groups.
import server/scenarios
import ./drafts { SmallOverload }
import ./families { nodes }
import ./generate { complaints, generate }
import ./main { expect_rejection, expect_trace }

// What a report says.

test "clashing overloads are rejected with 1, and shown" with scenarios {
  stderr = """
    draft:3:3: no position tells these overloads of I.f apart in a call with 1 argument
      overload 1, line 2: f(a: integer)
      overload 2, line 3: f(b: number | null)
      overloads 1 and 2 both apply if argument 1 is a number

    """
  expect_rejection("interface I \{\n  f(a: integer);\n  f(b: number | null);\n}", stderr)
}

test "overloads that need no arguments clash, whatever their types" with scenarios {
  stderr = """
    draft:3:3: no position tells these overloads of I.f apart in a call with 0 arguments
      overload 1, line 2: f(a?: string)
      overload 2, line 3: f(a: number = 1)

    """
  expect_rejection("interface I \{\n  f(a?: string);\n  f(a: number = 1);\n}\n", stderr)
}

test "operations only clash with others of the same name and interface" {
  expect complaints(`interface A { f(); g(); } interface B { f(); }`) == []
}

test "a clash leaves out the overloads that aren't at fault" {
  expect complaints(`interface I { f(a: null, b: I); f(a: null, b: null); f(c: null, d: null); }`)
    == [
      "no position tells these overloads of I.f apart in a call with 2 arguments",
      "overload 2, line 1: f(a: null, b: null)",
      "overload 3, line 1: f(c: null, d: null)",
      "overloads 2 and 3 both apply if argument 1 is null",
      "overloads 2 and 3 both apply if argument 2 is null",
    ]
}

test "a pair that clashes at several counts is reported once" {
  expect complaints(`record R {} record S {} interface I { f(a: R = {}); f(a?: S); }`) == [
    "no position tells these overloads of I.f apart in a call with 0 arguments",
    `overload 1, line 1: f(a: R = {})`,
    "overload 2, line 1: f(a?: S)",
  ]
}

test "each clashing pair is reported" {
  found = complaints(`interface I { f(a: I); f(a: null); f(b: I); f(b: null); }`)
  expect found.filter(line => line.contains("both")) == [
    "overloads 1 and 3 both apply if argument 1 is an instance of I",
    "overloads 2 and 4 both apply if argument 1 is null",
  ]
}

test "three overloads clash if no one position separates them all" {
  draft = """
    interface I \{
      f(a: string, b: string);
      f(a: null, b: null);
      f(a: string, b: number);
      f(a: number, b: number);
    }
    """
  expect complaints(draft) == [
    "no position tells these overloads of I.f apart in a call with 2 arguments",
    "overload 1, line 2: f(a: string, b: string)",
    "overload 3, line 4: f(a: string, b: number)",
    "overload 4, line 5: f(a: number, b: number)",
    "overloads 1 and 3 both apply if argument 1 is a string",
    "overloads 3 and 4 both apply if argument 2 is a number",
  ]
}

test "a pair doesn't hide a clash of three" {
  expect complaints(
    `interface I { f(a: string, b: string); f(a: string, b: number); f(a: number, b: number); `
      + `f(a: null, b: null); f(c: null, d: null); }`
  )
    == [
      "no position tells these overloads of I.f apart in a call with 2 arguments",
      "overload 1, line 1: f(a: string, b: string)",
      "overload 2, line 1: f(a: string, b: number)",
      "overload 3, line 1: f(a: number, b: number)",
      "overloads 1 and 2 both apply if argument 1 is a string",
      "overloads 2 and 3 both apply if argument 2 is a number",
      "no position tells these overloads of I.f apart in a call with 2 arguments",
      "overload 4, line 1: f(a: null, b: null)",
      "overload 5, line 1: f(c: null, d: null)",
      "overloads 4 and 5 both apply if argument 1 is null",
      "overloads 4 and 5 both apply if argument 2 is null",
    ]
}

test "a clash is reported at the last of its overloads" {
  draft = `interface I { f(a: I, b: I); f(a: I, b: null); f(a: null, b: null); }`
  _ = generate(draft) catch e {
    expect e.problems.map(problem => "{draft[problem.offset..]}") == [`f(a: null, b: null); }`]
    return
  }

  panic("the draft was accepted")
}

// Which groups are shown.

// Returns the numbers of the overloads that each problem shows. An overload is written as the
// letters of its parameters' types, as in "A B|C".
fn groups_shown(overloads: [Str]) -> List<List<Int>> {
  var text = "interface I \{"
  for overload in overloads {
    types = overload.words().list()
    text.add("f({List.filled_by(types.size, at => "p{at}: {types[at]}").join(", ")});")
  }

  text.add("}")
  for letter in "ABCDE".chars { text.add("interface {letter} \{}") }
  _ = generate(text) catch e { return e.problems.map(problem => numbers_shown(problem)) }
  []
}

fn numbers_shown(problem: Problem) -> List<Int> {
  problem.details.filter_map(line => line.strip_prefix("overload ")?.cut(',').0.to_int())
}

test "a clash of three doesn't hide another" {
  expect groups_shown(["A A", "A B", "B B", "C C", "C D", "D D"]) == [[1, 2, 3], [4, 5, 6]]
}

test "overloads that are each shown in a pair are shown again if they clash together" {
  expect groups_shown(["A A", "A B", "B B", "A A", "A B", "B B"])
    == [[1, 2, 3], [1, 4], [2, 5], [3, 6]]
}

test "an overload is shown with each of the others that it clashes with" {
  expect groups_shown(["A", "B", "A|B"]) == [[1, 3], [2, 3]]
  expect groups_shown(["C C", "B|C B|C", "A A", "A B"]) == [[1, 2], [2, 3, 4]]
}

test "each overload is paired with the first earlier one that it clashes with" {
  expect groups_shown(["A", "A|B", "B|C", "C"]) == [[1, 2], [2, 3], [3, 4]]
}

test "different overloads are reported for each count at which they clash" {
  expect groups_shown(["A", "", "A A", "A", "A A", ""]) == [[1, 4], [3, 5], [2, 6]]
}

test "a group leaves out an overload that it would clash without" {
  expect groups_shown(["A A A", "A B B", "B C C", "B C D", "C D D"]) == [[3, 4, 5]]
}

// Interfaces that are related.

test "an interface clashes with its ancestor, and the report names the descendant" {
  (first, second) = each(("Div", "Node | null"), ("Node | null", "Div"))
  expect complaints(nodes + "interface View \{ show(a: {first}); show(a: {second}); }") == [
    "no position tells these overloads of View.show apart in a call with 1 argument",
    "overload 1, line 1: show(a: {first})",
    "overload 2, line 1: show(a: {second})",
    "overloads 1 and 2 both apply if argument 1 is an instance of Div",
  ]
}

test "of several descendants that clash, the report names the first that's written" {
  (first, second) = each(("Div", "Text"), ("Text", "Div"))
  union = "show(a: {first} | {second});"
  overloads = each(union + "show(a: Node);", "show(a: Node);" + union)
  expect complaints(nodes + "interface View \{ {overloads} }").last()
    == "overloads 1 and 2 both apply if argument 1 is an instance of {first}"
}

const parents =
  `interface T0 {} interface T1 {} interface T2 {} interface C1 : T1 {} ` + `interface C2 : T2 {} `

test "four overloads of interfaces with children clash, though any three get along" with scenarios {
  three = parents
    + "interface I \{\n  f(a: T1, b: string);\n  f(a: T2, b: string);\n"
    + "  f(a: T0, b: T1);\n"
  stdout = """
    I.f(new C2, 7)
      1.    count is 2
      2.2.  select overload 2, f(a: T2, b: string)
      5.1.  a = new C2
      5.2.  b = "7"
      5.3.  call overload 2

    I.f(new T0, new C1)
      1.    count is 2
      2.3.  select overload 3, f(a: T0, b: T1)
      6.1.  a = new T0
      6.2.  b = new C1
      6.3.  call overload 3

    """
  stderr = """
    draft:5:3: no position tells these overloads of I.f apart in a call with 2 arguments
      overload 1, line 2: f(a: T1, b: string)
      overload 2, line 3: f(a: T2, b: string)
      overload 3, line 4: f(a: T0, b: T1)
      overload 4, line 5: f(a: T0, b: T2)
      overloads 3 and 4 both apply if argument 1 is an instance of T0
      overloads 1 and 2 both apply if argument 2 is a string

    """
  expect_trace(three + "}", "I.f(new C2, 7)\nI.f(new T0, new C1)\n", stdout)
  expect_rejection(three + "  f(a: T0, b: T2);\n}", stderr)
}

// Generated drafts, against the model in drafts.tests.

test "a draft is rejected exactly when the model says so" (
  others: List<SmallOverload>,
  last: SmallOverload,
) {
  overloads = drafts.without_clashes(others) + [last]
  found = complaints(drafts.draft_text(overloads))
  expect found.is_empty() == drafts.is_acceptable(overloads)

  // The others get along, so the last has to be among the signatures that are shown.
  expect found.is_empty() or found.any(line => line.starts_with("overload {overloads.size}, line"))
}

type FewOverloads = List<SmallOverload> where it.size <= 6

test "the report shows real clashes, with their signatures, and covers all that the model finds" (
  overloads: FewOverloads,
) {
  text = drafts.draft_text(overloads)
  lines = text.lines()
  heading = lines.find("interface I \{") else panic("the draft has it")
  var problems = List<Problem>()
  _ = generate(text) catch e { problems = e.problems }

  groups = problems.map(problem => numbers_shown(problem))
  expect Set.of(groups).size == groups.size
  for index, problem in problems {
    group = groups[index]
    count = problem.message.cut_text("with ").1?.cut(' ').0.to_int() else panic("no count")
    expect drafts.is_clash(group.map(number => overloads[number - 1]), count)
    expect text[..problem.offset].count("\n") == heading + group[group.size - 1]
    for at, number in group {
      signature = lines[heading + number].trim_chars(" ").trim_suffix(";")
      expect problem.details[at] == "overload {number}, line {heading + number + 1}: {signature}"
    }
  }

  var sets: List<List<Int>> = [[]]
  for number in 1..=overloads.size { sets.append(sets.map(set => set + [number])) }
  for set in sets {
    for count in 0..=3 {
      if not drafts.is_clash(set.map(number => overloads[number - 1]), count) { continue }
      expect groups.any(group => set.has(group[group.size - 1]))
      expect set.count(number => groups.any(group => group.has(number))) >= 2
    }
  }
}
