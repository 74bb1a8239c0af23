// Which unions a draft may have.
import ./drafts { SmallType }
import ./families { nodes }
import ./generate { complaints }

test "a union's members have to be of different kinds" {
  expect complaints(`interface A {} interface B {} record R { a: A | B | R | list<R> | null; }`)
    == []
  expect complaints(`record R { a: list<integer | string | number>; }`)
    == ["a union can't tell integer from number when the value is a number"]
  expect complaints(`enum E { "a" } interface I { f(a: E | string); }`)
    == ["a union can't tell E from string when the value is a string"]
  expect complaints(`record R { a: list<string> | list<null>; }`)
    == ["a union can't tell list<string> from list<null> when the value is a list"]
}

test "each member of a union that shares an earlier one's kind is reported" {
  expect complaints(`enum E { "a" } record R { a: integer | E | number | null | string | E; }`) == [
    "a union can't tell integer from number when the value is a number",
    "a union can't tell E from string when the value is a string",
    "a union can't tell E from E when the value is a string",
  ]
}

test "a union can't have an interface and its ancestor, but may have two that share one" {
  expect complaints(nodes + `interface View { show(a: Div | Text); }`) == []
  expect complaints(nodes + `interface View { show(a: list<Node | string | Div>); }`)
    == ["a union can't tell Node from Div when the value is an instance of Div"]
  expect complaints(nodes + `record R { a: Div | Text | Node | Element; }`) == [
    "a union can't tell Div from Node when the value is an instance of Div",
    "a union can't tell Div from Element when the value is an instance of Div",
  ]
}

type SmallUnion = List<SmallType> where 2 <= it.size <= 4

test "a union is accepted exactly when the model has no value that fits two members" (
  members: SmallUnion,
) {
  letters = members.map(member => "{member.kinds}").join("")
  union = members.map(member => "{member.spelling}").join(" | ")
  expect complaints(drafts.draft_text([]) + "record U \{ a: {union}; }").is_empty()
    == (Set.of(letters.bytes).size == letters.size)
}
