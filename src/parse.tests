fn error_in(text: Str) -> Text {
  _ = read_draft(text) catch e { return "{e.line}:{e.column}: {e.message}" }
  "none"
}

test "a signature is shown as it was written" {
  signature = each("f()", "f(a: integer, b?: list<string | null> | Path)", `f(a: Style = {b: [1]})`)
  draft = read_draft("interface I \{ {signature}; }")
  some(:interface(operations)) = draft.definitions.get("I") else panic("I wasn't read")
  expect operations.get("f")?.map(overload => overload.signature()) == some([signature])
}

test "overloads are grouped by name, in the order they were written" {
  draft = read_draft("interface I \{ g(a: null); f(); // Not adjacent.\n g(); }")
  some(:interface(operations)) = draft.definitions.get("I") else panic("I wasn't read")
  expect operations.values().map(overloads => overloads.map(overload => overload.signature()))
    == [["g(a: null)", "g()"], ["f()"]]
}

test "enums and records are read" {
  draft = read_draft(`enum E { "a", "", } record R { a?: E; b: number = 1; c: R; }`)
  expect draft.definitions.get("E") == some(:enumeration(["a", ""]))
  some(:record(members)) = draft.definitions.get("R") else panic("R wasn't read")
  expect members.map(member => member.presence) == [:optional, :defaulted(:number(1.0)), :required]
}

test "a mistake is reported where it is" {
  expect error_in("\n  class C") == "2:3: expected `enum`, `record` or `interface`"
  expect error_in(`record R {} enum R { "a" }`) == "1:18: R is defined twice"
  expect error_in(`record string {}`) == "1:8: string is a built-in type"
  expect error_in(`record list {}`) == "1:8: list is a built-in type"
  expect error_in(`enum E {}`) == "1:9: expected a string"
  expect error_in(`enum E { "a", "a" }`) == `1:15: "a" is listed twice`
  expect error_in(`record R { a: null; a: null; }`) == "1:21: a is declared twice"
  expect error_in(`record R { a: null | ; }`) == "1:22: expected a type"
  expect error_in(`interface I { f(a: null, a: null); }`) == "1:26: a is declared twice"
  expect error_in(`interface I { f();`) == "1:19: expected an operation's name"
  expect error_in(`interface I { f(a?: null, b: null); }`)
    == "1:27: a required parameter can't follow an optional one"
}

test "a record or an interface may name one parent, and an enum may not" {
  draft = read_draft(`interface B:A{} enum E { "a" } record S : R {} record R {}`)
  expect draft.parents.map((name, parent) => "{name} {parent.name}") == ["B A", "S R"]

  expect error_in(`enum E : F { "a" }`) == "1:8: expected `\{`"
  expect error_in(`interface C : A, B {}`) == "1:16: expected `\{`"
  expect error_in(`record R : {}`) == "1:12: expected a parent's name"
}

test "nesting stops at the limit" {
  expect error_in("record R \{ a: " + "list<".repeat(100) + "null" + ">".repeat(100) + "; }")
    == "none"
  expect error_in("record R \{ a: " + "list<".repeat(5000))
    == "1:520: this type is nested more than 100 deep"
}
