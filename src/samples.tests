import ./drafts { SmallOverload }
import ./generate

test "a call that fits an overload is made to it" (generated: List<SmallOverload>) {
  overloads = drafts.without_clashes(generated)
  steps = generate.generate(drafts.draft_text(overloads))
  for index, overload in overloads {
    for count in overload.counts() {
      report = run(steps, "I.f({overload.samples(count).join(", ")})")
      expect report.refused == 0 and report.text.ends_with("call overload {index + 1}\n")
    }
  }
}

test "the deepest value that can be written converts" {
  steps = generate.generate(`record R { a: R | null; } interface I { f(a: R | null); }`)
  expect run(steps, "I.f(" + "\{a: ".repeat(100) + "null" + "}".repeat(100) + ")").refused == 0
}

test "defaults that make an argument too deep are an error, and not a TypeError" {
  var draft = `interface I { f(a: R); } record R { a?: R; b: D0 = {}; } record D950 {}`
  for level in 0..950 { draft.add("record D{level} \{ a: D{level + 1} = \{}; }") }
  steps = generate.generate(draft)

  expect run(steps, `I.f({})`).refused == 0
  expect run(
    steps,
    "I.f(" + "\{a: ".repeat(60) + "\{}" + "}".repeat(60) + ")",
  ) fails scan.ParseError {
    message: "an argument nests too deeply once its defaults are filled in",
    ..,
  }
}
