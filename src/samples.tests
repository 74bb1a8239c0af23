import tasks
import server/scenarios
import ./drafts { SmallOverload, SmallType, SmallValue }
import ./generate
import ./ladders { ladder }
import ./main { expect_bad_call, expect_trace }

test "a trace shows each argument as converted, missing or defaulted" with scenarios {
  draft = """
    interface I \{
      f(a: list<number>, b: boolean);
      f(a?: string, b?: number = 5);
    }
    """
  calls = """
    I.f(undefined, "2")
    I.f(true, 0)
    I.f(undefined, undefined)
    """
  stdout = """
    I.f(undefined, "2")
      1.    count is 2
      4.2.  select overload 2, f(a?: string, b: number = 5)
      7.1.  a is missing
      7.2.  b = 2
      7.3.  call overload 2

    I.f(true, 0)
      1.    count is 2
      4.3.  select overload 2, f(a?: string, b: number = 5)
      7.1.  a = "true"
      7.2.  b = 0
      7.3.  call overload 2

    I.f(undefined, undefined)
      1.    count is 0
      2.    select overload 2, f(a?: string, b: number = 5)
      7.1.  a is missing
      7.2.  b = 5 (default)
      7.3.  call overload 2

    """
  expect_trace(draft, calls, stdout)
}

test "a trace ends at the first argument that's refused, and says why" with scenarios {
  draft = """
    enum Rule \{ "even", "1" }
    interface I \{
      f(r: Rule, n: integer);
    }
    """
  calls = """
    I.f(1, "-2.9")
    I.f("Even", [])
    I.f("even", 9007199254740992)
    I.f(undefined, 1)
    """
  stdout = """
    I.f(1, "-2.9")
      1.    count is 2
      2.    select overload 1, f(r: Rule, n: integer)
      4.1.  r = "1"
      4.2.  n = -2
      4.3.  call overload 1

    I.f("Even", [])
      1.    count is 2
      2.    select overload 1, f(r: Rule, n: integer)
      4.1.  TypeError: r: "Even" isn't one of the allowed strings (step 4 of converting to Rule)

    I.f("even", 9007199254740992)
      1.    count is 2
      2.    select overload 1, f(r: Rule, n: integer)
      4.1.  r = "even"
      4.2.  TypeError: n: 9007199254740992 is out of range (step 5 of converting to integer)

    I.f(undefined, 1)
      1.    count is 2
      2.    select overload 1, f(r: Rule, n: integer)
      4.1.  TypeError: r: a required value is missing

    """
  expect_trace(draft, calls, stdout, exit_code: 3)
}

test "the first call that can't be read or run is the one reported" with scenarios {
  draft = `interface I { f(); }`
  expect_bad_call(draft, "I.g() I.f(", "<stdin>:1:1: the draft has no operation I.g\n")
  expect_bad_call(draft, "I.f(;) I.g()", "<stdin>:1:5: expected a value\n")
}

test "a call that fits an overload is made to it" (generated: List<SmallOverload>) {
  overloads = drafts.without_clashes(generated)
  steps = generate.generate(drafts.draft_text(overloads))
  for index, overload in overloads {
    for count in overload.counts() {
      report = run(steps, "I.f({overload.samples(count).join(", ")})")
      expect report.refused == 0 and report.text.ends_with("call overload {index + 1}\n")
    }
  }
}

fn expect_selection(steps: Program, overloads: [SmallOverload], given: [SmallValue]) {
  trace = run(steps, "I.f({given.map(argument => "{argument.literal}").join(", ")})").text
  number = trace.cut_text("select overload ").1?.cut(',').0.to_int()
  expect number == drafts.selected(overloads, given).map(index => index + 1)
}

test "any call is sent where the model sends it" (
  first: SmallOverload,
  others: List<SmallOverload>,
  calls: [[SmallValue; 4]; 8],
) {
  overloads = drafts.without_clashes([first] + others)
  steps = generate.generate(drafts.draft_text(overloads))
  for call in calls {
    for count in 0..=call.size { expect_selection(steps, overloads, call[..count]) }
  }
}

test "each kind of value is sent where the model sends it, between any two types" {
  first = each(SmallType.all)
  for second in SmallType.all {
    overloads = drafts.without_clashes([first, second].map(type => SmallOverload {
      types: [type, :flag],
      required: if type == first { 0 } else { 2 },
      has_defaults: false,
    }))

    steps = generate.generate(drafts.draft_text(overloads))
    for given in SmallValue.all { expect_selection(steps, overloads, [given, :boolean]) }
  }
}

test "the deepest value that can be written converts" {
  steps = generate.generate(`record R { a: R | null; } interface I { f(a: R | null); }`)
  expect run(steps, "I.f(" + "\{a: ".repeat(100) + "null" + "}".repeat(100) + ")").refused == 0
}

test "defaults that make an argument too deep are an error, and not a TypeError" {
  draft = `interface I { f(a: R); } record R { a?: R; b: D0 = {}; }`
  steps = generate.generate(draft + ladder([:plain], 950).join("\n"))

  expect run(steps, `I.f({})`).refused == 0
  expect run(
    steps,
    "I.f(" + "\{a: ".repeat(60) + "\{}" + "}".repeat(60) + ")",
  ) fails scan.ParseError {
    message: "an argument nests too deeply once its defaults are filled in",
    ..,
  }
}

// A list of 20,000 items takes about 1 MB, and `run` needs a few copies of it.
fn expect_converts_in_16_mb(draft: Text, call: Text) {
  limits = tasks.Limits { memory: 16 << 20 }
  expect tasks.isolated(limits: limits, () => run(generate.generate(draft), call).refused) == 0
}

test "a long list deep inside records isn't held once for each of them" {
  expect_converts_in_16_mb(
    `record R { a?: R; items?: list<number>; } interface I { f(a: R); }`,
    "I.f(" + "\{a: ".repeat(90) + "\{items: [" + "1,".repeat(20_000) + "]}" + "}".repeat(90) + ")",
  )
}

table Wrapper | open: Str    | close: Str {
  member      | `{a: `       | "}"
  item        | `{b: [`      | "]}"
  in_union    | `{c: `       | "}"
  later_item  | `{c: [null,` | "]}"
}

// The long list is passed in a call, or is in a default, under any two wrappers taken in turn.
test "the memory that a value takes doesn't grow with its depth" {
  first = each(Wrapper.all)
  second = each(Wrapper.all)
  nested = (first.open + second.open).repeat(24)
    + "\{items: [{"1,".repeat(20_000)}]}"
    + (second.close + first.close).repeat(24)

  record = `record R { a?: R; b?: list<R>; c?: R | list<R | null>; items?: list<number>; }`
  (default, argument) = each((`{}`, nested[..]), (nested[..], ""))
  expect_converts_in_16_mb("{record} interface I \{ f(a: R = {default}); }", "I.f({argument})")
}
