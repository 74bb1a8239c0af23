// Tests of the command line, which run the real main on a simulated machine. The `pub` helpers let
// the tests of other subjects do that too.
import server/scenarios { CommandResult, run_command, start_command, write_file }

const canvas_draft: [u8] = embed "../examples/canvas.draft"
const canvas_steps: [u8] = embed "../examples/canvas.steps"
const canvas_calls: [u8] = embed "../examples/canvas.calls"
const canvas_results: [u8] = embed "../examples/canvas.results"

const opening = """
  A value is missing if it is left out or is undefined.
  A TypeError ends all the steps in progress, so nothing is converted after one.

  Numbers:
    1. A number is a finite 64-bit float (IEEE 754), and -0 is the same as 0.
    2. A decimal is an optional + or -, one or more digits from 0 to 9 with at most one point before, among or after them, and an optional exponent. An exponent is e or E, an optional + or -, and one or more digits.
    3. A string spells a number if all of it is a decimal that rounds to a finite float. It spells the nearest float, with ties going to even.
    4. A number's spelling is what ECMAScript's Number::toString gives. It has the fewest significant digits that spell the number, and an exponent only if the number's size is below 0.000001 but not 0, or is at least 1e+21, as in 0, 1000000, -0.5, 1e-7 and 1.5e+21.
  """

// Runs a test's commands on a machine where the file `draft` holds this text.
fn with_draft(draft: Str, scene: fn()) {
  scenarios.run(main, autostart: false, files: [("draft", draft)], scene)
}

// Expects `check` to reject the draft with exactly this report.
pub fn expect_rejection(draft: Str, stderr: Str) {
  with_draft(draft, () => {
    expect run_command("check draft") == CommandResult { exit_code: 1, stderr }
  })
}

// Expects `run` to print exactly this for the calls.
pub fn expect_trace(draft: Str, calls: Str, stdout: Str, exit_code: Int = 0) {
  with_draft(draft, () => {
    expect run_command("run draft", input: calls) == CommandResult { exit_code, stdout }
  })
}

// Expects `steps` to print exactly these sections, after those that every draft gets.
pub fn expect_steps(draft: Str, sections: Str) {
  with_draft(draft, () => {
    expect run_command("steps draft") == CommandResult { stdout: "{opening}\n\n{sections}" }
  })
}

test "check says nothing about a sound draft" with scenarios {
  with_draft(`interface I { f(a: string); }`, () => {
    expect run_command("check draft") == CommandResult {}
  })
}

test "steps prints the example's steps, which have every kind of sentence" with scenarios {
  with_draft(canvas_draft.utf8_lossy(), () => {
    expect run_command("steps draft") == CommandResult { stdout: canvas_steps.utf8_lossy() }
  })
}

test "run traces the example's calls, and exits with 3 as some are refused" with scenarios {
  with_draft(canvas_draft.utf8_lossy(), () => {
    write_file("calls", canvas_calls)
    expect run_command("run draft calls")
      == CommandResult { exit_code: 3, stdout: canvas_results.utf8_lossy() }
  })
}

test "one refused call makes run exit with 3, wherever it is" with scenarios {
  with_draft(`interface I { f(); }`, () => {
    for input in ["I.f(1) I.f()", "I.f() I.f(1) I.f()", "I.f() I.f(1)"] {
      expect run_command("run draft", input: input).exit_code == 3
    }
  })
}

test "run reads standard input if no file is named" with scenarios {
  with_draft(`interface I { f(); }`, () => {
    stdout = """
      I.f(undefined)
        1.    count is 0
        2.    select overload 1, f()
        4.1.  call overload 1

      """
    expect run_command("run draft", input: "I.f(\n  undefined,\n);") == CommandResult { stdout }
    expect run_command("run draft", input: "") == CommandResult {}
  })
}

test "a call that can't be read exits with 2, and no results are printed" with scenarios {
  with_draft(`interface I { f(); }`, () => {
    expect run_command("run draft", input: "I.f()\n I.g()")
      == CommandResult { exit_code: 2, stderr: "<stdin>:2:2: the draft has no operation I.g\n" }
    expect run_command("run draft", input: "I.f(1")
      == CommandResult { exit_code: 2, stderr: "<stdin>:1:6: expected `,` or `)`\n" }

    write_file("calls", [u8(0xff)])
    expect run_command("run draft calls")
      == CommandResult { exit_code: 2, stderr: "calls: the calls aren't UTF-8\n" }
  })
}

test "no steps are printed for a draft with a clash" with scenarios {
  with_draft(`interface I { sound(); f(); f(); }`, () => {
    result = run_command("steps draft")
    expect result.exit_code == 1 and result.stdout == ""
  })
}

test "a draft that can't be parsed is rejected with 1" with scenarios {
  expect_rejection("interface I \{\n  f(a);\n}", "draft:2:6: expected `:`\n")
}

test "each problem is printed at its own place" with scenarios {
  stderr = "draft:2:3: there's no type named A\ndraft:3:3: there's no type named B\n"
  expect_rejection("record R \{\n  a: A;\n  b: B;\n}", stderr)
}

test "a missing file or a wrong command exits with 2" with scenarios {
  with_draft("", () => {
    expect run_command("check x")
      == CommandResult { exit_code: 2, stderr: "overloads: \"x\": no such file or folder\n" }
    expect run_command("chekc draft").exit_code == 2
    expect run_command("--help").stdout.contains("usage")
  })
}

test "a reader that goes away ends the tool with 141" with scenarios {
  with_draft("", () => {
    process = start_command("steps draft")
    process.close_output()
    expect process.wait_for_exit(1m) == 141
  })
}

test "a comment ends at a line that ends in CR alone" with scenarios {
  with_draft("// A draft.\rinterface I \{ f(); f(); }\r", () => {
    expect run_command("check draft").exit_code == 1
  })
}

test "line ends and a byte-order mark change no output and no position" with scenarios {
  mark = each("", "\u{feff}")
  line_end = each("\n", "\r\n", "\r")
  cases: List<(Text, Text)> = [
    (canvas_draft.utf8_lossy(), canvas_calls.utf8_lossy()),
    ("interface I \{ f(); f();\n// A comment.\n\n  f(); }", ""),
    ("interface I \{ f(a); }", ""),
    ("// A comment.\nenum E \{ \"a\nb\" }", ""),
    ("interface I \{ f(); }", "I.g()"),
    ("interface I \{ f(); }", "I.f() // A comment.\n\n I.g()"),
  ]
  with_draft("", () => {
    for (draft, calls) in cases {
      write_file("draft", draft)
      plain = run_command("run draft", input: calls)

      write_file("draft", mark + draft.replace("\n", line_end))
      expect run_command("run draft", input: mark + calls.replace("\n", line_end)) == plain
    }
  })
}

test "null gives the same record as an empty one, or the same failure" with scenarios {
  draft = """
    record Base \{ capture: boolean = false; }
    record Options : Base \{ once: boolean = true; delay?: integer; }
    record Point \{ x: number; }
    interface I \{
      listen(options: Options);
      move(to: Point);
    }
    """
  calls = """
    I.listen(null)
    I.listen(\{})
    I.move(null)
    I.move(\{})
    """
  stdout = """
    I.listen(null)
      1.    count is 1
      2.    select overload 1, listen(options: Options)
      4.1.  options = \{capture: false, once: true}
      4.2.  call overload 1

    I.listen(\{})
      1.    count is 1
      2.    select overload 1, listen(options: Options)
      4.1.  options = \{capture: false, once: true}
      4.2.  call overload 1

    I.move(null)
      1.    count is 1
      2.    select overload 1, move(to: Point)
      4.1.  TypeError: to.x: a required value is missing (step 3 of converting to Point)

    I.move(\{})
      1.    count is 1
      2.    select overload 1, move(to: Point)
      4.1.  TypeError: to.x: a required value is missing (step 3 of converting to Point)

    """
  expect_trace(draft, calls, stdout, exit_code: 3)
}

test "null is an empty record as a member and as a list's item" with scenarios {
  draft = """
    record Pen \{ width: number = 1; }
    record Style \{ pen?: Pen; pens?: list<Pen>; label?: string; }
    interface I \{
      draw(style: Style);
    }
    """
  calls = """
    I.draw(\{pen: null, pens: [\{width: 2}, null]})
    I.draw(\{pens: null})
    I.draw(\{label: null})
    """
  stdout = """
    I.draw(\{pen: null, pens: [\{width: 2}, null]})
      1.    count is 1
      2.    select overload 1, draw(style: Style)
      4.1.  style = \{pen: \{width: 1}, pens: [\{width: 2}, \{width: 1}]}
      4.2.  call overload 1

    I.draw(\{pens: null})
      1.    count is 1
      2.    select overload 1, draw(style: Style)
      4.1.  TypeError: style.pens: the value is null (step 1 of converting to list<Pen>)

    I.draw(\{label: null})
      1.    count is 1
      2.    select overload 1, draw(style: Style)
      4.1.  TypeError: style.label: the value is null (step 1 of converting to string)

    """
  expect_trace(draft, calls, stdout, exit_code: 3)
}

test "a default of null for a record rejects the draft" with scenarios {
  draft = """
    record Options \{ once: boolean = false; }
    interface I \{
      f(options: Options = null);
    }
    """
  stderr = "draft:3:5: the default for options would change to \{} when converted to Options\n"
  expect_rejection(draft, stderr)
}

test "null selects the overload that takes a record" with scenarios {
  draft = """
    record Options \{ smooth: boolean = false; }
    interface I \{
      scroll(options: Options);
      scroll(top: number);
      jump(top: number);
      jump(name: string);
    }
    """
  calls = """
    I.scroll(null)
    I.scroll([])
    I.jump(null)
    """
  stdout = """
    I.scroll(null)
      1.    count is 1
      2.4.  select overload 1, scroll(options: Options)
      4.1.  options = \{smooth: false}
      4.2.  call overload 1

    I.scroll([])
      1.    count is 1
      2.5.  TypeError: no overload applies when argument 1 is a list

    I.jump(null)
      1.    count is 1
      2.4.  TypeError: no overload applies when argument 1 is null

    """
  expect_trace(draft, calls, stdout, exit_code: 3)
}

test "null converts to a union's record, and isn't shown as a default" with scenarios {
  draft = """
    record Options \{ once: boolean = false; }
    interface Target \{
      listen(type: string, options: Options | boolean = \{});
    }
    """
  calls = """
    Target.listen("click", null)
    Target.listen("click", undefined)
    Target.listen("click", 0)
    """
  stdout = """
    Target.listen("click", null)
      1.    count is 2
      3.    select overload 1, listen(type: string, options: Options | boolean = \{})
      5.1.  type = "click"
      5.2.  options = \{once: false}
      5.3.  call overload 1

    Target.listen("click", undefined)
      1.    count is 1
      2.    select overload 1, listen(type: string, options: Options | boolean = \{})
      5.1.  type = "click"
      5.2.  options = \{once: false} (default)
      5.3.  call overload 1

    Target.listen("click", 0)
      1.    count is 2
      3.    select overload 1, listen(type: string, options: Options | boolean = \{})
      5.1.  type = "click"
      5.2.  options = false
      5.3.  call overload 1

    """
  expect_trace(draft, calls, stdout)
}

test "the steps give null a last substep among overloads and in a union" with scenarios {
  draft = """
    record Options \{ once: boolean = false; }
    interface I \{
      f(a: Options);
      f(a: number);
      g(a: Options | boolean);
    }
    """
  sections = """
    To call I.f:
      1. Let count be the number of arguments, ignoring missing ones at the end.
      2. If count is 1, look at argument 1:
        2.1. If it is a record, select overload 1 and go to step 4.
        2.2. If it is a number, select overload 2 and go to step 5.
        2.3. If it is a string or a boolean, select overload 2 and go to step 5.
        2.4. If it is null, select overload 1 and go to step 4.
        2.5. Otherwise, throw a TypeError.
      3. Otherwise, throw a TypeError.
      4. For overload 1, f(a: Options):
        4.1. If argument 1 is missing, throw a TypeError. Otherwise, let `a` be argument 1 converted to Options.
        4.2. Call overload 1 with (`a`), and stop.
      5. For overload 2, f(a: number):
        5.1. If argument 1 is missing, throw a TypeError. Otherwise, let `a` be argument 1 converted to number.
        5.2. Call overload 2 with (`a`), and stop.

    To call I.g:
      1. Let count be the number of arguments, ignoring missing ones at the end.
      2. If count is 1, select overload 1 and go to step 4.
      3. Otherwise, throw a TypeError.
      4. For overload 1, g(a: Options | boolean):
        4.1. If argument 1 is missing, throw a TypeError. Otherwise, let `a` be argument 1 converted to Options | boolean.
        4.2. Call overload 1 with (`a`), and stop.

    To convert a value to boolean:
      1. Unless the value is a string, a number or a boolean, throw a TypeError.
      2. If the value is a number, replace it with false if it is 0, or else true.
      3. If the value is a string, replace it with false if it is empty, or else true.
      4. Return the value.

    To convert a value to Options:
      1. Unless the value is a record or null, throw a TypeError.
      2. If the value is null, replace it with an empty record.
      3. Replace the value with a record of only the members that these steps define:
        3.1. If the value's `once` is missing, let `once` be false converted to boolean. Otherwise, let `once` be the value's `once` converted to boolean.
      4. Return the value.

    To convert a value to number:
      1. Unless the value is a string, a number or a boolean, throw a TypeError.
      2. If the value is a boolean, replace true with 1 and false with 0.
      3. If the value is a string, replace it with the number that it spells, or throw a TypeError if it spells none.
      4. Return the value.

    To convert a value to Options | boolean:
      1. Unless the value is a record, a boolean, a string, a number or null, throw a TypeError.
      2. Replace the value as the first of these steps that applies says:
        2.1. If it is a record, convert it to Options.
        2.2. If it is a boolean, convert it to boolean.
        2.3. If it is a string or a number, convert it to boolean.
        2.4. If it is null, convert it to Options.
      3. Return the value.

    """
  expect_steps(draft, sections)
}

test "null still goes to an overload or a union that declares it" with scenarios {
  draft = """
    record Options \{ once: boolean = false; }
    interface I \{
      f(a: Options);
      f(a: null);
      g(a: Options | null);
    }
    """
  stdout = """
    I.f(null)
      1.    count is 1
      2.2.  select overload 2, f(a: null)
      5.1.  a = null
      5.2.  call overload 2

    I.g(null)
      1.    count is 1
      2.    select overload 1, g(a: Options | null)
      4.1.  a = null
      4.2.  call overload 1

    """
  expect_trace(draft, "I.f(null) I.g(null)", stdout)
}

test "a default that would change is shown without the members' defaults" with scenarios {
  draft = """
    record O \{ a: integer; b: boolean = true; }
    interface I \{
      g(o: O = \{a: 1.5});
    }
    """
  stderr = "draft:3:5: the default for o would change to \{a: 1} when converted to O\n"
  expect_rejection(draft, stderr)
}

fn types_with_steps(draft: Str) -> List<Text> {
  write_file("draft", draft)
  printed = run_command("steps draft")
  expect printed.exit_code == 0
  printed.stdout.lines().filter_map(line => "{try line.strip_prefix("To convert a value to ")}")
}

test "a type gets printed steps only if a parameter or a member names it" with scenarios {
  types = `enum Side { "left", "right" } record Spare { on: boolean; }`
  with_draft("", () => {
    expect types_with_steps(types) == ["boolean:"]
    expect types_with_steps(types + `interface I { f(a: list<Side | null>); }`)
      == ["boolean:", "list<Side | null>:", "Side | null:", "Side:", "null:"]
  })
}

test "a default of its own record has an end if it gives that member a value" with scenarios {
  draft = """
    record Options \{ smooth: boolean = false; fallback: Options | null = \{fallback: null}; }
    interface I \{
      f(o: Options = \{});
    }
    """
  stdout = """
    I.f()
      1.    count is 0
      2.    select overload 1, f(o: Options = \{})
      5.1.  o = \{smooth: false, fallback: \{smooth: false, fallback: null}} (default)
      5.2.  call overload 1

    """
  expect_trace(draft, "I.f()\n", stdout)
}
