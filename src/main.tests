// Tests of the command line, which run the real main on a simulated machine. The `pub` helpers let
// the tests of other subjects do that too.
import server/scenarios { CommandResult, run_command, start_command, write_file }

const canvas_draft: [u8] = embed "../examples/canvas.draft"
const canvas_steps: [u8] = embed "../examples/canvas.steps"
const canvas_calls: [u8] = embed "../examples/canvas.calls"
const canvas_results: [u8] = embed "../examples/canvas.results"

const opening = """
  A value is missing if it is left out or is undefined.
  A TypeError ends all the steps in progress, so nothing is converted after one.

  Numbers:
    1. A number is a finite 64-bit float (IEEE 754), and -0 is the same as 0.
    2. A decimal is an optional + or -, one or more digits from 0 to 9 with at most one point before, among or after them, and an optional exponent. An exponent is e or E, an optional + or -, and one or more digits.
    3. A string spells a number if all of it is a decimal that rounds to a finite float. It spells the nearest float, with ties going to even.
    4. A number's spelling is what ECMAScript's Number::toString gives. It has the fewest significant digits that spell the number, and an exponent only if the number's size is below 0.000001 but not 0, or is at least 1e+21, as in 0, 1000000, -0.5, 1e-7 and 1.5e+21.
  """

// Runs a test's commands on a machine where the file `draft` holds this text.
fn with_draft(draft: Str, scene: fn()) {
  scenarios.run(main, autostart: false, files: [("draft", draft)], scene)
}

// Expects `check` to reject the draft with exactly this report.
pub fn expect_rejection(draft: Str, stderr: Str) {
  with_draft(draft, () => {
    expect run_command("check draft") == CommandResult { exit_code: 1, stderr }
  })
}

// Expects `run` to print exactly this for the calls.
pub fn expect_trace(draft: Str, calls: Str, stdout: Str, exit_code: Int = 0) {
  with_draft(draft, () => {
    expect run_command("run draft", input: calls) == CommandResult { exit_code, stdout }
  })
}

// Expects `run` to give up on the calls with exactly this message, and no results.
pub fn expect_bad_call(draft: Str, calls: Str, stderr: Str) {
  with_draft(draft, () => {
    expect run_command("run draft", input: calls) == CommandResult { exit_code: 2, stderr }
  })
}

// Expects `steps` to print exactly these sections, after those that every draft gets.
pub fn expect_steps(draft: Str, sections: Str) {
  with_draft(draft, () => {
    expect run_command("steps draft") == CommandResult { stdout: "{opening}\n\n{sections}" }
  })
}

test "check says nothing about a sound draft" with scenarios {
  with_draft(`interface I { f(a: string); }`, () => {
    expect run_command("check draft") == CommandResult {}
  })
}

test "steps prints the example's steps, which have every kind of sentence" with scenarios {
  with_draft(canvas_draft.utf8_lossy(), () => {
    expect run_command("steps draft") == CommandResult { stdout: canvas_steps.utf8_lossy() }
  })
}

fn types_with_steps(draft: Str) -> List<Text> {
  write_file("draft", draft)
  printed = run_command("steps draft")
  expect printed.exit_code == 0
  printed.stdout.lines().filter_map(line => "{try line.strip_prefix("To convert a value to ")}")
}

test "a type gets printed steps only if a parameter or a member names it" with scenarios {
  types = `enum Side { "left", "right" } record Spare { on: boolean; }`
  with_draft("", () => {
    expect types_with_steps(types) == ["boolean:"]
    expect types_with_steps(types + `interface I { f(a: list<Side | null>); }`)
      == ["boolean:", "list<Side | null>:", "Side | null:", "Side:", "null:"]
  })
}

test "run traces the example's calls, and exits with 3 as some are refused" with scenarios {
  with_draft(canvas_draft.utf8_lossy(), () => {
    write_file("calls", canvas_calls)
    expect run_command("run draft calls")
      == CommandResult { exit_code: 3, stdout: canvas_results.utf8_lossy() }
  })
}

test "one refused call makes run exit with 3, wherever it is" with scenarios {
  with_draft(`interface I { f(); }`, () => {
    for input in ["I.f(1) I.f()", "I.f() I.f(1) I.f()", "I.f() I.f(1)"] {
      expect run_command("run draft", input: input).exit_code == 3
    }
  })
}

test "run reads standard input if no file is named" with scenarios {
  with_draft(`interface I { f(); }`, () => {
    stdout = """
      I.f(undefined)
        1.    count is 0
        2.    select overload 1, f()
        4.1.  call overload 1

      """
    expect run_command("run draft", input: "I.f(\n  undefined,\n);") == CommandResult { stdout }
    expect run_command("run draft", input: "") == CommandResult {}
  })
}

test "a call that can't be read exits with 2, and no results are printed" with scenarios {
  with_draft(`interface I { f(); }`, () => {
    expect run_command("run draft", input: "I.f()\n I.g()")
      == CommandResult { exit_code: 2, stderr: "<stdin>:2:2: the draft has no operation I.g\n" }
    expect run_command("run draft", input: "I.f(1")
      == CommandResult { exit_code: 2, stderr: "<stdin>:1:6: expected `,` or `)`\n" }

    write_file("calls", [u8(0xff)])
    expect run_command("run draft calls")
      == CommandResult { exit_code: 2, stderr: "calls: the calls aren't UTF-8\n" }
  })
}

test "no steps are printed for a draft with a clash" with scenarios {
  with_draft(`interface I { sound(); f(); f(); }`, () => {
    result = run_command("steps draft")
    expect result.exit_code == 1 and result.stdout == ""
  })
}

test "a draft that can't be parsed is rejected with 1" with scenarios {
  expect_rejection("interface I \{\n  f(a);\n}", "draft:2:6: expected `:`\n")
}

test "each problem is printed at its own place" with scenarios {
  stderr = "draft:2:3: there's no type named A\ndraft:3:3: there's no type named B\n"
  expect_rejection("record R \{\n  a: A;\n  b: B;\n}", stderr)
}

test "a missing file or a wrong command exits with 2" with scenarios {
  with_draft("", () => {
    expect run_command("check x")
      == CommandResult { exit_code: 2, stderr: "overloads: \"x\": no such file or folder\n" }
    expect run_command("chekc draft").exit_code == 2
    expect run_command("--help").stdout.contains("usage")
  })
}

test "a reader that goes away ends the tool with 141" with scenarios {
  with_draft("", () => {
    process = start_command("steps draft")
    process.close_output()
    expect process.wait_for_exit(1m) == 141
  })
}

test "a comment ends at a line that ends in CR alone" with scenarios {
  with_draft("// A draft.\rinterface I \{ f(); f(); }\r", () => {
    expect run_command("check draft").exit_code == 1
  })
}

test "a draft and a file of calls may each mix their line ends" with scenarios {
  stdout = """
    I.f(new Z)
      1.    count is 1
      2.    select overload 1, f(a: I)
      4.1.  TypeError: a: the value is an instance of Z (step 1 of converting to I)

    """
  with_draft("\u{feff}// A draft.\rinterface I \{\r\n  f(a: I);\r}\r", () => {
    write_file("calls", "\u{feff}// One call.\rI.f(new Z);\r\n")
    expect run_command("run draft calls") == CommandResult { exit_code: 3, stdout }
  })
}

test "line ends and a byte-order mark change no output and no position" with scenarios {
  mark = each("", "\u{feff}")
  line_end = each("\n", "\r\n", "\r")
  cases: List<(Text, Text)> = [
    (canvas_draft.utf8_lossy(), canvas_calls.utf8_lossy()),
    ("interface I \{ f(); f();\n// A comment.\n\n  f(); }", ""),
    ("interface I \{ f(a); }", ""),
    ("// A comment.\nenum E \{ \"a\nb\" }", ""),
    ("interface I \{ f(); }", "I.g()"),
    ("interface I \{ f(); }", "I.f() // A comment.\n\n I.g()"),
  ]
  with_draft("", () => {
    for (draft, calls) in cases {
      write_file("draft", draft)
      plain = run_command("run draft", input: calls)

      write_file("draft", mark + draft.replace("\n", line_end))
      expect run_command("run draft", input: mark + calls.replace("\n", line_end)) == plain
    }
  })
}
