fn parse(text: Str) -> Value {
  var input = tokens.scanner(text)
  value = read(edit input)
  input.expect_end()
  value
}

fn error_in(text: Str) -> Text {
  _ = parse(text) catch e { return "{e.column}: {e.message}" }
  "none"
}

test "each kind of value is written as it was read" {
  text = each(
    "undefined",
    "null",
    "true",
    "false",
    "-1.5",
    "1e+21",
    `"a\n\"é"`,
    "new Path",
    "[]",
    "\{}",
    `[1, [null], {a: {b: "c"}, d: undefined}]`,
  )
  expect parse(text).literal() == text
}

test "spaces, comments and a last comma are allowed" {
  expect parse(" [ 1 ,\{a:2,}, ] // done").literal() == "[1, \{a: 2}]"
}

test "any string reads back the same" (text: Text) {
  expect parse(tokens.quote(text)) == :string(text)
}

test "a string can't send codes to the terminal" {
  expect tokens.quote("\u{1b}\u{9b}\u{202e}") == `"\u001b\u009b\u202e"`
}

test "a mistake is reported where it is" {
  expect error_in("") == "1: expected a value"
  expect error_in("[nil]") == "2: expected a value"
  expect error_in("[1 2]") == "4: expected `,` or `]`"
  expect error_in("1e999") == "1: expected a finite decimal number"
  expect error_in(`["a\"]`) == "2: this string isn't closed"
  expect error_in(`"\q"`) == "1: this string has a bad escape or a control character"
  expect error_in(`{a: 1, a: 2}`) == "8: a is given twice"
  expect error_in("new 3") == "5: expected an interface's name"
}

test "nesting stops at the limit" {
  expect error_in("[".repeat(100) + "1" + "]".repeat(100)) == "none"
  expect error_in("[".repeat(5000)) == "102: this value is nested more than 100 deep"
}

test "half a surrogate pair is refused, and a whole one is read" {
  expect error_in(each(`"\ud800"`, `"a\udfff"`, `"\ud83dA"`, `"\ude00\ud83d"`))
    == "1: this string has half a surrogate pair"
  expect parse(`"\ud83d\ude00\ufffd\\ud800"`) == :string("\u{1f600}\u{fffd}\\ud800")
}
