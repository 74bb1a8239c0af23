// A reader follows the printed English on sample calls, as an implementer would, and has to get
// what the run command gets. It shares only the reading and writing of literals with the program.
import printf
import ./drafts { SmallOverload }
import ./generate
import ./hierarchy { Hierarchy }
import ./samples
import ./value as values { Value }

data Sentence { number: Text, words: Text }

// The sentences under each heading.
type Pages = Map<Text, List<Sentence>>

// `origin` names the conversion step that threw, in the trace's words.
data Thrown { origin: Text = "" }

// How a line of the trace has to start and end.
data Expected { number: Text, start: Text, end: Text = "" }

fn pages_of(printed: Str) -> Pages {
  var pages = Pages()
  for paragraph in printed.split_text("\n\n") {
    lines = paragraph.lines()
    pages[lines[0]] = lines[1..].map(line => {
      (number, words) = line.trim().cut_text(". ")
      Sentence { number, words: words else "" }
    })
  }

  pages
}

fn between(words: Str, before: Str, after: Str) -> Str? {
  rest = try words.cut_text(before).1
  if rest.contains(after) { rest.cut_text(after).0 } else { none }
}

fn phrases(listed: Str) -> List<Text> {
  listed.replace(" or ", ", ").split_text(", ").map(phrase => "{phrase}")
}

fn is_one_of(pages: Pages, value: Value, listed: Str) -> Bool {
  kind = value.kind(Hierarchy([], Map()))
  if phrases(listed).any(phrase => phrase == kind.phrase() or phrase == value.literal()) {
    return true
  }

  :object(interface) = value else return false
  parent_of(pages, interface) is some(parent) and is_one_of(pages, :object(parent), listed)
}

// The reader knows nothing about ancestors that the pages don't say.
fn parent_of(pages: Pages, interface: Str) -> Text? {
  for sentence in try pages.get("Inheritance:") {
    if between(sentence.words, "The parent of {interface} is ", ".") is some(parent) {
      return parent
    }
  }

  none
}

fn parse_value(literal: Str) -> Value {
  var input = tokens.scanner(literal)
  values.read(edit input) catch e { panic("{literal}: {e}") }
}

// Follows "If … is missing, …. Otherwise, let … be … converted to ….".
fn follow_binding(pages: Pages, words: Str, given: Value) -> Value {
  (if_missing, some(otherwise)) = words.cut_text(". Otherwise, ") else panic("not a binding")
  type = between(otherwise, " converted to ", ".") else panic("no type")
  if given is not :undefined { return follow_conversion(pages, type, given) }
  if if_missing.ends_with("throw a TypeError") { fail Thrown {} }

  default = between(if_missing, "` be ", " converted to {type}") else return :undefined
  follow_conversion(pages, type, parse_value(default))
}

fn follow_conversion(pages: Pages, type: Str, given: Value) -> Value {
  sentences = pages.get("To convert a value to {type}:") else panic("{type} isn't printed")
  var value = copy given
  for sentence in sentences {
    if sentence.number.contains(".") { continue }
    if sentence.words == "Return the value." { return value }

    substeps = sentences.filter(other => other.number.starts_with("{sentence.number}."))
    value = follow_step(pages, sentence.words, substeps, value) catch thrown {
      if not thrown.origin.is_empty() { fail thrown }
      fail Thrown { origin: "(step {sentence.number} of converting to {type})" }
    }
  }

  panic("the steps for {type} don't return")
}

fn follow_step(pages: Pages, words: Str, substeps: [Sentence], value: Value) -> Value {
  if between(words, "Unless the value is ", ", throw a TypeError.") is some(listed) {
    if not is_one_of(pages, value, listed) { fail Thrown {} }
    return value
  }

  if between(words, "If the value is ", ", replace") is some(kind)
      and not is_one_of(pages, value, kind) {
    return value
  }

  if words.contains("as the first of these steps that applies") {
    for substep in substeps {
      if is_one_of(pages, value, between(substep.words, "If it is ", ", convert") else "") {
        return follow_conversion(
          pages,
          between(substep.words, "convert it to ", ".") else "",
          value,
        )
      }
    }
  }

  match value {
    :null if words.contains("with an empty record") => parse_value(`{}`)
    :boolean(truth) if words.contains("true with 1") => parse_value(if truth { "1" } else { "0" })
    :boolean(truth) if words.contains(`with "true" or "false"`) => :string("{truth}")
    :number(number) if words.contains("false if it is 0") => :boolean(number != 0.0)
    :number(number) if words.contains("spelling") => :string(spelling(pages, number))
    :number(number) if words.starts_with("Round the value toward 0") => :number(number.trunc())
    :number(number) if between(words, " or above ", ",")?.to_float() is some(limit) => {
      if number < -limit or number > limit { fail Thrown {} }
      value
    }
    :string(text) if words.contains("false if it is empty") => :boolean(text != "")
    :string(text) if words.contains("that it spells") =>
      :number(number_spelled(pages, text) else fail Thrown {})
    :list(items) if between(words, "that item converted to ", ".") is some(type) => {
      :list(Frozen.of(items.map(item => follow_conversion(pages, type, item))))
    }
    :record(members) if words.contains("a record of only the members") => {
      var defined = Map<Text, Value>()
      for substep in substeps {
        name = between(substep.words, "`", "`") else panic("no name")
        member = follow_binding(pages, substep.words, members.get(name) else :undefined)
        if member is not :undefined { defined[name] = member }
      }

      :record(Frozen.of(defined))
    }
    else => panic("can't follow {words} for {value.literal()}")
  }
}

// The reader knows nothing about numbers that the pages don't say.
fn rule_on_numbers(pages: Pages, topic: Str) -> Text {
  pages.get("Numbers:")?.first_where(sentence => sentence.words.starts_with(topic))?.words
    else panic("the steps lack a rule on numbers")
}

fn is_digits(text: Str) -> Bool {
  not text.is_empty() and text.bytes.all(byte => byte.is_digit())
}

fn unsigned(text: Str) -> Str { text.strip_prefix("+") else text.trim_prefix("-") }

fn number_spelled(pages: Pages, text: Str) -> F64? {
  expect rule_on_numbers(pages, "A decimal is").contains("at most one point")
  lower = text.lower_ascii()
  (mantissa, exponent) = lower.cut('e')
  (whole, fraction) = unsigned(mantissa).cut('.')
  if not is_digits(whole + (fraction else "")) { return none }
  if not is_digits(unsigned(exponent else "0")) { return none }

  expect rule_on_numbers(pages, "A string spells").contains("the nearest float")
  nearest = printf.parse_double(text).value
  if nearest.abs() == F64.infinity() { none } else { nearest }
}

// Returns the fewest digits that spell a positive number, and the power of ten of the first.
fn fewest_digits(number: F64) -> (Text, Int) {
  for places in 0..17 {
    rounded = printf.format_double(number, 'e', places)
    (mantissa, exponent) = rounded.cut('e')
    nearest = mantissa.replace(".", "").to_int() else panic("no digits")
    power = exponent?.to_int() else panic("no exponent")

    // Floats are closer together below a power of two, so there the digits above may be needed.
    for digits in [nearest, nearest + 1] {
      if printf.parse_double("{digits}e{power - places}").value == number {
        return ("{digits}", power)
      }
    }
  }

  panic("17 digits spell any float")
}

fn spelling(pages: Pages, number: F64) -> Text {
  rule = rule_on_numbers(pages, "A number's spelling")
  low = between(rule, " is below ", " ")?.to_float() else panic("no lower limit")
  high = between(rule, " is at least ", ",")?.to_float() else panic("no upper limit")
  if number == 0.0 { return "0" }
  if number < 0.0 { return "-" + spelling(pages, -number) }

  (digits, power) = fewest_digits(number)
  if number < low or number >= high {
    return with_point(digits, 1) + if power < 0 { "e{power}" } else { "e+{power}" }
  }

  if power < 0 { with_point("0".repeat(-power) + digits, 1) } else { with_point(digits, power + 1) }
}

fn with_point(digits: Str, at: Int) -> Text {
  if digits.size <= at { digits.pad_end(at, '0') } else { "{digits[..at]}.{digits[at..]}" }
}

fn follow_call(pages: Pages, arguments: [Value]) -> List<Expected> {
  sentences = pages.get("To call I.f:") else panic("I.f isn't printed")
  var count = arguments.size
  while count > 0 and arguments[count - 1] is :undefined { count -= 1 }

  var lines: List<Expected> = [Expected { number: sentences[0].number, start: "count is {count}" }]
  var looked_at: Value? = none
  for Sentence { number, words } in sentences[1..] {
    if number.contains(".") and looked_at is none { continue }
    if words == "Otherwise, throw a TypeError." {
      return lines + [Expected { number, start: "TypeError" }]
    }

    applies = if looked_at is some(value) {
      is_one_of(pages, value, between(words, "If it is ", ", select") else "")
    } else {
      words.starts_with("If count is {count},")
    }

    if not applies { continue }

    if between(words, "look at argument ", ":")?.to_int() is some(position) {
      looked_at = arguments[position - 1]
      continue
    }

    overload = between(words, "select overload ", " and") else panic("no overload")
    step = between(words, "go to step ", ".") else panic("no step")
    lines.push(Expected { number, start: "select overload {overload}," })
    body = sentences.filter(sentence => sentence.number.starts_with("{step}."))
    return lines + follow_body(pages, body, arguments)
  }

  panic("no step applies")
}

fn follow_body(pages: Pages, sentences: [Sentence], arguments: [Value]) -> List<Expected> {
  var lines = List<Expected>()
  for Sentence { number, words } in sentences {
    if between(words, "Call overload ", " with") is some(overload) {
      return lines + [Expected { number, start: "call overload {overload}" }]
    }

    position = between(words, "If argument ", " is")?.to_int() else panic("no position")
    name = between(words, "`", "`") else panic("no name")
    value = follow_binding(pages, words, arguments.get(position - 1) else :undefined) catch thrown {
      return lines + [Expected { number, start: "TypeError: {name}", end: thrown.origin }]
    }

    is_given = arguments.get(position - 1) is some(given) and given is not :undefined
    outcome = if value is :undefined { "is missing" } else { "= {value.literal()}" }
    end = if is_given or value is :undefined { outcome } else { "{outcome} (default)" }
    lines.push(Expected { number, start: "{name} {outcome}", end })
  }

  panic("the body doesn't call an overload")
}

const odd_values: List<Text> = [
  "undefined",
  "null",
  "true",
  "false",
  "0",
  "1",
  "-2.5",
  "1e300",
  `""`,
  `"a"`,
  `"1.5"`,
  "new A",
  "new B",
  "new C",
  "new D",
  "new G",
  "new Z",
  "[]",
  `[true, "a"]`,
  `[{n: "2", s: null}, null]`,
  `{}`,
  `{n: 1, r: null}`,
  `{s: 0, n: true, r: {n: 1}}`,
  `{n: 1, s: undefined, r: {s: []}}`,
]

fn expect_agreement(generated: Program, pages: Pages, literals: [Text]) {
  call = "I.f({literals.join(", ")})"
  report = samples.run(generated, call)
  traced = report.text.lines()
  expected = follow_call(pages, literals.map(literal => parse_value(literal)))

  expect traced.size == expected.size + 1
  for index, line in expected {
    (number, some(action)) = traced[index + 1].trim().cut_text(". ") else panic("no number")
    expect number == line.number
    expect action.trim().starts_with(line.start) and action.ends_with(line.end)
  }

  expect report.refused == expected.count(line => line.start.starts_with("TypeError"))
}

test "the printed steps convert each value to each type as run does" {
  overload = SmallOverload { types: [each(drafts.SmallType.all)], required: 1, has_defaults: false }
  generated = generate.generate(drafts.draft_text([overload]))
  pages = pages_of(write(generated))
  for literal in odd_values { expect_agreement(generated, pages, [literal]) }
}

// Each change replaces one argument of a fitting call, or adds one, and the changes pile up.
test "the printed steps handle calls as run does" (
  first: SmallOverload,
  others: List<SmallOverload>,
  changes: [(u8, u8); 3],
) {
  overloads = drafts.without_clashes([first] + others)
  generated = generate.generate(drafts.draft_text(overloads))
  pages = pages_of(write(generated))
  for overload in overloads {
    for count in 0..=overload.types.size {
      var literals = overload.samples(count)
      expect_agreement(generated, pages, literals)
      for (place, pick) in changes {
        position = Int(place) % (literals.size + 1)
        odd = odd_values[Int(pick) % odd_values.size]
        if position == literals.size { literals.push(odd) } else { literals[position] = odd }
        expect_agreement(generated, pages, literals)
      }
    }
  }
}

fn expect_primitive_agreement(literals: [Text]) {
  for type in ["boolean", "integer", "number", "string"] {
    generated = generate.generate("interface I \{ f(a: {type}); }")
    pages = pages_of(write(generated))
    for literal in literals { expect_agreement(generated, pages, [literal]) }
  }
}

// Each is tried as a number and as a string, at any size and at the sizes that have no exponent.
test "the printed steps convert any decimal as run does" (digits: Int, power: i8, far: i16) {
  decimals = ["{digits}e{power % 25}", "{digits}e{far % 350}", "1e{power % 25}"]
  expect_primitive_agreement(
    decimals.filter(decimal => decimal.to_float() is not none) + decimals.map(tokens.quote)
  )
}

test "the printed steps read any short string as run does" {
  var strings: List<Text> = [""]
  for _ in 0..4 {
    strings = [""] + strings.flat_map(text => "07+-.eE x".char_list().map(char => "{text}{char}"))
  }

  expect_primitive_agreement((strings + ["inf", "Infinity", "NaN", "1_0", "١"]).map(tokens.quote))
}

// For each of these calls, more than one answer is plausible, so the steps have to say which.
test "the printed steps say how numbers are rounded and spelled" {
  generated = generate.generate(`interface I { s(a: string); n(a: number); i(a: integer); }`)
  for (call, outcome) in [
    (`I.s(1000000)`, `a = "1000000"`),
    (`I.s(1000000000000000000000)`, `a = "1e+21"`),
    (`I.s(0.0000001)`, `a = "1e-7"`),
    (`I.s(-0)`, `a = "0"`),
    (`I.n("9007199254740993")`, "a = 9007199254740992"),
    (`I.n("+.5E1")`, "a = 5"),
    (`I.n("1e999")`, "TypeError"),
    (`I.i("0.99999999999999999999")`, "a = 1"),
  ] {
    expect samples.run(generated, call).text.contains("4.1.  {outcome}")
  }

  expect write(generated).contains(each("64-bit float", "-0 is", "1e+21", "1e-7", "e or E"))
}

table Member | form: Str {
  required   | ": integer"
  optional   | "?: list<Leaf>"
  defaulted  | `: string | null = "d"`
  nested     | ": list<Leaf> = []"
}

type Members = List<Member> where it.size <= 2

test "a record's steps and results are as if its inherited members were written out first" (
  levels: [Members; 3],
  picks: [[u8; 6]; 4],
) {
  var bodies = List<Text>(), count = 0
  for members in levels {
    bodies.push(List.filled_by(members.size, at => "m{count + at}{members[at].form};").join(" "))
    count += members.size
  }

  operation = `interface I { f(a: Leaf); }`
  inherited = generate.generate(
    "{operation} record Leaf : Middle \{ {bodies[2]} }"
      + "record Root \{ {bodies[0]} } record Middle : Root \{ {bodies[1]} }"
  )
  written_out = generate.generate("{operation} record Leaf \{ {bodies.join(" ")} }")
  expect pages_of(write(inherited)) == pages_of(write(written_out))

  literals: List<Text> = ["undefined", "null", `"2.5"`, `[{m0: 1}]`]
  for pick in picks {
    given = List.filled_by(6, at => "m{5 - at}: {literals[Int(pick[at]) % literals.size]}")
    call = "I.f(\{{given.join(", ")}})"
    expect samples.run(inherited, call) == samples.run(written_out, call)
  }
}

test "a parent adds no steps for an operation, and a record's parent no section on inheritance" {
  pages = pages_of(write(generate.generate(`interface A { f(); } interface B : A {}`)))
  expect pages.keys()[1..] == ["Numbers:", "Inheritance:", "To call A.f:"]
  expect not write(generate.generate(`record A {} record B : A {}`)).contains("Inheritance")
}
