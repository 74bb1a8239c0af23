import ./ladders { ladder }
import ./parse
import ./tokens
import ./value as values

const definitions = """
  enum Rule \{ "even", "1" }
  interface Path \{}
  record Pen \{ width: number; dash?: list<integer>; color: string | null = "black"; }
  record Style \{ pen: Pen = \{width: 1}; smooth: boolean = true; }
  """

// Returns the converted value, or why there's none.
fn outcome(type: Str, literal: Str) -> Text {
  draft = parse.read_draft("{definitions} record Subject \{ field: {type}; }")
  var input = tokens.scanner(literal)
  value = values.read(edit input)
  convert(conversion.for_draft(draft), type, value).literal() catch Refusal(refusal) {
    step = refusal.step else panic("a conversion's refusal has a step")
    "{step.type} step {step.number}: x{refusal.path}: {refusal.reason}"
  }
}

test "primitives convert to one another" {
  expect ["0", "-0", "2", `""`, `"false"`, "false"].map(literal => outcome("boolean", literal))
    == ["false", "false", "true", "false", "true", "false"]
  expect ["true", "false", `"-1.5e1"`, "0.25"].map(literal => outcome("number", literal))
    == ["1", "0", "-15", "0.25"]
  expect ["true", "1.50", `"a"`].map(literal => outcome("string", literal))
    == [`"true"`, `"1.5"`, `"a"`]
}

test "only 0 and the empty string are false" {
  expect outcome("boolean", each(`" "`, `"0"`, `"null"`, "-1", "0.5", "1e-300")) == "true"
}

test "null converts only to null or a record, and nothing else converts to null" {
  type = each("string", "Rule", "Path", "list<null>", "list<Style>", "boolean | Path | list<Style>")
  expect outcome(type, "null") == "{type} step 1: x: the value is null"
  expect outcome("null", "null") == "null"
  for literal in ["undefined", "false", "0", `""`, "[]", `{}`, "new Path"] {
    expect outcome("null", literal).starts_with("null step 1: x: the value is ")
  }
}

test "a string has to spell a number to become one" {
  literal = each(`""`, `" 1"`, `"1px"`, `"nan"`, `"1e999"`)
  expect outcome("number", literal) == "number step 3: x: {literal} doesn't spell a number"
}

test "nothing else converts to a primitive" {
  type = each("boolean", "integer", "number", "string", "Rule")
  expect outcome(type, each("null", "undefined", "[1]", "\{}", "new Path"))
    .starts_with("{type} step 1: x: the value is ")
}

test "an integer loses its fraction, and has to be exact as a float" {
  expect ["2.9", "-2.9", "-0.5", `"7.5"`].map(literal => outcome("integer", literal))
    == ["2", "-2", "0", "7"]
  sign = each("", "-")
  expect outcome("integer", "{sign}9007199254740991") == "{sign}9007199254740991"
  expect outcome("integer", "{sign}9007199254740992")
    == "integer step 5: x: {sign}9007199254740992 is out of range"
}

test "an enum takes its own strings, and an interface its own instances" {
  expect outcome("Rule", "1") == `"1"`
  expect outcome("Rule", `"Even"`) == `Rule step 4: x: "Even" isn't one of the allowed strings`
  expect outcome("Path", "new Path") == "new Path"
  expect outcome("Path", "new Pen") == "Path step 1: x: the value is an instance of Pen"
}

test "a union converts to the member of the value's kind, or else to a primitive one" {
  expect outcome("list<string | integer | null>", `["1", 1.5, null, true]`)
    == `["1", 1, null, "true"]`
  expect outcome("Path | null", "0") == "Path | null step 1: x: the value is a number"
}

test "a union converts null to its record, unless it has null as a member" {
  expect outcome("boolean | Style | list<null>", "null") == outcome("Style", `{}`)
  expect outcome("Pen | string", "null") == "Pen step 3: x.width: a required value is missing"
  expect outcome(each("Style | null", "null | Style", "Pen | boolean | null"), "null") == "null"
}

test "a record gets its declared members, in their declared order" {
  expect outcome("Pen", `{extra: 1, color: 5, width: "2"}`) == `{width: 2, color: "5"}`
  expect outcome("Pen", `{}`) == "Pen step 3: x.width: a required value is missing"
}

test "a member's default is used only if it's missing, and is converted too" {
  expect outcome("Style", each(`{}`, `{pen: undefined, smooth: undefined}`))
    == `{pen: {width: 1, color: "black"}, smooth: true}`
  expect outcome("Style", `{pen: {width: 0, color: null}, smooth: false}`)
    == `{pen: {width: 0, color: null}, smooth: false}`
  expect outcome("Pen", `{width: 1, color: ""}`) == `{width: 1, color: ""}`
  expect outcome("Style", `{smooth: null}`) == "boolean step 1: x.smooth: the value is null"
}

test "null is taken as an empty record, and nothing else is" {
  expect outcome("Style", "null") == `{pen: {width: 1, color: "black"}, smooth: true}`
  expect outcome("Pen", "null") == "Pen step 3: x.width: a required value is missing"
  expect outcome("Style", each("undefined", "false", "0", `""`, "[]", "new Path"))
    .starts_with("Style step 1: x: the value is ")
}

test "null and an empty record end alike, wherever a record is asked for" {
  (type, literal) = each(
    ("T", "?"),
    ("list<T>", `[{width: 1}, ?]`),
    ("string | T", "?"),
    ("list<T | list<T>>", "[?, [?]]"),
    ("Style", `{pen: ?}`),
  )
  asked = type.replace("T", each("Pen", "Style"))
  expect outcome(asked, literal.replace("?", "null")) == outcome(asked, literal.replace("?", `{}`))
}

test "a member that's null gets its record's defaults, and not its own" {
  expect outcome("Style", `{pen: null}`) == "Pen step 3: x.pen.width: a required value is missing"
}

// Each of three members is declared in each way, and is left out, undefined, zero or wrong. The
// value lists them backward.
test "members are converted in their declared order, whichever are required" {
  names = ["z", "a", "m"]
  forms = [": number", "?: number", ": number = 7"]
  declared = [each(forms), each(forms), each(forms)]
  fields = List.filled_by(3, at => "{names[at]}{declared[at]};").join(" ")
  conversions =
    conversion.for_draft(parse.read_draft("record R \{ {fields} } record Subject \{ field: R; }"))

  choices: List<Value?> = [none, some(:undefined), some(:boolean(false)), some(:null)]
  for code in 0..4.pow(3) {
    given = List.filled_by(3, at => choices[code / 4.pow(at) % 4])
    var members = Map<Text, Value>(), kept = List<Text>(), refused = List<Text>()
    for at in reverse 0..3 {
      if given[at] is some(value) { members[names[at]] = value }
    }

    for at, name in names {
      match given[at] {
        some(:boolean(_)) => kept.push("{name}: 0")
        some(:null) => refused.push(".{name}")
        _ if declared[at].ends_with("= 7") => kept.push("{name}: 7")
        _ if declared[at].starts_with("?") => {}
        else => refused.push(".{name}")
      }
    }

    found = convert(conversions, "R", :record(Frozen.of(members))).literal() catch Refusal(e) {
      e.path
    }

    expect found == (refused.first() else "\{{kept.join(", ")}}")
  }
}

test "the first failure inside a value is the one reported" {
  expect outcome("list<Style>", `[{}, {smooth: [], pen: {dash: [1, null, "x"], width: 1}}, 3]`)
    == "integer step 1: x[1].pen.dash[1]: the value is null"
}

test "a conversion may go 1,000 deep, and no deeper" {
  text = ladder([:plain], 1000).join("\n")
  conversions = conversion.for_draft(parse.read_draft("{text} record Subject \{ field: D0; }"))

  empty: Value = each(:record(Frozen.of(Map())), :null)
  expect convert(conversions, "D1", empty) succeeds
  expect convert(conversions, "D0", empty) fails TooDeep {}
}
