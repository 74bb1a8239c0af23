// Small generated drafts of one operation, I.f, for the tests that compare with a model.

const definitions = """
  enum E \{ "a", "1" }
  interface A \{}
  interface B \{}
  interface C : A \{}
  interface D : A \{}
  interface G : C \{}
  record Q \{ n: integer; }
  record R : Q \{ s: string | null = "d"; r?: R; }
  record O \{ once: boolean = false; r?: O; }
  """

// `kinds` has a letter for each kind of value in the type, and `sample` is one of its values. An
// interface has its descendants' letters as well as its own.
pub table SmallType | spelling: Str           | kinds: Str | sample: Str {
  flag              | "boolean"               | "b"        | "true"
  whole             | "integer"               | "n"        | "3"
  real              | "number"                | "n"        | "0.5"
  words             | "string"                | "s"        | `"s"`
  choice            | "E"                     | "s"        | `"a"`
  first             | "A"                     | "ACDG"     | "new A"
  second            | "B | null"              | "B0"       | "null"
  options           | "R"                     | "r"        | `{n: 1}`
  items             | "list<number | R>"      | "l"        | `[1, {n: 2}]`
  mixed             | "boolean | list<E> | A" | "blACDG"   | `["1"]`
  child             | "C"                     | "CG"       | "new G"
  sibling           | "D"                     | "D"        | "new D"
  cousins           | "G | D"                 | "GD"       | "new D"
  settings          | "O | boolean"           | "rb"       | `{}`
  nullable          | "O | null"              | "r0"       | "null"
}

// The parameters from `required` on are optional, and have defaults if `has_defaults` is set.
pub data SmallOverload { types: Types, required: Position, has_defaults: Bool }

type Types = List<SmallType> where it.size <= 3
type Position = Int where 0 <= it <= 3

pub fn SmallOverload.counts(self) -> List<Int> {
  List
    .filled_by(@types.size + 1, count => count)
    .filter(count => count >= min(@required, @types.size))
}

// Returns arguments that fit the first `count` parameters exactly.
pub fn SmallOverload.samples(self, count: Size) -> List<Text> {
  @types[..count].map(type => "{type.sample}")
}

pub fn draft_text(overloads: [SmallOverload]) -> Text {
  var text = "{definitions}\ninterface I \{\n"
  for overload in overloads {
    var parameters = List<Text>()
    for position, type in overload.types {
      parameters.push(
        if position < overload.required {
          "p{position}: {type.spelling}"
        } else if overload.has_defaults {
          "p{position}: {type.spelling} = {type.sample}"
        } else {
          "p{position}?: {type.spelling}"
        }
      )
    }

    text.add("  f({parameters.join(", ")});\n")
  }

  text + "}"
}

// The model of which drafts are accepted. It calls none of the program's code.
pub fn is_acceptable(overloads: [SmallOverload]) -> Bool {
  every count in 0..4 {
    can_tell_apart(overloads.filter(overload => overload.counts().has(count)), count)
  }
}

// Whether these overloads all take this many arguments, and can't be told apart.
pub fn is_clash(overloads: [SmallOverload], count: Int) -> Bool {
  overloads.all(overload => overload.counts().has(count)) and not can_tell_apart(overloads, count)
}

fn can_tell_apart(candidates: [SmallOverload], count: Int) -> Bool {
  candidates.size <= 1 or separating_position(candidates, count) is not none
}

fn separating_position(candidates: [SmallOverload], count: Int) -> Int? {
  for position in 0..count {
    letters = candidates.map(candidate => candidate.letters(count, position)).join("")
    if Set.of(letters.bytes).size == letters.size { return position }
  }

  none
}

fn SmallOverload.letters(self, count: Int, position: Int) -> Text {
  may_be_missing = position >= @required and position + 1 != count
  @types[position].kinds + if may_be_missing { "?" } else { "" }
}

// Most lists of overloads clash, so this keeps each one that doesn't clash with those kept so far.
pub fn without_clashes(overloads: [SmallOverload]) -> List<SmallOverload> {
  var kept = List<SmallOverload>()
  for overload in overloads {
    if is_acceptable(kept + [overload]) { kept.push(overload) }
  }

  kept
}

// A value of each kind, with its letter.
pub table SmallValue | literal: Str | letter: Str {
  missing            | "undefined"  | "?"
  null               | "null"       | "0"
  boolean            | "false"      | "b"
  number             | "1"          | "n"
  string             | `"1"`        | "s"
  list               | "[]"         | "l"
  record             | `{n: 1}`     | "r"
  first              | "new A"      | "A"
  second             | "new B"      | "B"
  child              | "new C"      | "C"
  sibling            | "new D"      | "D"
  grandchild         | "new G"      | "G"
  stranger           | "new Z"      | "Z"
}

// The model of which overload a call goes to, if any, in a draft that's accepted.
pub fn selected(overloads: [SmallOverload], arguments: [SmallValue]) -> Size? {
  var count = arguments.size
  while count > 0 and arguments[count - 1] is :missing { count -= 1 }

  candidates = overloads.filter(overload => overload.counts().has(count))
  if candidates.size <= 1 { return overloads.find(try candidates.first()) }

  position = separating_position(candidates, count) else panic("the draft is accepted")
  letter = arguments[position].letter
  fallbacks = match letter {
    "b" | "n" | "s" => "snb"
    "0" => "r"
    else => ""
  }

  for wanted in "{letter}{fallbacks}".bytes {
    for candidate in candidates {
      if candidate.letters(count, position).has(wanted) { return overloads.find(candidate) }
    }
  }

  none
}
