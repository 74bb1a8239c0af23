// The untyped values that callers pass, and how they're written in samples and defaults.
import scan { Scanner }
import ./hierarchy { Hierarchy, Place }
import ./tokens

// Lists and records are shared, so that handing on a value never copies all that's inside it.
pub type Value =
  | undefined
  | null
  | boolean(Bool)
  | number(F64)
  | string(Text)
  | list(Frozen<List<Value>>)
  | record(Frozen<Map<Text, Value>>)
  | object(interface: Text)

// What a check can learn about a value without converting it or looking inside it.
pub type Kind =
  | missing
  | null
  | boolean
  | number
  | string
  | list
  | record
  | object(interface: Place)

pub fn Value.kind(self, interfaces: Hierarchy) -> Kind {
  match self {
    :undefined => :missing
    :null => :null
    :boolean(_) => :boolean
    :number(_) => :number
    :string(_) => :string
    :list(_) => :list
    :record(_) => :record
    :object(interface) => :object(interfaces.place(interface))
  }
}

// Whether a value of this kind is taken where the declared kind is asked for. Claims are stated in
// this and `is_among`, which share no code with what they describe.
pub spec fn fits(kind: Kind, declared: Kind) -> Bool {
  if kind is :object(given) and declared is :object(wanted) {
    0 <= given.number - wanted.number <= wanted.descendants
  } else {
    kind == declared
  }
}

pub spec fn is_among(kind: Kind, kinds: [Kind]) -> Bool {
  any declared in kinds { fits(kind, declared) }
}

// An instance of an interface is also an instance of all its ancestors.
fn Kind.is_a(self, declared: Kind) -> Bool {
  claim result == fits(self, declared)

  if self is :object(given) and declared is :object(wanted) { return given.is_within(wanted) }
  self == declared
}

pub fn Kind.is_one_of(self, kinds: [Kind]) -> Bool {
  claim result == is_among(self, kinds)

  kinds.any(declared => @is_a(declared))
}

// Whether some value fits both kinds.
pub fn Kind.overlaps(self, other: Kind) -> Bool {
  claim result == (fits(self, other) or fits(other, self))
  claim every kind: Kind {
    if fits(kind, self) and fits(kind, other) { result }
  }

  @is_a(other) or other.is_a(self)
}

// Of two kinds that overlap, returns the one that fits both, which is the descendant.
pub fn Kind.narrower(self, other: Kind) -> Kind {
  if @is_a(other) { self } else { other }
}

// Completes the sentence "The value is …".
pub fn Kind.phrase(self) -> Text {
  match self {
    :missing => "missing"
    :null => "null"
    :boolean => "a boolean"
    :number => "a number"
    :string => "a string"
    :list => "a list"
    :record => "a record"
    :object(interface) => "an instance of {interface.name}"
  }
}

// Writes the value as `read` reads it.
pub fn Value.literal(self) -> Text {
  match self {
    :undefined => "undefined"
    :null => "null"
    :boolean(truth) => "{truth}"
    :number(number) => "{number}"
    :string(text) => tokens.quote(text)
    :list(items) => "[{literals(items)}]"
    :record(members) => {
      "\{" + members.map((name, value) => "{name}: {value.literal()}").join(", ") + "}"
    }
    :object(interface) => "new {interface}"
  }
}

pub fn literals(values: [Value]) -> Text { values.map(value => value.literal()).join(", ") }

pub fn read(edit input: Scanner) -> Value { read_nested(edit input, 0) }

// Reads values that are separated by commas, and the bracket that closes them.
pub fn read_until(edit input: Scanner, close: Str, depth: Size = 0) -> List<Value> {
  var values = List<Value>()
  while not input.eat_token(close) {
    values.push(read_nested(edit input, depth))
    tokens.end_item(edit input, close)
  }

  values
}

// `depth` counts the lists and records that the value is inside.
fn read_nested(edit input: Scanner, depth: Size) -> Value {
  first = input.skip_to_token()
  if depth > tokens.max_nesting {
    fail input.error("this value is nested more than {tokens.max_nesting} deep")
  }

  if first is some('"') { return :string(tokens.read_string(edit input)) }
  if first is some('-' | '0'..='9') { return :number(read_number(edit input)) }
  if input.eat("[") {
    return :list(Frozen.of(read_until(edit input, "]", depth + 1)))
  }

  if input.eat("\{") {
    return :record(Frozen.of(read_members(edit input, depth + 1)))
  }

  start = input.offset()
  match tokens.read_name(edit input, "a value") {
    "undefined" => :undefined
    "null" => :null
    "true" => :boolean(true)
    "false" => :boolean(false)
    "new" => :object(tokens.read_name(edit input, "an interface's name"))
    else => fail input.error_at(start, "expected a value")
  }
}

const number_bytes = ascii_set("0123456789+-.eE")

fn read_number(edit input: Scanner) -> F64 {
  start = input.offset()
  input.eat_while(number_bytes).to_float()
    else fail input.error_at(start, "expected a finite decimal number")
}

fn read_members(edit input: Scanner, depth: Size) -> Map<Text, Value> {
  var members = Map<Text, Value>()
  while not input.eat_token("}") {
    start = input.offset()
    name = tokens.read_name(edit input, "a member's name")
    if members.has(name) { fail input.error_at(start, "{name} is given twice") }

    input.expect_token(":")
    members[name] = read_nested(edit input, depth)
    tokens.end_item(edit input, "}")
  }

  members
}
