// Executes conversion steps on a value.
import ./conversion { Binding, Conversions, Step }
import ./draft { Presence }
import ./value { Value }

// Why a value couldn't be converted. `path` leads from that value to the part at fault, as in
// "[2].width", and `step` is the innermost conversion step that was running.
pub data Refusal { reason: Text, path: Text = "", step: StepNumber? = none }

pub data StepNumber { type: Text, number: Int }

// The value of a parameter or a member, and where it comes from.
pub type Slot = passed(Value) | defaulted(Value) | left_missing

// Values nest less deeply than this, but a default that contains itself has no end.
const depth_limit = 1000

pub fn convert(conversions: Conversions, type: Str, take value: Value) -> Value {
  convert_value(conversions, type, value, 0)
}

// `given` is undefined if the argument was left out.
pub fn convert_argument(conversions: Conversions, binding: Binding, given: Value) -> Slot {
  convert_field(conversions, binding, given, 0)
}

// `depth` counts the conversions that this one is part of. It's a parameter, and not a `max_depth`,
// so that claims can tell the conversion of a value from those of its parts.
fn convert_value(conversions: Conversions, type: Str, take value: Value, depth: Size) -> Value {
  if depth >= depth_limit { fail TooDeep {} }

  steps = conversions.get(type) else panic("every type in the draft has its steps")
  var current = value
  for index, step in steps {
    current = execute(conversions, step, current, depth + 1) catch Refusal(refusal) {
      fail Refusal { ..refusal, step: refusal.step else StepNumber { type, number: index + 1 } }
    }
  }

  current
}

// `given` is undefined if the value was left out.
fn convert_field(conversions: Conversions, binding: Binding, given: Value, depth: Size) -> Slot {
  claim if succeeds { (result is :passed(_)) == (given is not :undefined) }
  claim if succeeds {
    (result is :defaulted(_)) == (given is :undefined and binding.presence is :defaulted(_))
  }

  match fill(binding.presence, given) {
    :passed(value) => :passed(convert_value(conversions, binding.type, value, depth))
    :defaulted(value) => :defaulted(convert_value(conversions, binding.type, value, depth))
    :left_missing => :left_missing
  }
}

// Decides which value is to be converted, if any.
fn fill(presence: Presence, given: Value) -> Slot {
  claim fails == (given is :undefined and presence is :required)
  claim if given is not :undefined {
    succeeds and result is :passed(value) and identical(value, given)
  }

  claim if given is :undefined and presence is :defaulted(default) {
    succeeds and result is :defaulted(value) and identical(value, default)
  }

  claim if given is :undefined and presence is :optional { succeeds and result is :left_missing }

  if given is not :undefined { return :passed(given) }

  match presence {
    :required => fail Refusal { reason: "a required value is missing" }
    :optional => :left_missing
    :defaulted(default) => :defaulted(default)
  }
}

fn execute(conversions: Conversions, step: Step, take value: Value, depth: Size) -> Value {
  match (step, value) {
    (:expect_kind(kinds), _) if not kinds.has(value.kind()) => {
      fail Refusal { reason: "the value is {value.kind().phrase()}" }
    }
    (:expect_word(words), :string(word)) if not words.has(word) => {
      fail Refusal { reason: "{value.literal()} isn't one of the allowed strings" }
    }
    (:expect_safe_integer, :number(number)) if number.abs() > F64(conversion.max_safe_integer) => {
      fail Refusal { reason: "{number} is out of range" }
    }
    (:number_to_boolean, :number(number)) => :boolean(number != 0.0)
    (:string_to_boolean, :string(text)) => :boolean(not text.is_empty())
    (:boolean_to_number, :boolean(truth)) => :number(if truth { 1.0 } else { 0.0 })
    (:string_to_number, :string(text)) => :number(text.to_float()
      else fail Refusal { reason: "{value.literal()} isn't a finite decimal number" })
    (:boolean_to_string, :boolean(_)) | (:number_to_string, :number(_)) => :string(value.literal())
    (:drop_fraction, :number(number)) => :number(number.trunc())
    (:convert_items(type), :list(items)) => :list(convert_items(conversions, type, items, depth))
    (:convert_members(bindings), :record(members)) => {
      :record(convert_members(conversions, bindings, members, depth))
    }
    (:convert_by_kind(routes), _) => {
      route = routes.first_where(route => route.kinds.has(value.kind()))
        else panic("the step before this one refuses the other kinds")
      convert_value(conversions, route.type, value, depth)
    }
    else => value  // The step's condition doesn't hold.
  }
}

fn convert_items(conversions: Conversions, type: Str, items: [Value], depth: Size) -> List<Value> {
  var converted = List<Value>()
  for index, item in items {
    converted.push(convert_value(conversions, type, item, depth) catch Refusal(refusal) {
      fail Refusal { ..refusal, path: "[{index}]{refusal.path}" }
    })
  }

  converted
}

fn convert_members(
  conversions: Conversions,
  bindings: [Binding],
  members: Map<Text, Value>,
  depth: Size,
) -> Map<Text, Value> {
  var converted = Map<Text, Value>()
  for binding in bindings {
    given = members.get(binding.name) else :undefined
    slot = convert_field(conversions, binding, given, depth) catch Refusal(refusal) {
      fail Refusal { ..refusal, path: ".{binding.name}{refusal.path}" }
    }

    if slot is :passed(value) | :defaulted(value) { converted[binding.name] = value }
  }

  converted
}
