// Executes conversion steps on a value.
import ./conversion { Binding, Conversions, Step }
import ./draft { Presence }
import ./value { Value, is_among }

// Why a value couldn't be converted. `path` leads from that value to the part at fault, as in
// "[2].width", and `step` is the innermost conversion step that was running.
pub data Refusal { reason: Text, path: Text = "", step: StepNumber? = none }

pub data StepNumber { type: Text, number: Int }

// The value of a parameter or a member, and where it comes from.
pub type Slot = passed(Value) | defaulted(Value) | left_missing

// Conversion is recursive, so this keeps it within the stack. A value as it's written never goes
// this deep, but it can once a long line of defaults is filled in.
pub const depth_limit = 1000

// The claims below are stated in these terms. Those about a parameter or a member take what was
// `given` for it, which is undefined if it was left out.
pub spec fn has_source(binding: Binding, given: Value) -> Bool {
  given is not :undefined or binding.presence is :defaulted(_)
}

// The value that's due to be converted. It's the default only if the value is missing.
pub spec fn source(binding: Binding, given: Value) -> Value {
  if given is :undefined and binding.presence is :defaulted(default) { default } else { given }
}

pub spec fn is_due(binding: Binding, given: Value, type: Str, value: Value) -> Bool {
  has_source(binding, given) and type == binding.type and identical(value, source(binding, given))
}

pub spec fn is_right_sort(slot: Slot, binding: Binding, given: Value) -> Bool {
  match slot {
    :passed(_) => given is not :undefined
    :defaulted(_) => given is :undefined and binding.presence is :defaulted(_)
    :left_missing => given is :undefined and binding.presence is :optional
  }
}

// How many conversions have ended so far at this depth.
pub spec fn converted_at(depth: Size) -> Int { convert_value(depth: depth).calls.size }

spec fn executed_at(depth: Size) -> Int { execute(depth: depth).calls.size }

// Whether `value` is what the last of the first `count` steps returned, or `first` if that's none.
spec fn comes_from(steps: [Step], count: Int, first: Value, value: Value, depth: Size) -> Bool {
  (count == 0 and identical(value, first))
    or (0 < count <= steps.size and any execute(_, step, _, inner) returned output {
      inner == depth and identical(step, steps[count - 1]) and identical(value, output)
    })
}

// The work at one depth adds nothing to the counts of the conversions that it's part of.
spec fn stays_within(depth: Size) -> Bool {
  every outer: Size {
    (outer >= depth or converted_at(outer) == 0) and (outer > depth or executed_at(outer) == 0)
  }
}

// The step that converts the members, if this type has a record's steps.
spec fn members_step(conversions: Conversions, type: Str) -> Step? {
  conversion.members_step_in(try conversions.steps.get(type))
}

spec fn or_empty(value: Value) -> Value {
  if value is :null { :record(Frozen.of(Map())) } else { value }
}

pub fn convert(conversions: Conversions, type: Str, take value: Value) -> Value {
  convert_value(conversions, type, value, 0)
}

// `given` is undefined if the argument was left out.
pub fn convert_argument(conversions: Conversions, binding: Binding, given: Value) -> Slot {
  convert_field(conversions, binding, given, 0)
}

// `depth` counts the conversions that this one is part of. It's a parameter, and not a `max_depth`,
// so that claims can tell the conversion of a value from those of its parts.
fn convert_value(conversions: Conversions, type: Str, take value: Value, depth: Size) -> Value {
  // The type's steps run once each, in order, each on what the one before it returned. With the
  // claims on `execute`, this rules out converting a list's or a record's parts twice.
  claim before execute(_, step, input, inner) {
    index = executed_at(depth + 1)
    inner > depth + 1
      or (inner == depth + 1
        and conversions.steps.get(type) is some(all)
        and index < all.size
        and identical(step, all[index])
        and comes_from(all, index, value, input, inner))
  }

  claim if succeeds {
    conversions.steps.get(type) is some(all)
      and executed_at(depth + 1) == all.size
      and comes_from(all, all.size, value, result, depth + 1)
  }

  // A record's outcome is that of converting the value's members, of which null has none. That's
  // the last of `conversion.record_steps`.
  spec reaches_members = depth < depth_limit and (old value) is :record(_) | :null
  claim if reaches_members and members_step(conversions, type) is some(last) {
    if succeeds {
      execute(conversions, last, or_empty(value), depth + 1) returns output
        and identical(result, output)
    } else if fails Refusal(refusal) {
      execute(conversions, last, or_empty(value), depth + 1) fails Refusal(cause)
        and conversions.steps.get(type) is some(all)
        and refusal
          == Refusal { ..cause, step: cause.step else StepNumber { type, number: all.size } }
    } else {
      execute(conversions, last, or_empty(value), depth + 1) fails TooDeep(_)
    }
  }

  claim if depth >= depth_limit { fails TooDeep(_) }
  claim before convert_value(_, _, _, inner) { inner > depth }
  claim stays_within(depth) and converted_at(depth) == 0
  claim if succeeds { convert_value never failed }

  if depth >= depth_limit { fail TooDeep {} }

  steps = conversions.steps.get(type) else panic("every type in the draft has its steps")
  spec first = value
  var current = value
  for index, step in steps {
    invariant executed_at(depth + 1) == index
    invariant comes_from(steps, index, first, current, depth + 1)

    // What a record's value has become depends on which of its steps is next, if any.
    invariant if reaches_members and members_step(conversions, type) is some(last) {
      match steps.get(index) {
        some(:expect_kind(_) | :null_to_record) => identical(current, first)
        some(:convert_members(_)) => identical(current, or_empty(first))
        else => execute(conversions, last, or_empty(first), depth + 1) returns output
          and identical(current, output)
      }
    }

    current = execute(conversions, step, current, depth + 1) catch Refusal(refusal) {
      fail Refusal { ..refusal, step: refusal.step else StepNumber { type, number: index + 1 } }
    }
  }

  current
}

// `given` is undefined if the value was left out.
fn convert_field(conversions: Conversions, binding: Binding, given: Value, depth: Size) -> Slot {
  claim if succeeds { is_right_sort(result, binding, given) }
  claim if succeeds and result is :passed(value) | :defaulted(value) {
    convert_value(conversions, binding.type, source(binding, given), depth) returns converted
      and identical(value, converted)
  }

  claim if fails and not has_source(binding, given) { binding.presence is :required }
  claim if fails {
    has_source(binding, given) == (convert_value(depth: depth) failed _)
  }

  claim if fails Refusal(refusal) and has_source(binding, given) {
    convert_value(conversions, binding.type, source(binding, given), depth) fails Refusal(cause)
      and cause == refusal
  }

  // The value or the default is converted once, and nothing else is.
  spec due = if has_source(binding, given) { 1 } else { 0 }
  claim if succeeds { converted_at(depth) == due }
  claim if fails { converted_at(depth) == due }
  claim before convert_value(_, type, value, inner) {
    inner > depth
      or (inner == depth and converted_at(depth) == 0 and is_due(binding, given, type, value))
  }

  claim stays_within(depth)
  claim if succeeds { convert_value never failed }

  match fill(binding.presence, given) {
    :passed(value) => :passed(convert_value(conversions, binding.type, value, depth))
    :defaulted(value) => :defaulted(convert_value(conversions, binding.type, value, depth))
    :left_missing => :left_missing
  }
}

// Decides which value is to be converted, if any.
fn fill(presence: Presence, given: Value) -> Slot {
  claim fails == (given is :undefined and presence is :required)
  claim if given is not :undefined {
    succeeds and result is :passed(value) and identical(value, given)
  }

  claim if given is :undefined and presence is :defaulted(default) {
    succeeds and result is :defaulted(value) and identical(value, default)
  }

  claim if given is :undefined and presence is :optional { succeeds and result is :left_missing }

  if given is not :undefined { return :passed(given) }

  match presence {
    :required => fail Refusal { reason: "a required value is missing" }
    :optional => :left_missing
    :defaulted(default) => :defaulted(default)
  }
}

// How many conversions a step has to make.
spec fn parts_due(step: Step, value: Value) -> Int {
  match (step, value) {
    (:convert_items(_), :list(items)) => items.size
    (:convert_members(bindings), :record(members)) => members_due(bindings, members).size
    (:convert_by_kind(_), _) => 1
    else => 0
  }
}

// Each item, member or union's route that's converted here is one level deeper. `depth.visit`
// counts the same levels without converting, so a step that converts a part needs a case there too.
fn execute(conversions: Conversions, step: Step, take value: Value, depth: Size) -> Value {
  claim if succeeds { converted_at(depth) == parts_due(step, value) }
  claim if succeeds and step is :convert_items(type) and value is :list(items) {
    convert_items(conversions, type, items, depth) returns converted
      and result is :list(found)
      and identical(found, converted)
  }

  claim if succeeds and step is :convert_members(bindings) and value is :record(members) {
    convert_members(conversions, bindings, members, depth) returns converted
      and result is :record(found)
      and identical(found, converted)
  }

  // A check of the kind passes just the values that fit, and leaves them as they are.
  claim if step is :expect_kind(kinds) {
    succeeds == is_among(value.kind(conversions.interfaces), kinds)
  }

  claim if succeeds and step is :expect_kind(_) { identical(result, value) }

  // Null is replaced with an empty record, and no other value is touched.
  claim if step is :null_to_record { succeeds and identical(result, or_empty(value)) }

  // A union's value is converted by the first route that takes its kind.
  claim if succeeds and step is :convert_by_kind(routes) {
    kind = value.kind(conversions.interfaces)
    any at, route in routes {
      is_among(kind, route.kinds)
        and (every earlier in routes[..at] { not is_among(kind, earlier.kinds) })
        and convert_value(conversions, route.type, value, depth) returns converted
        and identical(result, converted)
    }
  }

  claim before convert_value(_, _, _, inner) { inner >= depth }
  claim stays_within(depth)
  claim if succeeds { convert_value never failed }

  match (step, value) {
    (:expect_kind(kinds), _) => {
      kind = value.kind(conversions.interfaces)
      if not kind.is_one_of(kinds) { fail Refusal { reason: "the value is {kind.phrase()}" } }
      value
    }
    (:expect_word(words), :string(word)) if not words.has(word) => {
      fail Refusal { reason: "{value.literal()} isn't one of the allowed strings" }
    }
    (:expect_safe_integer, :number(number)) if number.abs() > F64(conversion.max_safe_integer) => {
      fail Refusal { reason: "{number} is out of range" }
    }
    (:number_to_boolean, :number(number)) => :boolean(number != 0.0)
    (:string_to_boolean, :string(text)) => :boolean(not text.is_empty())
    (:boolean_to_number, :boolean(truth)) => :number(if truth { 1.0 } else { 0.0 })
    (:string_to_number, :string(text)) => :number(text.to_float()
      else fail Refusal { reason: "{value.literal()} doesn't spell a number" })
    (:boolean_to_string, :boolean(_)) | (:number_to_string, :number(_)) => :string(value.literal())
    (:null_to_record, :null) => :record(Frozen.of(Map()))
    (:drop_fraction, :number(number)) => :number(number.trunc())
    (:convert_items(type), :list(items)) => {
      :list(Frozen.of(convert_items(conversions, type, items, depth)))
    }
    (:convert_members(bindings), :record(members)) => {
      :record(Frozen.of(convert_members(conversions, bindings, members, depth)))
    }
    (:convert_by_kind(routes), _) => {
      kind = value.kind(conversions.interfaces)
      route = routes.first_where(route => kind.is_one_of(route.kinds))
        else panic("the step before this one refuses the other kinds")
      convert_value(conversions, route.type, value, depth)
    }
    else => value  // The step's condition doesn't hold.
  }
}

fn convert_items(conversions: Conversions, type: Str, items: [Value], depth: Size) -> List<Value> {
  // The items are converted once each, from first to last, stopping at the first failure.
  claim before convert_value(_, to, value, inner) {
    index = converted_at(depth)
    inner > depth
      or (inner == depth
        and convert_value(depth: depth) never failed
        and index < items.size
        and to == type
        and identical(value, items[index]))
  }

  claim if succeeds { converted_at(depth) == result.size == items.size }
  claim if succeeds {
    every index, item in items {
      convert_value(conversions, type, item, depth) returns value
        and identical(value, result[index])
    }
  }

  // The refusal is that of the last item that was tried.
  claim if fails Refusal(refusal) {
    index = converted_at(depth) - 1
    0 <= index < items.size
      and convert_value(conversions, type, items[index], depth) fails Refusal(cause)
      and refusal == Refusal { ..cause, path: "[{index}]{cause.path}" }
  }

  claim stays_within(depth)
  claim if succeeds { convert_value never failed }

  var converted = List<Value>()
  for index, item in items {
    invariant converted_at(depth) == index

    converted.push(convert_value(conversions, type, item, depth) catch Refusal(refusal) {
      fail Refusal { ..refusal, path: "[{index}]{refusal.path}" }
    })
  }

  converted
}

spec fn member(members: Map<Text, Value>, binding: Binding) -> Value {
  members.get(binding.name) else :undefined
}

// The declared members that have a value or a default to convert, in their declared order.
spec fn members_due(bindings: [Binding], members: Map<Text, Value>) -> [Binding] {
  bindings.filter(binding => has_source(binding, member(members, binding)))
}

// The parser refuses a record that declares a name twice, and `validate.name_problems` one that
// declares a name that it inherits.
spec fn has_distinct_names(bindings: [Binding]) -> Bool {
  every second in 0..bindings.size {
    every first in 0..second { bindings[first].name != bindings[second].name }
  }
}

fn convert_members(
  conversions: Conversions,
  bindings: [Binding],
  members: Map<Text, Value>,
  depth: Size,
) -> Map<Text, Value> {
  spec due = members_due(bindings, members)

  // The members are converted once each, in their declared order, stopping at the first failure.
  claim before convert_value(_, type, value, inner) {
    index = converted_at(depth)
    inner > depth
      or (inner == depth
        and convert_value(depth: depth) never failed
        and index < due.size
        and is_due(due[index], member(members, due[index]), type, value))
  }

  claim if succeeds { converted_at(depth) == due.size }

  // The result has just those members, each from its own value, or its default if that's missing.
  claim if succeeds and has_distinct_names(bindings) {
    result.keys() == due.map(binding => binding.name)
  }

  claim if succeeds and has_distinct_names(bindings) {
    every binding in bindings {
      given = member(members, binding)
      if has_source(binding, given) {
        convert_value(conversions, binding.type, source(binding, given), depth) returns value
          and result.get(binding.name) is some(kept)
          and identical(value, kept)
      } else {
        binding.presence is :optional
      }
    }
  }

  // The refusal is that of the last member that was converted, or else the next one is required.
  claim if fails Refusal(refusal) and convert_value(depth: depth) failed _ {
    last = due[converted_at(depth) - 1]
    value = source(last, member(members, last))
    convert_value(conversions, last.type, value, depth) fails Refusal(cause)
      and refusal == Refusal { ..cause, path: ".{last.name}{cause.path}" }
  }

  claim if fails and convert_value(depth: depth) never failed {
    any at, binding in bindings {
      binding.presence is :required
        and member(members, binding) is :undefined
        and converted_at(depth) == members_due(bindings[..at], members).size
    }
  }

  // Nothing is converted after a required member that's missing.
  claim if fails {
    every at, binding in bindings {
      if binding.presence is :required and member(members, binding) is :undefined {
        converted_at(depth) <= members_due(bindings[..at], members).size
      }
    }
  }

  claim stays_within(depth)
  claim if succeeds { convert_value never failed }

  var converted = Map<Text, Value>()
  for at, binding in bindings {
    invariant converted_at(depth) == members_due(bindings[..at], members).size

    // Without this, the order of the result's members is only proved by a long search.
    invariant if has_distinct_names(bindings) {
      converted.keys() == members_due(bindings[..at], members).map(done => done.name)
    }

    invariant every done in 0..at {
      has_source(bindings[done], member(members, bindings[done]))
        or bindings[done].presence is :optional
    }

    prove members_due(bindings[..at + 1], members).size
      == members_due(bindings[..at], members).size
        + if has_source(binding, member(members, binding)) { 1 } else { 0 }

    prove if has_source(binding, member(members, binding)) {
      identical(members_due(bindings, members)[members_due(bindings[..at], members).size], binding)
    }

    given = members.get(binding.name) else :undefined
    slot = convert_field(conversions, binding, given, depth) catch Refusal(refusal) {
      fail Refusal { ..refusal, path: ".{binding.name}{refusal.path}" }
    }

    if slot is :passed(value) | :defaulted(value) { converted[binding.name] = value }
  }

  converted
}

// Nothing calls this, which is here for its claim. That covers any depth, and so a parameter, a
// member and a list's item alike.
pub fn null_converts_as_an_empty_record(
  conversions: Conversions,
  type: Str,
  depth: Size,
) -> ProofOnly<Bool> {
  claim if members_step(conversions, type) is not none { result }

  of_null = ending(conversions, type, :null, depth)
  of_empty = ending(conversions, type, :record(Frozen.of(Map())), depth)
  proof_only(identical(of_null, of_empty))
}

type Ending = converted(Value) | refused(Refusal) | too_deep

fn ending(conversions: Conversions, type: Str, value: Value, depth: Size) -> Ending {
  converted = convert_value(conversions, type, value, depth) catch failure {
    return match failure {
      Refusal(refusal) => :refused(refusal)
      TooDeep(_) => :too_deep
    }
  }

  :converted(converted)
}
