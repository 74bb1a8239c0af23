// Converts a call's arguments for the overload that was selected.
import ./conversion { Binding, Conversions }
import ./convert { Refusal, Slot }
import ./value { Value }

// There's a slot for each parameter before the one that was refused, or else for all of them.
pub data Converted { slots: List<Slot>, refusal: Refusal? }

spec fn is_missing(arguments: [Value], position: Size) -> Bool {
  position >= arguments.size or arguments[position] is :undefined
}

spec fn argument(arguments: [Value], position: Int) -> Value {
  if 0 <= position < arguments.size { arguments[position] } else { :undefined }
}

// How many of the parameters before `end` have an argument or a default to convert.
spec fn due_before(bindings: [Binding], arguments: [Value], end: Int) -> Int {
  range_list(0, end).count(position => {
    0 <= position < bindings.size
      and convert.has_source(bindings[position], argument(arguments, position))
  })
}

pub fn convert_all(conversions: Conversions, bindings: [Binding], arguments: [Value]) -> Converted {
  // The positions are visited once each, from left to right.
  claim before convert_at(_, _, _, position) { position == convert_at.calls.size }

  // Nothing is converted after a failure, and only a failure stops it.
  claim before convert_at(_, _, _, _) { convert_at never failed }
  claim if succeeds { (result.refusal is none) == (convert_at never failed) }
  claim if succeeds and result.refusal is none {
    convert_at.calls.size == result.slots.size == bindings.size
  }

  claim if succeeds and result.refusal is not none {
    convert_at.calls.size == result.slots.size + 1 <= bindings.size
  }

  // A default is used exactly where an argument is missing and its parameter has one.
  claim if succeeds {
    every position, slot in result.slots {
      (slot is :defaulted(_))
        == (is_missing(arguments, position) and bindings[position].presence is :defaulted(_))
    }
  }

  // Each conversion at depth 0 is of the next argument or default that's due, and none is skipped.
  claim before convert.convert_value(_, type, value, depth) {
    position = convert_at.calls.size
    depth > 0
      or (position < bindings.size
        and convert.is_due(bindings[position], argument(arguments, position), type, value)
        and convert.converted_at(0) == due_before(bindings, arguments, position))
  }

  claim convert.converted_at(0) == due_before(bindings, arguments, convert_at.calls.size)

  // Once a conversion has failed, however deep it was, no other argument is converted.
  claim before convert_at(_, _, _, _) { convert.convert_value never failed }
  claim if succeeds and result.refusal is none { convert.convert_value never failed }

  // Each slot holds its own argument or default, converted to its parameter's type.
  claim if succeeds {
    every position, slot in result.slots {
      convert.is_right_sort(slot, bindings[position], argument(arguments, position))
    }
  }

  claim if succeeds {
    every position, slot in result.slots {
      type = bindings[position].type
      due = convert.source(bindings[position], argument(arguments, position))
      if slot is :passed(value) | :defaulted(value) {
        convert.convert(conversions, type, due) returns converted and identical(value, converted)
      }
    }
  }

  // The next parameter is refused because its value doesn't convert, or it's required and missing.
  claim if succeeds and result.refusal is some(refusal) {
    binding = bindings[result.slots.size]
    given = argument(arguments, result.slots.size)
    due = convert.source(binding, given)
    if convert.has_source(binding, given) {
      convert.convert(conversions, binding.type, due) fails Refusal(cause) and cause == refusal
    } else {
      binding.presence is :required
    }
  }

  // Only a conversion can make it give up, which it does by going too deep.
  claim if fails { convert.convert_value failed _ }

  var slots = List<Slot>()
  for position in 0..bindings.size {
    slot = convert_at(conversions, bindings, arguments, position) catch Refusal(refusal) {
      return Converted { slots, refusal }
    }

    slots.push(slot)
  }

  Converted { slots, refusal: none }
}

fn convert_at(
  conversions: Conversions,
  bindings: [Binding],
  arguments: [Value],
  position: Size,
) -> Slot {
  require position < bindings.size

  convert.convert_argument(conversions, bindings[position], arguments.get(position) else :undefined)
}
