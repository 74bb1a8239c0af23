// Converts a call's arguments for the overload that was selected.
import ./conversion { Binding, Conversions }
import ./convert { Refusal, Slot }
import ./value { Value }

// There's a slot for each parameter before the one that was refused, or else for all of them.
pub data Converted { slots: List<Slot>, refusal: Refusal? }

spec fn is_missing(arguments: [Value], position: Size) -> Bool {
  position >= arguments.size or arguments[position] is :undefined
}

pub fn convert_all(conversions: Conversions, bindings: [Binding], arguments: [Value]) -> Converted {
  // Once each, from left to right.
  claim before convert_at(_, _, _, position) { position == convert_at.calls.size }

  // Nothing is converted after a failure, and only a failure stops it.
  claim before convert_at(_, _, _, _) { convert_at never failed }
  claim if succeeds { (result.refusal is none) == (convert_at never failed) }
  claim if succeeds and result.refusal is none {
    convert_at.calls.size == result.slots.size == bindings.size
  }

  claim if succeeds and result.refusal is not none {
    convert_at.calls.size == result.slots.size + 1 <= bindings.size
  }

  // A default is used exactly where an argument is missing and its parameter has one.
  claim if succeeds {
    every position, slot in result.slots {
      (slot is :defaulted(_))
        == (is_missing(arguments, position) and bindings[position].presence is :defaulted(_))
    }
  }

  var slots = List<Slot>()
  for position in 0..bindings.size {
    slot = convert_at(conversions, bindings, arguments, position) catch Refusal(refusal) {
      return Converted { slots, refusal }
    }

    slots.push(slot)
  }

  Converted { slots, refusal: none }
}

fn convert_at(
  conversions: Conversions,
  bindings: [Binding],
  arguments: [Value],
  position: Size,
) -> Slot {
  require position < bindings.size

  convert.convert_argument(conversions, bindings[position], arguments.get(position) else :undefined)
}
