// Converts a call's arguments for the overload that was selected.
import ./conversion { Binding, Conversions }
import ./convert { Refusal, Slot }
import ./value { Value }

// There's a slot for each parameter before the one that was refused, or else for all of them.
pub data Converted { slots: List<Slot>, refusal: Refusal? }

pub fn convert_all(conversions: Conversions, bindings: [Binding], arguments: [Value]) -> Converted {
  var slots = List<Slot>()
  for position in 0..bindings.size {
    slot = convert_at(conversions, bindings, arguments, position) catch Refusal(refusal) {
      return Converted { slots, refusal }
    }

    slots.push(slot)
  }

  Converted { slots, refusal: none }
}

fn convert_at(
  conversions: Conversions,
  bindings: [Binding],
  arguments: [Value],
  position: Size,
) -> Slot {
  require position < bindings.size

  convert.convert_field(conversions, bindings[position], arguments.get(position) else :undefined)
}
