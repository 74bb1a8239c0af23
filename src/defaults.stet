// What can be wrong with the defaults in a draft whose types are sound.
import ./conversion { Conversions }
import ./convert
import ./depth { Measured }
import ./draft { Draft, Field, Problem }
import ./value { Value }

// A caller should never be refused because of a default, or get one that differs from what the
// signature shows, as `flag: boolean = "false"` would. Each default is checked once, where it's
// declared, and isn't filled in to the others that use it.
pub fn problems(draft: Draft, conversions: Conversions) -> List<Problem> {
  unfilled = conversion.without_defaults(conversions)
  var found = List<Problem>(), measured = Measured()
  for field in draft.fields() {
    :defaulted(default) = field.presence else continue
    fault = fault_in_default(field, default, conversions, unfilled, edit measured) else continue
    found.push(Problem { offset: field.offset, message: "the default for {field.name} {fault}" })
  }

  found
}

fn fault_in_default(
  field: Field,
  default: Value,
  conversions: Conversions,
  unfilled: Conversions,
  edit measured: Measured,
) -> Text? {
  type = field.type.spelling()
  if depth.is_too_deep(conversions, edit measured, type, default) {
    return "contains itself, or nests too deeply, once its own defaults are filled in"
  }

  converted = convert.convert(unfilled, type, default) catch failure {
    match failure {
      convert.Refusal(refusal) => {
        place = if refusal.path.is_empty() { "" } else { " at {field.name}{refusal.path}" }
        return "doesn't convert to {type}{place}: {refusal.reason}"
      }
      TooDeep(_) => panic("only a value with defaults filled in can reach the limit")
    }
  }

  if is_preserved(default, converted) { return none }
  "would change to {converted.literal()} when converted to {type}"
}

// Whether all that was written is still there.
fn is_preserved(written: Value, converted: Value) -> Bool {
  match (written, converted) {
    (:list(before), :list(after)) => every index, item in before {
      is_preserved(item, after[index])
    }
    (:record(before), :record(after)) => before.all((name, member) => {
      member is :undefined or (after.get(name) is some(kept) and is_preserved(member, kept))
    })
    else => written == converted
  }
}
