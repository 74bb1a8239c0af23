// Finds how deep a conversion would go, without making it. Filling in defaults can double a value's
// size at each level, so this measures each member's default just once.
import ./conversion { Conversions }
import ./convert
import ./value { Value }

// The levels that a member's default takes, by the names of its record and the member.
pub type Measured = Map<(Text, Text), Size>

// Returns how many levels it takes to convert the value, and fails with TooDeep if that's more than
// are left after `depth`. A part that doesn't fit its type is taken to have no parts of its own.
// So is null in a record's place, since a default that has it is rejected as changed.
pub fn measure(
  conversions: Conversions,
  edit measured: Measured,
  type: Str,
  value: Value,
  depth: Size = 0,
) -> Size {
  if depth >= convert.depth_limit { fail TooDeep {} }

  var below: Size = 0
  for step in conversions.steps.get(type) else panic("every type in the draft has its steps") {
    match (step, value) {
      (:convert_items(item_type), :list(items)) => for item in items {
        below = max(below, measure(conversions, edit measured, item_type, item, depth + 1))
      }
      (:convert_members(bindings), :record(members)) => for binding in bindings {
        given = members.get(binding.name) else :undefined
        if given is not :undefined {
          below = max(below, measure(conversions, edit measured, binding.type, given, depth + 1))
        } else if binding.presence is :defaulted(default) {
          key: (Text, Text) = (type, binding.name)
          levels = measured.get(key)
            else measure(conversions, edit measured, binding.type, default, depth + 1)
          measured[key] = levels
          below = max(below, levels)
        }
      }
      (:convert_by_kind(routes), _) => {
        kind = value.kind(conversions.interfaces)
        route = routes.first_where(route => kind.is_one_of(route.kinds)) else continue
        below = measure(conversions, edit measured, route.type, value, depth + 1)
      }
      else => {}
    }
  }

  // A default may have been measured at a lesser depth.
  if depth + below >= convert.depth_limit { fail TooDeep {} }
  below + 1
}
