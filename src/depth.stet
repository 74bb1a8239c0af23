// Finds whether a conversion would go too deep, without making it. Filling in defaults can double a
// value's size at each level, or have no end. So each member's default is measured just once, and
// past the limit if need be, which makes the answer hold wherever it's used.
import ./conversion { Conversions }
import ./convert
import ./value { Value }

// The levels that a member's default takes, by the names of its record and the member. A number
// above the limit only means that it's too many.
pub type Measured = Map<(Text, Text), Size>

const endless = convert.depth_limit + 1

// A value to convert. If it's a member's default, `default_for` has that member's name.
type Part { type: Str, value: read Value, default_for: Str? = none }

// A part that's being measured. `below` is the most levels that any of its own has taken so far.
type Visit { part: Part, waiting: List<Part>, below: Size = 0 }

pub fn is_too_deep(
  conversions: Conversions,
  edit measured: Measured,
  type: Str,
  value: Value,
) -> Bool {
  // A line of defaults may be far longer than the limit, so this keeps its own stack. `outer` has
  // the visits that the current one is inside.
  var outer = List<Visit>(), current = visit(conversions, Part { type, value })
  loop {
    while current.begin_part(edit measured) is some(part) {
      outer.push(current)
      current = visit(conversions, part)
    }

    var enclosing = outer.pop() else return current.levels() > convert.depth_limit
    enclosing.finish_part(current, edit measured)
    current = enclosing
  }
}

fn Visit.levels(self) -> Size { @below + 1 }

// Returns the next part that has to be measured, having counted any defaults before it that are
// measured already. Returns none if there's no such part, or this one is too deep whatever follows.
fn Visit.begin_part(edit self, edit measured: Measured) -> Part? {
  while @below < convert.depth_limit and @waiting.pop() is some(part) {
    member = part.default_for else return part
    key: (Text, Text) = (@part.type, member)
    levels = measured.get(key) else {
      // Whatever meets this default again before it's finished is on a loop with it.
      measured[key] = endless
      return part
    }

    @below = max(@below, levels)
  }

  none
}

// Counts one of this visit's parts, and remembers its levels if it's a member's default.
fn Visit.finish_part(edit self, inner: Visit, edit measured: Measured) {
  @below = max(@below, inner.levels())
  if inner.part.default_for is some(member) { measured[(@part.type, member)] = inner.levels() }
}

// Finds the parts that `convert.execute` converts one level down, so the two have to change
// together. A value that doesn't fit its type is taken to have none. So is null in a record's
// place, since a default that has it is rejected as changed.
fn visit(conversions: Conversions, take part: Part) -> Visit {
  var waiting = List<Part>()
  for step in conversions.steps.get(part.type) else panic("every type in the draft has its steps") {
    match (step, part.value) {
      (:convert_items(type), :list(items)) => for value in reverse items {
        waiting.push(Part { type, value })
      }
      (:convert_members(bindings), :record(members)) => for binding in reverse bindings {
        if members.get(binding.name) is some(given) and given is not :undefined {
          waiting.push(Part { type: binding.type, value: given })
        } else if binding.presence is :defaulted(default) {
          waiting.push(Part { type: binding.type, value: default, default_for: binding.name })
        }
      }
      (:convert_by_kind(routes), _) => {
        kind = part.value.kind(conversions.interfaces)
        route = routes.first_where(route => kind.is_one_of(route.kinds)) else continue
        waiting.push(Part { type: route.type, value: part.value })
      }
      else => {}
    }
  }

  Visit { part, waiting }
}
