// Explains clashes to the editor, naming only the overloads that are at fault.
import scan { LineIndex }
import ./choice { Overlap }
import ./dispatch { Clash, Shape }
import ./draft { Overload, Problem }
import ./value { Kind }

// Overloads that clash among themselves, in ascending order, with a reason for each position.
data Group { overloads: List<Size>, overlaps: List<Overlap> }

// A group that clashes at several counts is reported only at the lowest.
pub fn problems(
  operation: Str,
  overloads: [Overload],
  shapes: [Shape],
  clashes: [Clash],
  lines: LineIndex,
) -> List<Problem> {
  var found = List<Problem>(), reported = Set<List<Size>>()
  for clash in clashes {
    for group in groups(shapes, clash) {
      if reported.has(group.overloads) { continue }
      reported.add(group.overloads)

      given = clash.count.with_noun("argument", "arguments")
      found.push(Problem {
        offset: overloads[group.overloads[group.overloads.size - 1]].offset,
        message: "no position tells these overloads of {operation} apart in a call with {given}",
        details: details(group, overloads, lines),
      })
    }
  }

  found
}

// Pairs each overload with the first earlier one that it overlaps at every position. If there are
// no such pairs, it takes three or more to make the clash, and they're one group.
fn groups(shapes: [Shape], clash: Clash) -> List<Group> {
  count = clash.count
  columns = List.filled_by(count, position => shapes.map(shape => shape.kinds_at(count, position)))

  var pairs = List<Group>()
  for second, shape in shapes {
    if not shape.takes(count) { continue }
    for first in 0..second {
      if shapes[first].takes(count) and overlaps_of(columns, first, second) is some(overlaps) {
        pairs.push(Group { overloads: [first, second], overlaps })
        break
      }
    }
  }

  if not pairs.is_empty() { return pairs }

  var involved = Set<Size>()
  for overlap in clash.overlaps { involved.extend([overlap.first, overlap.second]) }
  [Group { overloads: involved.keys().sorted(), overlaps: clash.overlaps }]
}

// `columns` has each overload's kinds at each position. Returns none if one separates these two.
fn overlaps_of(columns: [List<List<Kind>>], first: Size, second: Size) -> List<Overlap>? {
  var overlaps = List<Overlap>()
  for column in columns {
    kind = try column[second].first_where(kind => column[first].has(kind))
    overlaps.push(Overlap { first, second, kind })
  }

  overlaps
}

fn details(group: Group, overloads: [Overload], lines: LineIndex) -> List<Text> {
  var shown = List<Text>()
  for index in group.overloads {
    overload = overloads[index]
    shown.push(
      "overload {index + 1}, line {lines.line_at(overload.offset)}: {overload.signature()}"
    )
  }

  for position, overlap in group.overlaps {
    pair = "overloads {overlap.first + 1} and {overlap.second + 1}"
    shown.push("{pair} both apply if argument {position + 1} is {overlap.kind.phrase()}")
  }

  shown
}
