// Explains clashes to the editor, naming only the overloads that are at fault.
import scan { LineIndex }
import ./dispatch { Clash, Shape }
import ./draft { Overload, Problem }
import ./groups { Group }

// A group that clashes at several counts is reported only at the lowest.
pub fn problems(
  operation: Str,
  overloads: [Overload],
  shapes: [Shape],
  clashes: [Clash],
  lines: LineIndex,
) -> List<Problem> {
  proved require every clash in clashes { dispatch.is_ambiguous(shapes, clash.count) }
  claim result.is_empty() == clashes.is_empty()

  var found = List<Problem>(), reported = Set<List<Size>>()
  for at, clash in clashes {
    invariant found.is_empty() == (at == 0)

    for index, group in groups.find(shapes, clash.count) {
      invariant found.is_empty() == (at == 0 and index == 0)
      invariant reported.is_empty() or not found.is_empty()

      if reported.has(group.overloads) { continue }
      reported.add(group.overloads)

      given = clash.count.with_noun("argument", "arguments")
      found.push(Problem {
        offset: overloads[group.last()].offset,
        message: "no position tells these overloads of {operation} apart in a call with {given}",
        details: details(group, overloads, lines),
      })
    }
  }

  found
}

fn details(group: Group, overloads: [Overload], lines: LineIndex) -> List<Text> {
  var shown = List<Text>()
  for index in group.overloads {
    overload = overloads[index]
    shown.push(
      "overload {index + 1}, line {lines.line_at(overload.offset)}: {overload.signature()}"
    )
  }

  for position, overlap in group.overlaps {
    pair = "overloads {overlap.first + 1} and {overlap.second + 1}"
    shown.push("{pair} both apply if argument {position + 1} is {overlap.kind.phrase()}")
  }

  shown
}
