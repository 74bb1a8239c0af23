// Families of interfaces, for the tests that need some to be related.
import ./hierarchy { Hierarchy }
import ./value { Kind }

// A and B are unrelated, and C and D are children of A.
pub fn instance(interface: Str) -> Kind {
  parents: Map<Text, Text> = Map.of_pairs([("C", "A"), ("D", "A")])
  :object(Hierarchy(["A", "B", "C", "D"], parents).place(interface))
}

// Returns names and their parents. Number n has any earlier one as its parent, or none, as
// `picks[n]` says.
pub fn drawn(picks: [Size]) -> (List<Text>, List<(Text, Text)>) {
  names = List.filled_by(picks.size, at => "T{at}")
  var links = List<(Text, Text)>()
  for at, pick in picks {
    if pick % (at + 1) < at { links.push((names[at], names[pick % (at + 1)])) }
  }

  (names, links)
}

// Definitions for a draft.
pub const nodes = `interface Node {} interface Element : Node {} interface Div : Element {} `
  + `interface Text : Node {} `
