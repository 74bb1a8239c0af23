// Families of interfaces, for the tests that need some to be related.
import ./hierarchy { Hierarchy }
import ./value { Kind }

// A and B are unrelated, and C and D are children of A.
pub fn instance(interface: Str) -> Kind {
  parents: Map<Text, Text> = Map.of_pairs([("C", "A"), ("D", "A")])
  :object(Hierarchy(["A", "B", "C", "D"], parents).place(interface))
}

// Definitions for a draft.
pub const nodes = `interface Node {} interface Element : Node {} interface Div : Element {} `
  + `interface Text : Node {} `
