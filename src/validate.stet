// What can be wrong with the types in a draft that parses.
import ./choice
import ./draft { Draft, Problem }

pub fn name_problems(draft: Draft) -> List<Problem> {
  var problems = List<Problem>()
  for field in draft.fields() {
    for part in field.type.parts() {
      if part is :named(name) and not draft.definitions.has(name) {
        problems.push(Problem { offset: field.offset, message: "there's no type named {name}" })
      }
    }
  }

  problems
}

// A union's member is chosen by the value's kind, as an overload is, so no two may share a kind.
pub fn union_problems(draft: Draft) -> List<Problem> {
  var problems = List<Problem>()
  for field in draft.fields() {
    for part in field.type.parts() {
      :union(members) = part else continue
      overlap = choice.find_overlap(members.map(member => draft.kinds_of(member))) else continue
      pair = "{members[overlap.first].spelling()} from {members[overlap.second].spelling()}"
      message = "a union can't tell {pair} when the value is {overlap.kind.phrase()}"
      problems.push(Problem { offset: field.offset, message })
    }
  }

  problems
}
