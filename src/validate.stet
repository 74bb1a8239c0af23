// What can be wrong with the parents and types in a draft that parses.
import ./draft { Draft, Parent, Problem, Type }
import ./hierarchy { Hierarchy, Place }
import ./overlaps

pub fn name_problems(draft: Draft) -> List<Problem> {
  var problems = parent_problems(draft)
  if problems.is_empty() { problems = redeclared_members(draft) }
  for field in draft.fields() {
    for part in field.type.parts() {
      if part is :named(name) and not draft.definitions.has(name) {
        problems.push(Problem { offset: field.offset, message: "there's no type named {name}" })
      }
    }
  }

  problems
}

fn parent_problems(draft: Draft) -> List<Problem> {
  var problems = List<Problem>(), links = Map<Text, Text>()
  for name, parent in draft.parents {
    if fault_in_parent(name, parent, draft) is some(message) {
      problems.push(Problem { offset: parent.offset, message })
    } else {
      links[name] = parent.name
    }
  }

  looped = on_loops(links)
  for name, parent in draft.parents {
    if looped.has(name) {
      problems.push(Problem { offset: parent.offset, message: "{name} inherits from itself" })
    }
  }

  problems
}

fn fault_in_parent(name: Str, parent: Parent, draft: Draft) -> Text? {
  if draft.definitions.get(parent.name) is some(definition) {
    if draft.definition(name) is :record(_) and definition is :record(_) { return none }
    if draft.definition(name) is :interface(_) and definition is :interface(_) { return none }
  } else if not parent.is_built_in {
    return "there's no type named {parent.name}"
  }

  "{name} can't inherit from {parent.name}"
}

// Returns the names that the links lead back to. Each link is followed just once.
fn on_loops(links: Map<Text, Text>) -> Set<Text> {
  var visited = Set<Text>(), looped = Set<Text>()
  for start, _ in links {
    var path = List<Text>(), name = copy start
    while not visited.has(name) and links.get(name) is some(next) {
      visited.add(name)
      path.push(name)
      name = next
    }

    if path.find(name) is some(entry) { looped.extend(path[entry..]) }
  }

  looped
}

// A record is followed by all its descendants, so the furthest ancestor that has a name stays in
// `declarers` for as long as it matters.
fn redeclared_members(draft: Draft) -> List<Problem> {
  var problems = List<Problem>(), declarers = Map<Text, Place>()
  for record, place in draft.records().places {
    for member in draft.own_members(record) {
      if declarers.get(member.name) is some(declarer) and place.is_within(declarer) {
        message = "{member.name} is already declared in {declarer.name}"
        problems.push(Problem { offset: member.offset, message })
      } else {
        declarers[member.name] = place
      }
    }
  }

  problems
}

// A union's member is chosen by the value's kind, as an overload is, so no value may fit two.
pub fn union_problems(draft: Draft) -> List<Problem> {
  interfaces = draft.interfaces()
  var problems = List<Problem>()
  for field in draft.fields() {
    for part in field.type.parts() {
      :union(members) = part else continue
      for message in union_faults(members, draft, interfaces) {
        problems.push(Problem { offset: field.offset, message })
      }
    }
  }

  problems
}

fn union_faults(members: [Type], draft: Draft, interfaces: Hierarchy) -> List<Text> {
  options = members.map(member => draft.kinds_of(member, interfaces))
  overlaps.all_overlaps(options).map(overlap => {
    pair = "{members[overlap.first].spelling()} from {members[overlap.second].spelling()}"
    "a union can't tell {pair} when the value is {overlap.kind.phrase()}"
  })
}
