// Takes a draft from its text through each stage of checking, to the steps for all its operations.
import scan { LineIndex }
import ./clashes
import ./conversion
import ./defaults
import ./dispatch { Shape }
import ./draft { Draft, Overload, Problem }
import ./hierarchy { Hierarchy }
import ./parse
import ./program { Body, Operation, Program }
import ./validate

// The problems are in the order of their places in the draft.
pub data Unsound { problems: List<Problem> }

pub fn generate(text: Str) -> Program {
  // A draft is only accepted if none of the plans that were made for it has a clash.
  claim if succeeds {
    every dispatch.plan(_) returned plan { plan.clashes.is_empty() }
  }

  draft = parse.read_draft(text) catch e {
    fail Unsound { problems: [Problem { offset: e.offset, message: e.message }] }
  }

  // Each stage relies on the ones before it.
  reject_if_any(validate.name_problems(draft))
  reject_if_any(validate.union_problems(draft))

  conversions = conversion.for_draft(draft)
  lines = LineIndex.new(text)
  var problems = defaults.problems(draft, conversions)
  var operations = Map<Text, Operation>()
  for interface, definition in draft.definitions {
    invariant not problems.is_empty()
      or every dispatch.plan(_) returned plan { plan.clashes.is_empty() }

    :interface(declared) = definition else continue
    for operation, overloads in declared {
      name = program.full_name(interface, operation)
      shapes = overloads.map(overload => shape_of(overload, draft, conversions.interfaces))
      plan = dispatch.plan(shapes)
      problems.append(clashes.problems(name, overloads, shapes, plan.clashes, lines))
      operations[name] = Operation { branches: plan.branches, bodies: overloads.map(body_of) }
    }
  }

  reject_if_any(problems)
  Program { operations, conversions }
}

fn body_of(overload: Overload) -> Body {
  Body {
    signature: overload.signature(),
    bindings: overload.parameters.map(conversion.binding_for),
  }
}

// The parser has checked that the required parameters come first.
fn shape_of(overload: Overload, draft: Draft, interfaces: Hierarchy) -> Shape {
  Shape {
    parameters: overload.parameters.map(parameter => draft.kinds_of(parameter.type, interfaces)),
    required: overload.parameters.count(parameter => parameter.presence is :required),
  }
}

fn reject_if_any(problems: [Problem]) {
  if not problems.is_empty() {
    fail Unsound { problems: problems.sorted_by(problem => problem.offset) }
  }
}
