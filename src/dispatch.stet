// Expands overloads by argument count, and finds the position that tells each count's candidates
// apart. Overloads and positions are counted from 0 here, and from 1 in what's printed.
import ./choice { Check }
import ./hierarchy { Hierarchy }
import ./overlaps
import ./value { Kind, Value, is_among }

// All that choosing needs to know about an overload: the kinds of each parameter's type, and how
// many parameters at the start are required.
pub data Shape { parameters: List<List<Kind>>, required: Size }

// What to do with a call that has this many arguments.
pub data Branch { count: Size, decision: Decision }

pub type Decision = only(overload: Size) | by_argument(position: Size, checks: List<Check>)

// No position separates the candidates for this count.
pub data Clash { count: Size }

// Each count that some overload takes has either a branch or a clash.
pub data Plan { branches: List<Branch>, clashes: List<Clash> }

// The claims below are stated in these terms, which share no code with what they describe.
pub spec fn is_candidate(shape: Shape, count: Int) -> Bool {
  shape.required <= count and count <= shape.parameters.size
}

pub spec fn expects(shape: Shape, count: Int, position: Int, kind: Kind) -> Bool {
  is_candidate(shape, count)
    and 0 <= position < count
    and (is_among(kind, shape.parameters[position])
      or (kind is :missing and position >= shape.required and position != count - 1))
}

spec fn separates(shapes: [Shape], count: Int, position: Int) -> Bool {
  every second in 0..shapes.size {
    every first in 0..second {
      every kind: Kind {
        not (expects(shapes[first], count, position, kind)
          and expects(shapes[second], count, position, kind))
      }
    }
  }
}

spec fn has_rivals(shapes: [Shape], count: Int) -> Bool {
  any second in 0..shapes.size {
    any first in 0..second {
      is_candidate(shapes[first], count) and is_candidate(shapes[second], count)
    }
  }
}

pub spec fn is_ambiguous(shapes: [Shape], count: Int) -> Bool {
  has_rivals(shapes, count)
    and every position in 0..count { not separates(shapes, count, position) }
}

spec fn is_deciding(shapes: [Shape], count: Int, position: Int) -> Bool {
  0 <= position < count
    and separates(shapes, count, position)
    and every earlier in 0..position { not separates(shapes, count, earlier) }
}

spec fn is_expected(shapes: [Shape], count: Int, position: Int, kind: Kind) -> Bool {
  any shape in shapes { expects(shape, count, position, kind) }
}

// A primitive that no candidate expects is treated as a string, or else a number, or else a
// boolean. Null that none expects is treated as a record.
spec fn treated_as(shapes: [Shape], count: Int, position: Int, kind: Kind) -> Kind {
  if kind is not :null | :boolean | :number | :string { return kind }
  if is_expected(shapes, count, position, kind) { return kind }
  if kind is :null { return :record }
  if is_expected(shapes, count, position, :string) { return :string }
  if is_expected(shapes, count, position, :number) { :number } else { :boolean }
}

// The decision only leads to candidates. If there are several, it looks at the leftmost position
// that separates them, and sends each kind to the candidate that expects it, or else to none.
spec fn is_faithful(decision: Decision, shapes: [Shape], count: Int) -> Bool {
  match decision {
    :only(only) => only < shapes.size
      and every overload, shape in shapes { is_candidate(shape, count) == (overload == only) }
    :by_argument(position, checks) => has_rivals(shapes, count)
      and is_deciding(shapes, count, position)
      and every check in checks {
        check.option < shapes.size
          and is_candidate(shapes[check.option], count)
          and every kind: Kind {
            if is_among(kind, check.kinds) { receives(shapes, check.option, count, position, kind) }
          }
      }
      and every overload in 0..shapes.size {
        every kind: Kind {
          if receives(shapes, overload, count, position, kind) { sends(checks, kind, overload) }
        }
      }
  }
}

spec fn receives(shapes: [Shape], overload: Int, count: Int, position: Int, kind: Kind) -> Bool {
  0 <= overload < shapes.size
    and expects(shapes[overload], count, position, treated_as(shapes, count, position, kind))
}

spec fn sends(checks: [Check], kind: Kind, overload: Int) -> Bool {
  (any check in checks { is_among(kind, check.kinds) }) and every check in checks {
    if is_among(kind, check.kinds) { check.option == overload }
  }
}

pub fn Shape.takes(self, count: Size) -> Bool { @required <= count <= @parameters.size }

// Returns the kinds that this overload expects at a position, in a call with `count` arguments.
pub fn Shape.kinds_at(self, count: Size, position: Size) -> List<Kind> {
  require position < count
  claim every kind: Kind {
    is_among(kind, result) == expects(self, count, position, kind)
  }

  if not @takes(count) { return [] }

  // The last argument is never missing, since it wouldn't have been counted.
  var kinds = copy @parameters[position]
  if @required <= position < count - 1 { kinds.push(:missing) }
  kinds
}

pub fn plan(shapes: [Shape]) -> Plan {
  claim every count: Size {
    result.clashes.any(clash => clash.count == count) == is_ambiguous(shapes, count)
  }

  claim every branch in result.branches { is_faithful(branch.decision, shapes, branch.count) }
  claim every count: Size {
    if (any shape in shapes { is_candidate(shape, count) }) and not is_ambiguous(shapes, count) {
      result.branches.any(branch => branch.count == count)
    }
  }

  var branches = List<Branch>(), clashes = List<Clash>()
  longest = shapes.map(shape => shape.parameters.size).max() else 0
  for count in 0..longest + 1 {
    invariant every clash in clashes { is_ambiguous(shapes, clash.count) }
    invariant every done in 0..count {
      if is_ambiguous(shapes, done) {
        clashes.any(clash => clash.count == done)
      } else if any shape in shapes { is_candidate(shape, done) } {
        branches.any(branch => branch.count == done)
      }
    }

    if not shapes.any(shape => shape.takes(count)) { continue }

    decision = decide(shapes, count) catch clash {
      clashes.push(clash)
      continue
    }

    branches.push(Branch { count, decision })
  }

  Plan { branches, clashes }
}

// Uses the leftmost position that works, and fails with a Clash if none does.
pub fn decide(shapes: [Shape], count: Size) -> Decision {
  require shapes.any(shape => shape.takes(count))
  claim fails == is_ambiguous(shapes, count)
  claim if fails Clash(clash) { clash.count == count }
  claim if succeeds { is_faithful(result, shapes, count) }

  if sole_candidate(shapes, count) is some(overload) { return :only(overload) }

  for position in 0..count {
    options = shapes.map(shape => shape.kinds_at(count, position))
    if not overlaps.has_overlap(options) {
      return :by_argument(position, choice.checks_for(options))
    }
  }

  fail Clash { count }
}

fn sole_candidate(shapes: [Shape], count: Size) -> Size? {
  first = try shapes.find_where(shape => shape.takes(count))
  if shapes[first + 1..].any(shape => shape.takes(count)) { none } else { first }
}

// How far a call got through the branches. `branch` and `check` are the indexes of those that held.
pub type Selection =
  | wrong_count
  | wrong_kind(branch: Size)
  | selected(overload: Size, branch: Size, check: Size?)

pub fn argument_count(arguments: [Value]) -> Size {
  claim result <= arguments.size and (result == 0 or arguments[result - 1] is not :undefined)
  claim every position in result..arguments.size { arguments[position] is :undefined }

  last = arguments.find_last_where(argument => argument is not :undefined) else return 0
  last + 1
}

// Looks at the kind of at most one argument, and converts none.
pub fn select(branches: [Branch], arguments: [Value], interfaces: Hierarchy) -> Selection {
  count = argument_count(arguments)
  branch = branches.find_where(each_branch => each_branch.count == count) else return :wrong_count
  match branches[branch].decision {
    :only(overload) => :selected(overload, branch, none)
    :by_argument(position, checks) => {
      kind = arguments[position].kind(interfaces)
      check = choice.first_passed(checks, kind) else return :wrong_kind(branch)
      :selected(checks[check].option, branch, check)
    }
  }
}

// Whatever other overloads an editor adds, either the draft is rejected or a call that fits this
// overload still goes to it.
pub proof fn a_fitting_call_reaches_its_overload(
  shapes: [Shape],
  arguments: [Value],
  interfaces: Hierarchy,
  overload: Size,
) {
  require overload < shapes.size and plan(shapes).clashes.is_empty()
  require is_candidate(shapes[overload], argument_count(arguments))
  require every position in 0..argument_count(arguments) {
    expects(
      shapes[overload],
      argument_count(arguments),
      position,
      arguments[position].kind(interfaces),
    )
  }

  claim select(plan(shapes).branches, arguments, interfaces) is :selected(found, _, _)
    and found == overload
}

pub proof fn the_selected_overload_takes_the_count(
  shapes: [Shape],
  arguments: [Value],
  interfaces: Hierarchy,
) {
  claim if plan(shapes) returns made {
    if select(made.branches, arguments, interfaces) is :selected(found, _, _) {
      found < shapes.size and is_candidate(shapes[found], argument_count(arguments))
    }
  }
}

// This covers calls that fit no overload too: they're selected or refused by one argument alone.
pub proof fn the_leftmost_separating_position_decides(
  shapes: [Shape],
  arguments: [Value],
  interfaces: Hierarchy,
  position: Size,
  overload: Size,
) {
  spec count = argument_count(arguments)

  require has_rivals(shapes, count) and is_deciding(shapes, count, position)

  claim if plan(shapes) returns made {
    (select(made.branches, arguments, interfaces) is :selected(found, _, _) and found == overload)
      == receives(shapes, overload, count, position, arguments[position].kind(interfaces))
  }
}

pub proof fn a_sole_candidate_gets_every_call(
  shapes: [Shape],
  arguments: [Value],
  interfaces: Hierarchy,
  overload: Size,
) {
  spec count = argument_count(arguments)

  require overload < shapes.size and is_candidate(shapes[overload], count)
  require not has_rivals(shapes, count)

  claim if plan(shapes) returns made {
    select(made.branches, arguments, interfaces) is :selected(found, _, _) and found == overload
  }
}
