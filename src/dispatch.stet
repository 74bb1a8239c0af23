// Expands overloads by argument count, and finds the position that tells each count's candidates
// apart. Overloads and positions are counted from 0 here, and from 1 in what's printed.
import ./choice { Check, Overlap }
import ./value { Kind, Value }

// All that choosing needs to know about an overload: the kinds of each parameter's type, and how
// many parameters at the start are required.
pub data Shape { parameters: List<List<Kind>>, required: Size }

// What to do with a call that has this many arguments.
pub data Branch { count: Size, decision: Decision }

pub type Decision = only(overload: Size) | by_argument(position: Size, checks: List<Check>)

// No position separates the candidates for this count. `overlaps` has a reason for each position.
pub data Clash { count: Size, overlaps: List<Overlap> }

// Each count that some overload takes has either a branch or a clash.
pub data Plan { branches: List<Branch>, clashes: List<Clash> }

pub fn Shape.takes(self, count: Size) -> Bool { @required <= count <= @parameters.size }

// Returns the kinds that this overload expects at a position, in a call with `count` arguments.
pub fn Shape.kinds_at(self, count: Size, position: Size) -> List<Kind> {
  require position < count

  if not @takes(count) { return [] }

  // The last argument is never missing, since it wouldn't have been counted.
  var kinds = copy @parameters[position]
  if @required <= position < count - 1 { kinds.push(:missing) }
  kinds
}

pub fn plan(shapes: [Shape]) -> Plan {
  var branches = List<Branch>(), clashes = List<Clash>()
  longest = shapes.map(shape => shape.parameters.size).max() else 0
  for count in 0..longest + 1 {
    if not shapes.any(shape => shape.takes(count)) { continue }

    decision = decide(shapes, count) catch clash {
      clashes.push(clash)
      continue
    }

    branches.push(Branch { count, decision })
  }

  Plan { branches, clashes }
}

// Uses the leftmost position that works, and fails with a Clash if none does.
pub fn decide(shapes: [Shape], count: Size) -> Decision {
  if sole_candidate(shapes, count) is some(overload) { return :only(overload) }

  var overlaps = List<Overlap>()
  for position in 0..count {
    options = shapes.map(shape => shape.kinds_at(count, position))
    overlap =
      choice.find_overlap(options) else return :by_argument(position, choice.checks_for(options))
    overlaps.push(overlap)
  }

  fail Clash { count, overlaps }
}

fn sole_candidate(shapes: [Shape], count: Size) -> Size? {
  first = try shapes.find_where(shape => shape.takes(count))
  if shapes[first + 1..].any(shape => shape.takes(count)) { none } else { first }
}

// How far a call got through the branches. `branch` and `check` are the indexes of those that held.
pub type Selection =
  | wrong_count
  | wrong_kind(branch: Size)
  | selected(overload: Size, branch: Size, check: Size?)

pub fn argument_count(arguments: [Value]) -> Size {
  last = arguments.find_last_where(argument => argument is not :undefined) else return 0
  last + 1
}

// Looks at the kind of at most one argument, and converts none.
pub fn select(branches: [Branch], arguments: [Value]) -> Selection {
  count = argument_count(arguments)
  branch = branches.find_where(each_branch => each_branch.count == count) else return :wrong_count
  match branches[branch].decision {
    :only(overload) => :selected(overload, branch, none)
    :by_argument(position, checks) => {
      check =
        choice.first_passed(checks, arguments[position].kind()) else return :wrong_kind(branch)
      :selected(checks[check].option, branch, check)
    }
  }
}
