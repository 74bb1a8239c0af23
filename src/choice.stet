// Choosing among options by the kind of one value. An option is an overload at one argument
// position, or a member of a union, and is given as the kinds that it takes as they are.
import ./value { Kind }

// Two options that take the same kind, so that a value of that kind can't tell them apart.
pub data Overlap { first: Size, second: Size, kind: Kind }

// A value of any of these kinds goes to the option at this index.
pub data Check { kinds: List<Kind>, option: Size }

pub spec fn are_apart(options: [List<Kind>]) -> Bool {
  every second in 0..options.size {
    every first in 0..second {
      every kind in options[second] { not options[first].has(kind) }
    }
  }
}

pub fn find_overlap(options: [List<Kind>]) -> Overlap? {
  claim (result is none) == are_apart(options)
  claim if result is some(overlap) {
    overlap.first < overlap.second < options.size
      and options[overlap.first].has(overlap.kind)
      and options[overlap.second].has(overlap.kind)
  }

  for second, kinds in options {
    for kind in kinds {
      for first in 0..second {
        if options[first].has(kind) { return Overlap { first, second, kind } }
      }
    }
  }

  none
}

// These kinds can be converted to one another. One that no option takes goes to the option that
// takes the earliest of them.
pub const primitives: [Kind; 3] = [:string, :number, :boolean]

spec fn is_taken(options: [List<Kind>], kind: Kind) -> Bool {
  any kinds in options { kinds.has(kind) }
}

// The kind that a value is treated as. This spells out the order, so that it checks `primitives`.
spec fn treated_as(options: [List<Kind>], kind: Kind) -> Kind {
  if is_taken(options, kind) or kind is not :boolean | :number | :string { return kind }
  if is_taken(options, :string) { return :string }
  if is_taken(options, :number) { :number } else { :boolean }
}

// Returns a check for each option that takes anything, and then at most one for the primitives
// that none takes.
pub fn checks_for(options: [List<Kind>]) -> List<Check> {
  claim every check in result {
    check.option < options.size and not options[check.option].is_empty()
  }

  // A kind passes some check if an option takes what it's treated as, and only passes checks that
  // lead to such an option.
  claim every kind: Kind {
    if is_taken(options, treated_as(options, kind)) {
      any check in result { check.kinds.has(kind) }
    }
  }

  claim every check in result {
    every kind in check.kinds { options[check.option].has(treated_as(options, kind)) }
  }

  var checks = List<Check>()
  for option, kinds in options {
    invariant every done in 0..option {
      every kind in options[done] {
        any check in checks { check.kinds.has(kind) }
      }
    }

    if not kinds.is_empty() { checks.push(Check { kinds, option }) }
  }

  if fallback(options) is some(check) { checks.push(check) }
  checks
}

fn fallback(options: [List<Kind>]) -> Check? {
  claim every kind: Kind {
    (result is some(check) and check.kinds.has(kind))
      == (not is_taken(options, kind) and is_taken(options, treated_as(options, kind)))
  }

  untaken = primitives.filter(kind => option_taking(options, kind) is none)
  if untaken.is_empty() { return none }

  for kind in primitives {
    if option_taking(options, kind) is some(option) { return Check { kinds: untaken, option } }
  }

  none
}

fn option_taking(options: [List<Kind>], kind: Kind) -> Size? {
  options.find_where(kinds => kinds.has(kind))
}

// Returns the index of the first check that a value of this kind passes.
pub fn first_passed(checks: [Check], kind: Kind) -> Size? {
  checks.find_where(check => check.kinds.has(kind))
}
