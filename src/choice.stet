// Builds the checks that send a value to one of several options, by its kind. Options are given as
// in the overlaps module, which is what rules out that a value fits two of them.
import ./value { Kind, is_among }

// A value of any of these kinds goes to the option at this index.
pub data Check { kinds: List<Kind>, option: Size }

// These kinds can be converted to one another. One that no option takes goes to the option that
// takes the earliest of them.
pub const primitives: [Kind; 3] = [:string, :number, :boolean]

spec fn is_taken(options: [List<Kind>], kind: Kind) -> Bool {
  any kinds in options { is_among(kind, kinds) }
}

// The kind that a value is treated as. This spells out the order, so that it checks `primitives`.
spec fn treated_as(options: [List<Kind>], kind: Kind) -> Kind {
  if is_taken(options, kind) { return kind }
  if kind is :null { return :record }
  if kind is not :boolean | :number | :string { return kind }
  if is_taken(options, :string) { return :string }
  if is_taken(options, :number) { :number } else { :boolean }
}

// Returns a check for each option that takes anything, then at most one for the primitives that
// none takes, and then one for null if none takes it and one takes a record.
pub fn checks_for(options: [List<Kind>]) -> List<Check> {
  claim every check in result {
    check.option < options.size and not options[check.option].is_empty()
  }

  // A kind passes some check if an option takes what it's treated as, and only passes checks that
  // lead to such an option.
  claim every kind: Kind {
    if is_taken(options, treated_as(options, kind)) {
      any check in result { is_among(kind, check.kinds) }
    }
  }

  claim every check in result {
    every kind: Kind {
      if is_among(kind, check.kinds) { is_among(treated_as(options, kind), options[check.option]) }
    }
  }

  var checks = List<Check>()
  for option, kinds in options {
    invariant every done in 0..option {
      every kind: Kind {
        if is_among(kind, options[done]) {
          any check in checks { is_among(kind, check.kinds) }
        }
      }
    }

    if not kinds.is_empty() { checks.push(Check { kinds, option }) }
  }

  if primitive_fallback(options) is some(check) { checks.push(check) }
  if null_fallback(options) is some(check) { checks.push(check) }
  checks
}

fn primitive_fallback(options: [List<Kind>]) -> Check? {
  claim every kind: Kind {
    (result is some(check) and is_among(kind, check.kinds))
      == (kind is not :null
        and not is_taken(options, kind)
        and is_taken(options, treated_as(options, kind)))
  }

  untaken = primitives.filter(kind => option_taking(options, kind) is none)
  if untaken.is_empty() { return none }

  for kind in primitives {
    if option_taking(options, kind) is some(option) { return Check { kinds: untaken, option } }
  }

  none
}

// An option that declares null keeps it, even if another takes a record.
fn null_fallback(options: [List<Kind>]) -> Check? {
  if option_taking(options, :null) is not none { return none }
  Check { kinds: [:null], option: try option_taking(options, :record) }
}

fn option_taking(options: [List<Kind>], kind: Kind) -> Size? {
  options.find_where(kinds => kind.is_one_of(kinds))
}

// Returns the index of the first check that a value of this kind passes.
pub fn first_passed(checks: [Check], kind: Kind) -> Size? {
  checks.find_where(check => kind.is_one_of(check.kinds))
}
