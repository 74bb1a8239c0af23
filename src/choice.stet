// Choosing among options by the kind of one value. An option is an overload at one argument
// position, or a member of a union, and is given as the kinds that it takes as they are.
import ./value { Kind, fits, is_among }

// Two options that both take a value of this kind, so that it can't tell them apart.
pub data Overlap { first: Size, second: Size, kind: Kind }

// A value of any of these kinds goes to the option at this index.
pub data Check { kinds: List<Kind>, option: Size }

pub spec fn are_apart(options: [List<Kind>]) -> Bool {
  every second in 0..options.size {
    every first in 0..second {
      every kind: Kind {
        not (is_among(kind, options[first]) and is_among(kind, options[second]))
      }
    }
  }
}

spec fn is_apart_from(kind: Kind, kinds: [Kind]) -> Bool {
  every given: Kind { not (fits(given, kind) and is_among(given, kinds)) }
}

pub fn find_overlap(options: [List<Kind>]) -> Overlap? {
  claim (result is none) == are_apart(options)
  claim if result is some(overlap) {
    overlap.first < overlap.second < options.size
      and is_among(overlap.kind, options[overlap.first])
      and is_among(overlap.kind, options[overlap.second])
  }

  for second, kinds in options {
    for index, kind in kinds {
      invariant every done in kinds[..index] {
        every first in 0..second { is_apart_from(done, options[first]) }
      }

      for first in 0..second {
        invariant every done in 0..first { is_apart_from(kind, options[done]) }

        for taken in options[first] {
          if kind.overlaps(taken) { return Overlap { first, second, kind: kind.narrower(taken) } }
        }
      }
    }
  }

  none
}

// Pairs each kind of each option with the first earlier option that it overlaps, if any.
pub fn all_overlaps(options: [List<Kind>]) -> List<Overlap> {
  claim result.is_empty() == are_apart(options)

  var overlaps = List<Overlap>(), takers = Takers()
  for second, kinds in options {
    invariant overlaps.is_empty() == are_apart(options[..second])
    invariant every taken in takers.all {
      taken.option < second and options[taken.option].has(taken.kind)
    }

    invariant every done in 0..second {
      every kind in options[done] { takers.all.has(Taken { kind, option: done }) }
    }

    overlaps.append(kinds.filter_map(kind => takers.overlap_with(kind, second)))
    for kind in kinds { takers.add(kind, second) }
  }

  overlaps
}

// One of the kinds that an option takes.
pub data Taken { kind: Kind, option: Size }

// The kinds that the options so far take. A kind without descendants overlaps only itself and its
// ancestors, so it needn't be compared with them all. `firsts` has the first for each key.
pub type Takers {
  pub readonly all: List<Taken> = [],
  with_descendants: List<Taken> = [],
  firsts: Map<Int, Taken> = Map(),
}
  claim every taken in @with_descendants { @all.has(taken) }
  claim every number, taken in @firsts { @all.has(taken) and key(taken.kind) == number }
  claim every taken in @all {
    @firsts.has(key(taken.kind))
      and (not has_descendants(taken.kind) or @with_descendants.has(taken))
  }

pub fn Takers.new() -> Takers { Takers {} }

pub fn Takers.add(edit self, kind: Kind, option: Size) {
  claim @all == old @all + [Taken { kind, option }]

  @all.push(Taken { kind, option })
  if has_descendants(kind) { @with_descendants.push(Taken { kind, option }) }
  if not @firsts.has(key(kind)) { @firsts[key(kind)] = Taken { kind, option } }
}

// Finds the first option so far that overlaps a kind of the option `second`.
pub fn Takers.overlap_with(self, kind: Kind, second: Size) -> Overlap? {
  claim if result is none {
    every taken in @all {
      every given: Kind { not (fits(given, kind) and fits(given, taken.kind)) }
    }
  }

  claim if result is some(overlap) {
    overlap.second == second and fits(overlap.kind, kind) and any taken in @all {
      taken.option == overlap.first and fits(overlap.kind, taken.kind)
    }
  }

  rival = try @first_rival(kind)
  Overlap { first: rival.option, second, kind: kind.narrower(rival.kind) }
}

fn Takers.first_rival(self, kind: Kind) -> read Taken? {
  if has_descendants(kind) { return @all.first_where(taken => kind.overlaps(taken.kind)) }

  above: read Taken? = @with_descendants.first_where(taken => kind.overlaps(taken.kind))
  same = @firsts.get(key(kind)) else return above
  if above is some(ancestor) and ancestor.option < same.option { ancestor } else { same }
}

fn has_descendants(kind: Kind) -> Bool { kind is :object(place) and place.descendants > 0 }

fn key(kind: Kind) -> Int {
  match kind {
    :object(place) => place.number
    :missing => -1
    :null => -2
    :boolean => -3
    :number => -4
    :string => -5
    :list => -6
    :record => -7
  }
}

// These kinds can be converted to one another. One that no option takes goes to the option that
// takes the earliest of them.
pub const primitives: [Kind; 3] = [:string, :number, :boolean]

spec fn is_taken(options: [List<Kind>], kind: Kind) -> Bool {
  any kinds in options { is_among(kind, kinds) }
}

// The kind that a value is treated as. This spells out the order, so that it checks `primitives`.
spec fn treated_as(options: [List<Kind>], kind: Kind) -> Kind {
  if is_taken(options, kind) { return kind }
  if kind is :null { return :record }
  if kind is not :boolean | :number | :string { return kind }
  if is_taken(options, :string) { return :string }
  if is_taken(options, :number) { :number } else { :boolean }
}

// Returns a check for each option that takes anything, then at most one for the primitives that
// none takes, and then one for null if none takes it and one takes a record.
pub fn checks_for(options: [List<Kind>]) -> List<Check> {
  claim every check in result {
    check.option < options.size and not options[check.option].is_empty()
  }

  // A kind passes some check if an option takes what it's treated as, and only passes checks that
  // lead to such an option.
  claim every kind: Kind {
    if is_taken(options, treated_as(options, kind)) {
      any check in result { is_among(kind, check.kinds) }
    }
  }

  claim every check in result {
    every kind: Kind {
      if is_among(kind, check.kinds) { is_among(treated_as(options, kind), options[check.option]) }
    }
  }

  var checks = List<Check>()
  for option, kinds in options {
    invariant every done in 0..option {
      every kind: Kind {
        if is_among(kind, options[done]) {
          any check in checks { is_among(kind, check.kinds) }
        }
      }
    }

    if not kinds.is_empty() { checks.push(Check { kinds, option }) }
  }

  if primitive_fallback(options) is some(check) { checks.push(check) }
  if null_fallback(options) is some(check) { checks.push(check) }
  checks
}

fn primitive_fallback(options: [List<Kind>]) -> Check? {
  claim every kind: Kind {
    (result is some(check) and is_among(kind, check.kinds))
      == (kind is not :null
        and not is_taken(options, kind)
        and is_taken(options, treated_as(options, kind)))
  }

  untaken = primitives.filter(kind => option_taking(options, kind) is none)
  if untaken.is_empty() { return none }

  for kind in primitives {
    if option_taking(options, kind) is some(option) { return Check { kinds: untaken, option } }
  }

  none
}

// An option that declares null keeps it, even if another takes a record.
fn null_fallback(options: [List<Kind>]) -> Check? {
  if option_taking(options, :null) is not none { return none }
  Check { kinds: [:null], option: try option_taking(options, :record) }
}

fn option_taking(options: [List<Kind>], kind: Kind) -> Size? {
  options.find_where(kinds => kind.is_one_of(kinds))
}

// Returns the index of the first check that a value of this kind passes.
pub fn first_passed(checks: [Check], kind: Kind) -> Size? {
  checks.find_where(check => kind.is_one_of(check.kinds))
}
