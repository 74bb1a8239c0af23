// Searches for options that take the same value, so that its kind can't choose between them. An
// option is an overload at one argument position, or a member of a union, and is given as the kinds
// that it takes as they are.
import ./value { Kind, fits, is_among }

// Two options that both take a value of this kind, so that it can't tell them apart.
pub data Overlap { first: Size, second: Size, kind: Kind }

pub spec fn are_apart(options: [List<Kind>]) -> Bool {
  every second in 0..options.size {
    every first in 0..second {
      every kind: Kind {
        not (is_among(kind, options[first]) and is_among(kind, options[second]))
      }
    }
  }
}

pub spec fn is_apart_from(kind: Kind, kinds: [Kind]) -> Bool {
  every given: Kind { not (fits(given, kind) and is_among(given, kinds)) }
}

pub fn find_overlap(options: [List<Kind>]) -> Overlap? {
  claim (result is none) == are_apart(options)
  claim if result is some(overlap) {
    overlap.first < overlap.second < options.size
      and is_among(overlap.kind, options[overlap.first])
      and is_among(overlap.kind, options[overlap.second])
  }

  for second, kinds in options {
    for index, kind in kinds {
      invariant every done in kinds[..index] {
        every first in 0..second { is_apart_from(done, options[first]) }
      }

      for first in 0..second {
        invariant every done in 0..first { is_apart_from(kind, options[done]) }

        for taken in options[first] {
          if kind.overlaps(taken) { return Overlap { first, second, kind: kind.narrower(taken) } }
        }
      }
    }
  }

  none
}

// Pairs each kind of each option with the first earlier option that it overlaps, if any.
pub fn all_overlaps(options: [List<Kind>]) -> List<Overlap> {
  claim result.is_empty() == are_apart(options)

  lineup = Lineup(options)
  var overlaps = List<Overlap>(), takers = Takers(lineup)
  for second, kinds in options {
    invariant overlaps.is_empty() == are_apart(options[..second])
    invariant every option: Size { takers.added.has(option) == (option < second) }

    for at in 0..kinds.size {
      invariant overlaps.is_empty()
        == (are_apart(options[..second]) and every done in kinds[..at] {
          every first in 0..second { is_apart_from(done, options[first]) }
        })

      if takers.overlap_with(second, at) is some(overlap) { overlaps.push(overlap) }
    }

    takers.add(second)
  }

  overlaps
}

// Options that are ready to be searched for overlaps many times. There's a slot for each different
// kind that they name, in the order of `keys`, which has an interface just before its descendants.
// So two kinds overlap exactly when their spans share a slot.
pub type Lineup { pub readonly options: List<List<Kind>>, keys: List<Int>, spans: List<List<Span>> }
  claim @spans.size == @options.size
  claim every option, kinds in @options {
    @spans[option].size == kinds.size
      and every at, kind in kinds { is_span_of(@spans[option][at], kind, @keys) }
  }

// The slots whose kinds fit one kind, from `start` and before `end`.
type Span { start: Size, end: Size }

// Whether the kind with the key `other` fits this one.
spec fn covers(kind: Kind, other: Int) -> Bool {
  if kind is :object(place) {
    0 <= other - place.number <= place.descendants
  } else {
    other == key(kind)
  }
}

spec fn is_span_of(span: Span, kind: Kind, keys: [Int]) -> Bool {
  span.start < span.end <= keys.size
    and keys[span.start] == key(kind)
    and every slot, other in keys { (span.start <= slot < span.end) == covers(kind, other) }
}

pub fn Lineup.new(take options: List<List<Kind>>) -> Lineup {
  claim identical(result.options, options)

  var keys = options.flat_map(kinds => kinds.map(key))
  keys.sort()
  keys.dedup()
  spans = options.map(kinds => kinds.map(kind => span_of(kind, keys)))
  Lineup { options, keys, spans }
}

fn span_of(kind: Kind, keys: [Int]) -> Span {
  proved require keys.is_sorted() and keys.has(key(kind))
  claim is_span_of(result, kind, keys)

  descendants = if kind is :object(place) { place.descendants } else { 0 }
  Span {
    start: keys.partition_point(other => other < key(kind)),
    end: keys.partition_point(other => other <= key(kind) + descendants),
  }
}

// The options that have been added so far. `firsts` has the lowest that takes each slot's kind, or
// else the number of options.
pub type Takers {
  pub readonly lineup: read Lineup,
  pub readonly added: ProofOnly<List<Size>> = proof_only([]),
  firsts: List<Size>,
}
  claim @firsts.size == @lineup.keys.size
  claim every option in @added {
    option < @lineup.options.size and every kind in @lineup.options[option] {
      every slot, other in @lineup.keys {
        if covers(kind, other) { @firsts[slot] <= option }
      }
    }
  }

  claim every slot, first in @firsts {
    first == @lineup.options.size
      or (@added.has(first)
        and any kind in @lineup.options[first] { covers(kind, @lineup.keys[slot]) })
  }

pub fn Takers.new(lineup: Lineup) -> Takers {
  claim identical(result.lineup, lineup) and result.added.is_empty()

  Takers { lineup, firsts: List.filled(lineup.keys.size, lineup.options.size) }
}

pub fn Takers.add(edit self, option: Size) {
  claim identical(@lineup, old @lineup) and @added == old @added + [option]

  @added = proof_only(@added + [option])
  spans = @lineup.spans[option]
  for at, span in spans {
    invariant every slot, first in @firsts {
      before = (old @firsts)[slot]
      first
        == if (any done in spans[..at] { done.start <= slot < done.end }) {
          min(before, option)
        } else {
          before
        }
    }

    for edit first in @firsts[span.start..span.end] { first = min(first, option) }
  }
}

// Finds the first option so far that overlaps one kind of the option `second`, given by its index.
pub fn Takers.overlap_with(self, second: Size, at: Size) -> Overlap? {
  require second < @lineup.options.size and at < @lineup.options[second].size
  claim if result is none {
    every first in @added {
      is_apart_from(@lineup.options[second][at], @lineup.options[first])
    }
  }

  claim if result is some(overlap) {
    @added.has(overlap.first)
      and overlap.second == second
      and is_among(overlap.kind, @lineup.options[overlap.first])
      and fits(overlap.kind, @lineup.options[second][at])
  }

  span = @lineup.spans[second][at]
  first = try @firsts[span.start..span.end].min()
  if first == @lineup.options.size { return none }

  kind = @lineup.options[second][at]
  rival = try @lineup.options[first].first_where(taken => kind.overlaps(taken))
  Overlap { first, second, kind: kind.narrower(rival) }
}

fn key(kind: Kind) -> Int {
  match kind {
    :object(place) => place.number
    :missing => -1
    :null => -2
    :boolean => -3
    :number => -4
    :string => -5
    :list => -6
    :record => -7
  }
}
