// Searches for options that take the same value, so that its kind can't choose between them. An
// option is an overload at one argument position, or a member of a union, and is given as the kinds
// that it takes as they are.
//
// There are two searches. `has_overlap` tries every pair, and builds nothing. A `Search` is much
// quicker among thousands of options, but first needs them sorted into a `Lineup`.
import ./value { Kind, fits, is_among }

// Two options that both take a value of this kind, so that it can't tell them apart.
pub data Overlap { first: Size, second: Size, kind: Kind }

pub spec fn are_apart(options: [List<Kind>]) -> Bool {
  every second in 0..options.size {
    every first in 0..second {
      every kind: Kind {
        not (is_among(kind, options[first]) and is_among(kind, options[second]))
      }
    }
  }
}

pub spec fn is_ascending(members: [Size]) -> Bool {
  every later in 0..members.size {
    every earlier in 0..later { members[earlier] < members[later] }
  }
}

// No value fits both the member at this index and an earlier one.
spec fn is_clear(options: [List<Kind>], members: [Size], at: Int) -> Bool {
  0 <= at < members.size and every earlier in 0..at {
    every kind: Kind {
      not (is_among(kind, options[members[earlier]]) and is_among(kind, options[members[at]]))
    }
  }
}

spec fn is_true(overlap: Overlap, options: [List<Kind>]) -> Bool {
  overlap.first < overlap.second < options.size
    and is_among(overlap.kind, options[overlap.first])
    and is_among(overlap.kind, options[overlap.second])
}

spec fn is_apart_from(kind: Kind, kinds: [Kind]) -> Bool {
  every given: Kind { not (fits(given, kind) and is_among(given, kinds)) }
}

// Choosing an overload asks this once of each position, where there are usually few options, or
// else an early overlap. So a lineup wouldn't repay its cost: with one, `check` took 8% longer on
// many small operations, and twice as long on one with 100 parameters, though it was six times as
// quick on 10,000 overloads with no clash.
pub fn has_overlap(options: [List<Kind>]) -> Bool {
  claim result == not are_apart(options)

  for second, kinds in options {
    for index, kind in kinds {
      invariant every done in kinds[..index] {
        every first in 0..second { is_apart_from(done, options[first]) }
      }

      for first in 0..second {
        if options[first].any(taken => kind.overlaps(taken)) { return true }
      }
    }
  }

  false
}

// Pairs each option with the first earlier one that it overlaps, if any.
pub fn all_overlaps(options: [List<Kind>]) -> List<Overlap> {
  claim result.is_empty() == are_apart(options)
  claim every overlap in result { is_true(overlap, options) }

  lineup = Lineup(options)
  everyone: List<Size> = List.filled_by(options.size, option => option)
  var found = List<Overlap>(), search = Search(lineup, everyone)
  while search.next() is some(overlap) {
    invariant if found.is_empty() { search.current == 0 }

    found.push(overlap)
  }

  found
}

// Options that are ready to be searched for overlaps. `keys` has the key of each different kind
// that they name, in ascending order, and a kind's rank is its index there. An interface comes just
// before its descendants, so two kinds overlap exactly when their spans share a rank.
pub type Lineup { pub readonly options: List<List<Kind>>, keys: List<Int>, spans: List<List<Span>> }
  claim @spans.size == @options.size
  claim every option, kinds in @options {
    @spans[option].size == kinds.size
      and every at, kind in kinds { is_span_of(@spans[option][at], kind, @keys) }
  }

// The ranks whose kinds fit one kind, from `start` and before `end`.
type Span { start: Size, end: Size }

// Whether the kind with the key `other` fits this one.
spec fn covers(kind: Kind, other: Int) -> Bool {
  if kind is :object(place) {
    0 <= other - place.number <= place.descendants
  } else {
    other == key(kind)
  }
}

spec fn is_span_of(span: Span, kind: Kind, keys: [Int]) -> Bool {
  span.start < span.end <= keys.size
    and keys[span.start] == key(kind)
    and every rank, other in keys { (span.start <= rank < span.end) == covers(kind, other) }
}

pub fn Lineup.new(take options: List<List<Kind>>) -> Lineup {
  claim identical(result.options, options)

  var keys = options.flat_map(kinds => kinds.map(key))
  keys.sort()
  keys.dedup()
  spans = options.map(kinds => kinds.map(kind => span_of(kind, keys)))
  Lineup { options, keys, spans }
}

fn span_of(kind: Kind, keys: [Int]) -> Span {
  proved require keys.is_sorted() and keys.has(key(kind))
  claim is_span_of(result, kind, keys)

  descendants = if kind is :object(place) { place.descendants } else { 0 }
  Span {
    start: keys.partition_point(other => other < key(kind)),
    end: keys.partition_point(other => other <= key(kind) + descendants),
  }
}

// A search among some of a lineup's options, its `members`, which goes only as far as it's asked.
// It doesn't try every pair, since a clash report repeats it for each of maybe thousands of groups.
//
// `current` is the index of the member that it has reached. Of the members before that, `firsts`
// has the lowest that takes each rank's kind, or else the number of options.
pub type Search {
  pub readonly lineup: read Lineup,
  pub readonly members: [Size],
  pub readonly current: Size = 0,
  firsts: List<Size>,
}
  claim is_ascending(@members) and every option in @members { option < @lineup.options.size }
  claim @current <= @members.size and @firsts.size == @lineup.keys.size
  claim every option in @members[..@current] {
    every kind in @lineup.options[option] {
      every rank, other in @lineup.keys {
        if covers(kind, other) { @firsts[rank] <= option }
      }
    }
  }

  claim every rank, first in @firsts {
    first == @lineup.options.size
      or (@members[..@current].has(first)
        and any kind in @lineup.options[first] { covers(kind, @lineup.keys[rank]) })
  }

pub fn Search.new(lineup: Lineup, members: [Size]) -> Search {
  proved require is_ascending(members) and every option in members { option < lineup.options.size }
  claim identical(result.lineup, lineup) and result.members == members and result.current == 0

  Search { lineup, members, firsts: List.filled(lineup.keys.size, lineup.options.size) }
}

// Finds the next member that overlaps an earlier one. Large clash reports spend much of their time
// in this loop, so its two steps are inline.
pub fn Search.next(edit self) -> Overlap? {
  claim identical(@lineup, old @lineup) and @members == old @members
  claim if result is none {
    every at in old @current + 1..@members.size { is_clear(@lineup.options, @members, at) }
  }

  claim if result is some(overlap) {
    is_true(overlap, @lineup.options)
      and @members.has(overlap.first)
      and @members.has(overlap.second)
  }

  while @current + 1 < @members.size {
    @advance()
    if @look_back() is some(overlap) { return overlap }
  }

  none
}

// Compares the current member with those before it. Of its kinds, the first that overlaps any is
// paired with the first member that it overlaps.
inline fn Search.look_back(self) -> Overlap? {
  proved require @current < @members.size
  claim if result is none { is_clear(@lineup.options, @members, @current) }
  claim if result is some(overlap) {
    is_true(overlap, @lineup.options)
      and @members.has(overlap.first)
      and @members.has(overlap.second)
  }

  second = @members[@current]
  for at, span in @lineup.spans[second] {
    invariant every earlier in @lineup.options[second][..at] {
      every first in @members[..@current] { is_apart_from(earlier, @lineup.options[first]) }
    }

    first = @firsts[span.start..span.end].min() else continue
    if first == @lineup.options.size { continue }

    kind = @lineup.options[second][at]
    rival = @lineup.options[first].first_where(taken => kind.overlaps(taken)) else continue
    return Overlap { first, second, kind: kind.narrower(rival) }
  }

  none
}

inline fn Search.advance(edit self) {
  proved require @current < @members.size
  claim identical(@lineup, old @lineup)
    and @members == old @members
    and @current == old @current + 1

  option = @members[@current]
  @current += 1
  spans = @lineup.spans[option]
  for at, span in spans {
    invariant every rank, first in @firsts {
      before = (old @firsts)[rank]
      first
        == if (any done in spans[..at] { done.start <= rank < done.end }) {
          min(before, option)
        } else {
          before
        }
    }

    for edit first in @firsts[span.start..span.end] { first = min(first, option) }
  }
}

// An interface's key is its number in the hierarchy, which counts up from 0. The other kinds' keys
// are negative so that they never fall among an interface's descendants. Their order doesn't
// matter.
fn key(kind: Kind) -> Int {
  match kind {
    :object(place) => place.number
    :missing => -1
    :null => -2
    :boolean => -3
    :number => -4
    :string => -5
    :list => -6
    :record => -7
  }
}
