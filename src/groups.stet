// Finds the overloads that are at fault when an argument count's candidates can't be told apart.
import ./dispatch { Shape, expects, is_ambiguous, is_candidate }
import ./overlaps { Lineup, Overlap, Search, is_ascending }
import ./value { Kind, is_among }

// Overloads that clash among themselves, in ascending order, with a reason for each position.
pub data Group { overloads: List<Size>, overlaps: List<Overlap> }

// The problem is reported at this overload.
pub fn Group.last(self) -> Size { @overloads[@overloads.size - 1] }

// The claims below are stated in these terms, which share no code with what they describe.
spec fn are_candidates(shapes: [Shape], count: Int, members: [Size]) -> Bool {
  every overload in members {
    overload < shapes.size and is_candidate(shapes[overload], count)
  }
}

spec fn both_expect(
  shapes: [Shape],
  count: Int,
  position: Int,
  a: Size,
  b: Size,
  kind: Kind,
) -> Bool {
  a != b
    and a < shapes.size
    and b < shapes.size
    and expects(shapes[a], count, position, kind)
    and expects(shapes[b], count, position, kind)
}

spec fn are_apart_at(shapes: [Shape], count: Int, position: Int, members: [Size]) -> Bool {
  every a in members {
    every b in members {
      every kind: Kind { not both_expect(shapes, count, position, a, b, kind) }
    }
  }
}

// These overloads would be rejected if they were the only ones.
spec fn is_clash(shapes: [Shape], count: Int, members: [Size]) -> Bool {
  are_candidates(shapes, count, members)
    and members.size >= 2
    and members[0] != members[1]
    and every position in 0..count { not are_apart_at(shapes, count, position, members) }
}

spec fn has_no_clash(shapes: [Shape], count: Int, pool: [Size]) -> Bool {
  every members: List<Size> {
    if is_clash(shapes, count, members) {
      any overload in members { not pool.has(overload) }
    }
  }
}

// Each reason is true, and is about two of these overloads.
spec fn explains(shapes: [Shape], count: Int, overlaps: [Overlap], members: [Size]) -> Bool {
  every position, overlap in overlaps {
    members.has(overlap.first)
      and members.has(overlap.second)
      and both_expect(shapes, count, position, overlap.first, overlap.second, overlap.kind)
  }
}

spec fn is_true(shapes: [Shape], count: Int, group: Group) -> Bool {
  are_candidates(shapes, count, group.overloads)
    and is_ascending(group.overloads)
    and group.overloads.size >= 2
    and group.overlaps.size == count
    and explains(shapes, count, group.overlaps, group.overloads)
}

spec fn is_shown(groups: [Group], overload: Size) -> Bool {
  any group in groups { group.overloads.has(overload) }
}

spec fn has_two_shown(groups: [Group], members: [Size]) -> Bool {
  any a in members {
    is_shown(groups, a) and any b in members { b != a and is_shown(groups, b) }
  }
}

spec fn is_blamed(groups: [Group], overload: Size) -> Bool {
  any group in groups { group.overloads.last() == overload }
}

// `columns` has the kinds that each overload expects at each position, in a call of this count.
type Table { shapes: [Shape], count: Size, columns: List<Lineup> }
  claim @columns.size == @count
  claim every position, column in @columns {
    column.options.size == @shapes.size and every overload, kinds in column.options {
      every kind: Kind {
        is_among(kind, kinds) == expects(@shapes[overload], @count, position, kind)
      }
    }
  }

fn Table.new(shapes: [Shape], count: Size) -> Table {
  claim identical(result.shapes, shapes) and result.count == count

  columns = List.filled_by(count, position => {
    Lineup(shapes.map(shape => shape.kinds_at(count, position)))
  })

  Table { shapes, count, columns }
}

// The groups so far, the candidates that are in none, and the candidates that are the last of none.
type Findings { table: read Table, groups: List<Group>, unshown: List<Size>, unblamed: List<Size> }
  claim every group in @groups { is_true(@table.shapes, @table.count, group) }
  claim are_candidates(@table.shapes, @table.count, @unshown) and is_ascending(@unshown)
  claim are_candidates(@table.shapes, @table.count, @unblamed) and is_ascending(@unblamed)
  claim every overload: Size {
    if overload < @table.shapes.size and is_candidate(@table.shapes[overload], @table.count) {
      (@unshown.has(overload) or is_shown(@groups, overload))
        and (@unblamed.has(overload) or is_blamed(@groups, overload))
    }
  }

fn Findings.add(edit self, take group: Group) {
  proved require is_true(@table.shapes, @table.count, group)
  claim every overload in @unshown { (old @unshown).has(overload) }

  @unshown.retain(overload => not group.overloads.has(overload))
  @unblamed.retain(overload => overload != group.last())
  @groups.push(group)
}

// There can be exponentially many groups, so this returns enough of them that every clash has
// two of its overloads shown, and none is left once the last overload of each group is taken out.
pub fn find(shapes: [Shape], count: Size) -> List<Group> {
  claim every group in result { is_true(shapes, count, group) }
  claim if is_ambiguous(shapes, count) { not result.is_empty() }
  claim every members: List<Size> {
    if is_clash(shapes, count, members) {
      any overload in members { is_blamed(result, overload) }
    }
  }

  claim every members: List<Size> {
    if is_clash(shapes, count, members) { has_two_shown(result, members) }
  }

  table = Table(shapes, count)
  var candidates = List<Size>()
  for overload, shape in shapes {
    if shape.takes(count) { candidates.push(overload) }
  }

  var found = Findings { table, groups: [], unshown: candidates, unblamed: candidates }
  for overload in candidates {
    if table.pair_ending_at(overload) is some(pair) { found.add(pair) }
  }

  // Any other clash takes three or more overloads. Groups that share none are the easiest to read.
  while table.group_among(found.unshown) is some(group) { found.add(group) }

  // An overload that's shown already may be in a second clash, with some that aren't.
  for at, shown in candidates {
    invariant has_no_clash(shapes, count, found.unshown)
    invariant every done in 0..at {
      has_no_clash(shapes, count, found.unshown + [candidates[done]])
    }

    if found.unshown.has(shown) { continue }
    spec before = found.unshown
    while table.group_among(joined(found.unshown, shown)) is some(group) {
      invariant every overload in found.unshown { before.has(overload) }

      found.add(group)
    }
  }

  while table.group_among(found.unblamed) is some(group) { found.add(group) }

  // An ambiguous count is one at which all the candidates together clash.
  prove if is_ambiguous(shapes, count) { is_clash(shapes, count, candidates) }

  proof two_are_shown(shapes, count, found.groups, found.unshown, candidates)
  found.groups
}

// No clash lies among the unshown overloads, or among those and any one other.
proof fn two_are_shown(
  shapes: [Shape],
  count: Int,
  groups: [Group],
  unshown: [Size],
  candidates: [Size],
) {
  require has_no_clash(shapes, count, unshown)
  require every at in 0..candidates.size { has_no_clash(shapes, count, unshown + [candidates[at]]) }
  require every overload: Size {
    if overload < shapes.size and is_candidate(shapes[overload], count) {
      candidates.has(overload) and (unshown.has(overload) or is_shown(groups, overload))
    }
  }

  claim every members: List<Size> {
    if is_clash(shapes, count, members) { has_two_shown(groups, members) }
  }
}

fn joined(pool: [Size], overload: Size) -> List<Size> {
  proved require is_ascending(pool) and not pool.has(overload)
  claim is_ascending(result)
  claim every other: Size { result.has(other) == (other == overload or pool.has(other)) }

  var members = copy pool
  members.insert(pool.partition_point(other => other < overload), overload)
  members
}

// Pairs an overload with the first earlier one that it overlaps at every position.
fn Table.pair_ending_at(self, second: Size) -> Group? {
  proved require second < @shapes.size and is_candidate(@shapes[second], @count)
  claim if result is some(pair) { is_true(@shapes, @count, pair) }

  for first in 0..second {
    if @shapes[first].takes(@count) and @always_overlap(first, second) {
      return @as_group([first, second])
    }
  }

  none
}

// This is asked of every pair, so it builds nothing.
fn Table.always_overlap(self, first: Size, second: Size) -> Bool {
  @columns.all(column => column.options[second].any(kind => {
    column.options[first].any(taken => kind.overlaps(taken))
  }))
}

// If the pool clashes, returns a group within it that needs every one of its overloads to clash.
fn Table.group_among(self, pool: [Size]) -> Group? {
  proved require are_candidates(@shapes, @count, pool) and is_ascending(pool)
  claim if result is some(group) { is_true(@shapes, @count, group) }
  claim if result is none { has_no_clash(@shapes, @count, pool) }

  overlaps = try @overlaps_among(pool)
  named = pool.filter(overload => overlaps.any(at => at.first == overload or at.second == overload))
  var group = Group { overloads: if @count == 0 { copy pool[..2] } else { named }, overlaps }
  for spare in reverse named {
    invariant is_true(@shapes, @count, group)

    fewer = group.overloads.filter(overload => overload != spare)
    if @as_group(fewer) is some(smaller) { group = smaller }
  }

  group
}

fn Table.as_group(self, members: [Size]) -> Group? {
  proved require are_candidates(@shapes, @count, members) and is_ascending(members)
  claim if result is some(group) { is_true(@shapes, @count, group) }

  Group { overloads: members, overlaps: try @overlaps_among(members) }
}

// Returns an overlap for each position, or none if these candidates don't clash.
fn Table.overlaps_among(self, members: [Size]) -> List<Overlap>? {
  proved require are_candidates(@shapes, @count, members) and is_ascending(members)
  claim if result is some(overlaps) {
    members.size >= 2 and overlaps.size == @count and explains(@shapes, @count, overlaps, members)
  }

  claim if result is none {
    members.size < 2
      or any position in 0..@count { are_apart_at(@shapes, @count, position, members) }
  }

  if members.size < 2 { return none }

  var overlaps = List<Overlap>()
  for position in 0..@count { overlaps.push(try @overlap_at(position, members)) }
  overlaps
}

fn Table.overlap_at(self, position: Size, members: [Size]) -> Overlap? {
  require position < @count
  proved require are_candidates(@shapes, @count, members) and is_ascending(members)
  claim if result is none { are_apart_at(@shapes, @count, position, members) }
  claim if result is some(overlap) {
    members.has(overlap.first)
      and members.has(overlap.second)
      and both_expect(@shapes, @count, position, overlap.first, overlap.second, overlap.kind)
  }

  var search = Search(@columns[position], members)
  search.next()
}
