// Finds the overloads that are at fault when an argument count's candidates can't be told apart.
import ./choice { Overlap }
import ./dispatch { Shape }
import ./value { Kind }

// Overloads that clash among themselves, in ascending order, with a reason for each position.
pub data Group { overloads: List<Size>, overlaps: List<Overlap> }

// The problem is reported at this overload.
pub fn Group.last(self) -> Size { @overloads[@overloads.size - 1] }

// `columns` has the kinds that each overload expects at each position, in a call of this count.
type Table { shapes: [Shape], count: Size, columns: List<List<List<Kind>>> }

fn Table.new(shapes: [Shape], count: Size) -> Table {
  columns = List.filled_by(count, position => shapes.map(shape => shape.kinds_at(count, position)))
  Table { shapes, count, columns }
}

// The groups so far, the candidates that are in none, and the candidates that are the last of none.
type Findings { groups: List<Group>, unshown: List<Size>, unblamed: List<Size> }

fn Findings.add(edit self, take group: Group) {
  @unshown.retain(overload => not group.overloads.has(overload))
  @unblamed.retain(overload => overload != group.last())
  @groups.push(group)
}

// There can be exponentially many groups, so this returns enough of them that every clash has
// two of its overloads shown, and none is left once the last overload of each group is taken out.
pub fn find(shapes: [Shape], count: Size) -> List<Group> {
  table = Table(shapes, count)
  var candidates = List<Size>()
  for overload, shape in shapes {
    if shape.takes(count) { candidates.push(overload) }
  }

  var found = Findings { groups: [], unshown: candidates, unblamed: candidates }
  for overload in candidates {
    if table.pair_ending_at(overload) is some(pair) { found.add(pair) }
  }

  // Any other clash takes three or more overloads. Groups that share none are the easiest to read.
  while table.group_among(found.unshown) is some(group) { found.add(group) }

  // An overload that's shown already may be in a second clash, with some that aren't.
  for shown in candidates {
    if found.unshown.has(shown) { continue }
    while table.group_among(joined(found.unshown, shown)) is some(group) { found.add(group) }
  }

  while table.group_among(found.unblamed) is some(group) { found.add(group) }

  found.groups
}

fn joined(pool: [Size], overload: Size) -> List<Size> {
  var members = copy pool
  members.insert(pool.partition_point(other => other < overload), overload)
  members
}

// Pairs an overload with the first earlier one that it overlaps at every position.
fn Table.pair_ending_at(self, second: Size) -> Group? {
  for first in 0..second {
    if @shapes[first].takes(@count) and @always_overlap(first, second) {
      return @as_group([first, second])
    }
  }

  none
}

// This is asked of every pair, so it builds nothing.
fn Table.always_overlap(self, first: Size, second: Size) -> Bool {
  @columns.all(column => column[second].any(kind => column[first].has(kind)))
}

// If the pool clashes, returns a group within it that needs every one of its overloads to clash.
fn Table.group_among(self, pool: [Size]) -> Group? {
  overlaps = try @overlaps_among(pool)
  named = pool.filter(overload => overlaps.any(at => at.first == overload or at.second == overload))
  var group = Group { overloads: if @count == 0 { copy pool[..2] } else { named }, overlaps }
  for spare in reverse named {
    fewer = group.overloads.filter(overload => overload != spare)
    if @as_group(fewer) is some(smaller) { group = smaller }
  }

  group
}

fn Table.as_group(self, members: [Size]) -> Group? {
  Group { overloads: members, overlaps: try @overlaps_among(members) }
}

// Returns an overlap for each position, or none if these candidates don't clash.
fn Table.overlaps_among(self, members: [Size]) -> List<Overlap>? {
  if members.size < 2 { return none }

  var overlaps = List<Overlap>()
  for position in 0..@count { overlaps.push(try @overlap_at(position, members)) }
  overlaps
}

// Unlike `choice.find_overlap`, this takes linear time, since it's repeated for each group.
fn Table.overlap_at(self, position: Size, members: [Size]) -> Overlap? {
  var takers = Map<Kind, Size>()
  for second in members {
    for kind in @columns[position][second] {
      first = takers.get_or_insert(kind, second)
      if first != second { return Overlap { first, second, kind } }
    }
  }

  none
}
