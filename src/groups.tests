import ./hierarchy { Hierarchy }

// The model tries every set of overloads, and calls none of the program's code. Of the interfaces,
// `child` and `sibling` are children of `root`. `values` has a letter for each value that fits.
table SmallKind | values: Str {
  null          | "0"
  boolean       | "b"
  list          | "l"
  record        | "r"
  root          | "RCS"
  child         | "C"
  sibling       | "S"
}

type Kinds = List<SmallKind> where 1 <= it.size <= 2
type Rows = List<[Kinds; 3]> where it.size <= 7

const interfaces = Hierarchy(["R", "C", "S"], Map.of_pairs([("C", "R"), ("S", "R")]))

const kinds: List<Kind> = [
  :null,
  :boolean,
  :list,
  :record,
  :object(interfaces.place("R")),
  :object(interfaces.place("C")),
  :object(interfaces.place("S")),
]

fn values_of(kind: Kind) -> Str {
  SmallKind.all[kinds.find(kind) else panic("it's listed")].values
}

fn takes(declared: [Kind], value: u8) -> Bool { declared.any(kind => values_of(kind).has(value)) }

// Each row is an overload whose parameters are all required.
fn shapes_of(rows: Rows, count: Size) -> List<Shape> {
  rows.map(row => Shape {
    parameters: row[..count].map(cell => cell.map(kind => kinds[Int(kind)])),
    required: count,
  })
}

fn is_clash(shapes: [Shape], count: Size, members: [Size]) -> Bool {
  members.size >= 2 and every position in 0..count {
    members.any(a => members.any(b => {
      a != b
        and shapes[a].parameters[position].any(
          kind => values_of(kind).bytes.any(value => takes(shapes[b].parameters[position], value))
        )
    }))
  }
}

fn all_clashes(shapes: [Shape], count: Size) -> List<List<Size>> {
  var sets: List<List<Size>> = [[]]
  for overload in 0..shapes.size { sets.append(sets.map(set => set + [overload])) }
  sets.filter(set => is_clash(shapes, count, set))
}

fn expect_sound_and_complete(shapes: [Shape], count: Size) {
  groups = find(shapes, count)
  expect Set.of(groups.map(group => group.overloads)).size == groups.size
  for Group { overloads, overlaps } in groups {
    expect overloads.is_sorted() and is_clash(shapes, count, overloads)
    for spare in overloads {
      expect not is_clash(shapes, count, overloads.filter(other => other != spare))
    }

    expect overlaps.size == count
    for position, Overlap { first, second, kind } in overlaps {
      expect first < second and overloads.has(first) and overloads.has(second)
      expect [first, second].all(
        overload => values_of(kind).bytes
          .all(value => takes(shapes[overload].parameters[position], value))
      )
    }
  }

  for clash in all_clashes(shapes, count) {
    expect groups.any(group => clash.has(group.last()))
    expect clash.count(overload => groups.any(group => group.overloads.has(overload))) >= 2
  }
}

test "each group needs all its overloads to clash, and no clash is left over" (rows: Rows) {
  for count in 0..=3 { expect_sound_and_complete(shapes_of(rows, count), count) }
}

// Generated rows mostly clash in pairs, and these often take three overloads to clash.
test "among any four small overloads, no group has one to spare and no clash is left over" {
  three: [SmallKind; 3] = each([:null, :boolean, :list], [:root, :child, :sibling])
  for code in 0..9.pow(4) {
    rows: Rows = List.filled_by(4, overload => {
      digit = code / 9.pow(overload) % 9
      row: [Kinds; 3] = [[three[digit / 3]], [three[digit % 3]], [:null]]
      row
    })

    expect_sound_and_complete(shapes_of(rows, 2), 2)
  }
}
