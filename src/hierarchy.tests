import ./families

// The model climbs from parent to parent.
fn descends(parents: Map<Text, Text>, name: Str, ancestor: Str) -> Bool {
  name == ancestor or (parents.get(name) is some(parent) and descends(parents, parent, ancestor))
}

fn expect_ancestry(picks: [Size], is_reversed: Bool) {
  (names, links) = families.drawn(picks)
  parents = Map.of_pairs(if is_reversed { links.reversed() } else { links })
  made = Hierarchy(if is_reversed { names.reversed() } else { names }, parents)
  expect made.places.keys().sorted() == names.sorted()
  for name in names + ["Undefined"] {
    for other in names {
      expect made.place(name).is_within(made.place(other)) == descends(parents, name, other)
    }
  }
}

test "a place is within its own and its ancestors', and no other, in every forest of six" {
  is_reversed = each(false, true)
  for code in 0..720 {
    expect_ancestry([1, 1, 2, 6, 24, 120].map(weight => Size(code / weight)), is_reversed)
  }
}

type Picks = List<Size> where it.size <= 40

test "a place is within its own and its ancestors', and no other, in larger forests" (
  picks: Picks,
  is_reversed: Bool,
) {
  expect_ancestry(picks, is_reversed)
}
