// The model climbs from parent to parent.
fn descends(parents: Map<Text, Text>, name: Str, ancestor: Str) -> Bool {
  name == ancestor or (parents.get(name) is some(parent) and descends(parents, parent, ancestor))
}

// Definition n has any earlier one as its parent, or none, as `picks[n]` says.
fn expect_ancestry(picks: [Size], is_reversed: Bool) {
  names = List.filled_by(picks.size, at => "D{at}")
  var links = List<(Text, Text)>()
  for at, pick in picks {
    if pick % (at + 1) < at { links.push((names[at], names[pick % (at + 1)])) }
  }

  parents = Map.of_pairs(if is_reversed { links.reversed() } else { links })
  made = Hierarchy(if is_reversed { names.reversed() } else { names }, parents)
  expect made.places.keys().sorted() == names.sorted()
  for name in names + ["Undefined"] {
    for other in names {
      expect made.place(name).is_within(made.place(other)) == descends(parents, name, other)
    }
  }
}

test "a place is within its own and its ancestors', and no other, in every forest of six" {
  is_reversed = each(false, true)
  for code in 0..720 {
    expect_ancestry([1, 1, 2, 6, 24, 120].map(weight => Size(code / weight)), is_reversed)
  }
}

type Picks = List<Size> where it.size <= 40

test "a place is within its own and its ancestors', and no other, in larger forests" (
  picks: Picks,
  is_reversed: Bool,
) {
  expect_ancestry(picks, is_reversed)
}
