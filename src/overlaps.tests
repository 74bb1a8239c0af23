import ./families { instance }
import ./hierarchy { Hierarchy }

// Both searches have to agree with what's expected.
fn expect_overlaps(options: [List<Kind>], expected: [Overlap]) {
  expect all_overlaps(options) == expected
  expect has_overlap(options) == not expected.is_empty()
}

test "options overlap only if two of them share a kind" {
  expect_overlaps([], [])
  expect_overlaps([[:string, :string], [instance("A")], [instance("B"), :null]], [])
  expect_overlaps(
    [[:list], [:string, :null], [:number, :null]],
    [Overlap { first: 1, second: 2, kind: :null }],
  )
}

test "an interface overlaps its ancestor, at the descendant, and not its sibling" {
  (a, c, d) = (instance("A"), instance("C"), instance("D"))
  expect_overlaps([[c], [d], [instance("B")]], [])
  expect_overlaps([[a], [c]], [Overlap { first: 0, second: 1, kind: c }])
  expect_overlaps([[c], [a]], [Overlap { first: 0, second: 1, kind: c }])
}

// Each option takes one of these kinds. The model compares every pair.
fn expect_first_overlaps(picked: [Kind]) {
  var expected = List<Overlap>()
  for second, kind in picked {
    first = picked[..second].find_where(earlier => kind.overlaps(earlier)) else continue
    expected.push(Overlap { first, second, kind: kind.narrower(picked[first]) })
  }

  expect_overlaps(picked.map(kind => List.filled(1, kind)), expected)
}

test "each option is paired with the first earlier one that it overlaps, among any five" {
  kinds = [instance("A"), instance("B"), instance("C"), instance("D"), Kind.null]
  for code in 0..5.pow(5) {
    expect_first_overlaps(List.filled_by(5, at => kinds[code / 5.pow(at) % 5]))
  }
}

type Picks = List<Size> where it.size <= 20

// Each of `picks` is one of the interfaces, or else null, so some are named twice and some never.
test "each option is paired with the first earlier one that it overlaps, in any family" (
  parents: Picks,
  picks: Picks,
) {
  (names, links) = families.drawn(parents)
  interfaces = Hierarchy(names, Map.of_pairs(links))
  kinds = names.map(name => Kind.object(interfaces.place(name))) + [:null]
  expect_first_overlaps(picks.map(pick => kinds[pick % kinds.size]))
}
