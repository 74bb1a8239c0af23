import ./families { instance }
import ./hierarchy { Hierarchy }

test "options overlap only if two of them share a kind" {
  expect find_overlap([]) is none
  expect find_overlap([[:string, :string], [instance("A")], [instance("B"), :null]]) is none
  expect find_overlap([[:list], [:string, :null], [:number, :null]])
    == some(Overlap { first: 1, second: 2, kind: :null })
}

test "an interface overlaps its ancestor, at the descendant, and not its sibling" {
  (a, c, d) = (instance("A"), instance("C"), instance("D"))
  expect find_overlap([[c], [d], [instance("B")]]) is none
  expect find_overlap([[a], [c]]) == some(Overlap { first: 0, second: 1, kind: c })
  expect find_overlap([[c], [a]]) == some(Overlap { first: 0, second: 1, kind: c })
}

// Each option takes one of these kinds. The model compares every pair.
fn expect_first_overlaps(picked: [Kind]) {
  var expected = List<Overlap>()
  for second, kind in picked {
    first = picked[..second].find_where(earlier => kind.overlaps(earlier)) else continue
    expected.push(Overlap { first, second, kind: kind.narrower(picked[first]) })
  }

  expect all_overlaps(picked.map(kind => List.filled(1, kind))) == expected
}

test "each option is paired with the first earlier one that it overlaps, among any five" {
  kinds = [instance("A"), instance("B"), instance("C"), instance("D"), Kind.null]
  for code in 0..5.pow(5) {
    expect_first_overlaps(List.filled_by(5, at => kinds[code / 5.pow(at) % 5]))
  }
}

type Picks = List<Size> where it.size <= 20

// Interface n has any earlier one as its parent, or none, as `parents[n]` says. Each of `picks` is
// one of them, or else null, so some interfaces are named twice and some never.
test "the same holds for any options among any families" (parents: Picks, picks: Picks) {
  names = List.filled_by(parents.size, at => "T{at}")
  var links = Map<Text, Text>()
  for at, parent in parents {
    if parent % (at + 1) < at { links[names[at]] = names[parent % (at + 1)] }
  }

  interfaces = Hierarchy(names, links)
  kinds = names.map(name => Kind.object(interfaces.place(name))) + [:null]
  expect_first_overlaps(picks.map(pick => kinds[pick % kinds.size]))
}
