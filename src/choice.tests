import ./hierarchy { Hierarchy }

// A and B are unrelated, and C and D are children of A.
fn instance(interface: Str) -> Kind {
  parents: Map<Text, Text> = Map.of_pairs([("C", "A"), ("D", "A")])
  :object(Hierarchy(["A", "B", "C", "D"], parents).place(interface))
}

fn chosen(options: [List<Kind>], kind: Kind) -> Size? {
  checks = checks_for(options)
  checks[try first_passed(checks, kind)].option
}

test "options overlap only if two of them share a kind" {
  expect find_overlap([]) is none
  expect find_overlap([[:string, :string], [instance("A")], [instance("B"), :null]]) is none
  expect find_overlap([[:list], [:string, :null], [:number, :null]])
    == some(Overlap { first: 1, second: 2, kind: :null })
}

test "a value goes to the option that takes its kind" {
  options: List<List<Kind>> = [[:string], [:boolean, :null], [instance("A")]]
  expect chosen(options, :boolean) == 1
  expect chosen(options, :null) == 1
  expect chosen(options, instance("A")) == 2
  expect chosen(options, instance("B")) is none
}

test "a primitive that no option takes goes to a string, else a number, else a boolean" {
  expect chosen([[:number], [:string]], :boolean) == 1
  expect chosen([[:boolean], [:string]], :number) == 1
  expect chosen([[:boolean], [:number]], :string) == 1
  expect chosen([[:list], [:boolean]], :string) == 1
  expect chosen([[:list], [:record]], :string) is none
}

test "null goes to the option that takes a record, by the last check" {
  expect checks_for([[:record], [:number]]) == [
    Check { kinds: [:record], option: 0 },
    Check { kinds: [:number], option: 1 },
    Check { kinds: [:string, :boolean], option: 1 },
    Check { kinds: [:null], option: 0 },
  ]
}

test "an option that takes null keeps it, and a record gets no check for it" {
  expect chosen([[:record], [:null]], :null) == 1
  expect chosen([[:null], [:record]], :null) == 0
  expect checks_for(each([[:record], [:null]], [[:list], [:record, :null]])).size == 2
}

test "no other kind falls back" {
  expect chosen([[:string], [:number]], each(:missing, :null, :list, :record)) is none
  expect chosen([[:record], [instance("A")]], each(:missing, :boolean, :number, :list)) is none
  expect chosen([[:null], [:list]], :record) is none
}

test "an interface overlaps its ancestor, at the descendant, and not its sibling" {
  (a, c, d) = (instance("A"), instance("C"), instance("D"))
  expect find_overlap([[c], [d], [instance("B")]]) is none
  expect find_overlap([[a], [c]]) == some(Overlap { first: 0, second: 1, kind: c })
  expect find_overlap([[c], [a]]) == some(Overlap { first: 0, second: 1, kind: c })
}

test "an instance goes to the option that takes its ancestor, and never the reverse" {
  expect chosen([[instance("B")], [instance("A")]], instance("C")) == 1
  expect chosen([[instance("C")], [:string]], instance(each("A", "B", "D", "Undefined"))) is none
}

// Each option takes one of these kinds. The model compares every pair.
fn expect_first_overlaps(picked: [Kind]) {
  var expected = List<Overlap>()
  for second, kind in picked {
    first = picked[..second].find_where(earlier => kind.overlaps(earlier)) else continue
    expected.push(Overlap { first, second, kind: kind.narrower(picked[first]) })
  }

  expect all_overlaps(picked.map(kind => List.filled(1, kind))) == expected
}

test "each option is paired with the first earlier one that it overlaps, among any five" {
  kinds = [instance("A"), instance("B"), instance("C"), instance("D"), Kind.null]
  for code in 0..5.pow(5) {
    expect_first_overlaps(List.filled_by(5, at => kinds[code / 5.pow(at) % 5]))
  }
}

type Picks = List<Size> where it.size <= 20

// Interface n has any earlier one as its parent, or none, as `parents[n]` says. Each of `picks` is
// one of them, or else null, so some interfaces are named twice and some never.
test "the same holds for any options among any families" (parents: Picks, picks: Picks) {
  names = List.filled_by(parents.size, at => "T{at}")
  var links = Map<Text, Text>()
  for at, parent in parents {
    if parent % (at + 1) < at { links[names[at]] = names[parent % (at + 1)] }
  }

  interfaces = Hierarchy(names, links)
  kinds = names.map(name => Kind.object(interfaces.place(name))) + [:null]
  expect_first_overlaps(picks.map(pick => kinds[pick % kinds.size]))
}
