// Each parameter takes one kind.
fn shape(kinds: [Kind], optional: Size = 0) -> Shape {
  Shape { parameters: kinds.map(kind => List.filled(1, kind)), required: kinds.size - optional }
}

fn position_used(shapes: [Shape], count: Size) -> Size? {
  :by_argument(position, _) = decide(shapes, count) else return none
  position
}

test "an overload has a branch for each count that it takes, and other counts have none" {
  found = plan([shape([:string, :list, :null, :null], optional: 2), shape([])])
  expect found.clashes == []
  expect found.branches.map(branch => (branch.count, branch.decision))
    == [(0, :only(1)), (2, :only(0)), (3, :only(0)), (4, :only(0))]
}

test "the leftmost position that separates all the candidates is used" {
  expect position_used([shape([:string, :list]), shape([:number, :null])], 2) == 0
  expect position_used([shape([:null, :list]), shape([:number, :null]), shape([:null, :record])], 2)
    == 1
}

test "an overload that takes another count is no obstacle, and gets no check" {
  expect decide([shape([:list, :list]), shape([:list]), shape([:null])], 1)
    == :by_argument(0, [Check { kinds: [:list], option: 1 }, Check { kinds: [:null], option: 2 }])
}

test "only the counts that can't be separated clash" {
  found = plan([shape([:string, :list], optional: 1), shape([:string, :null], optional: 1)])
  expect found.branches.map(branch => branch.count) == [2]
  expect found.clashes
    == [Clash { count: 1, overlaps: [Overlap { first: 0, second: 1, kind: :string }] }]
}

test "two overloads that take no arguments clash" {
  expect plan([shape([]), shape([:list], optional: 1)]).clashes
    == [Clash { count: 0, overlaps: [] }]
}

test "two optional parameters overlap when they're missing, except in the last position" {
  shapes = [shape([:string, :list], optional: 2), shape([:number, :list], optional: 2)]
  expect position_used(shapes, 1) == 0
  expect decide(shapes, 2) fails Clash { .. }
}
