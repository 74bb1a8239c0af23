// Each parameter takes one kind.
fn shape(kinds: [Kind], optional: Size = 0) -> Shape {
  Shape { parameters: kinds.map(kind => List.filled(1, kind)), required: kinds.size - optional }
}

fn position_used(shapes: [Shape], count: Size) -> Size? {
  :by_argument(position, _) = decide(shapes, count) else return none
  position
}

fn selection(branches: [Branch], arguments: [Value]) -> Selection {
  select(branches, arguments, Hierarchy([], Map()))
}

test "an overload has a branch for each count that it takes, and other counts have none" {
  found = plan([shape([:string, :list, :null, :null], optional: 2), shape([])])
  expect found.clashes == []
  expect found.branches.map(branch => (branch.count, branch.decision))
    == [(0, :only(1)), (2, :only(0)), (3, :only(0)), (4, :only(0))]
}

test "the leftmost position that separates all the candidates is used" {
  expect position_used([shape([:string, :list]), shape([:number, :null])], 2) == 0
  expect position_used([shape([:null, :list]), shape([:number, :null]), shape([:null, :record])], 2)
    == 1
}

test "an overload that takes another count is no obstacle, and gets no check" {
  expect decide([shape([:list, :list]), shape([:list]), shape([:null])], 1)
    == :by_argument(0, [Check { kinds: [:list], option: 1 }, Check { kinds: [:null], option: 2 }])
}

test "only the counts that can't be separated clash" {
  found = plan([shape([:string, :list], optional: 1), shape([:string, :null], optional: 1)])
  expect found.branches.map(branch => branch.count) == [2]
  expect found.clashes == [Clash { count: 1 }]
}

test "two overloads that take no arguments clash" {
  expect plan([shape([]), shape([:list], optional: 1)]).clashes == [Clash { count: 0 }]
}

test "two optional parameters overlap when they're missing, except in the last position" {
  shapes = [shape([:string, :list], optional: 2), shape([:number, :list], optional: 2)]
  expect position_used(shapes, 1) == 0
  expect decide(shapes, 2) fails Clash { .. }
}

test "only the missing arguments at the end aren't counted" {
  expect argument_count([]) == 0
  expect argument_count([:undefined, :undefined]) == 0
  expect argument_count([:undefined, :null, :undefined]) == 2
}

test "a call is sent by its count, and then by one argument's kind" {
  branches = plan([shape([:null, :list]), shape([:null, :string], optional: 1)]).branches
  expect selection(branches, []) == :wrong_count
  expect selection(branches, [:null, :undefined]) == :selected(1, 0, none)
  expect selection(branches, [:null, :list(Frozen.of([]))]) == :selected(0, 1, 0)
  expect selection(branches, [:null, :number(1.0)]) == :selected(1, 1, 2)
  expect selection(branches, [:null, :null]) == :wrong_kind(1)
  expect selection(branches, [:null, :null, :null]) == :wrong_count
}

test "a missing argument goes to the overload in which it's optional" {
  branches = plan([shape([:list, :null]), shape([:string, :null], optional: 2)]).branches
  expect selection(branches, [:undefined, :null]) is :selected(1, _, _)
}
