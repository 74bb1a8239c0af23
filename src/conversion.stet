// Generates the steps that convert a value to each of a draft's types. The prose module prints
// them and the convert module executes them.
import ./choice
import ./draft { Draft, Field, Presence, Type }
import ./hierarchy { Hierarchy }
import ./value { Kind }

// The steps for each type, by its spelling. Steps refer to other types in the same way, and name an
// interface without its descendants, which `interfaces` knows.
pub data Conversions { steps: Map<Text, List<Step>>, interfaces: Hierarchy }

// Each step either fails, or passes a value on to the next.
pub type Step =
  | expect_kind(List<Kind>)
  | expect_word(List<Text>)
  | expect_safe_integer
  | number_to_boolean
  | string_to_boolean
  | boolean_to_number
  | string_to_number
  | boolean_to_string
  | number_to_string
  | null_to_record
  | drop_fraction
  | convert_items(type: Text)
  | convert_members(List<Binding>)
  | convert_by_kind(List<Route>)

// How one parameter or member gets its value.
pub data Binding { name: Text, type: Text, presence: Presence }

// Sends a value of any of these kinds to one member of a union.
pub data Route { kinds: List<Kind>, type: Text }

// Up to here, every integer has a 64-bit float of its own.
pub const max_safe_integer = (1 << 53) - 1

pub fn for_draft(draft: Draft) -> Conversions {
  interfaces = draft.interfaces()
  var steps = Map<Text, List<Step>>()
  for field in draft.fields() {
    for type in field.type.parts() {
      spelling = type.spelling()
      if not steps.has(spelling) { steps[spelling] = steps_for(type, draft, interfaces) }
    }
  }

  Conversions { steps, interfaces }
}

// Returns the same steps, except that a missing member stays missing and doesn't get its default.
pub fn without_defaults(take conversions: Conversions) -> Conversions {
  for _, edit steps in conversions.steps {
    for edit step in steps {
      if edit step is :convert_members(bindings) {
        for edit binding in bindings {
          if binding.presence is :defaulted(_) { binding.presence = :optional }
        }
      }
    }
  }

  conversions
}

pub fn binding_for(field: Field) -> Binding {
  Binding { name: field.name, type: field.type.spelling(), presence: field.presence }
}

fn steps_for(type: Type, draft: Draft, interfaces: Hierarchy) -> List<Step> {
  expect_primitive = Step.expect_kind(copy choice.primitives[..])
  match type {
    :null => [:expect_kind([:null])]
    :boolean => [expect_primitive, :number_to_boolean, :string_to_boolean]
    :number => [expect_primitive, :boolean_to_number, :string_to_number]
    :integer => steps_for(:number, draft, interfaces) + [:drop_fraction, :expect_safe_integer]
    :string => [expect_primitive, :boolean_to_string, :number_to_string]
    :list(item) => [:expect_kind([:list]), :convert_items(item.spelling())]
    :union(members) => union_steps(members, draft, interfaces)
    :named(name) => match draft.definition(name) {
      :enumeration(words) => steps_for(:string, draft, interfaces) + [:expect_word(words)]
      :record(_) => record_steps(draft.members_of(name).map(binding_for))
      :interface(_) => [:expect_kind([:object(interfaces.place(name))])]
    }
  }
}

// The last of these steps, if they're a record's. What `convert.convert_value` claims about records
// covers only steps in this order.
pub spec fn members_step_in(steps: [Step]) -> Step? {
  [:expect_kind(kinds), :null_to_record, last] = steps else return none
  if kinds == [:record, :null] and last is :convert_members(_) { last } else { none }
}

fn record_steps(take members: List<Binding>) -> List<Step> {
  // Without this, a change to the steps would leave those claims true, but about no record.
  claim members_step_in(result) is some(:convert_members(bindings)) and identical(bindings, members)

  [:expect_kind([:record, :null]), :null_to_record, :convert_members(members)]
}

fn union_steps(members: [Type], draft: Draft, interfaces: Hierarchy) -> List<Step> {
  checks = choice.checks_for(members.map(member => draft.kinds_of(member, interfaces)))
  routes = checks.map(check => Route { kinds: check.kinds, type: members[check.option].spelling() })
  [:expect_kind(routes.flat_map(route => route.kinds)), :convert_by_kind(routes)]
}
