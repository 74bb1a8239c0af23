// Writes a program's steps in English, for the text of a standard.
import ./conversion { Binding, Step }
import ./dispatch { Branch }
import ./program { Operation, Program }
import ./tokens
import ./value { Kind }

const conventions = """
  A value is missing if it is left out or is undefined.
  A TypeError ends all the steps in progress, so nothing is converted after one.
  """

// What the steps mean by a number, and by spelling one.
const number_rules: List<Text> = [
  "A number is a finite 64-bit float (IEEE 754), and -0 is the same as 0.",
  "A decimal is an optional + or -, one or more digits from 0 to 9 with at most one point before, "
    + "among or after them, and an optional exponent. "
    + "An exponent is e or E, an optional + or -, and one or more digits.",
  "A string spells a number if all of it is a decimal that rounds to a finite float. "
    + "It spells the nearest float, with ties going to even.",
  "A number's spelling is what ECMAScript's Number::toString gives. "
    + "It has the fewest significant digits that spell the number, and an exponent only if the "
    + "number's size is below 0.000001 but not 0, or is at least 1e+21, "
    + "as in 0, 1000000, -0.5, 1e-7 and 1.5e+21.",
]

const inheritance_rules: List<Text> = [
  "An instance of an interface is also an instance of all its ancestors.",
  "An interface has its parent's operations, except those whose names it declares itself.",
]

// A numbered step, and the substeps under it.
data Item { text: Text, substeps: List<Text> = [] }

pub fn write(generated: Program) -> Text {
  numbers = section("Numbers:", number_rules.map(text => Item { text }))
  var sections: List<Text> = [conventions, numbers]
  parents = generated.conversions.interfaces.parents
  if not parents.is_empty() { sections.push(inheritance_section(parents)) }

  for name, operation in generated.operations { sections.push(operation_section(name, operation)) }
  for type, steps in generated.conversions.steps { sections.push(conversion_section(type, steps)) }
  sections.join("\n\n") + "\n"
}

fn inheritance_section(parents: Map<Text, Text>) -> Text {
  links = parents.map((interface, parent) => "The parent of {interface} is {parent}.")
  section("Inheritance:", (inheritance_rules + links).map(text => Item { text }))
}

fn operation_section(name: Str, operation: Operation) -> Text {
  var items: List<Item> = [
    Item { text: "Let count be the number of arguments, ignoring missing ones at the end." },
  ]
  for branch in operation.branches { items.push(branch_item(branch, operation)) }
  items.push(Item { text: "Otherwise, throw a TypeError." })

  for overload, body in operation.bodies {
    var substeps = List<Text>()
    for position, binding in body.bindings {
      substeps.push(binding_sentence(binding, "argument {position + 1}"))
    }

    names = body.bindings.map(variable).join(", ")
    substeps.push("Call overload {overload + 1} with ({names}), and stop.")
    items.push(Item { text: "For overload {overload + 1}, {body.signature}:", substeps })
  }

  section("To call {name}:", items)
}

fn branch_item(branch: Branch, operation: Operation) -> Item {
  match branch.decision {
    :only(overload) => Item { text: "If count is {branch.count}, {select(overload, operation)}." }
    :by_argument(position, checks) => Item {
      text: "If count is {branch.count}, look at argument {position + 1}:",
      substeps: checks.map(
        check => "If it is {one_of(check.kinds)}, {select(check.option, operation)}."
      ) + ["Otherwise, throw a TypeError."],
    }
  }
}

fn select(overload: Size, operation: Operation) -> Text {
  "select overload {overload + 1} and go to step {operation.body_step(overload)}"
}

// `source` says where the value is found, as in "argument 2".
fn binding_sentence(binding: Binding, source: Str) -> Text {
  name = variable(binding)
  if_missing = match binding.presence {
    :required => "throw a TypeError"
    :optional => "leave {name} missing"
    :defaulted(default) => "let {name} be {default.literal()} converted to {binding.type}"
  }

  "If {source} is missing, {if_missing}. "
    + "Otherwise, let {name} be {source} converted to {binding.type}."
}

// The marks keep a parameter named count or value apart from those words in the steps.
fn variable(binding: Binding) -> Text { "`{binding.name}`" }

fn conversion_section(type: Str, steps: [Step]) -> Text {
  section(
    "To convert a value to {type}:",
    steps.map(step_item) + [Item { text: "Return the value." }],
  )
}

fn step_item(step: Step) -> Item {
  limit = conversion.max_safe_integer
  text: Text = match step {
    :expect_kind(kinds) => "Unless the value is {one_of(kinds)}, throw a TypeError."
    :expect_word(words) => {
      "Unless the value is {alternatives(words.map(word => tokens.quote(word)))}, throw a TypeError."
    }
    :expect_safe_integer => "If the value is below -{limit} or above {limit}, throw a TypeError."
    :number_to_boolean =>
      "If the value is a number, replace it with false if it is 0, or else true."
    :string_to_boolean =>
      "If the value is a string, replace it with false if it is empty, or else true."
    :boolean_to_number => "If the value is a boolean, replace true with 1 and false with 0."
    :string_to_number => "If the value is a string, replace it with the number that it spells, "
      + "or throw a TypeError if it spells none."
    :boolean_to_string => `If the value is a boolean, replace it with "true" or "false".`
    :number_to_string => "If the value is a number, replace it with its spelling."
    :null_to_record => "If the value is null, replace it with an empty record."
    :drop_fraction => "Round the value toward 0 to a whole number."
    :convert_items(type) =>
      "Replace each item, from first to last, with that item converted to {type}."
    :convert_members(bindings) => return Item {
      text: "Replace the value with a record of only the members that these steps define:",
      substeps: bindings.map(
        binding => binding_sentence(binding, "the value's {variable(binding)}")
      ),
    }
    :convert_by_kind(routes) => return Item {
      text: "Replace the value as the first of these steps that applies says:",
      substeps: routes.map(route => "If it is {one_of(route.kinds)}, convert it to {route.type}."),
    }
  }

  Item { text }
}

fn section(heading: Str, items: [Item]) -> Text {
  var lines: List<Text> = [heading]
  for index, item in items {
    number = index + 1
    lines.push("  {number}. {item.text}")
    for at, text in item.substeps { lines.push("    {program.substep(number, at)}. {text}") }
  }

  lines.join("\n")
}

fn one_of(kinds: [Kind]) -> Text { alternatives(kinds.map(kind => kind.phrase())) }

// Joins phrases as in "a, b or c".
fn alternatives(phrases: [Text]) -> Text {
  require not phrases.is_empty()

  last = phrases.size - 1
  if last == 0 { phrases[0] } else { phrases[..last].join(", ") + " or " + phrases[last] }
}
