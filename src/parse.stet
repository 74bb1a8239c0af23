// Reads the text of a draft. It stops at the first mistake, with a scan.ParseError.
import scan { Scanner }
import ./draft { Definition, Draft, Field, Overload, Parent, Presence, Type }
import ./tokens
import ./value

pub fn read_draft(text: Str) -> Draft {
  var input = tokens.scanner(text), definitions = Map<Text, Definition>()
  var parents = Map<Text, Parent>()
  while input.skip_to_token() is not none {
    if tokens.eat_keyword(edit input, "enum") {
      name = read_new_name(edit input, definitions)
      input.expect_token("\{")
      definitions[name] = :enumeration(read_words(edit input))
    } else if tokens.eat_keyword(edit input, "record") {
      name = read_heading(edit input, definitions, edit parents)
      definitions[name] = :record(read_members(edit input))
    } else if tokens.eat_keyword(edit input, "interface") {
      name = read_heading(edit input, definitions, edit parents)
      definitions[name] = :interface(read_operations(edit input))
    } else {
      fail input.error("expected `enum`, `record` or `interface`")
    }
  }

  Draft { definitions, parents }
}

// Reads a record's or an interface's name, its parent if it has one, and the brace after them.
fn read_heading(
  edit input: Scanner,
  earlier: Map<Text, Definition>,
  edit parents: Map<Text, Parent>,
) -> Text {
  offset = tokens.next_offset(edit input)
  name = read_new_name(edit input, earlier)
  if input.eat_token(":") { parents[name] = read_parent(edit input, offset) }
  input.expect_token("\{")
  name
}

// A built-in type is read too, since it's refused only at the stage of names.
fn read_parent(edit input: Scanner, offset: Size) -> Parent {
  name = tokens.read_name(edit input, "a parent's name")
  if name == "list" and input.skip_to_token() is some('<') {
    return Parent { name: read_list_type(edit input, 0).spelling(), is_built_in: true, offset }
  }

  Parent { name, is_built_in: is_built_in(name), offset }
}

fn read_new_name(edit input: Scanner, earlier: Map<Text, Definition>) -> Text {
  start = tokens.next_offset(edit input)
  name = tokens.read_name(edit input, "a name")
  if is_built_in(name) { fail input.error_at(start, "{name} is a built-in type") }

  if earlier.has(name) { fail input.error_at(start, "{name} is defined twice") }

  name
}

fn read_words(edit input: Scanner) -> List<Text> {
  var words = Set<Text>()
  loop {
    start = tokens.next_offset(edit input)
    word = tokens.read_string(edit input)
    if words.has(word) {
      fail input.error_at(start, "{tokens.quote(word)} is listed twice")
    }

    words.add(word)

    tokens.end_item(edit input, "}")
    if input.eat_token("}") { return words.keys() }
  }
}

fn read_members(edit input: Scanner) -> List<Field> {
  var members = List<Field>(), names = Set<Text>()
  while not input.eat_token("}") {
    members.push(read_field(edit input, edit names, "a member's name"))
    input.expect_token(";")
  }

  members
}

fn read_operations(edit input: Scanner) -> Map<Text, List<Overload>> {
  var operations = Map<Text, List<Overload>>()
  while not input.eat_token("}") {
    offset = input.offset()
    name = tokens.read_name(edit input, "an operation's name")
    input.expect_token("(")
    parameters = read_parameters(edit input)
    input.expect_token(";")
    operations.get_or_insert(name, []).push(Overload { name, parameters, offset })
  }

  operations
}

fn read_parameters(edit input: Scanner) -> List<Field> {
  var parameters = List<Field>(), names = Set<Text>()
  while not input.eat_token(")") {
    parameter = read_field(edit input, edit names, "a parameter's name")
    follows_optional = parameters.last() is some(last) and last.presence is not :required
    if follows_optional and parameter.presence is :required {
      fail input.error_at(parameter.offset, "a required parameter can't follow an optional one")
    }

    parameters.push(parameter)
    tokens.end_item(edit input, ")")
  }

  parameters
}

// Reads `name: type`, `name?: type` or `name: type = default`, and adds the name to `names`.
fn read_field(edit input: Scanner, edit names: Set<Text>, wanted: Str) -> Field {
  offset = tokens.next_offset(edit input)
  name = tokens.read_name(edit input, wanted)
  if names.has(name) { fail input.error_at(offset, "{name} is declared twice") }
  names.add(name)

  var presence: Presence = if input.eat_token("?") { :optional } else { :required }
  input.expect_token(":")
  type = read_type(edit input, 0)
  if input.eat_token("=") { presence = :defaulted(value.read(edit input)) }

  Field { name, type, presence, offset }
}

// `depth` counts the lists that the type is inside.
fn read_type(edit input: Scanner, depth: Size) -> Type {
  var members: List<Type> = [read_single_type(edit input, depth)]
  while input.eat_token("|") { members.push(read_single_type(edit input, depth)) }
  if members.size == 1 { members.remove(0) } else { :union(members) }
}

fn read_single_type(edit input: Scanner, depth: Size) -> Type {
  if depth > tokens.max_nesting {
    fail input.error("this type is nested more than {tokens.max_nesting} deep")
  }

  name = tokens.read_name(edit input, "a type")
  if name != "list" { return built_in(name) else :named(name) }
  read_list_type(edit input, depth)
}

// Reads what follows the word `list`.
fn read_list_type(edit input: Scanner, depth: Size) -> Type {
  input.expect_token("<")
  item = read_type(edit input, depth + 1)
  input.expect_token(">")
  :list(item)
}

fn is_built_in(name: Str) -> Bool { name == "list" or built_in(name) is not none }

table built_in(name: Str) -> Type? {
  "null"    => :null
  "boolean" => :boolean
  "integer" => :integer
  "number"  => :number
  "string"  => :string
  else      => none
}
