// A draft as its editor wrote it. Each `offset` is a byte offset in the draft's text.
import ./hierarchy { Hierarchy }
import ./value { Kind, Value }

// `parents` has an entry for each definition that names one, in the order they're written.
pub data Draft { definitions: Map<Text, Definition>, parents: Map<Text, Parent> }

// The offset is that of the definition that names this parent.
pub data Parent { name: Text, is_built_in: Bool, offset: Size }

pub type Definition =
  | enumeration(words: List<Text>)
  | record(members: List<Field>)
  | interface(operations: Map<Text, List<Overload>>)

pub data Overload { name: Text, parameters: List<Field>, offset: Size }

// An operation's parameter or a record's member. Both follow the same rules.
pub data Field { name: Text, type: Type, presence: Presence, offset: Size }

pub type Presence = required | optional | defaulted(Value)

pub type Type =
  | null
  | boolean
  | integer
  | number
  | string
  | list(item: Type)
  | union(members: List<Type>)
  | named(Text)

// A reason to reject a draft. Each detail is a line to show under the message.
pub data Problem { offset: Size, message: Text, details: List<Text> = [] }

// Returns every parameter and every member once, in the order of the definitions that declare them.
pub fn Draft.fields(self) -> List<Field> {
  var fields = List<Field>()
  for _, definition in @definitions {
    match definition {
      :enumeration(_) => {}
      :record(members) => fields.extend(members)
      :interface(operations) => for _, overloads in operations {
        for overload in overloads { fields.extend(overload.parameters) }
      }
    }
  }

  fields
}

// The name has to be defined, which `validate.name_problems` checks first.
pub fn Draft.definition(self, name: Str) -> read Definition {
  @definitions.get(name) else panic("the draft's names have been checked")
}

// This, `records` and `members_of` need sound parents, which `validate.name_problems` checks first.
pub fn Draft.interfaces(self) -> Hierarchy {
  @hierarchy_of(definition => definition is :interface(_))
}

pub fn Draft.records(self) -> Hierarchy { @hierarchy_of(definition => definition is :record(_)) }

fn Draft.hierarchy_of(self, is_wanted: fn(Definition) -> Bool) -> Hierarchy {
  var names = List<Text>(), parents = Map<Text, Text>()
  for name, definition in @definitions {
    if not is_wanted(definition) { continue }
    names.push(name)
    if @parents.get(name) is some(parent) { parents[name] = parent.name }
  }

  Hierarchy(names, parents)
}

// Returns the members that a record declares itself.
pub fn Draft.own_members(self, record: Str) -> [Field] {
  :record(members) = @definition(record) else panic("a record's ancestors are records")
  members
}

// Returns the members of a record's ancestors, the furthest first, and then its own.
pub fn Draft.members_of(self, record: Str) -> List<Field> {
  var lineage: List<Str> = [record]
  while @parents.get(lineage[lineage.size - 1]) is some(parent) { lineage.push(parent.name) }

  var members = List<Field>()
  for name in reverse lineage { members.extend(@own_members(name)) }
  members
}

// Returns the kinds of value that belong to a type, leaving out those that only convert to it.
pub fn Draft.kinds_of(self, type: Type, interfaces: Hierarchy) -> List<Kind> {
  match type {
    :null => [:null]
    :boolean => [:boolean]
    :integer | :number => [:number]
    :string => [:string]
    :list(_) => [:list]
    :union(members) => members.flat_map(member => @kinds_of(member, interfaces))
    :named(name) => match @definition(name) {
      :enumeration(_) => [:string]
      :record(_) => [:record]
      :interface(_) => [:object(interfaces.place(name))]
    }
  }
}

// Returns this type and all the types that are written inside it, outermost first.
pub fn Type.parts(self) -> List<Type> {
  var parts: List<Type> = [self]
  match self {
    :list(item) => parts.append(item.parts())
    :union(members) => for member in members { parts.append(member.parts()) }
    :null | :boolean | :integer | :number | :string | :named(_) => {}
  }

  parts
}

pub fn Type.spelling(self) -> Text {
  match self {
    :null => "null"
    :boolean => "boolean"
    :integer => "integer"
    :number => "number"
    :string => "string"
    :list(item) => "list<{item.spelling()}>"
    :union(members) => members.map(member => member.spelling()).join(" | ")
    :named(name) => name
  }
}

fn Field.spelling(self) -> Text {
  match @presence {
    :required => "{@name}: {@type.spelling()}"
    :optional => "{@name}?: {@type.spelling()}"
    :defaulted(default) => "{@name}: {@type.spelling()} = {default.literal()}"
  }
}

pub fn Overload.signature(self) -> Text {
  @name + "(" + @parameters.map(parameter => parameter.spelling()).join(", ") + ")"
}
