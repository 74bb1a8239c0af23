// A draft as its editor wrote it. Each `offset` is a byte offset in the draft's text.
import ./value { Value }

pub data Draft { definitions: Map<Text, Definition> }

pub type Definition =
  | enumeration(words: List<Text>)
  | record(members: List<Field>)
  | interface(operations: Map<Text, List<Overload>>)

pub data Overload { name: Text, parameters: List<Field>, offset: Size }

// An operation's parameter or a record's member. Both follow the same rules.
pub data Field { name: Text, type: Type, presence: Presence, offset: Size }

pub type Presence = required | optional | defaulted(Value)

pub type Type =
  | null
  | boolean
  | integer
  | number
  | string
  | list(item: Type)
  | union(members: List<Type>)
  | named(Text)

// A reason to reject a draft. Each detail is a line to show under the message.
pub data Problem { offset: Size, message: Text, details: List<Text> = [] }

pub fn Type.spelling(self) -> Text {
  match self {
    :null => "null"
    :boolean => "boolean"
    :integer => "integer"
    :number => "number"
    :string => "string"
    :list(item) => "list<{item.spelling()}>"
    :union(members) => members.map(member => member.spelling()).join(" | ")
    :named(name) => name
  }
}

fn Field.spelling(self) -> Text {
  match @presence {
    :required => "{@name}: {@type.spelling()}"
    :optional => "{@name}?: {@type.spelling()}"
    :defaulted(default) => "{@name}: {@type.spelling()} = {default.literal()}"
  }
}

pub fn Overload.signature(self) -> Text {
  @name + "(" + @parameters.map(parameter => parameter.spelling()).join(", ") + ")"
}
