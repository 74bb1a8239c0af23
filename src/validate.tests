import ./parse

// The ways in which a member can lead to another record, T. `levels` is how many levels of
// conversion that adds when the member is missing.
table Link | form: Str                           | levels: Int {
  plain    | `: T = {}`                          | 1
  nullable | `: T | null = {}`                   | 2
  twice    | `: list<T> = [{}, {m0: undefined}]` | 2
  nested   | `: list<list<T | null>> = [[{}]]`   | 4
  null     | `: T | null = null`                 | 0
  optional | `?: T`                              | 0
}

fn Link.member(self, index: Int, record: Int) -> Text {
  "m{index}" + @form.replace("T", "D{record}") + ";"
}

// Record D0 has these links to D1, which has them to D2, and so on. Each is written on a line.
fn ladder(links: [Link], levels: Size) -> List<Text> {
  List.filled_by(levels, level => {
    members = List.filled_by(links.size, index => links[index].member(index, level + 1))
    "record D{level} \{ {members.join(" ")} }"
  }) + ["record D{levels} \{}"]
}

// Returns the offsets of the defaults that are reported.
fn reported(text: Str) -> List<Size> {
  draft = parse.read_draft(text)
  default_problems(draft, conversion.for_draft(draft)).map(problem => problem.offset)
}

// The model converts each default in full, as a call would.
fn is_usable(field: Field, conversions: Conversions) -> Bool {
  :defaulted(default) = field.presence else return true
  converted = convert.convert(conversions, field.type.spelling(), default) catch _ { return false }
  is_preserved(default, converted)
}

type Links = List<Link> where it.size <= 4

test "the time to check defaults doesn't depend on how large they are once filled in" (
  links: Links,
  is_reversed: Bool,
) {
  records = ladder(links, 60)
  expect reported((if is_reversed { records.reversed() } else { records }).join("\n")) == []
}

// A member may lead to any record, even its own, and may have a default that's wrong.
type Member =
  | link(Link, to: RecordNumber)
  | written(to: RecordNumber)
  | misspelled(to: RecordNumber)
  | nulled(to: RecordNumber)
  | required
  | unconvertible

type RecordNumber = Int where 0 <= it <= 3
type Members = List<Member> where it.size <= 2

test "defaults are accepted exactly when each converts in full and keeps what it says" (
  records: [Members; 4],
) {
  var text = ""
  for number, members in records {
    text.add("record D{number} \{")
    for index, member in members {
      text.add(match member {
        :link(link, to) => link.member(index, to)
        :written(to) => "m{index}: D{to} = \{m0: \{}};"
        :misspelled(to) => "m{index}: D{to} = \{n0: 1};"
        :nulled(to) => "m{index}: D{to} = null;"
        :required => "m{index}: null;"
        :unconvertible => "m{index}: null = 1;"
      })
    }

    text.add("}\n")
  }

  draft = parse.read_draft(text)
  conversions = conversion.for_draft(draft)
  unusable = draft.fields().filter(field => not is_usable(field, conversions))
  found = reported(text)
  expect found.is_empty() == unusable.is_empty()
  expect found.all(offset => unusable.any(field => field.offset == offset))
}

test "a default is too deep exactly when its conversion would be" {
  link = each(Link.plain, Link.nullable, Link.nested)
  records = ladder([link], 1000 / link.levels + 2)
  text = each(records, records.reversed()).join("\n")

  draft = parse.read_draft(text)
  conversions = conversion.for_draft(draft)
  unusable = draft.fields().filter(field => not is_usable(field, conversions))
  expect unusable.size == 2
  expect reported(text) == unusable.map(field => field.offset)
}
