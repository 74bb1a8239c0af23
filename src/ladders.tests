// Lines of records that each default to the next, for the tests of depth.

// The ways in which a member can lead to another record, T. `levels` is how many levels of
// conversion that adds when the member is missing.
pub table Link | form: Str                           | levels: Int {
  plain        | `: T = {}`                          | 1
  nullable     | `: T | null = {}`                   | 2
  twice        | `: list<T> = [{}, {m0: undefined}]` | 2
  nested       | `: list<list<T | null>> = [[{}]]`   | 4
  null         | `: T | null = null`                 | 0
  optional     | `?: T`                              | 0
}

pub fn Link.member(self, index: Int, record: Int) -> Text {
  "m{index}" + @form.replace("T", "D{record}") + ";"
}

// Record D0 has these links to D1, which has them to D2, and so on, up to an empty record. Returns
// the text of each. The numbers may start from `first` instead.
pub fn ladder(links: [Link], levels: Size, first: Size = 0) -> List<Text> {
  List.filled_by(levels, level => {
    members = List.filled_by(links.size, index => links[index].member(index, first + level + 1))
    "record D{first + level} \{ {members.join(" ")} }"
  }) + ["record D{first + levels} \{}"]
}
