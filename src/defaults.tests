// Which defaults a draft may have, and how a wrong one is reported.
import scan
import server/scenarios
import ./families { nodes }
import ./generate { complaints }
import ./ladders { Link, ladder }
import ./main { expect_bad_call, expect_rejection, expect_trace }
import ./parse

const depth_fault = "contains itself, or nests too deeply, once its own defaults are filled in"

// Returns the offsets of the defaults that are reported.
fn reported(text: Str) -> List<Size> {
  draft = parse.read_draft(text)
  problems(draft, conversion.for_draft(draft)).map(problem => problem.offset)
}

// The model converts each default in full, as a call would.
fn is_usable(field: Field, conversions: Conversions) -> Bool {
  :defaulted(default) = field.presence else return true
  converted = convert.convert(conversions, field.type.spelling(), default) catch _ { return false }
  is_preserved(default, converted)
}

// A default has to convert, and to stay as it was written.

test "a default may leave a record's own defaults to be filled in" {
  expect complaints(
    `record R { a: null = null; b?: R; c: list<R> = []; }`
      + `interface I { f(r: list<R> = [{}, {a: undefined, b: {}}]); }`
  ) == []
}

test "a default has to convert to its type" {
  expect complaints(`interface I { f(a: string = null); }`)
    == ["the default for a doesn't convert to string: the value is null"]
  expect complaints(`interface I { f(a: string = undefined); }`)
    == ["the default for a doesn't convert to string: the value is missing"]
  expect complaints(`record R { b: null; } record S { a: R = {}; }`)
    == ["the default for a doesn't convert to R at a.b: a required value is missing"]
}

test "a default may not be changed by its conversion" {
  expect complaints(`interface I { f(a: boolean = "false"); }`)
    == ["the default for a would change to true when converted to boolean"]
  expect complaints(`interface I { f(a: list<integer> = [1, 2.5]); }`)
    == ["the default for a would change to [1, 2] when converted to list<integer>"]
  expect complaints(`record R { width?: number; } interface I { f(a: R = {widht: 1}); }`)
    == [`the default for a would change to {} when converted to R`]
  expect complaints(`record R { width?: number; } interface I { f(a: R = {width: "1"}); }`)
    == [`the default for a would change to {width: 1} when converted to R`]
}

test "a default that would change is shown without the members' defaults" with scenarios {
  draft = """
    record O \{ a: integer; b: boolean = true; }
    interface I \{
      g(o: O = \{a: 1.5});
    }
    """
  stderr = "draft:3:5: the default for o would change to \{a: 1} when converted to O\n"
  expect_rejection(draft, stderr)
}

test "a default may be an instance of a descendant, but not of an ancestor" {
  expect complaints(nodes + `record R { a: list<Node | null> = [new Div]; b: Node = new Text; }`)
    == []
  expect complaints(nodes + `record R { a: Element = new Node; }`)
    == ["the default for a doesn't convert to Element: the value is an instance of Node"]
}

test "the checks on defaults count inherited members" {
  records = `record A { a: null; } record B : A {}`
  expect complaints(records + `interface I { f(b: B = {a: null}); }`) == []
  expect complaints(records + `interface I { f(b: B = {}); }`)
    == ["the default for b doesn't convert to B at b.a: a required value is missing"]
  expect complaints(`record A { next: B = {}; } record B : A {}`)
    == ["the default for next {depth_fault}"]
}

test "a wrong default is reported only where it's declared" {
  expect complaints(`record R { a: null = 1; } interface I { f(r: R = {}); }`)
    == ["the default for a doesn't convert to null: the value is a number"]
}

test "a wrong default isn't reported again for the records that inherit it" {
  expect complaints(`record A { a: null = 1; } record B : A {} interface I { f(b: B = {}); }`)
    == ["the default for a doesn't convert to null: the value is a number"]
}

// A member may lead to any record, even its own, and may have a default that's wrong.
type Member =
  | link(Link, to: RecordNumber)
  | written(to: RecordNumber)
  | misspelled(to: RecordNumber)
  | nulled(to: RecordNumber)
  | required
  | unconvertible

type RecordNumber = Int where 0 <= it <= 3
type Members = List<Member> where it.size <= 2

test "defaults are accepted exactly when each converts in full and keeps what it says" (
  records: [Members; 4],
) {
  var text = ""
  for number, members in records {
    text.add("record D{number} \{")
    for index, member in members {
      text.add(match member {
        :link(link, to) => link.member(index, to)
        :written(to) => "m{index}: D{to} = \{m0: \{}};"
        :misspelled(to) => "m{index}: D{to} = \{n0: 1};"
        :nulled(to) => "m{index}: D{to} = null;"
        :required => "m{index}: null;"
        :unconvertible => "m{index}: null = 1;"
      })
    }

    text.add("}\n")
  }

  draft = parse.read_draft(text)
  conversions = conversion.for_draft(draft)
  unusable = draft.fields().filter(field => not is_usable(field, conversions))
  found = reported(text)
  expect found.is_empty() == unusable.is_empty()
  expect found.all(offset => unusable.any(field => field.offset == offset))
}

// Null in a record's place.

test "a default of null for a record rejects the draft" with scenarios {
  draft = """
    record Options \{ once: boolean = false; }
    interface I \{
      f(options: Options = null);
    }
    """
  stderr = "draft:3:5: the default for options would change to \{} when converted to Options\n"
  expect_rejection(draft, stderr)
}

test "a default may not have null in a record's place, however deep" {
  records = `record R { r?: R; } record Point { x: number; }`
  (type, default, changed) = each(
    ("R", "null", `{}`),
    ("R", `{r: null}`, `{r: {}}`),
    ("list<R>", `[{}, null]`, `[{}, {}]`),
    ("R | boolean", "null", `{}`),
    ("list<string | R>", `["a", null]`, `["a", {}]`),
  )
  expect complaints(records + "record S \{ a: {type} = {default}; }")
    == ["the default for a would change to {changed} when converted to {type}"]
  expect complaints(records + `record S { a: Point = null; }`)
    == ["the default for a doesn't convert to Point at a.x: a required value is missing"]
}

test "a default of null for its own record is wrong, and not endless" {
  expect complaints(`record R { a: R = null; } interface I { f(r: R = {}); }`)
    == [`the default for a would change to {} when converted to R`]
}

// Defaults that have no end, or go too deep.

test "a default that contains itself is rejected" {
  expect complaints(each(`record R { a: R = {}; }`, `record R { a: list<R | null> = [{}, {}]; }`))
    == ["the default for a {depth_fault}"]
}

test "each default on a loop is rejected, and so is one that uses them" {
  draft = `record A { b: B = {}; } record B { a: list<A> | string = [{}]; }`
    + `interface I { f(a: A = {}); }`
  expect complaints(draft) == ["b", "a", "a"].map(name => "the default for {name} {depth_fault}")
}

test "a default of its own record has an end if it gives that member a value" with scenarios {
  draft = """
    record Options \{ smooth: boolean = false; fallback: Options | null = \{fallback: null}; }
    interface I \{
      f(o: Options = \{});
    }
    """
  stdout = """
    I.f()
      1.    count is 0
      2.    select overload 1, f(o: Options = \{})
      5.1.  o = \{smooth: false, fallback: \{smooth: false, fallback: null}} (default)
      5.2.  call overload 1

    """
  expect_trace(draft, "I.f()\n", stdout)
}

test "defaults may fill in 1,000 levels, and no more, in a draft or a call" with scenarios {
  records = ladder([:plain], 1000).join("\n") + "\n"
  expect complaints(records + `interface I { f(top: D1 = {}); }`) == []
  expect_rejection(
    records + `interface I { f(top: D0 = {}); }`,
    "draft:1002:17: the default for top {depth_fault}\n",
  )
  expect_bad_call(
    records + `interface I { f(top: D0); }`,
    `I.f({})`,
    "<stdin>:1:1: an argument nests too deeply once its defaults are filled in\n",
  )
}

test "the deepest default that can be written is accepted" {
  default = "\{a: ".repeat(100) + "null" + "}".repeat(100)
  expect complaints("record R \{ a: R | null; } record S \{ r: R | null = {default}; }") == []
}

test "a default is too deep exactly when its conversion would be" {
  link = each(Link.plain, Link.nullable, Link.nested)
  records = ladder([link], 1000 / link.levels + 2)
  text = each(records, records.reversed()).join("\n")

  draft = parse.read_draft(text)
  conversions = conversion.for_draft(draft)
  unusable = draft.fields().filter(field => not is_usable(field, conversions))
  expect unusable.size == 2
  expect reported(text) == unusable.map(field => field.offset)
}

// A member that leads to one of the records D0 to D3, or to D4, which begins a line that ends.
type Exit { link: Link, to: HubOrLine }
type HubOrLine = Int where 0 <= it <= 4
type Exits = List<Exit> where it.size <= 2

// The model of how many levels `{}` takes for D0 to D4. It leaves out members that lead nowhere,
// which are too shallow to matter. A record with no end gains a level in every round.
fn levels_of(hubs: [Exits; 4], line_levels: Int) -> [Int; 5] {
  var levels = [1, 1, 1, 1, line_levels]
  for _ in 0..1000 {
    for hub, exits in hubs {
      for Exit { link, to } in exits {
        if link.levels > 0 { levels[hub] = max(levels[hub], link.levels + levels[to]) }
      }
    }
  }

  levels
}

// How much longer the line is than the limit allows.
type Excess = Int where -12 <= it <= 12

test "a default that goes too deep is reported, and one that fits isn't, whatever uses it" (
  hubs: [Exits; 4],
  excess: Excess,
  is_reversed: Bool,
) {
  length = 999 + excess
  levels = levels_of(hubs, length + 1)

  // Each definition is paired with the names of its defaults that are too deep.
  var parts = List<(Text, List<Text>)>()
  for hub, exits in hubs {
    var members = "", too_deep = List<Text>()
    for index, Exit { link, to } in exits {
      members.add(link.member(2 * hub + index, to))
      if link.levels > 0 and link.levels - 1 + levels[to] > 1000 {
        too_deep.push("m{2 * hub + index}")
      }
    }

    parts.push(("record D{hub} \{ {members} }", too_deep))
  }

  for at, record in ladder([:plain], length, first: 4) {
    parts.push((record, if length - at > 1000 { ["m0"] } else { [] }))
  }

  for at in 0..5 {
    user = "interface I{at} \{ f(a{at}: D{at} = \{}); }"
    parts.push((user, if levels[at] > 1000 { ["a{at}"] } else { [] }))
  }

  if is_reversed { parts.reverse() }
  var expected = List<(Int, Text)>()
  for line, (_, too_deep) in parts {
    for name in too_deep {
      expected.push((line + 1, "the default for {name} {depth_fault}"))
    }
  }

  text = parts.map(part => part.0).join("\n")
  lines = scan.LineIndex.new(text)
  draft = parse.read_draft(text)
  found = problems(draft, conversion.for_draft(draft))
  expect found.map(problem => (Int(lines.line_at(problem.offset)), problem.message)) == expected
}

// Defaults that are large once they are filled in.

test "defaults that double at each level are checked without delay" {
  expect complaints(ladder([:plain, :plain], 40).join("\n")) == []
}

type Links = List<Link> where it.size <= 4

test "the time to check defaults doesn't depend on how large they are once filled in" (
  links: Links,
  is_reversed: Bool,
) {
  records = ladder(links, 60)
  expect reported((if is_reversed { records.reversed() } else { records }).join("\n")) == []
}
