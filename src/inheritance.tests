// Parents of interfaces and records. What they mean for clashes, unions and defaults is tested with
// those subjects.
import scan
import server/scenarios
import ./drafts { SmallOverload, SmallType, SmallValue }
import ./generate { complaints }
import ./main { expect_bad_call, expect_rejection, expect_steps, expect_trace }
import ./samples

// Which parents a draft may have.

test "a parent may be defined anywhere, and has to be of its child's sort" {
  expect complaints(`interface B : A {} record S : R {} interface A {} record R {}`) == []
  expect complaints(`record R { a: X; } interface B : Y {} record S : Z {}`)
    == ["X", "Y", "Z"].map(name => "there's no type named {name}")

  (sort, other) = each(("record", "I"), ("interface", "R"))
  parent = each(other, "E", "null", "boolean", "integer", "number", "string", "list", "list<R>")
  expect complaints(`enum E { "a" } record R {} interface I {} ` + "{sort} B : {parent} \{}")
    == ["B can't inherit from {parent}"]
}

test "a parent of another sort closes no loop" {
  expect complaints(`interface A : B {} record B : A {}`)
    == ["A can't inherit from B", "B can't inherit from A"]
}

test "a loop of parents is reported at each definition on it" with scenarios {
  draft = """
    interface D : A \{}
    interface A : B \{}
    interface B : C \{}
    interface C : A \{}
    """
  stderr = """
    draft:2:11: A inherits from itself
    draft:3:11: B inherits from itself
    draft:4:11: C inherits from itself

    """
  expect_rejection(draft, stderr)
}

// Each of four definitions has any of them as its parent, or none.
test "each definition on a loop is reported, and no other" {
  sort = each("record", "interface")
  for code in 0..5.pow(4) {
    parents = List.filled_by(4, at => code / 5.pow(at) % 5)
    var text = "", expected = List<Text>()
    for at, parent in parents {
      text.add(if parent == 4 { "{sort} D{at} \{}" } else { "{sort} D{at} : D{parent} \{}" })

      var reached: List<Int> = [parent]
      for step in 0..4 { reached.push(parents.get(reached[step]) else 4) }
      if reached.has(at) { expected.push("D{at} inherits from itself") }
    }

    expect complaints(text) == expected
  }
}

// Inherited members.

test "a member that's declared again is reported at that member" with scenarios {
  draft = """
    record A \{ size: number = 1; }
    record B : A \{}
    record C : B \{ size: number = 2; }
    """
  expect_rejection(draft, "draft:3:16: size is already declared in A\n")
}

// Each of four records has an earlier one as its parent, or none, and may declare `size`.
test "a member whose name an ancestor has is reported, with the furthest such ancestor" {
  parents = [-1, each(-1..1), each(-1..2), each(-1..3)]
  for code in 0..16 {
    declares = List.filled_by(4, at => code / 2.pow(at) % 2 == 1)
    var text = "", expected = List<Text>()
    for at in reverse 0..4 {
      heading = if parents[at] < 0 { "R{at}" } else { "R{at} : R{parents[at]}" }
      text.add("record {heading} \{ {if declares[at] { "size: number;" } else { "" }} }")

      var furthest = at, ancestor = parents[at]
      while ancestor >= 0 {
        if declares[ancestor] { furthest = ancestor }
        ancestor = parents[ancestor]
      }

      if declares[at] and furthest != at {
        expected.push("size is already declared in R{furthest}")
      }
    }

    expect complaints(text) == expected
  }
}

test "a member that's declared again is looked for only once every parent is sound" {
  draft = `record A { size: null; } record B : A { size: null; }`
  expect complaints(draft + `interface I : I {}`) == ["I inherits from itself"]
  expect complaints(draft + `interface I : A {}`) == ["I can't inherit from A"]
  expect complaints(draft + `interface I : X {}`) == ["there's no type named X"]
  expect complaints(draft + `interface I { f(a: X); }`)
    == ["size is already declared in A", "there's no type named X"]
}

test "the steps list each interface's parent, and a record's inherited members" with scenarios {
  draft = """
    record Init \{ bubbles: boolean = false; }
    record KeyInit : Init \{ repeat?: boolean; }
    interface Div : Element \{}
    interface Element : Node \{}
    interface Node \{
      send(to: Node, init: KeyInit);
    }
    """
  sections = """
    Inheritance:
      1. An instance of an interface is also an instance of all its ancestors.
      2. An interface has its parent's operations, except those whose names it declares itself.
      3. The parent of Div is Element.
      4. The parent of Element is Node.

    To call Node.send:
      1. Let count be the number of arguments, ignoring missing ones at the end.
      2. If count is 2, select overload 1 and go to step 4.
      3. Otherwise, throw a TypeError.
      4. For overload 1, send(to: Node, init: KeyInit):
        4.1. If argument 1 is missing, throw a TypeError. Otherwise, let `to` be argument 1 converted to Node.
        4.2. If argument 2 is missing, throw a TypeError. Otherwise, let `init` be argument 2 converted to KeyInit.
        4.3. Call overload 1 with (`to`, `init`), and stop.

    To convert a value to boolean:
      1. Unless the value is a string, a number or a boolean, throw a TypeError.
      2. If the value is a number, replace it with false if it is 0, or else true.
      3. If the value is a string, replace it with false if it is empty, or else true.
      4. Return the value.

    To convert a value to Node:
      1. Unless the value is an instance of Node, throw a TypeError.
      2. Return the value.

    To convert a value to KeyInit:
      1. Unless the value is a record or null, throw a TypeError.
      2. If the value is null, replace it with an empty record.
      3. Replace the value with a record of only the members that these steps define:
        3.1. If the value's `bubbles` is missing, let `bubbles` be false converted to boolean. Otherwise, let `bubbles` be the value's `bubbles` converted to boolean.
        3.2. If the value's `repeat` is missing, leave `repeat` missing. Otherwise, let `repeat` be the value's `repeat` converted to boolean.
      4. Return the value.

    """
  expect_steps(draft, sections)
}

// Instances of descendants.

test "an instance is taken for its ancestors in parameters, unions, lists and defaults"
    with scenarios {
  draft = """
    interface Div : Element \{}
    interface Element : Node \{}
    interface Text : Node \{}
    interface Node \{}
    interface Range \{
      wrap(into: Element, items: list<Node | string>, before: Node | null = new Text);
    }
    """
  calls = """
    Range.wrap(new Div, [new Text, 7, new Div])
    Range.wrap(new Node, [])
    Range.wrap(new Element, [new Node, new Range])
    """
  stdout = """
    Range.wrap(new Div, [new Text, 7, new Div])
      1.    count is 2
      2.    select overload 1, wrap(into: Element, items: list<Node | string>, before: Node | null = new Text)
      5.1.  into = new Div
      5.2.  items = [new Text, "7", new Div]
      5.3.  before = new Text (default)
      5.4.  call overload 1

    Range.wrap(new Node, [])
      1.    count is 2
      2.    select overload 1, wrap(into: Element, items: list<Node | string>, before: Node | null = new Text)
      5.1.  TypeError: into: the value is an instance of Node (step 1 of converting to Element)

    Range.wrap(new Element, [new Node, new Range])
      1.    count is 2
      2.    select overload 1, wrap(into: Element, items: list<Node | string>, before: Node | null = new Text)
      5.1.  into = new Element
      5.2.  TypeError: items[1]: the value is an instance of Range (step 1 of converting to Node | string)

    """
  expect_trace(draft, calls, stdout, exit_code: 3)
}

test "an instance selects the overload that takes its ancestor" with scenarios {
  draft = """
    interface Node \{}
    interface Element : Node \{}
    interface Div : Element \{}
    interface Text : Node \{}
    interface View \{
      show(a: Element);
      show(a: Text);
      mark(a: Node, b: string);
      mark(a: Element, b: number);
    }
    """
  calls = """
    View.show(new Div)
    View.show(new Text)
    View.show(new Node)
    View.mark(new Div, "x")
    View.mark(new Text, 1)
    """
  stdout = """
    View.show(new Div)
      1.    count is 1
      2.1.  select overload 1, show(a: Element)
      4.1.  a = new Div
      4.2.  call overload 1

    View.show(new Text)
      1.    count is 1
      2.2.  select overload 2, show(a: Text)
      5.1.  a = new Text
      5.2.  call overload 2

    View.show(new Node)
      1.    count is 1
      2.3.  TypeError: no overload applies when argument 1 is an instance of Node

    View.mark(new Div, "x")
      1.    count is 2
      2.1.  select overload 1, mark(a: Node, b: string)
      4.1.  a = new Div
      4.2.  b = "x"
      4.3.  call overload 1

    View.mark(new Text, 1)
      1.    count is 2
      2.2.  select overload 2, mark(a: Element, b: number)
      5.1.  TypeError: a: the value is an instance of Text (step 1 of converting to Element)

    """
  expect_trace(draft, calls, stdout, exit_code: 3)
}

test "an instance converts, unchanged, to just the types that the model says" {
  type = each(SmallType.all)
  steps = generate.generate(drafts.draft_text([
    SmallOverload { types: [type], required: 1, has_defaults: false },
  ]))
  for given in SmallValue.all.filter(value => value.literal.starts_with("new ")) {
    report = samples.run(steps, "I.f({given.literal})")
    expect report.text.contains("p0 = {given.literal}\n") == type.kinds.contains(given.letter)
  }
}

test "a record's name or an enum's is no interface's descendant" {
  steps =
    generate.generate(`record R {} enum E { "a" } interface I { f(a: I); } interface J : I {}`)
  expect samples.run(steps, "I.f(new R) I.f(new E) I.f(new string)").refused == 3
}

// Inherited operations.

test "a call to an inherited operation follows the steps of the interface that declares it"
    with scenarios {
  draft = """
    record Init \{ bubbles: boolean = false; delay?: integer; }
    record UIInit : Init \{ detail: integer = 0; }
    record MouseInit : UIInit \{ x: number; }
    interface Target \{
      fire(init: MouseInit);
      remove(key: string);
      remove(key: string, all: boolean);
    }
    interface Node : Target \{
      remove(index: integer);
    }
    interface Element : Node \{}
    """
  calls = """
    Element.fire(\{x: "2.5", delay: 3})
    Target.fire(\{x: "far", delay: "soon"})
    Element.remove("4")
    Node.remove("4", true)
    """
  stdout = """
    Element.fire(\{x: "2.5", delay: 3}) (inherited from Target)
      1.    count is 1
      2.    select overload 1, fire(init: MouseInit)
      4.1.  init = \{bubbles: false, delay: 3, detail: 0, x: 2.5}
      4.2.  call overload 1

    Target.fire(\{x: "far", delay: "soon"})
      1.    count is 1
      2.    select overload 1, fire(init: MouseInit)
      4.1.  TypeError: init.delay: "soon" doesn't spell a number (step 3 of converting to integer)

    Element.remove("4") (inherited from Node)
      1.    count is 1
      2.    select overload 1, remove(index: integer)
      4.1.  index = 4
      4.2.  call overload 1

    Node.remove("4", true)
      1.    count is 2
      3.    TypeError: no overload takes 2 arguments

    """
  expect_trace(draft, calls, stdout, exit_code: 3)
}

// D0 is the root, D1 its child, and D2 and D3 are D1's. Each may declare f, for its own count.
test "a call goes to the nearest interface that declares its name, and to no further overload" {
  lineages: List<List<Int>> = [[0], [1, 0], [2, 1, 0], [3, 1, 0]]
  declares = [each(false, true), each(false, true), each(false, true), each(false, true)]
  var draft = ""
  for at, lineage in lineages {
    parent = lineage.get(1).map(above => ": D{above}") else ""
    parameters = List.filled_by(at, position => "p{position}: null").join(", ")
    draft.add("interface D{at} {parent} \{ {if declares[at] { "f({parameters});" } else { "" }} }")
  }

  steps = generate.generate(draft)
  for at, lineage in lineages {
    for count in 0..4 {
      call = "D{at}.f({List.filled_by(count, _ => "null").join(", ")})"
      nearest = lineage.first_where(above => declares[above]) else {
        expect samples.run(steps, call) fails scan.ParseError(e)
          and e.message == "the draft has no operation D{at}.f"
        continue
      }

      report = samples.run(steps, call)
      origin = if nearest == at { "" } else { " (inherited from D{nearest})" }
      expect report.text.lines()[0] == call + origin
      expect (report.refused == 0) == (count == nearest)
    }
  }
}

test "a parent doesn't have its child's operations" with scenarios {
  draft = `interface A { f(); } interface B : A { g(); }`
  expect_bad_call(draft, "B.f()\nA.g()\n", "<stdin>:2:1: the draft has no operation A.g\n")
}

test "an operation's problems are reported only for the interface that declares it" {
  expect complaints(`interface A { f(); } interface B : A { f(); }`) == []
  expect complaints(`interface A { f(); f(); g(a: null = 1); } interface B : A {}`)
      .filter(line => not line.starts_with("overload "))
    == [
      "no position tells these overloads of A.f apart in a call with 0 arguments",
      "the default for a doesn't convert to null: the value is a number",
    ]
}
