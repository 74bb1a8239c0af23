# overloads

Turns a draft interface's overloaded operations into numbered steps for choosing an overload and
converting its arguments, and runs those steps on sample calls.

    stet build -o tmp/overloads

    tmp/overloads check examples/canvas.draft    # reports problems, such as clashing overloads
    tmp/overloads steps examples/canvas.draft    # prints the steps, as in examples/canvas.steps
    tmp/overloads run examples/canvas.draft examples/canvas.calls

With no file of calls, `run` reads standard input. It shows each step that acted, by its number:

    $ echo 'Canvas.fill(new Path)' | tmp/overloads run examples/canvas.draft
    Canvas.fill(new Path)
      1.    count is 1
      3.2.  select overload 2, fill(path: Path, rule: FillRule = "nonzero")
      7.1.  path = new Path
      7.2.  rule = "nonzero" (default)
      7.3.  call overload 2

It exits with 1 if the draft is rejected, 2 if the command line, a file or a call can't be used, and
3 if a sample call ended in a TypeError.

## Drafts

    // Definitions may come in any order.
    enum FillRule { "nonzero", "evenodd" }
    record Pen { width: number = 1; color: string | null; dash?: list<integer>; }
    interface Path {}
    interface Canvas {
      fill(rule: FillRule = "nonzero");
      fill(path: Path, pen?: Pen);
    }

A parameter or a member is required (`a: T`), optional (`a?: T`) or has a default (`a: T = value`).
Required parameters come first. There are no return types or variadic parameters.

| Type | Kind of value | Conversion |
|-|-|-|
| `boolean` | boolean | Also takes a number or a string. Only `0` and `""` are false |
| `number` | number | Also takes a boolean, or a string that spells a decimal number |
| `integer` | number | As `number`, without the fraction, and within ±(2^53 − 1) |
| `string` | string | Also takes a boolean or a number |
| an enum | string | As `string`, and has to be one of the enum's strings |
| `null` | null | |
| `list<T>` | list | Converts the items from first to last |
| a record | record | Converts its members in their declared order, and drops any others. Also takes `null`, as `{}` |
| an interface | an instance of it, or of a descendant | Leaves it as it is |
| `A \| B` | those of A and B, which may share no value | Chooses A or B as an overload is chosen |

Values are written `undefined`, `null`, `true`, `-1.5`, `"text"`, `[1, 2]`, `{width: 2}` and
`new Path`. A value is *missing* if it's left out or is `undefined`. Numbers are 64-bit floats, so a
decimal is rounded as it's read, and they become strings as in JavaScript. The printed steps begin
with the exact rules.

`null` isn't missing. Where a record is asked for, it's taken as `{}`, so it gets the members'
defaults and not the parameter's. A union with a record does that too, unless it also has `null` as
a member: `Pen | null` leaves `null` as it is. A default has to be written as it's meant, so
`pen: Pen = null` rejects the draft.

## Inheritance

An interface or a record may name one parent of its own sort. Its ancestors are its parent and that
one's ancestors.

    interface Node { appendChild(child: Node); }
    interface Element : Node {}
    record EventInit { bubbles: boolean = false; }
    record MouseInit : EventInit { x: number; }

- An instance of an interface is also an instance of all its ancestors, and never the reverse. So
  `f(a: Node)` and `f(a: Element)` clash, and `Node | Element` is rejected. Two interfaces that only
  share an ancestor can be told apart.
- An interface has its parent's operations. Declaring one of the same name hides all the inherited
  overloads of that name, for it and its descendants.
- A record has its ancestors' members, the furthest ancestor's first, and then its own. It can't
  declare a name that it inherits.

## How an overload is chosen

1. The candidates are the overloads that take the call's number of arguments, not counting missing
   ones at the end.
2. If there are several, the leftmost position where no value's kind fits two of them decides. An
   optional parameter also takes a missing value, unless it's the last one counted. If there's no
   such position, the draft is rejected:

       $ echo 'interface I { f(a: integer); f(b: number | null); }' > tmp/draft
       $ tmp/overloads check tmp/draft
       tmp/draft:1:30: no position tells these overloads of I.f apart in a call with 1 argument
         overload 1, line 1: f(a: integer)
         overload 2, line 1: f(b: number | null)
         overloads 1 and 2 both apply if argument 1 is a number

3. The call goes to the candidate that takes that argument's kind. A boolean, number or string that
   none takes goes to the one that takes a string, or else a number, or else a boolean. If none takes
   `null`, it goes to the one that takes a record.
4. The choice is final. If a conversion then fails, no other overload is tried.

## What's proved and what's tested

The proofs are about what the program works out from a draft that it has read. Reading drafts and
calls is only tested, and so is everything that's printed. No proof rules out a crash or a hang.

Proved about choosing, given the kinds that each parameter takes and each argument has, and which
interfaces descend from which (src/dispatch.stet, src/choice.stet, src/value.stet):
- A clash is found for an argument count exactly when it has two or more candidates and no position
  tells them all apart. A draft in which one is found is rejected (src/generate.stet).
- No value fits two candidates at the deciding position. An overlap is found among a union's members
  exactly when some value fits two of them.
- If there's no clash, a call whose arguments are of the kinds that an overload takes, or are
  instances of their descendants, selects that overload. No call selects an overload that can't take
  that many arguments.
- A count's only candidate gets every call. Among several, the leftmost separating position decides:
  the call goes to the candidate that takes that argument's kind. A primitive that none takes goes
  to the one that takes a string, or else a number, or else a boolean. If none takes `null`, it goes
  to the one that takes a record. Any other call is refused.

Proved about clash reports, each of which lists a group of overloads (src/groups.stet):
- Each group really clashes, and its reason for each position is true.
- Whenever some overloads clash, at least two of them are listed, though maybe in different groups.
- Taking out the last overload of each group leaves no clash.

Proved about converting, given the steps for each type (src/arguments.stet, src/convert.stet,
src/samples.stet):
- A call's arguments are converted only for the overload that was selected, once each, from left to
  right, stopping at the first failure and no sooner.
- Each parameter gets its own argument converted to its own type. It gets its default, converted
  likewise, exactly when the argument is missing and it has one.
- If any part of an argument fails to convert, so does the argument.
- A value that converts has gone through all its type's steps, once each and in order, each step
  taking the last one's result. A union uses the first of its substeps that takes the value's kind.
- A step that checks a value's kind passes just the values that fit one of its kinds, unchanged.
- A list that converts has had its items converted once each, from first to last. Each result is in
  its item's place.
- A record that converts has had its members converted once each, in the order that its steps list
  them, and no required one is missing. The result has just those members, in that order, and a
  member's default is used exactly when it's missing.
- Converting `null` to a record gives the same result, or the same failure, as converting `{}`.

Only tested:
- How an argument fails. Its conversion stops at the first item or member that fails, and that's the
  failure reported. The proofs show that one pass over a list or a record stops there. They don't
  show that the failure reaches the caller unchanged, that nothing is converted again on the way, or
  that a value is refused only when one of its steps refuses it.
- That a record with two members of one name is refused, even if one is inherited. The proof about a
  record's result assumes that.
- Which interfaces descend from which. The proofs take that from a numbering (src/hierarchy.stet),
  which is compared with following the parents, for every way that six interfaces can inherit and
  for larger generated families.
- Which interface's operation a call runs, and that a record with a parent gets the steps and the
  results of one whose members are written out.
- That the proved code is given each overload as it was declared: its place among the others, which
  parameters are required, and their types and defaults.
- The kinds of each type and value, and that every operation is checked for clashes. Which generated
  drafts are accepted, and where generated calls go, is compared with a model.
- That every group is printed, with the right signatures, and that none has an overload to spare.
  Both are compared with models that try every set of overloads.
- Which steps each type gets. That includes that a record's steps take `null` and follow its
  declared order, and which member of a union gets each kind of value, such as `null`.
- What the steps for booleans, numbers, strings and enums do, and so which values convert to those,
  and to what.
- The checks on names, parents and defaults, that every union is checked, the limits on depth, and
  the exit codes. Which defaults are accepted is compared with converting each in full, and which
  are too deep with a model. That a default with `null` in a record's place is rejected is tested by
  examples.
- That the printed steps are the ones that run, and that `run` shows what they did. A test follows
  the printed English on generated drafts and calls, and compares its step numbers and values with
  those from `run`. It reads and spells numbers by the printed rules, and finds ancestors by the
  printed parents.
- Size: a list of a million items takes about a second. So do 10,000 overloads of one operation,
  even if thousands of them clash, and whether or not their interfaces have children. Each further
  argument count that they take can add as much again, so clashes at ten counts take nine seconds.
  2,000 interfaces under one root, with ten overloads each, take a tenth of a second. If every
  overload has a default that's endless or nests too deeply, they're rejected in 0.3 seconds with
  records of 30 members, and in half a second with 250.
