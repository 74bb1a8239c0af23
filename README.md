# overloads

This command is for editors in a web standards group. An editor describes an interface in a *draft*,
where one operation may have several *overloads*, each with its own parameters. Callers pass untyped
values, so the standard has to say exactly which overload a call goes to, and how its arguments are
converted. `overloads` writes those instructions as numbered steps in English. It rejects a draft
whose overloads can't be told apart, and it can run the steps on sample calls.

## An example

Build the command, and write a draft with two overloads:

    $ stet build -o tmp/overloads
    $ cat > tmp/view.draft <<'END'
    record Options { top: number = 0; smooth: boolean = false; }
    interface View {
      scroll(top: number);
      scroll(options: Options);
    }
    END

`steps` prints the steps for the whole draft. These are the ones for the operation:

    $ tmp/overloads steps tmp/view.draft | grep -A 14 'To call View.scroll'
    To call View.scroll:
      1. Let count be the number of arguments, ignoring missing ones at the end.
      2. If count is 1, look at argument 1:
        2.1. If it is a number, select overload 1 and go to step 4.
        2.2. If it is a record, select overload 2 and go to step 5.
        2.3. If it is a string or a boolean, select overload 1 and go to step 4.
        2.4. If it is null, select overload 2 and go to step 5.
        2.5. Otherwise, throw a TypeError.
      3. Otherwise, throw a TypeError.
      4. For overload 1, scroll(top: number):
        4.1. If argument 1 is missing, throw a TypeError. Otherwise, let `top` be argument 1 converted to number.
        4.2. Call overload 1 with (`top`), and stop.
      5. For overload 2, scroll(options: Options):
        5.1. If argument 1 is missing, throw a TypeError. Otherwise, let `options` be argument 1 converted to Options.
        5.2. Call overload 2 with (`options`), and stop.

Before them come the rules on missing values and numbers, and after them the steps for converting to
each type. `run` follows the same steps for a sample call, and shows each one that acted:

    $ echo 'View.scroll({top: "40"})' | tmp/overloads run tmp/view.draft
    View.scroll({top: "40"})
      1.    count is 1
      2.2.  select overload 2, scroll(options: Options)
      5.1.  options = {top: 40, smooth: false}
      5.2.  call overload 2

The folder examples/ has a larger draft, with all of its steps and some sample calls.

## Commands

- `overloads steps DRAFT` prints the steps.
- `overloads check DRAFT` only reports the draft's problems, and prints nothing if it has none.
- `overloads run DRAFT [CALLS]` runs the calls in a file, or else those on standard input.

The command exits with 1 if the draft is rejected, 2 if the command line, a file or a call can't be
used, and 3 if a sample call ended in a TypeError.

## Drafts

    // Definitions may come in any order.
    enum FillRule { "nonzero", "evenodd" }
    record Pen { width: number = 1; color: string | null; dash?: list<integer>; }
    interface Path {}
    interface Canvas {
      fill(rule: FillRule = "nonzero");
      fill(path: Path, pen?: Pen);
    }

A parameter or a member is required (`a: T`), optional (`a?: T`) or has a default (`a: T = value`).
Required parameters come first. There are no return types or variadic parameters.

| Type | Kind of value | Conversion |
|-|-|-|
| `boolean` | boolean | Also takes a number or a string. Only `0` and `""` are false |
| `number` | number | Also takes a boolean, or a string that spells a decimal number |
| `integer` | number | As `number`, without the fraction, and within ±(2^53 − 1) |
| `string` | string | Also takes a boolean or a number |
| an enum | string | As `string`, and has to be one of the enum's strings |
| `null` | null | |
| `list<T>` | list | Converts the items from first to last |
| a record | record | Converts its members in their declared order, and drops any others. Also takes `null`, as `{}` |
| an interface | an instance of it, or of a descendant | Leaves it as it is |
| `A \| B` | those of A and B, which may share no value | Chooses A or B as an overload is chosen |

Values are written `undefined`, `null`, `true`, `-1.5`, `"text"`, `[1, 2]`, `{width: 2}` and
`new Path`. A value is *missing* if it's left out or is `undefined`. Numbers are 64-bit floats, so a
decimal is rounded without warning as it's read, even in a default. They become strings as in
JavaScript. The printed steps begin with the exact rules.

`null` isn't missing, and converts only to the type `null` or to a record. Wherever a record is
asked for, it's taken as `{}`, so it gets the members' defaults and not the parameter's. A union
with a record does that too, unless it also has `null` as a member: `Pen | null` leaves `null` as it
is. A default has to be written as it's meant, so `pen: Pen = null` rejects the draft.

## Inheritance

An interface or a record may name one parent of its own sort. Its ancestors are its parent and that
one's ancestors.

    interface Node { appendChild(child: Node); }
    interface Element : Node {}
    record EventInit { bubbles: boolean = false; }
    record MouseInit : EventInit { x: number; }

- An instance of an interface is also an instance of all its ancestors, and never the reverse. So
  `f(a: Node)` and `f(a: Element)` clash, and `Node | Element` is rejected. Two interfaces that only
  share an ancestor can be told apart.
- An interface has its parent's operations. Declaring one of the same name hides all the inherited
  overloads of that name, for it and its descendants.
- A record has its ancestors' members, the furthest ancestor's first, and then its own. It can't
  declare a name that it inherits.

## How an overload is chosen

1. The candidates are the overloads that take the call's number of arguments, not counting missing
   ones at the end. If there are none, the call is refused. A sole candidate gets the call.
2. If there are several, the leftmost position where no value's kind fits two of them decides. An
   optional parameter also takes a missing value, unless it's the last one counted. If there's no
   such position, the draft is rejected:

       $ echo 'interface I { f(a: integer); f(b: number | null); }' > tmp/draft
       $ tmp/overloads check tmp/draft
       tmp/draft:1:30: no position tells these overloads of I.f apart in a call with 1 argument
         overload 1, line 1: f(a: integer)
         overload 2, line 1: f(b: number | null)
         overloads 1 and 2 both apply if argument 1 is a number

3. The call goes to the candidate that takes that argument's kind. A boolean, number or string that
   none takes goes to the one that takes a string, or else a number, or else a boolean. If none takes
   `null`, it goes to the one that takes a record. Any other call is refused.
4. The choice is final. If a conversion then fails, no other overload is tried.

## What's proved and what's tested

`stet prove` checks the proofs, and `stet test --scripts` runs the tests. The proofs start from a
draft that has been read, and none rules out a crash or a hang. These things are proved:

- **Clashes.** A clash is found exactly when an argument count has several candidates and no
  position tells them all apart, and then the draft is rejected. A union's members are found to
  overlap exactly when some value fits two of them.
- **Choosing.** A call is sent as rules 1 to 3 above say. If there's no clash, a call whose
  arguments are of the kinds that an overload takes goes to that overload.
- **Reports.** Each group of overloads that's found really clashes, for the reasons given. The
  groups have at least two overloads of every clash, and taking out the last of each leaves none.
- **Arguments.** They're converted only for the chosen overload, once each and from left to right,
  stopping at the first failure. A default is used exactly when the value is missing.
- **Values.** A value that converts has been through its type's steps once each, in order. A list's
  items, and the members that a record keeps, have been converted once each, in order. `null`
  converts to a record just as `{}` does.

Everything else is only tested, much of it against separate models on generated drafts:

- **What the proofs take as given.** That is how drafts and calls are read, the kinds of each type
  and value, which interfaces descend from which, which operation a call names, which steps each
  type gets, that a record's members have different names, and that every overload and union
  reaches the proved code as it was declared.
- **The other rules.** These include what booleans, numbers, strings and enums convert to, which
  failure inside an argument is reported, that a value is refused only when a step refuses it, that
  no group has an overload to spare, the checks on names, parents and defaults, and the limits on
  depth.
- **All that's printed,** and the exit codes. One test follows the printed English as an implementer
  would, and has to get the step numbers and values that `run` shows.

## Sizes and times

These times were measured on inputs far larger than a real draft, and a busy machine can double
them. The scripts in test/ run inputs of these sizes.

| Input | Time |
|-|-|
| A call with a list of a million items | 1 s |
| 2,000 interfaces under one root, with ten overloads each | 0.1 s |
| The same, rejected because every overload has a default that's endless or too deep | 0.3 s with records of 30 members, and 0.5 s with 250 |
| 10,000 overloads of one operation, even with thousands of clashes among interfaces that have children | 1 s |

Each further argument count that those 10,000 overloads take can add as much again, so clashes at
ten counts take about 9 s.
