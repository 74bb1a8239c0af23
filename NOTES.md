# Notes

## Rules that must always hold
1. Overloads that no argument position can distinguish are rejected, with the clashing signatures
   shown. Overloads that a position can distinguish don't clash.
2. A call whose arguments are of the kinds that an overload declares goes to that overload, and no
   call goes to an overload that can't take that many arguments.
3. Arguments are converted once each, from left to right, stopping at the first failure. So are a
   list's items, and a record's members in their declared order.
4. A default is used only for a missing value. It never replaces `null`, `false`, `0`, `""` or a
   value that fails to convert.
5. The steps that are executed on a sample call are the steps that are printed, under the same
   numbers.
6. An instance is taken wherever any of its ancestors is asked for, and never where only a
   descendant or an unrelated interface is.
7. In an accepted draft, no value fits two candidates at the deciding position, or two members of a
   union.
8. A record with a parent converts exactly as if its inherited members were written out before its
   own.
9. Converting `null` to a record gives the same result, or the same failure, as converting `{}`.
10. That `null` converts to a record has no bearing on which drafts are accepted. A record can be
    told from the type `null`, and a default may not have `null` in a record's place.

## Other rules
- **Text.** Drafts and calls are UTF-8, with or without a byte-order mark. A line ends in LF, CR LF
  or CR. Strings have JSON's escapes, except that half a surrogate pair, such as `"\ud800"`, is
  refused.
- **Stages.** A draft is checked in stages: syntax, names, unions, and then defaults and clashes
  together. It gets every problem of the first stage that has any, except that only one syntax error
  is shown, and not every clash is listed.
- **Overloads** are numbered from 1 within their operation, in the order they're written. Choosing
  one converts nothing, so the candidates needn't agree on the types before the deciding position.
- **Clash reports.** A clash is reported as a group that needs every one of its overloads to clash,
  at the last of them, and only at the lowest argument count where it's found. Where an interface
  can't be told from its ancestor, the reason given is an instance of the descendant. Changing an
  overload, rather than taking it out, may uncover a clash that wasn't listed.
- **A union** gets a problem for each member that shares a value with an earlier one, naming the
  first.
- **Parents** are checked at the stage of names, and a problem is reported at the name of the
  definition that has the parent. It's unknown (`there's no type named X`), of another sort or built
  in, as `list` and `list<T>` are too (`B can't inherit from A`), or on a loop (`A inherits from
  itself`, for just the definitions on it). A parent of another sort closes no loop, and an enum
  with a parent is a syntax error. Once every parent is sound, whether or not other names are, a
  member whose name an ancestor has gets `size is already declared in A`, naming the furthest such
  ancestor.
- **An inherited operation** has its steps printed, and its problems reported, only for the
  interface that declares it. A sample call to it has `(inherited from Node)` at the end of its
  first line.
- **Defaults.** `a?: T = value` means the same as `a: T = value`. A default is converted like a
  passed value, so `= {}` gets the record's own defaults, inherited ones included. The draft is
  rejected if that conversion fails, or changes or drops anything that the default says. That's
  reported where the default is declared, and not again at those that would use it. "Would change
  to …" leaves out the members' defaults, since that's what the editor should write.
- **Depth.** Types and values may be written up to 100 levels deep. With defaults filled in, a value
  may be of any size, but its conversion may go only 1,000 deep. Beyond that, a sample call exits
  with 2, and a default is rejected, as is each default that would use it. So a record may contain
  itself, but a default may not do so without end.
- **Printed types.** A type gets steps only if a parameter or a member names it, alone or within a
  list or a union. That counts the members of a record that nothing names, though that record gets
  none. A record's steps list its inherited members too.
- **Printed interfaces.** Steps name the declared interface, and never its descendants. If any
  interface has a parent, a section called Inheritance follows Numbers, with each one's parent in
  the order they're written.
- **Printed `null`.** Where `null` goes to a record, it has its own substep, after the one for other
  primitives, and a union's first step names it last. Where `null` is declared, there's no such
  substep. A sample shows a record that came from `null` without `(default)`.
- **Sample calls.** If any can't be read or names no operation, no results are printed. One may pass
  an instance of an interface that the draft doesn't define, which no type takes.
