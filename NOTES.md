# Notes

## Open questions
None.

## Rules that must always hold
1. Overloads that no argument position can distinguish are rejected, with the clashing signatures
   shown. Overloads that a position can distinguish don't clash.
2. A call whose arguments are of the kinds that an overload declares goes to that overload, and no
   call goes to an overload that can't take that many arguments.
3. Arguments are converted once each, from left to right, stopping at the first failure. So are a
   list's items, and a record's members in their declared order.
4. A default is used only for a missing value. It never replaces `null`, `false`, `0`, `""` or a
   value that fails to convert.
5. The steps that are executed on a sample call are the steps that are printed, under the same
   numbers.
6. An instance is taken wherever any of its ancestors is asked for, and never where only a
   descendant or an unrelated interface is.
7. In an accepted draft, no value fits two candidates at the deciding position, or two members of a
   union.
8. A record with a parent converts exactly as if its inherited members were written out before its
   own.
9. Converting `null` to a record gives the same result, or the same failure, as converting `{}`.
10. That `null` converts to a record has no bearing on which drafts are accepted. A record can be
    told from the type `null`, and a default may not have `null` in a record's place.

## Other rules
- For each argument count, a single position has to tell every candidate from every other.
  `f(string, string)`, `f(string, number)` and `f(number, number)` are rejected together, though any
  two of them would be accepted.
- Not every clashing set of overloads is listed. Enough groups are listed that every clash has at
  least two of its overloads shown, and that taking out the last overload of each group leaves no
  clash. Changing an overload, rather than taking it out, may uncover a clash that wasn't listed.
- Choosing an overload converts nothing, so the candidates needn't agree on the types before the
  deciding position. A call with extra arguments is refused.
- A value that's left out and one that's passed as `undefined` mean the same everywhere.
- A decimal is rounded without warning, even in a default, so `= 9007199254740993` is shown and used
  as 9007199254740992.
- A value's size has no limit once its defaults are filled in. Only its depth has.
- A draft is checked in stages: syntax, names, unions, and then defaults and clashes together. It
  gets every problem of the first stage that has any, except that only one syntax error is shown,
  and clashes are listed as above.
- A clash is reported as a group that needs every one of its overloads to clash, at the last of
  them. A group that's found at several argument counts is reported once, at the lowest.
- A union gets a problem for each member that shares a value with an earlier one, naming the first.
- Where an interface can't be told from its ancestor, the report's reason is an instance of the
  descendant.
- A parent is checked at the stage of names, and its problem is reported at the name of the
  definition that has it. It's unknown (`there's no type named X`), or of another sort or built in,
  as `list` and `list<T>` are too (`B can't inherit from A`). An enum with a parent is a syntax
  error.
- Each definition on a loop of parents, and no other, gets `A inherits from itself`. A parent of
  another sort is no parent, so it closes no loop.
- A member whose name an ancestor has gets `size is already declared in A`, naming the furthest such
  ancestor. That's looked for only once every parent is sound, whether or not other names are.
- An operation's steps are printed, and its problems reported, only for the interface that declares
  it. A sample call to an inherited one has `(inherited from Node)` at the end of its first line.
- Steps name the declared interface, and never its descendants. If any interface has a parent, a
  section called Inheritance follows Numbers, with each one's parent in the order they're written.
- A type gets printed steps only if a parameter or a member names it, alone or within a list or a
  union. That counts the members of a record that nothing names, though that record gets none.
- A record's steps list its inherited members too, and the checks on defaults count them.
- Drafts and calls are UTF-8, with or without a byte-order mark. A line ends in LF, CR LF or CR.
- Strings have JSON's escapes, except that half a surrogate pair, such as `"\ud800"`, is refused.
- Overloads are numbered from 1 within their operation, in the order they're written.
- `a?: T = value` means the same as `a: T = value`.
- A default is converted like a passed value, so `= {}` gets the record's own defaults. The draft is
  rejected if that conversion fails, or changes or drops anything that the default says. A wrong
  default is reported where it's declared, and not again at the defaults that would use it.
- In "would change to …", the value is shown without the members' defaults filled in, since that's
  what the editor should write.
- A record may contain itself, but a default that does so without end is rejected. So is each
  default that would use it, since that has no end either.
- Types and values may be written up to 100 levels deep. Conversion, with defaults filled in, may go
  1,000 deep. Beyond that, a default rejects the draft and a sample call exits with 2.
- `null` converts only to the type `null` and to a record, whether that's a parameter, a member or a
  list's item. It's a passed value, so it gets the members' defaults and not the parameter's, and a
  sample shows it without `(default)`.
- `null` goes to the candidate, or the union's member, that takes a record, unless one declares
  `null`. Then it goes to that one, by rule 2, so `Options | null` leaves it as it is.
- Where `null` goes to a record, it has its own substep, after the one for other primitives, and a
  union's first step names it last. Where `null` is declared, there's no such substep.
- If any sample call can't be read or names no operation, no results are printed.
- A sample may pass an instance of an interface that the draft doesn't define. No type takes it.
