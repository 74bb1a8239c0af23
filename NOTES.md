# Notes

## Open questions
SPEC.md is a short brief, so these were decided here.

- **Must one position separate all the candidates?** Yes. For each argument count, a single position
  has to tell every candidate from every other. `f(string, string)`, `f(string, number)` and
  `f(number, number)` are rejected together, though any two of them would be accepted.
- **Is every clashing set of overloads listed?** No, since there can be exponentially many. Enough
  groups are listed that every clash has at least two of its overloads shown, and that taking out
  the last overload of each group leaves no clash. So a clash of two always has both shown. Changing
  an overload, rather than taking it out, may uncover a clash that wasn't listed. Of `f(A, B)`,
  `f(A, A)`, `f(B, C)` and `f(B, B)`, the report shows 1, 2 and 4. It never shows 3, though 1, 3
  and 4 clash too. The alternative is to search every set when there are few overloads.
- **Is there a limit on a value's size once its defaults are filled in?** No, only on its depth. If
  each record has two members that default to the next, a call's result doubles with each record:
  22 of them print 50 MB, and 30 would exhaust memory. `check` and `steps` don't fill defaults in,
  so they accept such a draft at once. The alternative is to reject it above some size.
- **What is a number?** A 64-bit float, read and spelled as the printed steps say. A decimal is
  rounded without warning, even in a default, so `= 9007199254740993` is shown and used as
  9007199254740992. The alternative is to reject a default that loses digits.
- **What is a missing value?** One that's left out, or passed as `undefined`. The two mean the same
  everywhere, so `undefined` at the end of a call isn't counted as an argument.
- **Are arguments converted before the overload is chosen?** No. Choosing only looks at the kind of
  one argument. So the candidates needn't agree on the types before that position, and a call that
  matches no overload converts nothing.
- **Are extra arguments ignored, as on the web?** No, the call is refused.

## Rules that must always hold
1. Overloads that no argument position can distinguish are rejected, with the clashing signatures
   shown. Overloads that a position can distinguish don't clash.
2. A call whose arguments are of the kinds that an overload declares goes to that overload, and no
   call goes to an overload that can't take that many arguments.
3. Arguments are converted once each, from left to right, stopping at the first failure. So are a
   list's items, and a record's members in their declared order.
4. A default is used only for a missing value. It never replaces `null`, `false`, `0`, `""` or a
   value that fails to convert.
5. The steps that are executed on a sample call are the steps that are printed, under the same
   numbers.

## Other rules
- A draft is checked in stages: syntax, names, unions, and then defaults and clashes together. It
  gets every problem of the first stage that has any, except that only one syntax error is shown,
  and clashes are listed as above.
- A clash is reported as a group that needs every one of its overloads to clash, at the last of
  them. A group that's found at several argument counts is reported once, at the lowest.
- A union gets a problem for each member whose kind an earlier member has.
- Drafts and calls are UTF-8, with or without a byte-order mark. A line ends in LF, CR LF or CR.
- Strings have JSON's escapes, except that half a surrogate pair, such as `"\ud800"`, is refused.
- Overloads are numbered from 1 within their operation, in the order they're written.
- `a?: T = value` means the same as `a: T = value`.
- A default is converted like a passed value, so `= {}` gets the record's own defaults. The draft is
  rejected if that conversion fails, or changes or drops anything that the default says. A wrong
  default is reported where it's declared, and not again at the defaults that would use it.
- A record may contain itself, but a default that does so without end is rejected.
- Types and values may be written up to 100 levels deep. Conversion, with defaults filled in, may go
  1,000 deep. Beyond that, a default rejects the draft and a sample call exits with 2.
- `null` converts only to the type `null`, and never to a primitive or an empty record.
- If any sample call can't be read or names no operation, no results are printed.
- A sample may pass an instance of an interface that the draft doesn't define. No type takes it.
