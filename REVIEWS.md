# Reviews

## 2027-01-07, of commit 929bd72
No bug was found.

### What was tried
- 32,000 random drafts with parents, unions, defaults and `null`, and 197,000 calls on the half that
  were accepted, against a separate model written from README.md and NOTES.md. They agreed on what's
  accepted, the overload, each converted value, the place of each failure and the exit code. Each of
  the 19,000 reported groups clashed and had no overload to spare, and taking out the last of each
  left no clash.
- 20,000 damaged or cut-off drafts and files of calls. None crashed it, and none that it refused got
  partial results.
- By hand: `null` in overloads, unions, members, items and defaults; records that contain
  themselves; bad parents; -0, 2^53, huge exponents and a million digits; and strings that look like
  comments or escapes.
- Both sides of the limits of 100 and 1,000 levels, a million calls, a 40 MB string, and 50,000
  problems on one line.
- Links, folders, slow pipes, closed streams, a full disk, and its own output as its input.

### For the owner to decide
README.md or NOTES.md names each of these, so none is counted as a bug.

1. **`null` doesn't always select the overload that takes a record,** though the ticket on `null`
   gives no exception. With `f(a: Options); f(a: string | null)`, `f(null)` selects the second. With
   `f(a: Options, b: number); f(a: null, b: string)`, `f(null, 1)` selects the second and gets
   `b = "1"`, while `f({}, 1)` selects the first. So adding an overload that declares `null` takes
   calls away from the record's, and the draft is still accepted. Is that wanted?
2. **A small draft can make `run` use a lot of memory.** Take 22 records like
   `record R0 { a: R1 = {}; b: R1 = {}; }`, an empty `R22` and `f(a: R0)`, under 1 KB in all.
   `f(null)` takes 1.3 GB and prints 50 MB, and each further record doubles the result. You've
   already settled that there's no limit.
3. **A default is rounded without warning.** `a: number = 9007199254740993` is printed in the steps
   as 9007199254740992, and `a: integer = 1.00000000000000000001` is accepted. You've settled this
   too.
4. **Thousands of clashes are slow to report if the interfaces have children.** For each of 5,000
   interfaces `Ti`, declare `f(a: Ti, b: string)` and `f(a: T0, b: Ti)`. `check` takes 48 s if each
   has a child, and 1.7 s if none has. A real draft is unlikely to come near that.
