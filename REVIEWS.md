# Reviews

## 2027-01-07, of commit 929bd72
No bug was found.

### What was tried
- 32,000 random drafts with parents, unions, defaults and `null`, and 197,000 calls on the half that
  were accepted, against a separate model written from README.md and NOTES.md. They agreed on what's
  accepted, the overload, each converted value, the place of each failure and the exit code. Each of
  the 19,000 reported groups clashed and had no overload to spare, and taking out the last of each
  left no clash.
- 20,000 damaged or cut-off drafts and files of calls. None crashed it, and none that it refused got
  partial results.
- By hand: `null` in overloads, unions, members, items and defaults; records that contain
  themselves; bad parents; -0, 2^53, huge exponents and a million digits; and strings that look like
  comments or escapes.
- Both sides of the limits of 100 and 1,000 levels, a million calls, a 40 MB string, and 50,000
  problems on one line.
- Links, folders, slow pipes, closed streams, a full disk, and its own output as its input.

### For the owner to decide
README.md or NOTES.md names each of these, so none is counted as a bug.

1. **`null` doesn't always select the overload that takes a record,** though the ticket on `null`
   gives no exception. With `f(a: Options); f(a: string | null)`, `f(null)` selects the second. With
   `f(a: Options, b: number); f(a: null, b: string)`, `f(null, 1)` selects the second and gets
   `b = "1"`, while `f({}, 1)` selects the first. So adding an overload that declares `null` takes
   calls away from the record's, and the draft is still accepted. Is that wanted?
2. **A small draft can make `run` use a lot of memory.** Take 22 records like
   `record R0 { a: R1 = {}; b: R1 = {}; }`, an empty `R22` and `f(a: R0)`, under 1 KB in all.
   `f(null)` takes 1.3 GB and prints 50 MB, and each further record doubles the result. You've
   already settled that there's no limit.
3. **A default is rounded without warning.** `a: number = 9007199254740993` is printed in the steps
   as 9007199254740992, and `a: integer = 1.00000000000000000001` is accepted. You've settled this
   too.
4. **Thousands of clashes are slow to report if the interfaces have children.** For each of 5,000
   interfaces `Ti`, declare `f(a: Ti, b: string)` and `f(a: T0, b: Ti)`. `check` takes 48 s if each
   has a child, and 1.7 s if none has. A real draft is unlikely to come near that.

## 2027-01-07, of commit 9d2a99d
One bug was found, in speed. No call got a wrong result, and no draft a wrong verdict.

### Bug: one endless default makes `check` of a large draft take up to minutes
**Input.** A draft of the size that the ticket on inheritance gives, whose overloads take an options
record that defaults to `{}`. It has one mistake, the default for `fallback`.

    awk -v members=30 'BEGIN {
      print "record Options {"
      for (k = 1; k <= members; k++) print "m" k ": boolean = false;"
      print "fallback: Options = {}; }"
      print "interface T0 {}"
      for (i = 1; i <= 2000; i++) {
        print "interface T" i " : T" (i % 10 == 1 ? 0 : i - 1) " {"
        for (k = 1; k <= 5; k++)
          print "f" k "(a: T0, o: Options = {}); f" k "(a: string, o: Options = {});"
        print "}"
      }
    }' > tmp/slow.draft
    tmp/main check tmp/slow.draft

**The right answer** is to reject it within two seconds. That ticket (TICKET.md at d30b61d) allows
"two seconds at most" to check 2,000 interfaces with ten overloads each, and README.md says that
they take a tenth of a second. Neither makes an exception for a wrong default.

**What it did.** It rejected the draft with the right 20,001 problems, but took 7 s with 10 members,
19 s with 30 and 164 s with 250. With `fallback?: Options;` it takes 0.2 to 0.3 s, and with another
mistake, `fallback: Options = 1;`, 0.2 s. Fewer uses are slow only if the record is large: a draft
of 93 KB, with 2,000 uses and 700 members, took 38 s.

### What else was tried
All of this went as it should.
- Problem reports. On 40,000 random drafts, a separate model agreed on the line and wording of each
  of 40,000 problems with names, parents and unions, and on which defaults are wrong or endless.
- The build from before the ticket on `null` accepted the same of those drafts, and reported
  problems at the same places.
- A new reader of the printed steps followed 377,000 calls, and got the step numbers, values and
  failing steps that `run` shows.
- Numbers, against Python: the spelling of 990,000 floats, and the reading of 690,000 strings. Those
  include every string of up to six of `01.+-eE_` and space, and decimals at and beside a tie.
- Every Unicode character in a string, raw and escaped, and keywords used as names.
- Odd file names and command lines, UTF-16, terminals, sockets, non-blocking pipes, and calls that
  arrive a byte at a time.
- Wide unions, an enum of 8,000 strings, 100 overloads with 100 optional parameters each, and the
  ticket's large draft with every operation clashing. Each took about a second or less.

### For the owner to decide
Neither is counted as a bug.

1. **A rejected default's message leaves out the members' defaults.** With
   `record O { a: integer = 1; }`, `g(o: O = null)` gets "would change to {} when converted to O",
   though `null` converts to `{a: 1}`. `{}` is what the editor should write, so this may be wanted.
2. **A record or an enum that no parameter or member names gets no printed steps,** though the types
   of such a record's members do. Neither README.md nor NOTES.md says so.
