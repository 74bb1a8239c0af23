// Null where a record is asked for. Null in a default is tested with the other defaults.
import server/scenarios
import ./generate { complaints }
import ./main { expect_steps, expect_trace }

test "null gives the same record as an empty one, or the same failure" with scenarios {
  draft = """
    record Base \{ capture: boolean = false; }
    record Options : Base \{ once: boolean = true; delay?: integer; }
    record Point \{ x: number; }
    interface I \{
      listen(options: Options);
      move(to: Point);
    }
    """
  calls = """
    I.listen(null)
    I.listen(\{})
    I.move(null)
    I.move(\{})
    """
  stdout = """
    I.listen(null)
      1.    count is 1
      2.    select overload 1, listen(options: Options)
      4.1.  options = \{capture: false, once: true}
      4.2.  call overload 1

    I.listen(\{})
      1.    count is 1
      2.    select overload 1, listen(options: Options)
      4.1.  options = \{capture: false, once: true}
      4.2.  call overload 1

    I.move(null)
      1.    count is 1
      2.    select overload 1, move(to: Point)
      4.1.  TypeError: to.x: a required value is missing (step 3 of converting to Point)

    I.move(\{})
      1.    count is 1
      2.    select overload 1, move(to: Point)
      4.1.  TypeError: to.x: a required value is missing (step 3 of converting to Point)

    """
  expect_trace(draft, calls, stdout, exit_code: 3)
}

test "null is an empty record as a member and as a list's item" with scenarios {
  draft = """
    record Pen \{ width: number = 1; }
    record Style \{ pen?: Pen; pens?: list<Pen>; label?: string; }
    interface I \{
      draw(style: Style);
    }
    """
  calls = """
    I.draw(\{pen: null, pens: [\{width: 2}, null]})
    I.draw(\{pens: null})
    I.draw(\{label: null})
    """
  stdout = """
    I.draw(\{pen: null, pens: [\{width: 2}, null]})
      1.    count is 1
      2.    select overload 1, draw(style: Style)
      4.1.  style = \{pen: \{width: 1}, pens: [\{width: 2}, \{width: 1}]}
      4.2.  call overload 1

    I.draw(\{pens: null})
      1.    count is 1
      2.    select overload 1, draw(style: Style)
      4.1.  TypeError: style.pens: the value is null (step 1 of converting to list<Pen>)

    I.draw(\{label: null})
      1.    count is 1
      2.    select overload 1, draw(style: Style)
      4.1.  TypeError: style.label: the value is null (step 1 of converting to string)

    """
  expect_trace(draft, calls, stdout, exit_code: 3)
}

test "null selects the overload that takes a record" with scenarios {
  draft = """
    record Options \{ smooth: boolean = false; }
    interface I \{
      scroll(options: Options);
      scroll(top: number);
      jump(top: number);
      jump(name: string);
    }
    """
  calls = """
    I.scroll(null)
    I.scroll([])
    I.jump(null)
    """
  stdout = """
    I.scroll(null)
      1.    count is 1
      2.4.  select overload 1, scroll(options: Options)
      4.1.  options = \{smooth: false}
      4.2.  call overload 1

    I.scroll([])
      1.    count is 1
      2.5.  TypeError: no overload applies when argument 1 is a list

    I.jump(null)
      1.    count is 1
      2.4.  TypeError: no overload applies when argument 1 is null

    """
  expect_trace(draft, calls, stdout, exit_code: 3)
}

test "null converts to a union's record, and isn't shown as a default" with scenarios {
  draft = """
    record Options \{ once: boolean = false; }
    interface Target \{
      listen(type: string, options: Options | boolean = \{});
    }
    """
  calls = """
    Target.listen("click", null)
    Target.listen("click", undefined)
    Target.listen("click", 0)
    """
  stdout = """
    Target.listen("click", null)
      1.    count is 2
      3.    select overload 1, listen(type: string, options: Options | boolean = \{})
      5.1.  type = "click"
      5.2.  options = \{once: false}
      5.3.  call overload 1

    Target.listen("click", undefined)
      1.    count is 1
      2.    select overload 1, listen(type: string, options: Options | boolean = \{})
      5.1.  type = "click"
      5.2.  options = \{once: false} (default)
      5.3.  call overload 1

    Target.listen("click", 0)
      1.    count is 2
      3.    select overload 1, listen(type: string, options: Options | boolean = \{})
      5.1.  type = "click"
      5.2.  options = false
      5.3.  call overload 1

    """
  expect_trace(draft, calls, stdout)
}

test "the steps give null a last substep among overloads and in a union" with scenarios {
  draft = """
    record Options \{ once: boolean = false; }
    interface I \{
      f(a: Options);
      f(a: number);
      g(a: Options | boolean);
    }
    """
  sections = """
    To call I.f:
      1. Let count be the number of arguments, ignoring missing ones at the end.
      2. If count is 1, look at argument 1:
        2.1. If it is a record, select overload 1 and go to step 4.
        2.2. If it is a number, select overload 2 and go to step 5.
        2.3. If it is a string or a boolean, select overload 2 and go to step 5.
        2.4. If it is null, select overload 1 and go to step 4.
        2.5. Otherwise, throw a TypeError.
      3. Otherwise, throw a TypeError.
      4. For overload 1, f(a: Options):
        4.1. If argument 1 is missing, throw a TypeError. Otherwise, let `a` be argument 1 converted to Options.
        4.2. Call overload 1 with (`a`), and stop.
      5. For overload 2, f(a: number):
        5.1. If argument 1 is missing, throw a TypeError. Otherwise, let `a` be argument 1 converted to number.
        5.2. Call overload 2 with (`a`), and stop.

    To call I.g:
      1. Let count be the number of arguments, ignoring missing ones at the end.
      2. If count is 1, select overload 1 and go to step 4.
      3. Otherwise, throw a TypeError.
      4. For overload 1, g(a: Options | boolean):
        4.1. If argument 1 is missing, throw a TypeError. Otherwise, let `a` be argument 1 converted to Options | boolean.
        4.2. Call overload 1 with (`a`), and stop.

    To convert a value to boolean:
      1. Unless the value is a string, a number or a boolean, throw a TypeError.
      2. If the value is a number, replace it with false if it is 0, or else true.
      3. If the value is a string, replace it with false if it is empty, or else true.
      4. Return the value.

    To convert a value to Options:
      1. Unless the value is a record or null, throw a TypeError.
      2. If the value is null, replace it with an empty record.
      3. Replace the value with a record of only the members that these steps define:
        3.1. If the value's `once` is missing, let `once` be false converted to boolean. Otherwise, let `once` be the value's `once` converted to boolean.
      4. Return the value.

    To convert a value to number:
      1. Unless the value is a string, a number or a boolean, throw a TypeError.
      2. If the value is a boolean, replace true with 1 and false with 0.
      3. If the value is a string, replace it with the number that it spells, or throw a TypeError if it spells none.
      4. Return the value.

    To convert a value to Options | boolean:
      1. Unless the value is a record, a boolean, a string, a number or null, throw a TypeError.
      2. Replace the value as the first of these steps that applies says:
        2.1. If it is a record, convert it to Options.
        2.2. If it is a boolean, convert it to boolean.
        2.3. If it is a string or a number, convert it to boolean.
        2.4. If it is null, convert it to Options.
      3. Return the value.

    """
  expect_steps(draft, sections)
}

test "null still goes to an overload or a union that declares it" with scenarios {
  draft = """
    record Options \{ once: boolean = false; }
    interface I \{
      f(a: Options);
      f(a: null);
      g(a: Options | null);
    }
    """
  stdout = """
    I.f(null)
      1.    count is 1
      2.2.  select overload 2, f(a: null)
      5.1.  a = null
      5.2.  call overload 2

    I.g(null)
      1.    count is 1
      2.    select overload 1, g(a: Options | null)
      4.1.  a = null
      4.2.  call overload 1

    """
  expect_trace(draft, "I.f(null) I.g(null)", stdout)
}

test "a record can be told from null, so a union of the two may default to null" {
  expect complaints(`record R {} interface I { f(a: R); f(a: null); g(a: R | null = null); }`) == []
}
