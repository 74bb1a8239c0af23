A value is missing if it is left out or is undefined.
A TypeError ends all the steps in progress, so nothing is converted after one.

Numbers:
  1. A number is a finite 64-bit float (IEEE 754), and -0 is the same as 0.
  2. A decimal is an optional + or -, one or more digits from 0 to 9 with at most one point before, among or after them, and an optional exponent. An exponent is e or E, an optional + or -, and one or more digits.
  3. A string spells a number if all of it is a decimal that rounds to a finite float. It spells the nearest float, with ties going to even.
  4. A number's spelling is what ECMAScript's Number::toString gives. It has the fewest significant digits that spell the number, and an exponent only if the number's size is below 0.000001 but not 0, or is at least 1e+21, as in 0, 1000000, -0.5, 1e-7 and 1.5e+21.

To call Canvas.fill:
  1. Let count be the number of arguments, ignoring missing ones at the end.
  2. If count is 0, select overload 1 and go to step 6.
  3. If count is 1, look at argument 1:
    3.1. If it is a string, select overload 1 and go to step 6.
    3.2. If it is an instance of Path, select overload 2 and go to step 7.
    3.3. If it is a number or a boolean, select overload 1 and go to step 6.
    3.4. Otherwise, throw a TypeError.
  4. If count is 2, select overload 2 and go to step 7.
  5. Otherwise, throw a TypeError.
  6. For overload 1, fill(rule: FillRule = "nonzero"):
    6.1. If argument 1 is missing, let `rule` be "nonzero" converted to FillRule. Otherwise, let `rule` be argument 1 converted to FillRule.
    6.2. Call overload 1 with (`rule`), and stop.
  7. For overload 2, fill(path: Path, rule: FillRule = "nonzero"):
    7.1. If argument 1 is missing, throw a TypeError. Otherwise, let `path` be argument 1 converted to Path.
    7.2. If argument 2 is missing, let `rule` be "nonzero" converted to FillRule. Otherwise, let `rule` be argument 2 converted to FillRule.
    7.3. Call overload 2 with (`path`, `rule`), and stop.

To call Canvas.line:
  1. Let count be the number of arguments, ignoring missing ones at the end.
  2. If count is 2, look at argument 1:
    2.1. If it is a number, select overload 1 and go to step 6.
    2.2. If it is a string, select overload 2 and go to step 7.
    2.3. If it is a boolean, select overload 2 and go to step 7.
    2.4. Otherwise, throw a TypeError.
  3. If count is 3, look at argument 1:
    3.1. If it is a number, select overload 1 and go to step 6.
    3.2. If it is a string, select overload 2 and go to step 7.
    3.3. If it is a boolean, select overload 2 and go to step 7.
    3.4. Otherwise, throw a TypeError.
  4. If count is 4, select overload 2 and go to step 7.
  5. Otherwise, throw a TypeError.
  6. For overload 1, line(layer: integer, points: list<number>, pen: Pen = {}):
    6.1. If argument 1 is missing, throw a TypeError. Otherwise, let `layer` be argument 1 converted to integer.
    6.2. If argument 2 is missing, throw a TypeError. Otherwise, let `points` be argument 2 converted to list<number>.
    6.3. If argument 3 is missing, let `pen` be {} converted to Pen. Otherwise, let `pen` be argument 3 converted to Pen.
    6.4. Call overload 1 with (`layer`, `points`, `pen`), and stop.
  7. For overload 2, line(layer: string, path: Path, closed: boolean = true, label?: string):
    7.1. If argument 1 is missing, throw a TypeError. Otherwise, let `layer` be argument 1 converted to string.
    7.2. If argument 2 is missing, throw a TypeError. Otherwise, let `path` be argument 2 converted to Path.
    7.3. If argument 3 is missing, let `closed` be true converted to boolean. Otherwise, let `closed` be argument 3 converted to boolean.
    7.4. If argument 4 is missing, leave `label` missing. Otherwise, let `label` be argument 4 converted to string.
    7.5. Call overload 2 with (`layer`, `path`, `closed`, `label`), and stop.

To convert a value to number:
  1. Unless the value is a string, a number or a boolean, throw a TypeError.
  2. If the value is a boolean, replace true with 1 and false with 0.
  3. If the value is a string, replace it with the number that it spells, or throw a TypeError if it spells none.
  4. Return the value.

To convert a value to string | null:
  1. Unless the value is a string, null, a number or a boolean, throw a TypeError.
  2. Replace the value as the first of these steps that applies says:
    2.1. If it is a string, convert it to string.
    2.2. If it is null, convert it to null.
    2.3. If it is a number or a boolean, convert it to string.
  3. Return the value.

To convert a value to string:
  1. Unless the value is a string, a number or a boolean, throw a TypeError.
  2. If the value is a boolean, replace it with "true" or "false".
  3. If the value is a number, replace it with its spelling.
  4. Return the value.

To convert a value to null:
  1. Unless the value is null, throw a TypeError.
  2. Return the value.

To convert a value to list<integer>:
  1. Unless the value is a list, throw a TypeError.
  2. Replace each item, from first to last, with that item converted to integer.
  3. Return the value.

To convert a value to integer:
  1. Unless the value is a string, a number or a boolean, throw a TypeError.
  2. If the value is a boolean, replace true with 1 and false with 0.
  3. If the value is a string, replace it with the number that it spells, or throw a TypeError if it spells none.
  4. Round the value toward 0 to a whole number.
  5. If the value is below -9007199254740991 or above 9007199254740991, throw a TypeError.
  6. Return the value.

To convert a value to FillRule:
  1. Unless the value is a string, a number or a boolean, throw a TypeError.
  2. If the value is a boolean, replace it with "true" or "false".
  3. If the value is a number, replace it with its spelling.
  4. Unless the value is "nonzero" or "evenodd", throw a TypeError.
  5. Return the value.

To convert a value to Path:
  1. Unless the value is an instance of Path, throw a TypeError.
  2. Return the value.

To convert a value to list<number>:
  1. Unless the value is a list, throw a TypeError.
  2. Replace each item, from first to last, with that item converted to number.
  3. Return the value.

To convert a value to Pen:
  1. Unless the value is a record or null, throw a TypeError.
  2. If the value is null, replace it with an empty record.
  3. Replace the value with a record of only the members that these steps define:
    3.1. If the value's `width` is missing, let `width` be 1 converted to number. Otherwise, let `width` be the value's `width` converted to number.
    3.2. If the value's `color` is missing, let `color` be "black" converted to string | null. Otherwise, let `color` be the value's `color` converted to string | null.
    3.3. If the value's `dash` is missing, leave `dash` missing. Otherwise, let `dash` be the value's `dash` converted to list<integer>.
  4. Return the value.

To convert a value to boolean:
  1. Unless the value is a string, a number or a boolean, throw a TypeError.
  2. If the value is a number, replace it with false if it is 0, or else true.
  3. If the value is a string, replace it with false if it is empty, or else true.
  4. Return the value.
