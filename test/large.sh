#!/bin/sh
# Runs each command of the built program, $PROGRAM, on inputs far larger than any real draft.
set -eu
. "$(dirname "$0")/helpers.sh"

# One operation with 10,000 overloads, which differ only in their second argument.
overloads() {
  seq 10000 | sed 's/.*/interface T& {}/'
  echo 'interface I {'
  seq 10000 | sed 's/.*/f(a: string, b: T&, c: list<integer> = []);/'
  echo "$1 }"
}

overloads '' > many
"$PROGRAM" steps many > out
grep -qF '2.10000. If it is an instance of T10000, select overload 10000 and go' out

seq 10000 | sed 's/.*/I.f(1, new T&)/' > calls
"$PROGRAM" run many calls | sed -n 's/.* call overload //p' > selected
seq 10000 | cmp - selected

# Only the two overloads at fault are shown.
overloads 'f(a: string, b: T9999);' > clashing
expect_exit 1 "$PROGRAM" check clashing
test "$(grep -c ', line ' err)" = 2
grep -qF 'overloads 9999 and 10001 both apply if argument 2 is an instance of T9999' err

# No two of these 10,000 overloads clash, but each clashes with some two others.
{
  seq 100 | sed 's/.*/interface T& {}/'
  echo 'interface I {'
  for first in $(seq 100); do seq 100 | sed "s/.*/f(a: T$first, b: T&);/"; done
  echo '}'
} > grid
expect_exit 1 "$PROGRAM" check grid
test "$(grep ', line ' err | sort -u | wc -l)" = 10000

# A list of a million items, which fails at the last.
{ echo 'I.f(1, new T1, ['; seq 999999 | sed 's/$/,/'; echo 'null])'; } > calls
expect_exit 3 "$PROGRAM" run many < calls
grep -qF 'TypeError: c[999999]: the value is null' out

# Null picks the one record out of 10,001 overloads, and a million more nulls become records.
{ echo 'record R { n: integer = 7; }'; overloads 'f(a: string, b: R, c: list<R>);'; } > nullable
{ echo 'I.f(1, null, ['; seq 1000000 | sed 's/.*/null,/'; echo '])'; } > calls
"$PROGRAM" run nullable calls > out
grep -qF '3.10002. select overload 10001,' out
test "$(grep -oF '{n: 7}' out | wc -l)" = 1000001

# A default that contains itself is rejected, and isn't followed without end.
echo 'record R { next: R = {}; }' > endless
expect_exit 1 "$PROGRAM" check endless
grep -qF 'contains itself' err

# Each interface of a large family has ten overloads, five of which take the root. Checking it and
# printing its steps may each take two seconds.
large_family "$(for type in string number boolean null 'list<T0>'; do
  echo "f(a: T0, b: $type);"
  echo "f(a: @, b: $type, c: null);"
done)" > family
timeout 2 "$PROGRAM" check family
timeout 2 "$PROGRAM" steps family > out
grep -qF '2002. The parent of T2000 is T1999.' out
test "$(grep -c ' For overload ' out)" = 20000

# Lines of 100,000 ancestors, and a loop as long.
{
  echo 'interface T0 { f(a: T0, b: R100000); } record R0 {}'
  seq 100000 | awk '{
    print "interface T" $1 " : T" $1 - 1 " {}"
    print "record R" $1 " : R" $1 - 1 " { m" $1 "?: integer; }"
  }'
} > deep
echo 'T100000.f(new T100000, {m100000: 2.5, m1: 1.5})' | "$PROGRAM" run deep > out
grep -qF '(inherited from T0)' out
grep -qF 'b = {m1: 1, m100000: 2}' out

seq 100000 | awk '{ print "interface T" $1 " : T" $1 % 100000 + 1 " {}" }' > loop
expect_exit 1 "$PROGRAM" check loop
test "$(grep -c 'inherits from itself' err)" = 100000
