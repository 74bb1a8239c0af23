#!/bin/sh
# $PROGRAM has five seconds to reject 10,000 overloads with thousands of clashes among them.
set -eu

# Checks a draft of the overloads in the file `overloads`, and saves the report in the file $1. The
# interfaces T1 to T5000 are each on one line, with the relatives that the family $2 gives them.
reject() {
  {
    echo 'interface T0 {} interface A0 {}'
    seq 5000 | awk -v family="$2" '{
      parent = family == "one_root" ? " : A0" : family == "long_line" ? " : A" $1 : ""
      line = "interface T" $1 parent " {}"
      if (family == "long_line") line = line " interface A" $1 " : A" $1 - 1 " {}"
      if (family != "childless" && (family != "every_other" || $1 % 2)) {
        line = line " interface C" $1 " : T" $1 " {}"
      }
      print line
    }'
    echo 'interface I {'
    cat overloads
    echo '}'
  } > draft
  code=0
  timeout 5 "$PROGRAM" check draft 2> "$1" || code=$?
  test "$code" = 1 || { echo "$order, $2: expected exit code 1, but got $code"; exit 1; }
}

expect_clashes() { test "$(grep -c 'no position tells' "$1")" = "$2"; }

seq 5000 | sed 's/.*/f(a: T&, b: string);/' > firsts
seq 5000 | sed 's/.*/f(a: T0, b: T&);/' > seconds
in_blocks() { cat firsts seconds; }
alternating() { paste -d '\n' firsts seconds; }
backwards() { in_blocks | tac; }

# Relatives that no overload names change nothing in the report.
for order in in_blocks alternating backwards; do
  $order > overloads
  reject expected childless
  expect_clashes expected 4999
  for family in one_child every_other long_line; do
    reject report $family
    cmp expected report
  done
done

# Nor does it take longer if the overloads name those relatives. Here 2,500 children each clash with
# their parents, ahead of the rest.
order='children first'
{ seq 2500 | sed 's/.*/f(a: C&, b: string);/'; cat firsts; head -n 2500 seconds; } > overloads
reject report one_child
expect_clashes report 4999

# Here the first overload takes an ancestor of them all.
order='root first'
{ echo 'f(a: A0, b: A0);'; in_blocks; } > overloads
for family in one_root long_line; do
  reject report $family
  expect_clashes report 9999
done
