#!/bin/sh
# $PROGRAM has five seconds to reject 10,000 overloads with thousands of clashes among them.
set -eu
. "$(dirname "$0")/helpers.sh"

# Expects a draft of the overloads in the file $1 to be rejected, and leaves the report in err. The
# interfaces T1 to T5000 are each on one line, with the relatives that the family $2 gives them.
reject() {
  echo "Trying $1 with $2"
  {
    echo 'interface T0 {} interface A0 {}'
    seq 5000 | awk -v family="$2" '{
      parent = family == "one_root" ? " : A0" : family == "long_line" ? " : A" $1 : ""
      line = "interface T" $1 parent " {}"
      if (family == "long_line") line = line " interface A" $1 " : A" $1 - 1 " {}"
      if (family != "childless" && (family != "every_other" || $1 % 2)) {
        line = line " interface C" $1 " : T" $1 " {}"
      }
      print line
    }'
    echo 'interface I {'
    cat "$1"
    echo '}'
  } > draft
  expect_exit 1 timeout 5 "$PROGRAM" check draft
}

expect_clashes() { test "$(grep -c 'no position tells' err)" = "$1"; }

seq 5000 | sed 's/.*/f(a: T&, b: string);/' > firsts
seq 5000 | sed 's/.*/f(a: T0, b: T&);/' > seconds
cat firsts seconds > in_blocks
paste -d '\n' firsts seconds > alternating
tac in_blocks > backwards

# Relatives that no overload names change nothing in the report.
for overloads in in_blocks alternating backwards; do
  reject $overloads childless
  expect_clashes 4999
  mv err expected
  for family in one_child every_other long_line; do
    reject $overloads $family
    cmp expected err
  done
done

# Nor does it take longer if the overloads name those relatives. Here 2,500 children each clash with
# their parents, ahead of the rest.
{ seq 2500 | sed 's/.*/f(a: C&, b: string);/'; cat firsts; head -n 2500 seconds; } > children_first
reject children_first one_child
expect_clashes 4999

# Here the first overload takes an ancestor of them all.
{ echo 'f(a: A0, b: A0);'; cat in_blocks; } > root_first
for family in one_root long_line; do
  reject root_first $family
  expect_clashes 9999
done
