#!/bin/sh
# Each command of $PROGRAM has two seconds to reject a large draft whose defaults go too deep.
set -eu
. "$(dirname "$0")/helpers.sh"

# Usage: expect_too_deep COUNT LABEL COMMAND...
# Each command has to report COUNT defaults in the file `draft` as too deep, and nothing else.
expect_too_deep() {
  count=$1
  echo "Trying $2"
  shift 2
  for command in "$@"; do
    expect_exit 1 timeout 2 "$PROGRAM" "$command" draft < /dev/null
    test ! -s out
    test "$(wc -l < err)" = "$count"
    test "$(grep -c 'contains itself, or nests too deeply' err)" = "$count"
  done
}

members() { seq "$1" | sed 's/.*/m&: boolean = false;/'; }

# A large family, with 20,000 parameters that default to an R0.
interfaces() {
  large_family "$(seq 5 | sed 's/.*/f&(a: T0, o: R0 = {}); f&(a: string, o: R0 = {});/')"
}

for size in 30 250; do
  { echo "record R0 { $(members $size) fallback: R0 = {}; }"; interfaces; } > draft
  expect_too_deep 20001 "an endless record with $size members" check steps run
done

{
  echo "record R0 { $(members 30) other: R1 = {}; } record R1 { $(members 30) other: R0 = {}; }"
  interfaces
} > draft
expect_too_deep 20002 'two records that have each other as defaults' check steps run

# The line ends, so only the first 200 records' own defaults are too deep.
{
  seq 0 1199 | awk -v members="$(members 30 | tr '\n' ' ')" '{
    print "record R" $1 " { " members " next: R" $1 + 1 " = {}; }"
  }'
  echo 'record R1200 {}'
  interfaces
} > draft
expect_too_deep 20200 'a line of 1,200 records' check steps run

{
  echo 'record R {'
  seq 700 | sed 's/.*/m&: null = null;/'
  echo 'next: R = {}; } interface I {'
  seq 1000 | sed 's/.*/f&(o: R = {});/'
  echo '}'
} > draft
expect_too_deep 1001 'a draft of 30 KB' check steps run

# The same holds however the defaults get too deep. Each record leads to the next by a member of one
# form, which adds some levels. They make a loop or a line, and are written in either order. The
# 10,000 parameters begin at each of the first 200 records.
for form in '1 R@ = {}' '2 R@ | null = {}' '2 list<R@> = [{}, {}]' '1 Child@ = {}'; do
  levels=${form%% *}
  for shape in 'loop 1' 'loop 3' 'loop 1500' 'line 1300' 'line 5000'; do
    size=${shape#* }
    for order in cat tac; do
      awk -v form="${form#* }" -v shape="${shape% *}" -v size="$size" \
        -v members="$(members 10 | tr '\n' ' ')" 'BEGIN {
        for (at = 0; at < size; at++) {
          link = form
          sub("@", shape == "loop" ? (at + 1) % size : at + 1, link)
          print "record R" at " { " members " next: " link "; } record Child" at " : R" at " {}"
        }
        print "record R" size " {} record Child" size " {}"
        for (at = 0; at < 10000; at++) print "interface T" at " { f(o: R" at % 200 % size " = {}); }"
      }' | $order > draft

      # The defaults in a line's last 1,000 levels fit.
      case $shape in
        loop*) fitting=0 ;;
        line*) fitting=$((1000 / levels)) ;;
      esac

      expect_too_deep $((10000 + size - fitting)) "$form, $shape, $order" check
    done
  done
done
