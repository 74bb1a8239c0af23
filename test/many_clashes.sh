#!/bin/sh
# $PROGRAM has five seconds to reject 10,000 overloads with thousands of clashes among them.
set -eu

# Checks a draft of the interfaces T0 to T5000 and the overloads in the file `overloads`, and saves
# the report in the file $1. Each interface but T0 is written as $2, where & stands for its number.
reject() {
  {
    echo 'interface T0 {}'
    seq 5000 | sed "s/.*/$2/"
    echo 'interface I {'
    cat overloads
    echo '}'
  } > draft
  code=0
  timeout 5 "$PROGRAM" check draft 2> "$1" || code=$?
  test "$code" = 1 || { echo "$order, $2: expected exit code 1, but got $code"; exit 1; }
}

seq 5000 | sed 's/.*/f(a: T&, b: string);/' > firsts
seq 5000 | sed 's/.*/f(a: T0, b: T&);/' > seconds
in_blocks() { cat firsts seconds; }
alternating() { paste -d '\n' firsts seconds; }

# Children that no overload names change nothing in the report.
for order in in_blocks alternating; do
  $order > overloads
  reject expected 'interface T& {}'
  test "$(grep -c 'no position tells' expected)" = 4999

  reject report 'interface T& {} interface C& : T& {}'
  cmp expected report
done
