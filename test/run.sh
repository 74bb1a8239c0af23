#!/bin/sh
# Tests the output and exit codes of the built program, $PROGRAM. It runs in an empty folder.
set -eu
. "$(dirname "$0")/helpers.sh"

echo 'interface I { f(a: string); f(a: number); }' > sound
expect_exit 0 "$PROGRAM" check sound

echo 'interface I { f(a); }' > broken
expect_exit 1 "$PROGRAM" check broken
expect_text err 'broken:1:18: expected'

expect_exit 2 "$PROGRAM" check missing
expect_text err 'no such file or folder'

expect_exit 0 "$PROGRAM" --help
expect_text out usage
