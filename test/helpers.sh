# Helpers for the scripts in this folder. It has no #! line, so it isn't run as a test itself.

# Runs a command, saves what it prints in the files out and err, and checks its exit code.
expect_exit() {
  expected_code=$1
  shift
  code=0
  "$@" > out 2> err || code=$?
  if [ "$code" != "$expected_code" ]; then
    echo "$*: expected exit code $expected_code, but got $code: $(head err)"
    exit 1
  fi
}

expect_text() {
  grep -qF -- "$2" "$1" || { echo "expected '$2' in $1, but got: $(head "$1")"; exit 1; }
}

# Prints 2,000 interfaces under one root, T0, ten levels deep. Each has the operations in $1, with
# its own name in place of any @.
large_family() {
  echo 'interface T0 {}'
  seq 2000 | operations=$1 awk '{
    own = ENVIRON["operations"]
    gsub("@", "T" $1, own)
    print "interface T" $1 " : T" ($1 % 10 == 1 ? 0 : $1 - 1) " {\n" own "\n}"
  }'
}
