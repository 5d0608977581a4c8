#!/bin/sh
# Tests the output and exit codes of the built program, $PROGRAM. It runs in an empty folder.
set -eu

# Runs a command, saves what it prints in the files out and err, and checks its exit code.
expect_exit() {
  expected_code=$1
  shift
  code=0
  "$@" > out 2> err || code=$?
  if [ "$code" != "$expected_code" ]; then
    echo "$*: expected exit code $expected_code, but got $code: $(cat err)"
    exit 1
  fi
}

expect_text() {
  grep -qF -- "$2" "$1" || { echo "expected '$2' in $1, but got: $(cat "$1")"; exit 1; }
}

printf 'record R\n a\nstore S\n x!\n' > in
expect_exit 0 "$PROGRAM" in --out maps
expect_text out 'x: required, but nothing fills it'
expect_exit 0 "$PROGRAM" in
diff out maps/s.svg

# The input is safe under another name too.
mkdir linked
ln in linked/s.svg
expect_exit 2 "$PROGRAM" in --out linked
expect_text err 'would overwrite the input'

if [ -w /dev/full ]; then
  expect_exit 3 sh -c '"$PROGRAM" in > /dev/full'
fi

expect_exit 2 "$PROGRAM" in --fold

printf 'mappings\n copy b -> x\n' >> in
expect_exit 1 "$PROGRAM" in
expect_text err 'line 6: R has no field `b`'

expect_exit 2 "$PROGRAM" missing
expect_text err 'no such file or folder'

expect_exit 0 "$PROGRAM" --help
expect_text out usage
expect_text out --used-only
expect_text out 'draw only this store (can be repeated)'
