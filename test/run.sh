#!/bin/sh
# Tests the output and exit codes of the built program, $PROGRAM. It runs in an empty folder.
set -eu

# Runs a command, saves what it prints in the files out and err, and checks its exit code.
expect_exit() {
  expected_code=$1
  shift
  code=0
  "$@" > out 2> err || code=$?
  if [ "$code" != "$expected_code" ]; then
    echo "$*: expected exit code $expected_code, but got $code: $(cat err)"
    exit 1
  fi
}

expect_text() {
  grep -qF -- "$2" "$1" || { echo "expected '$2' in $1, but got: $(cat "$1")"; exit 1; }
}

cat > in <<'END'
object: Head
document letter 1931: A letter
firsthand 1925..1931 owner: Ana
END
for n in 0 1 2 3 4 5 6 7 8 9; do
  printf 'document catalog-%s 197%s:\ncites: letter\nsecondhand 1931 owner: Ana\n' $n $n >> in
done
expect_exit 0 "$PROGRAM" in
expect_text out '1 independent source in 11 documents'
expect_text out 'GAP after 1931'

echo 'nonsense' > bad
expect_exit 1 "$PROGRAM" bad
expect_text err 'line 1'

expect_exit 2 "$PROGRAM" missing
expect_text err 'no such file or folder'

expect_exit 0 "$PROGRAM" --help
expect_text out usage
