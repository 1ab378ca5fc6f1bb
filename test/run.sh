#!/bin/sh
# Tests the output and exit codes of the built program, $PROGRAM. It runs in an empty folder.
set -eu

# Runs a command, saves what it prints in the files out and err, and checks its exit code.
expect_exit() {
  expected_code=$1
  shift
  code=0
  "$@" > out 2> err || code=$?
  if [ "$code" != "$expected_code" ]; then
    echo "$*: expected exit code $expected_code, but got $code: $(cat err)"
    exit 1
  fi
}

expect_text() {
  grep -qF -- "$2" "$1" || { echo "expected '$2' in $1, but got: $(cat "$1")"; exit 1; }
}

printf 'rider Anna\nrider Bram\n2027-06-01 Anna pays 9 EUR: Ferry\n' > tour
expect_exit 0 "$PROGRAM" tour
expect_text out 'Bram pays Anna  4.50  by bank'

expect_exit 2 "$PROGRAM" missing
expect_text err 'no such file or folder'

expect_exit 0 "$PROGRAM" --help
expect_text out usage

to_full_disk() { "$@" > /dev/full; }
to_closed_output() { "$@" >&-; }
to_read_only_output() { "$@" 1< /dev/null; }

# Whatever is printed, and however it's lost, the tool says so and exits with 3.
for arguments in --help -h 'tour --help' tour 'tour --summary' 'tour --rider Anna'; do
  for lose in to_full_disk to_closed_output to_read_only_output; do
    expect_exit 3 "$lose" "$PROGRAM" $arguments
    expect_text err 'kitty: the output is incomplete'
  done
done
