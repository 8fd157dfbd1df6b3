#!/bin/sh
# Tests the output and exit codes of the built program, $PROGRAM. It runs in an empty folder.
set -e
set -u

# Runs a command, saves what it prints in the files out and err, and checks its exit code.
expect_exit() {
  expected_code=$1
  shift
  code=0
  "$@" > out 2> err || code=$?
  if [ "$code" != "$expected_code" ]; then
    echo "$*: expected exit code $expected_code, but got $code: $(cat err)"
    exit 1
  fi
}

expect_text() {
  grep -qF -- "$2" "$1" || { echo "expected '$2' in $1, but got: $(cat "$1")"; exit 1; }
}

cat > link.json <<'END'
{"allowed_jump": 0, "bit_error_rates": [0.1, 0.1, 0.1], "levels": [
  {"pressure": 0, "frequency": 1, "costs": [0, 1], "hold_cost": 1},
  {"pressure": 9, "frequency": 1, "costs": [1, 0], "hold_cost": 1}]}
END
expect_exit 0 "$PROGRAM" link.json
expect_text out 'Largest jump from a single flip, holds left out: 0 of the 0 allowed'
mv out first
expect_exit 0 "$PROGRAM" link.json
diff first out

# This search is too long for a simulated machine.
example=$(dirname "$0")/../examples/fingertip.json
expect_exit 0 "$PROGRAM" "$example" --rounds 64 --swaps 200000 --seed 7 --worst 3
diff - out <<'END'
Expected harm per sample: 0.032836
With plain binary codewords, which jump too far: 0.298872
Largest jump from a single flip, holds left out: 40 of the 40 allowed
Single flips: 6 corrected, 6 held, 12 felt as another level

Encode
level  pressure  codeword
    0         0      0011
    1         5      1001
    2        15      1101
    3        30      1000
    4        60      1110
    5       100      0110

Decode
received  felt
    0000     3
    0001     1
    0010  hold
    0011     0
    0100     4
    0101     2
    0110     5
    0111  hold
    1000     3
    1001     1
    1010     4
    1011     0
    1100     3
    1101     2
    1110     4
    1111  hold

Worst single flips
sent  bit  received  felt  jump  cost
   3    0      1001     1    25     9
   5    0      0111  hold     -     9
   5    2      0010  hold     -     9
END

sed 's/0.1, 0.1, 0.1/0.1/' link.json > one-bit.json
expect_exit 1 "$PROGRAM" one-bit.json
expect_text err 'found no tables'
test ! -s out

expect_exit 2 "$PROGRAM" missing
expect_text err 'no such file or folder'

if [ -w /dev/full ]; then
  expect_exit 3 sh -c '"$PROGRAM" link.json > /dev/full'
  expect_text err 'the output is incomplete'
fi

expect_exit 0 "$PROGRAM" --help
expect_text out usage
