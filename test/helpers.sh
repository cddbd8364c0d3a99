# Helpers for the scripts in this folder. It has no #! line, so it isn't run as a test.

# Runs a command, saves its messages in the file err, and checks its exit code.
expect_exit() {
  expected_code=$1
  shift
  code=0
  "$@" 2> err || code=$?
  if [ "$code" != "$expected_code" ]; then
    echo "$*: expected exit code $expected_code, but got $code: $(cat err)"
    exit 1
  fi
}

# Expects the program to refuse a listing with this report. The other arguments are the rebuild's.
expect_refused() {
  report=$1
  shift
  expect_exit 1 "$PROGRAM" rebuild "$@"
  if ! grep -q "$report" err; then
    echo "rebuild $*: expected the report $report, but got: $(cat err)"
    exit 1
  fi
}

# Prints 23 MB of text, whose listing is long enough to be rebuilt on all cores.
long_text() { seq 3000000; }

# Filters that turn each 7 into an x, in a file and in its listing's digits.
edit_file() { tr 7 x; }
edit_digits() { sed '$!s/ 37/ 78/g'; }

# Makes the file sparse, which goes on past 4 GiB, where offsets have a ninth digit.
make_sparse_file() {
  printf 'The last row of 8 digits, and 9.' | dd of=sparse bs=16 seek=268435455 2> /dev/null
}
