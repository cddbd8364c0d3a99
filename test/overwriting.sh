#!/bin/sh
# No command replaces its input, however that was opened and whatever the output calls it. Each of
# them can still save to another file.
set -eu
. "$(dirname "$0")/helpers.sh"

echo contents > original

# This starts with a blank line, so it's still a good listing once a line has been read.
{ echo; "$PROGRAM" dump original; } > expected
cp expected input
ln -s input symbolic
ln input hard

# Runs $command with this input, and saves to $out.
run() {
  case $command in
    dump) "$PROGRAM" dump "$1" -o "$out" ;;
    rebuild) "$PROGRAM" rebuild "$1" original -o "$out" ;;
  esac
}

by_name() { run input; }
by_link() { run symbolic; }
by_descriptor() { run /dev/fd/3 3<> input; }
by_stdin_name() { run /dev/stdin <> input; }
redirected() { run - < input; }
open_for_writing() { run - <> input; }
partly_read() { { read -r _; run -; } < input; }

fail() {
  echo "$command, $way, -o $out: $1"
  exit 1
}

for command in dump rebuild; do
  for way in by_name by_link by_descriptor by_stdin_name redirected open_for_writing partly_read; do
    for out in input "$PWD/input" symbolic hard; do
      (expect_exit 2 $way) || fail "it wasn't refused"
      cmp -s "$out" expected || fail "the input was overwritten"
      [ "$(cat err)" = "hexed: --out would overwrite the input" ] || fail "$(cat err)"
    done

    out=other
    cp expected other
    $way || fail "another file was refused"
    if cmp -s other expected; then fail "nothing was saved"; fi
  done
done
