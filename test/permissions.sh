#!/bin/sh
# Checks the modes that the built program, $PROGRAM, gives its outputs on a real disk.
set -eu

expect_mode() {
  if [ -z "$(find "$2" -type f -perm "$1")" ]; then
    echo "$command -o $out: expected mode $1, but got $(ls -l "$2")"
    exit 1
  fi
}

umask 022
echo secret > in
"$PROGRAM" dump in > listing
ln -s out link

# The last is an ordinary file, though its path starts like a device's.
for command in "dump in" "rebuild listing in"; do
  for out in out link "/dev/..$PWD/out"; do
    # The source's mode, the umask, and the mode that a new output gets.
    for modes in "600 022 600" "660 000 600" "600 277 400" "604 022 644" "644 002 664"; do
      set -- $modes
      chmod "$1" in
      (umask "$2"; "$PROGRAM" $command -o "$out")
      expect_mode "$3" out
      rm -f out
    done
  done
done

# An output that exists keeps all of its mode but set-user-ID. The folder may have given it a group
# that isn't ours, and then it couldn't be made set-group-ID.
for command in "dump in" "rebuild listing in" "rebuild listing out"; do
  for out in out link "/dev/..$PWD/out"; do
    for modes in "2755 2755" "1755 1755" "2644 2644" "4755 755" "7770 3770"; do
      set -- $modes
      cp in out
      chgrp "$(id -g)" out
      chmod "$1" out
      "$PROGRAM" $command -o "$out"
      expect_mode "$2" out
      rm out
    done
  done
done
