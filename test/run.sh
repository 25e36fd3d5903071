#!/bin/sh
# Tests the output and exit codes of the built program, $PROGRAM. It runs in an empty folder.
set -eu
. "$(dirname "$0")/helpers.sh"

cat > model <<END
part beam steel 0 0 0 40000 300 600 0
part bolt steel 39000 100 595 39008 108 635 0
END
cat > expected <<END
Model: 2 parts, 1 clash
overlap    beam (steel) and bolt (steel): 5 mm deep
END
expect_exit 1 model > out
diff expected out

expect_exit 2 missing
grep -q 'no such file or folder' err

if [ -w /dev/full ]; then
  expect_exit 3 model > /dev/full
fi

# A round is answered while the pipe that it came through is still open.
mkfifo site answers
"$PROGRAM" model site > answers &
exec 4< answers 3> site
printf 'move bolt 39000 100 600 39008 108 640\n\n' >&3
for _ in 1 2 3 4; do read -r answer <&4; done
[ "$answer" = 'Round 1: 1 part moved, 0 clashes now' ]
exec 3>&-
wait $!
