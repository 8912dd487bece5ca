#!/bin/sh
# Tests the output and exit codes of the built program, $PROGRAM. It runs in an empty folder.
set -eu
. "$(dirname "$0")/expect.sh"

printf 'seat,Stalls,A1,0,-2,-0.1\npanel,lip,-9,0,-1,9,0,0\npoint,feet,0,5,0\n' > in
expect_exit 0 "$PROGRAM" in
expect_text out 'Hidden by lip: feet'

# A device can't be replaced as a file is, so it's written directly.
expect_exit 0 "$PROGRAM" in --map /dev/null
expect_text out 'Hidden by lip: feet'

# Nor is a pipe read to see how it begins, which would never end.
"$PROGRAM" in --map /dev/stdout | cat > piped
expect_text piped '</svg>'
mkfifo pipe
expect_exit 3 timeout 20 "$PROGRAM" in --map pipe

# A link to an ordinary file doesn't make it a device, even from /dev.
echo scenery > kept
ln -s kept link
for name in kept link /dev/fd/3; do
  expect_exit 2 "$PROGRAM" in --map $name 3>> kept
  expect_text err "would overwrite $name"
  [ ! -s out ]
  [ "$(cat kept)" = scenery ]
done

expect_exit 2 "$PROGRAM" missing
expect_text err 'no such file or folder'

expect_exit 0 "$PROGRAM" --help
expect_text out usage
