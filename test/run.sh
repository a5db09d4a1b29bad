#!/bin/sh
# Tries the built program, $PROGRAM, on real files and a pipe. It runs in an empty folder.
set -eu

printf 'Contractor\n' > parties
printf 'duty: shall\npermission: may\n' > words
printf '1.1 The Contractor shall not:\n(a) dig; or\n(b) fill,\nunless told.\n' > tender

"$PROGRAM" tender --parties parties --words words > from_file
cat tender | "$PROGRAM" - -p parties -w words > from_pipe
cmp from_file from_pipe
grep -qxF 'PROHIBITIONS (2)' from_file
grep -qxF '    The Contractor shall not fill, unless told.' from_file

code=0
"$PROGRAM" missing -p parties -w words 2> errors || code=$?
test "$code" = 2
grep -qF 'no such file or folder' errors

"$PROGRAM" --help | grep -q usage
