#!/bin/sh
# Runs the built program, $PROGRAM, on the example week. It starts in an empty folder.
set -eu
examples=$(dirname "$0")/../examples

"$PROGRAM" "$examples/two-valleys.json" > out
diff "$examples/two-valleys.txt" out

code=0
"$PROGRAM" missing.json 2> err || code=$?
test "$code" = 2
grep -qF 'no such file or folder' err

# A plan that's cut short mustn't pass for a whole one.
code=0
"$PROGRAM" "$examples/two-valleys.json" >&- 2> err || code=$?
test "$code" = 3
grep -qF 'the output is incomplete' err
