#!/bin/sh
# Runs the built program, $PROGRAM, on the example week. It starts in an empty folder.
. "$(dirname "$0")/helpers.sh"
examples=$project/examples

"$PROGRAM" "$examples/two-valleys.json" > out
diff "$examples/two-valleys.txt" out

code=0
"$PROGRAM" missing.json 2> err || code=$?
test "$code" = 2
grep -qF 'no such file or folder' err

# A plan that's cut short mustn't pass for a whole one.
code=0
"$PROGRAM" "$examples/two-valleys.json" >&- 2> err || code=$?
test "$code" = 3
grep -qF 'the output is incomplete' err

# A reader that stops early isn't worth a message. This list is far longer than a pipe holds.
# The week has few sites, since a development build prints a warning if Python takes over 100 ms.
make_week region --orders 60 --most-loads 9 --shrink 10
{ "$PROGRAM" --circuits week.json 2> err || echo $? > code; } | head -n 1 > /dev/null
test "$(cat code)" = 141
test ! -s err

# Without its Python, the program can't start.
cp "$PROGRAM" alone
code=0
./alone "$examples/two-valleys.json" > out 2> err || code=$?
test "$code" = 2
grep -qF 'alone.foreign' err
