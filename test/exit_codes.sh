#!/bin/sh
set -e
# How the built program, $PROGRAM, ends when it succeeds, refuses her loom or loses its output.

printf '#.\n.#\n' > plain.txt
"$PROGRAM" plain.txt -o plain.svg > out
grep -q '2 lengthwise threads' out
grep -q '</svg>' plain.svg
"$PROGRAM" - < plain.txt 2> err | cmp - plain.svg

code=0
"$PROGRAM" plain.txt --frames 1 -o refused.svg 2> err || code=$?
test "$code" = 1
grep -q 'needs 2 frames' err
test ! -e refused.svg

# Output that can't be written is reported, whichever half it is and wherever it was to go.
for redirection in '> /dev/full 2> err' '> out 2> /dev/full' '-o saved.svg > /dev/full 2> err'; do
  code=0
  eval '"$PROGRAM" plain.txt' "$redirection" || code=$?
  test "$code" = 3
done
