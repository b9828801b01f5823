#!/bin/sh
set -e
# Runs the built program, $PROGRAM, in an empty folder.

printf '#.\n.#\n' > plain.txt
"$PROGRAM" plain.txt -o plain.svg > out
grep -q '</svg>' plain.svg
grep -q '2 lengthwise threads' out
