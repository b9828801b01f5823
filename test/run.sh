#!/bin/sh
set -e
# Runs the built program, $PROGRAM, in an empty folder.

printf '#.\n.#\n' > plain.txt
"$PROGRAM" plain.txt > out
grep -q '2 lengthwise threads' out
