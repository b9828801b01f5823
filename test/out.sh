#!/bin/sh
set -e
# Tries --out on real links, pipes and streams, which src/runs/out.tests leaves to this script.

printf '#.\n.#\n' > plain.txt
"$PROGRAM" plain.txt -o plain.svg > instructions

# If --out is another name for standard output, the picture still has that to itself.
ln -s /dev/stdout stdout.svg
for name in /dev/stdout /dev/fd/1 stdout.svg; do
  "$PROGRAM" plain.txt -o "$name" 2> err | cmp - plain.svg
  cmp err instructions
done

for name in /dev/stdout /dev/fd/1 stdout.svg printed.svg; do
  "$PROGRAM" plain.txt -o "$name" > printed.svg 2> err
  cmp printed.svg plain.svg
  cmp err instructions
done

# The pattern's file is safe from --out, by a link too, and when it comes in as standard input.
ln -s plain.txt link.txt
for arguments in 'plain.txt -o link.txt' 'link.txt -o plain.txt' '- -o plain.txt' '- -o link.txt'; do
  code=0
  "$PROGRAM" $arguments < plain.txt 2> err || code=$?
  test "$code" = 2
  grep -q "would overwrite a file that isn't a picture" err
  printf '#.\n.#\n' | cmp - plain.txt
done

# A stream that's being added to a file doesn't replace it, but that file's own names would.
ln -s notes.txt notes.svg
for name in /dev/stdout /dev/fd/1 stdout.svg; do
  echo 'my notes' > notes.txt
  "$PROGRAM" plain.txt -o "$name" >> notes.txt 2> err
  echo 'my notes' | cat - plain.svg | cmp - notes.txt
done

echo 'my notes' > notes.txt
for name in notes.txt notes.svg; do
  code=0
  "$PROGRAM" plain.txt -o "$name" >> notes.txt 2> err || code=$?
  test "$code" = 2
  echo 'my notes' | cmp - notes.txt
done

"$PROGRAM" plain.txt -o /dev/stderr 2>> notes.txt > out
echo 'my notes' | cat - plain.svg | cmp - notes.txt

mkfifo pipe
timeout 60 cat pipe > through_pipe.svg &
"$PROGRAM" plain.txt -o pipe > out
wait
cmp through_pipe.svg plain.svg

cat plain.txt | "$PROGRAM" - -o piped.svg > out
cmp piped.svg plain.svg
