#!/bin/sh
set -e
# Runs the built program, $PROGRAM, in an empty folder.

printf '#.\n.#\n' > plain.txt
"$PROGRAM" plain.txt -o plain.svg > out
grep -q '2 lengthwise threads' out
grep -q '</svg>' plain.svg
"$PROGRAM" - < plain.txt 2> err | cmp - plain.svg

code=0
"$PROGRAM" plain.txt --frames 1 -o refused.svg 2> err || code=$?
test "$code" = 1
grep -q 'needs 2 frames' err
test ! -e refused.svg

# Output that can't be written is reported, whichever half it is and wherever it was to go.
for redirection in '> /dev/full 2> err' '> out 2> /dev/full' '-o saved.svg > /dev/full 2> err'; do
  code=0
  eval '"$PROGRAM" plain.txt' "$redirection" || code=$?
  test "$code" = 3
done

# If --out is another name for standard output, the picture still has that to itself.
"$PROGRAM" plain.txt -o saved.svg > instructions
ln -s /dev/stdout stdout.svg
for name in /dev/stdout /dev/fd/1 stdout.svg; do
  "$PROGRAM" plain.txt -o "$name" 2> err | cmp - plain.svg
  cmp err instructions
done

for name in /dev/stdout /dev/fd/1 stdout.svg printed.svg; do
  "$PROGRAM" plain.txt -o "$name" > printed.svg 2> err
  cmp printed.svg plain.svg
  cmp err instructions
done

# The pattern's file is safe from --out, by a link too, and when it comes in as standard input.
ln -s plain.txt link.txt
for arguments in 'plain.txt -o link.txt' 'link.txt -o plain.txt' '- -o plain.txt' '- -o link.txt'; do
  code=0
  "$PROGRAM" $arguments < plain.txt 2> err || code=$?
  test "$code" = 2
  grep -q "would overwrite a file that isn't a picture" err
  printf '#.\n.#\n' | cmp - plain.txt
done

# A stream that's being added to a file doesn't replace it, but that file's own names would.
ln -s notes.txt notes.svg
for name in /dev/stdout /dev/fd/1 stdout.svg; do
  echo 'my notes' > notes.txt
  "$PROGRAM" plain.txt -o "$name" >> notes.txt 2> err
  echo 'my notes' | cat - plain.svg | cmp - notes.txt
done

echo 'my notes' > notes.txt
for name in notes.txt notes.svg; do
  code=0
  "$PROGRAM" plain.txt -o "$name" >> notes.txt 2> err || code=$?
  test "$code" = 2
  echo 'my notes' | cmp - notes.txt
done

"$PROGRAM" plain.txt -o /dev/stderr 2>> notes.txt > out
echo 'my notes' | cat - plain.svg | cmp - notes.txt

mkfifo pipe
timeout 60 cat pipe > through_pipe.svg &
"$PROGRAM" plain.txt -o pipe > out
wait
cmp through_pipe.svg plain.svg

cat plain.txt | "$PROGRAM" - -o piped.svg > out
cmp piped.svg plain.svg

# A blanket, which uses every lift of four frames.
awk 'BEGIN {
  for (row = 0; row < 2000; row++) {
    line = ""
    for (thread = 0; thread < 1000; thread++) line = line int(row / 2 ^ (thread % 4)) % 2
    print line
  }
}' > blanket.txt
"$PROGRAM" blanket.txt --max-float 8 -o blanket.svg > out
grep -q '1,000 lengthwise threads and 2,000 rows, on 4 frames and 6 pedals' out
grep -q 'Rows that take both feet: 1125 of 2000' out
grep -q 'Start the shuttle from the right' out
grep -q 'Turns to wrap: 750 of 1999' out
grep -q 'turns to wrap by hand: 750<' blanket.svg
grep -q 'Loose stretches: 250,' out
test "$(tail -n 1 blanket.svg)" = '</svg>'

# The blanket's card has the pedals of all its rows, and all its turns to wrap.
"$PROGRAM" blanket.txt --max-float 8 --card -o card.svg > card
sed -n '/^  row *[0-9]*:/ { s/.*no pedal.*/-/; s/.* on //; s/,.*//; s/ and /+/; p; }' out > pedals
test "$(wc -l < pedals)" = 2000
sed -n '/^Pedal sequence/,/^$/p' card | grep '^  [-0-9]' | tr -s ' ' '\n' | grep . | cmp - pedals
test "$(grep '^  Wrap the ' card | tr -cd '0-9 \n' | wc -w)" = 750
