#!/bin/sh
# Gives the built program the largest plans, and files that only a real disk has. There's no
# terminal, so a game whose plans are all accepted says that, and exits with 1.
set -eu
export XDG_STATE_HOME="$PWD/state"

# Takes the exit code, words that standard error has to have, and the files.
expect() {
  code=$1 words=$2
  shift 2
  status=0
  "$PROGRAM" "$@" < /dev/null > out 2> errors || status=$?
  if [ "$status" != "$code" ] || ! grep -qF "$words" errors || [ -s out ] || [ -e state ]; then
    echo "$*: exited with $status, and said: $(cat errors)"
    exit 1
  fi
}

# Prints a line of 100 marks, from its first marks, the mark to fill it with and its last marks.
line() { printf "%s%$((100 - ${#1} - ${#3}))s%s\n" "$1" "" "$3" | tr ' ' "$2"; }

{
  for _ in $(seq 28); do line "" . ""; done
  line B@ . G
  line "" = ""
} > field.txt
expect 1 "can't use the terminal" field.txt

# One corridor that winds down through all 30 lines.
{
  line B@ . ""
  for _ in $(seq 7); do
    line "" = ..
    line "" . ""
    line .. = ""
    line "" . ""
  done
  line "" = G
} > maze.txt
expect 2 "maze.txt: it's too intricate" maze.txt

mkdir elsewhere links
printf 'B@G\n' > elsewhere/small.txt
ln -s ../elsewhere/small.txt links/small.txt
expect 1 "can't use the terminal" links/small.txt

mkfifo pipe
truncate -s 10G huge
expect 2 "huge: line 1, column 101" pipe /dev/zero elsewhere nowhere/plan.txt huge "$(printf 'a\nb')"
[ "$(wc -l < errors)" = 6 ]
