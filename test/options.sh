#!/bin/sh
# Runs the built program, PROGRAM, with bad seeds and with --help. None of them needs a terminal.

fail() { echo "$1" >&2; exit 1; }

for seed in x -1 4294967296; do
  "$PROGRAM" --seed "$seed" </dev/null >out 2>err
  [ $? -eq 2 ] || fail "--seed $seed didn't exit with 2"
  [ "$(wc -l <err)" -eq 1 ] && grep -q -e --seed err || fail "--seed $seed said: $(cat err)"
done

"$PROGRAM" --help </dev/null >out || fail "--help didn't exit with 0"
grep -q -e '--seed N' out || fail "--help doesn't list --seed N"
