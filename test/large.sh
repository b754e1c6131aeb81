#!/bin/sh
# Previews 100,000 alerts, and writes a matcher whose value is a megabyte long.
set -eu

awk 'BEGIN {
  printf "["
  for (i = 0; i < 100000; i++) {
    zone = i % 2 ? ", \"zone\": \"east\"" : ""
    printf "%s{\"labels\": {\"host\": \"db-%d\"%s}}", (i ? "," : ""), i, zone
  }
  print "]"
}' > alerts
matchers="host^=db-, zone!=east, note!=\"$(head -c 1000000 /dev/zero | tr '\0' ' ')\""

printf '%s\ndone\n1h\nwhy\n' "$matchers" | "$PROGRAM" alerts > out 2> err
printf 'matchers: %s\nduration: 1h0m0s\ncomment: why\n' "$matchers" | cmp - out
grep -qx 'Mutes 50,000 of 100,000 firing alerts.' err
test "$(grep -c '^  host=db-' err)" = 100000

# A prefix of a million dots and 100,000 more matchers go out as JSON, and are loaded back.
echo '[]' > alerts
matchers="host^=$(head -c 1000000 /dev/zero | tr '\0' .)$(seq -f ', id!=%.0f' 100000 | tr -d '\n')"
printf '%s\ndone\n1h\nwhy\n' "$matchers" | "$PROGRAM" --json --author oncall alerts > old.json 2> err
printf 'done\n1h\nwhy\n' | "$PROGRAM" --from old.json alerts > out 2> err
printf 'matchers: %s\nduration: 1h0m0s\ncomment: why\n' "$matchers" | cmp - out

# Changes to those loaded matchers are all taken back, and so is a long run of edits.
printf 'remove 2\nedit 50000\na=1, b=2\n%s\nundo\nundo\ndone\nundo\n1h\nwhy\n' "$matchers" |
  "$PROGRAM" --from old.json alerts > out 2> err
printf 'matchers: %s\nduration: 1h0m0s\ncomment: why\n' "$matchers" | cmp - out

{
  seq 3000 | awk '{ print (NR == 1 ? "" : "edit 1\n") "id=" $1 }'
  seq 2999 | sed 's/.*/undo/'
  printf 'done\n1h\nwhy\n'
} | "$PROGRAM" alerts > out 2> err
printf 'matchers: id=1\nduration: 1h0m0s\ncomment: why\n' | cmp - out
