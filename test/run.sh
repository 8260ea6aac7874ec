#!/bin/sh
# Runs the built command, $PROGRAM, in an empty folder, with many clerks at once.
set -eu

cat > rules.json <<'END'
{
  "stations": ["渋谷"],
  "categories": {
    "傘": { "personal_information": false, "owner_period": "14 days", "disposal_route": "売却" }
  }
}
END
"$PROGRAM" init rules.json

# Each clerk gets a tag of their own, and no entry is lost.
for clerk in $(seq 20); do
  "$PROGRAM" found 傘 "umbrella $clerk" --at 渋谷 --on 2020-04-01 > "tag.$clerk" &
done
wait
test "$(sort -u tag.* | wc -l)" -eq 20
test "$("$PROGRAM" due | grep -c 'dispose (売却)')" -eq 20

# If a claim races with a disposal, exactly one of them is accepted.
for tag in $(seq 20); do
  ("$PROGRAM" claim "$tag" 鈴木 --on 2020-04-15 && echo "$tag" >> accepted) > /dev/null 2>&1 &
  ("$PROGRAM" dispose "$tag" && echo "$tag" >> accepted) > /dev/null 2>&1 &
done
wait
test "$(sort -n accepted)" = "$(seq 20)"
test "$("$PROGRAM" due)" = "Nothing is due."

# A name from a terminal that's set to Shift JIS is refused, since nobody could read it back.
code=0
"$PROGRAM" found 傘 umbrella --at 渋谷 --finder "$(printf '\215\262\223\241')" 2> error || code=$?
test "$code" -eq 2
grep -q UTF-8 error

# An entry is kept even if its output can't be written. Not every system has a device that's full.
if test -c /dev/full; then
  code=0
  "$PROGRAM" found 傘 unprinted --at 渋谷 > /dev/full 2> error || code=$?
  test "$code" -eq 3
  head -n 1 error | grep -q '^lost: done, but the output was lost'
  "$PROGRAM" list | grep -q '^21 .* unprinted '
fi
