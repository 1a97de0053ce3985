#!/bin/sh
# Tries the built program, $PROGRAM, on real files and the real clock. It runs in an empty folder.
set -eu

cat > building.txt <<END
floor 2: 2A 2B 2C
floor 1: 1A 1B 1C
supply branch: 2A 2B 2C
END

mkdir logs
for apartment in 1A 1B 1C; do
  printf 'date,event,place,what\n2020-01-01,fixed,%s,stain\n' "$apartment" > "logs/$apartment.csv"
done

"$PROGRAM" building.txt logs > out
grep -F 'Suspected: leaking supply pipe branch (3 problems, 0 points)' out
grep -F 'Inspect 2A first' out

code=0
"$PROGRAM" building.txt missing 2> err || code=$?
test "$code" = 2
grep -F 'no such file or folder' err

# A briefing that couldn't be written mustn't pass for a delivered one.
if [ -w /dev/full ]; then
  code=0
  "$PROGRAM" building.txt logs > /dev/full 2> err || code=$?
  test "$code" = 3
  grep -F 'the output is incomplete' err
fi
