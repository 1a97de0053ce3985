#!/bin/sh
# Tries the built program, $PROGRAM, on real files and the real clock. It runs in an empty folder.
set -eu

cat > building.txt <<END
floor 2: 2A 2B 2C
floor 1: 1A 1B 1C
supply branch: 2A 2B 2C
END

mkdir logs
for apartment in 1A 1B 1C; do
  printf 'date,event,place,what\n2020-01-01,fixed,%s,stain\n' "$apartment" > "logs/$apartment.csv"
done

"$PROGRAM" building.txt logs > out
grep -F 'Suspected: leaking supply pipe branch (3 problems, 0 points)' out
grep -F 'Inspect 2A first' out
"$PROGRAM" building.txt logs --on 2020-12-30 | grep -F 'Inspect 2A first'

# Logs count at any depth, and so does a link to one. A link to a folder isn't followed.
"$PROGRAM" building.txt logs --on 2030-01-01 > before
deep=logs/$(seq -s / 1 200)
mkdir -p "$deep" logs/.trash elsewhere
mv logs/1A.csv "$deep"
mv logs/1B.csv logs/1B.txt
ln -s ../1B.txt logs/1/1B.csv
echo 'not a log' | tee logs/.trash/bad.csv > elsewhere/bad.csv
ln -s ../../elsewhere logs/1/outside
ln -s ../.trash logs/1/inside.csv
ln -s .. logs/1/loop
"$PROGRAM" building.txt logs --on 2030-01-01 > filed
cmp before filed

# One that's named on the command line is.
ln -s logs named
"$PROGRAM" building.txt named --on 2030-01-01 | cmp before -

code=0
"$PROGRAM" building.txt missing 2> err || code=$?
test "$code" = 2
grep -F 'no such file or folder' err

# A briefing that couldn't be written mustn't pass for a delivered one.
if [ -w /dev/full ]; then
  code=0
  "$PROGRAM" building.txt logs > /dev/full 2> err || code=$?
  test "$code" = 3
  grep -F 'the output is incomplete' err
fi
