#!/bin/sh
# Runs twenty years of daily logs for a tower of 1,000 apartments, which is about 100,000 rows.
set -eu

mkdir logs
awk 'BEGIN {
  for (floor = 1; floor <= 40; floor++) {
    names = ""
    for (column = 1; column <= 25; column++) {
      names = names " " floor "." column
      stack[column] = stack[column] " " floor "." column
    }
    print "floor " floor ":" names
    print "supply branch-" floor ":" names
  }
  for (column = 1; column <= 25; column++) {
    print "drain stack-" column ":" stack[column]
    print "vent duct-" column ":" stack[column]
  }
}' > building.txt

awk 'function pick(count) { seed = (seed * 16807) % 2147483647; return 1 + seed % count }
BEGIN {
  seed = 1
  split("stain drip backup sewer-smell low-pressure", symptoms)
  for (year = 2000; year < 2020; year++) for (month = 1; month <= 12; month++) {
    for (day = 1; day <= 28; day++) {
      date = sprintf("%d-%02d-%02d", year, month, day)
      file = "logs/" date ".csv"
      print "date,event,place,what" > file
      for (row = 0; row < 14; row++) {
        event = row % 2 ? "fixed" : "reported"
        print date "," event "," pick(40) "." pick(25) "," symptoms[pick(5)] > file
      }
      print date ",repaired,stack-" pick(25) ",leak" > file
      close(file)
    }
  }
}'

# Nothing in that noise could come from a vent, so these make the only case against one.
cat > logs/planted.csv <<END
date,event,place,what
2019-12-31,reported,3.7,stale-air
2019-12-31,reported,31.7,condensation
2019-12-31,reported,12.7,stale-air
END

"$PROGRAM" building.txt logs --on 2019-12-31 > out
test "$(grep -c 'blocked vent' out)" = 1
grep -F -A2 'Suspected: blocked vent duct-7 (3 problems, 300 points)' out | grep -F 'Inspect 31.7'

# Then 20,000 visits are added, half of which find a cause in the apartment itself.
awk -F, 'BEGIN { print "date,event,place,what" }
$2 == "reported" && ++calls % 14 < 6 {
  split($3, place, ".")
  if (calls % 14 < 3) print $1 ",own-cause," $3 "," $4
  else if (calls % 14 < 5) print $1 ",nothing-found," $3 ",stack-" place[2]
  else print $1 ",no-access," $3 ","
}' logs/2*.csv > visits.csv

cat >> visits.csv <<END
2019-12-31,reported,40.7,stale-air
2019-12-31,own-cause,40.7,stale-air
2019-12-31,no-access,31.7,
2019-12-31,nothing-found,12.7,duct-7
END

"$PROGRAM" building.txt logs visits.csv --on 2019-12-31 > out
grep -F -A2 'Suspected: blocked vent duct-7 (3 problems, 300 points)' out | grep -F 'Inspect 3.7'
