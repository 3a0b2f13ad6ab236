#!/bin/sh
# Merges far more than a film needs: 10 units and 2,000 people, who change unit on each of 112 days.
set -eu

mkdir film
awk 'BEGIN {
  for (unit = 0; unit < 10; unit++) {
    file = "film/" unit ".csv"
    print "day,location,start,end,crew" > file
    for (day = 0; day < 112; day++) {
      date = sprintf("2027-%02d-%02d", 1 + int(day / 28), 1 + day % 28)
      crew = ""
      for (person = (unit + day) % 10; person < 2000; person += 10) crew = crew "Person " person ";"
      end = day == 50 && unit == 0 ? "20:01" : "20:00"
      print day ",Studio," date " 07:00," date " " end "," crew > file
    }
    units = units (unit ? "," : "") "{\"name\": \"" unit "\", \"schedule\": \"" unit ".csv\"}"
  }
  print "{\"time_zone\": \"UTC\", \"minimum_rest_minutes\": 660, \"units\": [" units "]}" \
    > "film/production.json"
}'

code=0
"$PROGRAM" merge film > out 2> err || code=$?
cat out
[ "$code" = 1 ]
grep -qx '10 of 10 units fresh; 222,000 turnarounds checked, 200 short, 0 undecided' out
[ "$(sed -n '/^UNIT/,$p' film/out/report.txt | grep -c '^Person')" = 224000 ]

# With nine of the units skipped, only the times and the titles change.
mv film/out/report.txt whole
"$PROGRAM" merge film --only 3 > out 2> err || true
[ "$(grep -c '^UNIT .*, not rebuilt$' film/out/report.txt)" = 9 ]
grep -v '^DAILY\|^UNIT' whole > expected
grep -v '^DAILY\|^UNIT' film/out/report.txt | cmp expected -

# One placeholder name on every row mustn't take time by the square of the rows.
echo '{"time_zone": "UTC", "minimum_rest_minutes": 660, "units": [{"name": "A", "schedule": "a"}]}' \
  > film/production.json
echo 'crew,location,call,wrap' > film/a
yes 'TBC,Studio,2027-01-08 07:00,2027-01-08 19:00' | head -n 100000 >> film/a
timeout 50 "$PROGRAM" merge film --builder cat > out 2> err || true
grep -qx '1 of 1 unit fresh; 99,999 turnarounds checked, 99,999 short, 0 undecided' out

# Nor must names that all look alike. Each is an A with a number in dots and dashes.
awk 'BEGIN {
  print "crew,location,call,wrap"
  for (person = 1; person <= 100000; person++) {
    name = "A"
    for (rest = person; rest > 0; rest = int(rest / 2)) name = name (rest % 2 ? "-" : ".")
    print name ",Studio,2027-01-08 07:00,2027-01-08 19:00"
  }
}' > film/a
timeout 50 "$PROGRAM" merge film --builder cat > out 2> err || true
grep -qx '1 of 1 unit fresh; 0 turnarounds checked, 0 short, 0 undecided; 100,000 names to check' out

# Nor must real wraps, even if every row fits every call, or fits none.
echo 'crew,location,call,wrap' > film/a
yes 'TBC,Studio,2027-01-08 07:00,2027-01-08 19:00' | head -n 100000 >> film/a
echo 'unit,planned,actual,crew' > film/wraps.csv
yes 'A,2027-01-08 19:00,2027-01-08 21:30,' | head -n 100000 >> film/wraps.csv
yes 'A,2027-01-08 19:00,2027-01-08 22:00,Ann' | head -n 100000 >> film/wraps.csv
timeout 50 "$PROGRAM" merge film --builder cat --day 2027-01-08 > out 2> err || true
grep -q '; 99,999 turnarounds checked, 99,999 short, 0 undecided; 100,000 wraps to check$' out
[ "$(grep -cx 'TBC, A: not before 2027-01-09 08:30' out)" = 99999 ]
