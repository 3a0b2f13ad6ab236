#!/bin/sh
# Merges schedules as an office might type them, with the built-in builder as a real child.
set -eu

# Merges the rows of Main's schedule and of Second's, and checks the exit code and the summary.
expect_night() {
  rm -rf film
  mkdir film
  cat > film/production.json <<'END'
{"time_zone": "Europe/London", "minimum_rest_minutes": 660,
 "units": [{"name": "Main", "schedule": "main.csv"}, {"name": "Second", "schedule": "second.csv"}],
 "travel": [{"from": "Studio", "to": "Quarry", "minutes": 45}]}
END
  printf 'day,location,start,end,crew\n%b\n' "$1" > film/main.csv
  printf 'day,location,start,end,crew\n%b\n' "$2" > film/second.csv
  code=0
  "$PROGRAM" merge film > out 2> err || code=$?
  if [ "$code" != "$3" ] || [ "$(cat out)" != "$4" ]; then
    echo "expected exit code $3 and '$4', but got $code and '$(cat out)': $(cat err)"
    exit 1
  fi
}

expect_text() {
  grep -qF -- "$2" "$1" || { echo "expected '$2' in $1, but got: $(cat "$1")"; exit 1; }
}

late='13,Studio,2027-01-07 08:00,2027-01-07 23:00'
early='14,Quarry,2027-01-08 06:00,2027-01-08 12:00'

expect_night "$late"',"Ann Lee\nBo Okafor;\r\nCy Marsh"' \
  "$early,Ann Lee\n14,Quarry,2027-01-08 10:45,2027-01-08 12:00,Cy Marsh" \
  1 '2 of 2 units fresh; 2 turnarounds checked, 1 short, 0 undecided'

expect_night "$late"',"Ann Lee, Bo Okafor"' "$early,Ann Lee" \
  1 '1 of 2 units fresh; 0 turnarounds checked, 0 short, 0 undecided'
expect_text err 'main.csv: line 2: crew has a comma: use a semicolon'

expect_night "$late,Ann Lee\n13,Studio,2027-01-08 06:00,2027-01-08 18:00,Ann Lee" "$early,Di Novak" \
  1 '1 of 2 units fresh; 0 turnarounds checked, 0 short, 0 undecided'
expect_text err 'main.csv: day 13 runs for more than 24 hours'

expect_night "$late,Zoë Ng; Al De Souza; Pat O'Neil; Pat ONeil" \
  "$early,Zoe Ng; Al DeSouza; Al de-Souza\n15,Quarry,2027-01-09 06:00,2027-01-09 12:00,ZOE NG" \
  1 '2 of 2 units fresh; 1 turnaround checked, 0 short, 0 undecided; 7 names to check'
cat > expected <<'END'
CHECK NAMES: Zoë Ng / Zoe Ng may be one person.
CHECK NAMES: Al De Souza / Al DeSouza / Al de-Souza may be one person.
CHECK NAMES: Pat O'Neil / Pat ONeil may be one person.
END
grep 'CHECK NAMES' film/out/report.txt | diff expected -

expect_night '13,Studio,2027-01-07 08:00,2027-01-07 18:15,Zoë Ng; Ann Lee; Driver 1' \
  "$early,ZOË NG; Anne Lee; Driver 2" \
  0 '2 of 2 units fresh; 1 turnaround checked, 0 short, 0 undecided'

# A unit can have a day off.
expect_night "$late,Ann Lee" '' 0 '2 of 2 units fresh; 0 turnarounds checked, 0 short, 0 undecided'

# A schedule's path may have . parts and doubled slashes, but no .. part.
expect_night "$late,Ann Lee" "$early,Ann Lee" 1 \
  '2 of 2 units fresh; 1 turnaround checked, 1 short, 0 undecided'
cp out expected
mkdir film/days
mv film/second.csv film/days
sed -i 's|"main.csv"|"./main.csv"|; s|"second.csv"|"days/.//second.csv"|' film/production.json
"$PROGRAM" merge film > out 2> err || [ $? = 1 ]
diff expected out

cp film/main.csv .
sed -i 's|"./main.csv"|"./../main.csv"|' film/production.json
"$PROGRAM" merge film > out 2> err || [ $? = 2 ]
[ ! -s out ]
expect_text err 'the schedule of Main has a .. part'
