#!/bin/sh
# Merges schedules as an office might type them, with the built-in builder as a real child.
set -eu
. "$(dirname "$0")/helpers.sh"

# Merges the rows of Main's schedule and of Second's, and checks the exit code and the summary.
expect_night() {
  new_film
  printf '%s\n%b\n' "$scenes" "$1" > film/main.csv
  printf '%s\n%b\n' "$scenes" "$2" > film/second.csv
  expect_merge '' "$3" "$4"
}

late='13,Studio,2027-01-07 08:00,2027-01-07 23:00'
early='14,Quarry,2027-01-08 06:00,2027-01-08 12:00'

expect_night "$late"',"Ann Lee\nBo Okafor;\r\nCy Marsh"' \
  "$early,Ann Lee\n14,Quarry,2027-01-08 10:45,2027-01-08 12:00,Cy Marsh" \
  1 '2 of 2 units fresh; 2 turnarounds checked, 1 short, 0 undecided'

expect_night "$late"',"Ann Lee, Bo Okafor"' "$early,Ann Lee" \
  1 '1 of 2 units fresh; 0 turnarounds checked, 0 short, 0 undecided'
expect_text err 'main.csv: line 2: crew has a comma: use a semicolon'

expect_night "$late,Ann Lee\n13,Studio,2027-01-08 06:00,2027-01-08 18:00,Ann Lee" "$early,Di Novak" \
  1 '1 of 2 units fresh; 0 turnarounds checked, 0 short, 0 undecided'
expect_text err 'main.csv: day 13 runs for more than 24 hours'

expect_night "$late,Zoë Ng; Al De Souza; Pat O'Neil; Pat ONeil" \
  "$early,Zoe Ng; Al DeSouza; Al de-Souza\n15,Quarry,2027-01-09 06:00,2027-01-09 12:00,ZOE NG" \
  1 '2 of 2 units fresh; 1 turnaround checked, 0 short, 0 undecided; 7 names to check'
cat > expected <<'END'
CHECK NAMES: Zoë Ng / Zoe Ng may be one person.
CHECK NAMES: Al De Souza / Al DeSouza / Al de-Souza may be one person.
CHECK NAMES: Pat O'Neil / Pat ONeil may be one person.
END
grep 'CHECK NAMES' film/out/report.txt | diff expected -

expect_night '13,Studio,2027-01-07 08:00,2027-01-07 18:15,Zoë Ng; Ann Lee; Driver 1' \
  "$early,ZOË NG; Anne Lee; Driver 2" \
  0 '2 of 2 units fresh; 1 turnaround checked, 0 short, 0 undecided'

# A unit can have a day off.
expect_night "$late,Ann Lee" '' 0 '2 of 2 units fresh; 0 turnarounds checked, 0 short, 0 undecided'

# A schedule's path may have . parts and doubled slashes, but no .. part.
expect_night "$late,Ann Lee" "$early,Ann Lee" 1 \
  '2 of 2 units fresh; 1 turnaround checked, 1 short, 0 undecided'
cp out expected
mkdir film/days
mv film/second.csv film/days
sed -i 's|"main.csv"|"./main.csv"|; s|"second.csv"|"days/.//second.csv"|' film/production.json
expect_exit 1 "$PROGRAM" merge film
diff expected out

cp film/main.csv .
sed -i 's|"./main.csv"|"./../main.csv"|' film/production.json
expect_merge '' 2
expect_text err 'the schedule of Main has a .. part'
