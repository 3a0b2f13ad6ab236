#!/bin/sh
# Nights on which a travel time, a sheet or an hour is missing, with the built-in builder.
set -eu
. "$(dirname "$0")/helpers.sh"

# No travel time to the beach is listed.
new_film
write_csv second "$scenes" '14,Beach,2027-01-08 07:00,2027-01-08 18:00,Ann Lee'
expect_merge '' 1 '2 of 2 units fresh; 2 turnarounds checked, 0 short, 1 undecided'

# The next call is fresh, but the wrap before it is on a stale sheet.
write_csv main "$scenes" '13,Studio,tbc,tbc,Ann Lee'
write_second '2027-01-08 06:30'
expect_merge '--day 2027-01-08' 1 \
  '1 of 2 units fresh; 2 turnarounds checked, 1 short, 0 undecided' \
  'Ann Lee, Second: not before 2027-01-08 06:45 (rests on stale times)'
expect_text err stale

# Mending Main's schedule doesn't make it fresh while it's skipped, and the log still says why.
write_main '2027-01-07 18:00'
write_second '2027-01-08 06:45'
expect_merge '--only Second' 1 '1 of 2 units fresh; 2 turnarounds checked, 0 short, 0 undecided'
expect_text err 'the builder exited with code 2, not rebuilt'

# An earlier run left Main an empty note beside the report.
new_film
mkdir -p film/out/sheets
csv='crew,location,call,wrap\nAnn Lee,Studio,2027-01-07 08:00,2027-01-07 19:00\n'
printf '{"built_at": "2027-01-07T21:00:00Z", "csv": "%s"}' "$csv" > film/out/sheets/main.json
touch film/out/main.failed
expect_merge '--only Second' 1 '1 of 2 units fresh; 1 turnaround checked, 0 short, 0 undecided'
expect_text err 'cut short'

# A folder is in the way of Main's sheet.
new_film
mkdir -p film/out/sheets/main.json
touch film/out/sheets/main.json/x
expect_merge '' 3 '2 of 2 units fresh; 2 turnarounds checked, 0 short, 0 undecided'
expect_text err 'sheet not kept'

# The clocks go forward, so what looks like 11h30 is 10h30.
new_film
write_csv main "$scenes" '1,Studio,2027-03-27 08:00,2027-03-27 20:00,Ann Lee'
write_csv second "$scenes" '2,Studio,2027-03-28 07:30,2027-03-28 18:00,Ann Lee'
expect_merge '--day 2027-03-28' 1 \
  '2 of 2 units fresh; 1 turnaround checked, 1 short, 0 undecided' \
  'Ann Lee, Second: not before 2027-03-28 08:00'

# The way back from the quarry takes longer than the way there.
new_film
sed -i 's|"minutes": 45}|&, {"from": "Quarry", "to": "Studio", "minutes": 90}|' film/production.json
write_csv main "$scenes" \
  '13,Quarry,2027-01-07 08:00,2027-01-07 19:00,Ann Lee' \
  '13,Studio,2027-01-07 08:00,2027-01-07 19:00,Bo Okafor'
write_csv second "$scenes" \
  '14,Studio,2027-01-08 07:00,2027-01-08 18:00,Ann Lee' \
  '14,Quarry,2027-01-08 06:45,2027-01-08 18:00,Bo Okafor'
expect_merge '--day 2027-01-08' 1 \
  '2 of 2 units fresh; 2 turnarounds checked, 1 short, 0 undecided' \
  'Ann Lee, Second: not before 2027-01-08 07:30'

# A scene that puts Ann in two places at once gets a call of its own.
write_csv main "$scenes" \
  '13,Studio,2027-01-07 08:00,2027-01-07 12:00,Ann Lee' \
  '13,Quarry,2027-01-07 11:00,2027-01-07 13:00,Ann Lee' \
  '13,Farm,2027-01-07 14:00,2027-01-07 18:00,Ann Lee'
expect_exit 0 "$PROGRAM" build film/main.csv
expect_lines crew,location,call,wrap,wrap_location \
  'Ann Lee,Studio,2027-01-07 08:00,2027-01-07 18:00,Farm' \
  'Ann Lee,Quarry,2027-01-07 11:00,2027-01-07 13:00,Quarry'
