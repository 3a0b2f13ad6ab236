#!/bin/sh
# Rebuilds one unit alone, with real children.
set -eu

write_csv() {
  file=$1
  shift
  printf '%s\n' "$@" > "film/$file.csv"
}

# Main's 7th ends at this time.
write_main() {
  write_csv main day,location,start,end,crew \
    "13,Studio,2027-01-07 08:00,$1,Ann Lee; Cy Marsh" \
    '14,Studio,2027-01-08 08:00,2027-01-08 19:00,Cy Marsh'
}

# Second's 8th starts at this time.
write_second() {
  write_csv second day,location,start,end,crew "14,Quarry,$1,2027-01-08 18:00,Ann Lee"
}

new_film() {
  rm -rf film
  mkdir film
  cat > film/production.json <<'END'
{"time_zone": "Europe/London", "minimum_rest_minutes": 660,
 "units": [{"name": "Main", "schedule": "main.csv"}, {"name": "Second", "schedule": "second.csv"}],
 "travel": [{"from": "Studio", "to": "Quarry", "minutes": 45}]}
END
  write_main '2027-01-07 20:00'
  write_second '2027-01-08 07:00'
}

# Takes the options, then the exit code, and then each line that should be printed.
expect_merge() {
  options=$1
  expected_code=$2
  shift 2
  code=0
  "$PROGRAM" merge film $options > out 2> err || code=$?
  for line in "$@"; do echo "$line"; done | diff - out
  if [ "$code" != "$expected_code" ]; then
    echo "$options: expected exit code $expected_code, but got $code: $(cat err)"
    exit 1
  fi
}

new_film
expect_merge '' 1 '2 of 2 units fresh; 2 turnarounds checked, 1 short, 0 undecided'
cp film/out/sheets/main.json kept

# Second is corrected while Main's schedule is half edited.
write_main tbc
write_second '2027-01-08 07:45'
expect_merge '--only Second' 0 '2 of 2 units fresh; 2 turnarounds checked, 0 short, 0 undecided'
grep -q '^UNIT Main: built .*, not rebuilt$' film/out/report.txt

# A real wrap fits Main's kept sheet, whatever its schedule says by now.
write_main '2027-01-07 18:00'
write_csv wraps unit,planned,actual 'Main,2027-01-07 20:00,2027-01-07 21:30'
expect_merge '--only SECOND --day 2027-01-08' 1 \
  '2 of 2 units fresh; 2 turnarounds checked, 2 short, 0 undecided' \
  'Cy Marsh, Main: not before 2027-01-08 08:30' \
  'Ann Lee, Second: not before 2027-01-08 09:15'

write_second tbc
expect_merge '--only Second --day 2027-01-08' 1 \
  '1 of 2 units fresh; 2 turnarounds checked, 2 short, 0 undecided' \
  'Cy Marsh, Main: not before 2027-01-08 08:30' \
  'Ann Lee, Second: not before 2027-01-08 09:15 (rests on stale times)'
cmp kept film/out/sheets/main.json

# Rebuilding Main doesn't hide that Second's rebuild failed.
rm film/wraps.csv
expect_merge '--only Main' 1 '1 of 2 units fresh; 2 turnarounds checked, 0 short, 0 undecided'
grep -q '^UNIT Second: STALE, from .*, not rebuilt$' film/out/report.txt

new_film
expect_merge '--only Splinter' 2
grep -qxF 'callmerge: --only: there'\''s no unit called "Splinter"' err
[ -z "$(ls -A film/out)" ]

new_film
expect_merge '--only Second' 1 '1 of 2 units fresh; 0 turnarounds checked, 0 short, 0 undecided'
write_csv main crew,location,call,wrap 'Ann Lee,Studio,2027-01-07 08:00,2027-01-07 19:15'
expect_merge '--only Main --builder cat' 0 \
  '2 of 2 units fresh; 1 turnaround checked, 0 short, 0 undecided'
