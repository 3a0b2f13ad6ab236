#!/bin/sh
# Merges with real wraps and for one day, with the built-in builder as a real child.
set -eu
. "$(dirname "$0")/helpers.sh"

wraps=unit,planned,actual,crew

# Cy had a short night on the 6th. Ann has her rest on the 7th, if Main wraps by 19:15.
new_three_day_film() {
  new_film
  write_csv main "$scenes" \
    '12,Studio,2027-01-06 08:00,2027-01-06 23:00,Cy Marsh' \
    '13,Studio,2027-01-07 08:00,2027-01-07 13:00,Ann Lee; Bo Okafor; Cy Marsh' \
    '13,Studio,2027-01-07 14:00,2027-01-07 19:00,Ann Lee; Cy Marsh' \
    '14,Studio,2027-01-08 08:00,2027-01-08 19:00,Cy Marsh'
  write_csv second "$scenes" '14,Quarry,2027-01-08 07:00,2027-01-08 18:00,Ann Lee; Bo Okafor'
}

new_three_day_film
expect_merge '--day 2027-01-08' 0 '2 of 2 units fresh; 3 turnarounds checked, 0 short, 0 undecided'
grep -q '4 turnarounds checked, 1 short' film/out/report.txt

new_three_day_film
write_csv wraps "$wraps" \
  'main,2027-01-07 19:00,2027-01-07 22:00,ANN LEE' \
  'Main,2027-01-07 19:00,2027-01-07 23:30,' \
  'Main,2027-01-07 19:00,2027-01-07 21:30,'
expect_merge '--day 2027-01-08' 1 \
  '2 of 2 units fresh; 3 turnarounds checked, 2 short, 0 undecided' \
  'Cy Marsh, Main: not before 2027-01-08 08:30' \
  'Ann Lee, Second: not before 2027-01-08 09:45'
grep -q '^Ann Lee .* 22:00 Main (actual) .* 2027-01-08 09:45 ' film/out/2027-01-08.txt

# The next run finds Main's kept sheet as it was built.
write_csv main "$scenes" '14,Studio,tbc,tbc,Cy Marsh'
write_csv wraps "$wraps" 'Main,2027-01-07 19:00,2027-01-07 19:16,'
expect_merge '--day 2027-01-08' 1 \
  '1 of 2 units fresh; 3 turnarounds checked, 1 short, 0 undecided' \
  'Ann Lee, Second: not before 2027-01-08 07:01 (rests on stale times)'

new_three_day_film
write_csv wraps Actual,Unit,Planned \
  '2027-01-06 21:00,Main,2027-01-06 23:00' ,, '2027-01-07 19:15,Main,2027-01-07 19:00'
expect_merge '' 0 '2 of 2 units fresh; 4 turnarounds checked, 0 short, 0 undecided'

new_three_day_film
write_csv wraps "$wraps" \
  'Main,2027-01-07 19:00,2027-01-07 01:30,' \
  'Main,2027-01-07 19:00,2027-01-07 23:00,Bo Okafor' \
  'Splinter,2027-01-07 19:00,2027-01-07 23:00,' \
  'Main,2027-01-07 19:00,late,Ann Lee'
expect_merge '--day 2027-01-08' 1 \
  '2 of 2 units fresh; 3 turnarounds checked, 0 short, 0 undecided; 4 wraps to check'

# Ann is rested at the second 01:30, which can't be typed as a call.
new_three_day_film
write_csv main "$scenes" \
  '1,Studio,2027-10-30 06:00,2027-10-30 12:00,Ann Lee' \
  '1,Beach,2027-10-30 06:00,2027-10-30 12:00,Bo Okafor'
write_csv second "$scenes" '2,Quarry,2027-10-31 00:30,2027-10-31 08:00,Ann Lee; Bo Okafor'
write_csv wraps "$wraps" 'Main,2027-10-30 12:00,2027-10-30 14:45,'
expect_merge '--day 2027-10-31' 1 \
  '2 of 2 units fresh; 2 turnarounds checked, 2 short, 0 undecided' \
  'Ann Lee, Second: not before 2027-10-31 02:00' \
  'Bo Okafor, Second: not before 2027-10-31 01:45 plus travel'

new_three_day_film
write_csv second "$scenes" "14,Quarry,2027-01-08 07:00,2027-01-08 18:00,Ann Lee; Bo O'Kafor"
write_csv wraps "$wraps" 'Main,2027-01-05 19:00,2027-01-05 20:00,'
to_check='2 names to check; 1 wrap to check'
expect_merge '--day 2027-01-09' 1 \
  "2 of 2 units fresh; 0 turnarounds checked, 0 short, 0 undecided; $to_check; no calls that day"

new_three_day_film
write_csv wraps unit,actual 'Main,2027-01-07 21:30'
expect_merge '' 2
grep -qxF "callmerge: film/wraps.csv: there's no planned column" err
[ -z "$(ls -A film/out)" ]

# Ann is short if Main wraps at 21:00. Only Cy went home at 18:00.
early='Main,2027-01-07 21:00,2027-01-07 18:00'
new_three_day_film
write_main '2027-01-07 21:00'
write_csv wraps 'unit,planned,actual,Crew Name' "$early,Cy Marsh"
expect_merge '' 2
grep -q '"Crew Name".* crew column' err
[ -z "$(ls -A film/out)" ]

write_csv wraps unit,planned,actual, "$early," "$early,Cy Marsh"
expect_merge '' 2
grep -q 'blank heading.* crew column' err
[ -z "$(ls -A film/out)" ]

write_csv wraps "$wraps,note" "$early,Cy Marsh,sent home early"
expect_merge '' 1 '2 of 2 units fresh; 2 turnarounds checked, 1 short, 0 undecided'

write_csv wraps unit,planned,actual,note, "$early,,"
expect_merge '' 0 '2 of 2 units fresh; 2 turnarounds checked, 0 short, 0 undecided'
