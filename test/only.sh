#!/bin/sh
# Rebuilds one unit alone, with real children.
set -eu
. "$(dirname "$0")/helpers.sh"

new_film
write_main '2027-01-07 20:00'
expect_merge '' 1 '2 of 2 units fresh; 2 turnarounds checked, 1 short, 0 undecided'
cp film/out/sheets/main.json kept

# Second is corrected while Main's schedule is half edited.
write_main tbc
write_second '2027-01-08 07:45'
expect_merge '--only Second' 0 '2 of 2 units fresh; 2 turnarounds checked, 0 short, 0 undecided'
grep -q '^UNIT Main: built .*, not rebuilt$' film/out/report.txt

# A real wrap fits Main's kept sheet, whatever its schedule says by now.
write_main '2027-01-07 18:00'
write_csv wraps unit,planned,actual 'Main,2027-01-07 20:00,2027-01-07 21:30'
expect_merge '--only SECOND --day 2027-01-08' 1 \
  '2 of 2 units fresh; 2 turnarounds checked, 2 short, 0 undecided' \
  'Cy Marsh, Main: not before 2027-01-08 08:30' \
  'Ann Lee, Second: not before 2027-01-08 09:15'

write_second tbc
expect_merge '--only Second --day 2027-01-08' 1 \
  '1 of 2 units fresh; 2 turnarounds checked, 2 short, 0 undecided' \
  'Cy Marsh, Main: not before 2027-01-08 08:30' \
  'Ann Lee, Second: not before 2027-01-08 09:15 (rests on stale times)'
cmp kept film/out/sheets/main.json

# Rebuilding Main doesn't hide that Second's rebuild failed.
rm film/wraps.csv
expect_merge '--only Main' 1 '1 of 2 units fresh; 2 turnarounds checked, 0 short, 0 undecided'
grep -q '^UNIT Second: STALE, from .*, not rebuilt$' film/out/report.txt

new_film
expect_merge '--only Splinter' 2
grep -qxF 'callmerge: --only: there'\''s no unit called "Splinter"' err
[ -z "$(ls -A film/out)" ]

new_film
expect_merge '--only Second' 1 '1 of 2 units fresh; 0 turnarounds checked, 0 short, 0 undecided'
write_csv main crew,location,call,wrap 'Ann Lee,Studio,2027-01-07 08:00,2027-01-07 19:15'
expect_merge '--only Main --builder cat' 0 \
  '2 of 2 units fresh; 1 turnaround checked, 0 short, 0 undecided'

# After an all-clear, Main's wrap moves, so that its kept sheet hides two short nights.
outdate_main() {
  new_film
  expect_merge '' 0 '2 of 2 units fresh; 2 turnarounds checked, 0 short, 0 undecided'
  write_main '2027-01-07 23:00'
}

expect_main_stale() {
  expect_merge '--only Second' 1 '1 of 2 units fresh; 2 turnarounds checked, 0 short, 0 undecided'
  grep -q '^UNIT Main: STALE, from .*, not rebuilt$' film/out/report.txt
  grep -q '^Ann Lee .* rests on stale times$' film/out/report.txt
}

# A merge is interrupted while Second's builder runs, and Main's has succeeded or failed.
cat > builder <<'END'
#!/bin/sh
case $1 in
  *main.csv) "$PROGRAM" build "$1"; touch main-ended; exit "$MAIN_CODE" ;;
  *) sleep 60 ;;
esac
END
chmod +x builder
for signal in INT TERM KILL; do
  for main_code in 0 1; do
    outdate_main
    rm -f main-ended

    # The shell has a background command ignore SIGINT.
    MAIN_CODE=$main_code env --default-signal=INT "$PROGRAM" merge film --builder ./builder &
    merge=$!
    timeout 30 sh -c 'until [ -e main-ended ]; do sleep 0.05; done'
    kill -s "$signal" "$merge"
    wait "$merge" || true
    expect_main_stale
  done
done

# Main's new sheet can't be kept, but its old one can still be read.
outdate_main
(cd film/out/sheets && mv main.json k && ln -s k main.json)
expect_merge '' 3 '2 of 2 units fresh; 2 turnarounds checked, 2 short, 0 undecided'
expect_main_stale

rm film/out/sheets/main.json
expect_merge '--only Main' 1 '2 of 2 units fresh; 2 turnarounds checked, 2 short, 0 undecided'
expect_merge '--only Second' 1 '2 of 2 units fresh; 2 turnarounds checked, 2 short, 0 undecided'

# The disk has no room for a single byte.
outdate_main
(trap '' XFSZ; ulimit -f 0; "$PROGRAM" merge film > /dev/null 2>&1) || [ $? = 2 ]
expect_main_stale
