#!/bin/sh
# Runs the built program, $PROGRAM, with real child processes. It starts in an empty folder.
set -eu
. "$(dirname "$0")/helpers.sh"

expect_exit 0 "$PROGRAM" --help
expect_text out usage
expect_exit 2 "$PROGRAM" merge missing
expect_text err 'no such file or folder'
[ ! -e missing ] || { echo "a mistyped folder was created"; exit 1; }

# The first night uses the built-in builder. Ann works on every unit, a day apart.
units='good crash hang leftover flood garbage'
mkdir film
listed=''
day=10
for unit in $units; do
  printf 'day,location,start,end,crew\n1,Studio,2027-01-%s 07:00,2027-01-%s 19:00,Ann\n' \
    "$day" "$day" > "film/$unit"
  listed="$listed${listed:+,}{\"name\": \"$unit\", \"schedule\": \"$unit\", \"timeout_seconds\": 8}"
  day=$((day + 1))
done
printf '{"time_zone": "UTC", "minimum_rest_minutes": 720, "units": [%s]}' "$listed" \
  > film/production.json
report=film/out/report.txt

expect_exit 0 "$PROGRAM" merge film
expect_text out '6 of 6 units fresh; 5 turnarounds checked, 0 short'

# On the second night, each builder waits until all have started, prints a whole sheet, and then
# goes wrong in its own way. Whatever it starts holds a lock for as long as it lives.
mkdir started
cat > builder <<'END'
#!/bin/sh
unit=$(basename "$1")
exec 9> alive
flock -s 9
touch "started/$unit"
until [ "$(ls started | wc -l)" -eq 6 ]; do sleep 0.05; done
echo 'crew,location,call,wrap'
if [ "$unit" = good ]; then echo 'Ann,Studio,2027-01-10 07:00,2027-01-10 19:01'; exit; fi
echo 'Intruder,Studio,2027-01-10 07:00,2027-01-10 19:00'
case $unit in
  crash) echo 'out of film' >&2; kill -KILL $$ ;;
  hang) trap '' TERM; sleep 60 ;;
  leftover) sleep 60 & ;;
  flood) head -c 100000000 /dev/zero ;;
  garbage) printf '\377' ;;
esac
END
chmod +x builder

expect_exit 1 "$PROGRAM" merge film --builder ./builder
expect_text out '1 of 6 units fresh; 5 turnarounds checked, 1 short'
expect_text err 'unit="crash" stderr="out of film" reason="the builder was killed by signal 9"'
expect_text err 'unit="hang" reason="the builder timed out"'
expect_text err 'unit="leftover" reason="the builder exited while a process that it started'
expect_text err 'unit="flood" reason="the builder printed more than max_sheet_bytes"'
expect_text err "unit=\"garbage\" reason=\"the builder didn't print a valid sheet: it isn't UTF-8"
expect_text "$report" '11h59  rests on stale times'
expect_no_text film/out Intruder
flock -n alive true || { echo "a builder outlived the merge"; exit 1; }

# A merge that's killed takes its builders with it, and leaves the report as it was.
cp "$report" before
rm started/*
"$PROGRAM" merge film --builder ./builder > out 2> err &
merge=$!
for _ in $(seq 100); do [ -e started/hang ] || sleep 0.05; done
kill -TERM "$merge"
wait "$merge" || true
flock -w 20 alive true || { echo "a builder outlived a killed merge"; exit 1; }
cmp before "$report"

expect_exit 1 "$PROGRAM" merge film --builder ./no-such-builder
expect_text out '0 of 6 units fresh; 5 turnarounds checked, 1 short'

# A broken schedule is named in the log, and a sheet that can't be kept has its own exit code.
echo 'day,location' > film/crash
rm film/out/sheets/good.json
mkdir film/out/sheets/good.json
expect_exit 3 "$PROGRAM" merge film
expect_text out '5 of 6 units fresh'
expect_text err "film/crash: there's no start column"
expect_text err 'sheet not kept unit="good"'
