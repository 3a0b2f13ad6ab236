#!/bin/sh
# Takes out/ away from a slow merge, and runs a newer one meanwhile.
set -eu

# Main's 7th ends at this time.
write_main() {
  printf '%s\n' day,location,start,end,crew \
    "13,Studio,2027-01-07 08:00,2027-01-07 $1,Ann Lee; Cy Marsh" \
    '14,Studio,2027-01-08 08:00,2027-01-08 19:00,Cy Marsh' > film/main.csv
}

new_film() {
  rm -rf film moved printed go
  mkdir film printed
  cat > film/production.json <<'END'
{"time_zone": "Europe/London", "minimum_rest_minutes": 660,
 "units": [{"name": "Main", "schedule": "main.csv"}, {"name": "Second", "schedule": "second.csv"}],
 "travel": [{"from": "Studio", "to": "Quarry", "minutes": 45}]}
END
  write_main 19:00
  printf '%s\n' day,location,start,end,crew '14,Quarry,2027-01-08 07:00,2027-01-08 18:00,Ann Lee' \
    > film/second.csv
  "$PROGRAM" merge film > out 2> err
}

cat > slow <<'END'
#!/bin/sh
"$PROGRAM" build "$1"
touch "printed/$(basename "$1")"
until [ -e go ]; do sleep 0.05; done
END
chmod +x slow

for change in 'mv film/out moved' 'rm -r film/out' 'mv film moved && cp -a moved film'; do
  new_film
  "$PROGRAM" merge film --builder ./slow --day 2027-01-08 > older.out 2> older.err &
  older=$!
  timeout 30 sh -c 'until [ -e printed/main.csv ] && [ -e printed/second.csv ]; do sleep 0.05; done'

  sh -c "$change"
  write_main 23:00
  "$PROGRAM" merge film --day 2027-01-08 > out 2> err || true
  rm -rf newer
  cp -a film/out newer

  touch go
  code=0
  wait "$older" || code=$?
  grep -qx '2 of 2 units fresh; 2 turnarounds checked, 2 short, 0 undecided' out
  diff -r newer film/out
  [ "$code" = 2 ]
  [ ! -s older.out ]
  grep -q "report wasn't saved.*film/out.*moved or replaced" older.err
done
