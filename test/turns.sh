#!/bin/sh
# Takes out/ away from a slow merge, and runs a newer one meanwhile.
set -eu
. "$(dirname "$0")/helpers.sh"

cat > slow <<'END'
#!/bin/sh
"$PROGRAM" build "$1"
touch "printed/$(basename "$1")"
until [ -e go ]; do sleep 0.05; done
END
chmod +x slow

for change in 'mv film/out moved' 'rm -r film/out' 'mv film moved && cp -a moved film'; do
  rm -rf moved printed go
  mkdir printed
  new_film
  expect_exit 0 "$PROGRAM" merge film
  "$PROGRAM" merge film --builder ./slow --day 2027-01-08 > older.out 2> older.err &
  older=$!
  timeout 30 sh -c 'until [ -e printed/main.csv ] && [ -e printed/second.csv ]; do sleep 0.05; done'

  sh -c "$change"
  write_main '2027-01-07 23:00'
  "$PROGRAM" merge film --day 2027-01-08 > out 2> err || true
  rm -rf newer
  cp -a film/out newer

  touch go
  code=0
  wait "$older" || code=$?
  grep -qx '2 of 2 units fresh; 2 turnarounds checked, 2 short, 0 undecided' out
  diff -r newer film/out
  [ "$code" = 2 ]
  [ ! -s older.out ]
  grep -q "report wasn't saved.*film/out.*moved or replaced" older.err
done
