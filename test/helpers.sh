# What the scripts share. Each starts in an empty folder, with the built program's path in $PROGRAM.
# This file has no #! line, so it isn't run as a test.

scenes=day,location,start,end,crew

# Takes the name of a file in film/, without its .csv, and then each of its lines.
write_csv() {
  file=$1
  shift
  printf '%s\n' "$@" > "film/$file.csv"
}

# Takes the end of Main's scene on the 7th, for Ann and Cy. Cy is back at 08:00.
write_main() {
  write_csv main "$scenes" \
    "13,Studio,2027-01-07 08:00,$1,Ann Lee; Cy Marsh" \
    '14,Studio,2027-01-08 08:00,2027-01-08 19:00,Cy Marsh'
}

# Takes the start of Second's scene on the 8th, for Ann.
write_second() {
  write_csv second "$scenes" "14,Quarry,$1,2027-01-08 18:00,Ann Lee"
}

# Makes a film with two units, which has never been merged, and in which everyone has their rest.
new_film() {
  rm -rf film
  mkdir film
  cat > film/production.json <<'END'
{"time_zone": "Europe/London", "minimum_rest_minutes": 660,
 "units": [{"name": "Main", "schedule": "main.csv"}, {"name": "Second", "schedule": "second.csv"}],
 "travel": [{"from": "Studio", "to": "Quarry", "minutes": 45}]}
END
  write_main '2027-01-07 19:00'
  write_second '2027-01-08 07:00'
}

# Takes an exit code and a command. Runs that, and saves what it prints in the files out and err.
expect_exit() {
  expected_code=$1
  shift
  code=0
  "$@" > out 2> err || code=$?
  if [ "$code" != "$expected_code" ]; then
    echo "$*: expected exit code $expected_code, but got $code: $(cat out err)"
    exit 1
  fi
}

# Takes each line that the last command should have printed.
expect_lines() {
  for line in "$@"; do printf '%s\n' "$line"; done | diff - out
}

# Takes the options, then the exit code, and then each line that should be printed.
expect_merge() {
  expect_exit "$2" "$PROGRAM" merge film $1
  shift 2
  expect_lines "$@"
}

expect_text() {
  grep -qF -- "$2" "$1" || { echo "expected '$2' in $1, but got: $(cat "$1")"; exit 1; }
}

expect_no_text() {
  if grep -rqF -- "$2" "$1"; then echo "didn't expect '$2' in $1"; exit 1; fi
}
