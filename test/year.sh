#!/bin/sh
# Runs the built program on more than a year of a large plant's work: 500,000 cars and 10 stations,
# each with a part. The line never pauses, so the last times can be worked out by hand.
set -eu

all_week='"days": ["mon", "tue", "wed", "thu", "fri", "sat", "sun"], "from": "06:00", "to": "06:00"'
stations= parts= header=car
for n in 1 2 3 4 5 6 7 8 9 10; do
  stations="$stations${stations:+,} {\"name\": \"s$n\", \"position\": ${n}1}"
  parts="$parts${parts:+,} {\"name\": \"p$n\", \"station\": \"s$n\", \"supplier\": \"u\", \"rack_size\": 20}"
  header="$header,p$n"
done

cat > plan.json <<END
{
  "line": {"start": "2027-01-11 06:00", "shifts": [{$all_week, "takt_seconds": 86.4}]},
  "stations": [$stations],
  "suppliers": [{"name": "u", "lead_minutes": 90, "hours": [{$all_week}]}],
  "parts": [$parts]
}
END
awk -v header="$header" 'BEGIN {
  print header
  for (n = 1; n <= 500000; n++) print "c" n ",x,x,x,x,x,x,x,x,x,x"
}' > cars.csv

# Checks how many lines a command prints, and the last of them.
expect_output() {
  expected="$1 $2"
  shift 2
  found=$({ "$PROGRAM" "$@" || echo "exit code $?"; } | awk '{ last = $0 } END { print NR, last }')
  [ "$found" = "$expected" ] || { echo "$*: expected $expected, but got $found"; exit 1; }
}

# There are 1,000 beats in 24 hours, so 500,100 take 500 days and 2:24 hours, ending in summer time.
expect_output 5000001 'c500000,s10,101,2028-05-25 09:24:00.000+02:00' arrivals plan.json cars.csv

# The last rack's first car is 19 beats, or 27:21.6 minutes, ahead of the last car.
rack=u,p10,x,25000,20,c499981,s10
expect_output 250001 "$rack,2028-05-25 08:56:38.400+02:00,2028-05-25 07:26:38.400+02:00" \
  racks plan.json cars.csv
expect_output 250001 "$rack,2028-05-25 07:26:38.400+02:00,2028-05-25 07:46:38.400+02:00," \
  changes plan.json cars.csv --stop 2027-01-11T06:00 2027-01-11T06:20

# Ten racks fill a truck. The last truck's first rack is needed 69 beats before the work ends.
sed 's/"lead_minutes": 90/&, "truck": {"places": 10, "loading_minutes": 30}/' plan.json > trucks.json
leaves='2028-05-25 06:14:38.400+02:00'
expect_output 25001 "u,25000,10,10,2028-05-25 07:44:38.400+02:00,$leaves" trucks trucks.json cars.csv
expect_output 250001 "u,25000,${rack#u,},2028-05-25 08:56:38.400+02:00,$leaves" \
  loads trucks.json cars.csv
expect_output 25001 "u,25000,10,10,$leaves,2028-05-25 06:34:38.400+02:00," \
  changes trucks.json cars.csv --trucks --stop 2027-01-11T06:00 2027-01-11T06:20

# The line uses up a truck in less than its 30 minutes at the dock, so the first truck leaves 24,999
# half hours before the last.
first=$("$PROGRAM" trucks trucks.json cars.csv | sed -n 2p)
[ "$first" = 'u,1,10,10,2027-01-11 06:15:50.400+01:00,2026-12-21 09:44:38.400+01:00' ] ||
  { echo "the first truck is wrong: $first"; exit 1; }

# The same last times, in quarter hours. A stoppage that's longer than a slot still moves them all.
for file in plan trucks; do
  sed 's/"lead_minutes": 90/&, "slot_minutes": 15/' $file.json > $file-slots.json
done
expect_output 25001 'u,25000,10,10,2028-05-25 07:44:38.400+02:00,2028-05-25 06:00:00.000+02:00' \
  trucks trucks-slots.json cars.csv
expect_output 250001 "$rack,2028-05-25 07:15:00.000+02:00,2028-05-25 07:45:00.000+02:00," \
  changes plan-slots.json cars.csv --stop 2027-01-11T06:00 2027-01-11T06:20

# A stop in the wrong year gets its warning, even if the reader doesn't wait for the whole list. One in
# the last minute of the work gets none.
"$PROGRAM" arrivals plan.json cars.csv --stop 2026-01-11T06:00 2026-01-11T06:20 \
  --stop 2028-05-25T09:23 2028-05-25T09:30 2> errors | head -n 1 > /dev/null
[ "$(cat errors)" = 'calltimes: warning: --stop 2026-01-11T06:00 2026-01-11T06:20 halts no work' ] ||
  { echo "expected one warning, but got $(cat errors)"; exit 1; }

# The furthest position that a plan can have is refused after ten years, and not at the year 9999.
sed 's/"position": 101/"position": 1000000000000000000/' plan.json > far.json
expect_output 1 'exit code 1' racks far.json cars.csv 2> errors
grep -q '"s10" within 3650 days' errors || { echo "expected the limit, but got $(cat errors)"; exit 1; }

# Lost output isn't a success.
if [ -c /dev/full ]; then
  code=0
  "$PROGRAM" racks plan.json cars.csv > /dev/full 2> errors || code=$?
  [ "$code" = 3 ] || { echo "expected exit code 3 for a full disk, but got $code"; exit 1; }
fi
