#!/bin/bash
# Three wide herds of 100 keep passing each other for six months. With daily reports, the log takes
# four or five times as long as with hourly ones, and this allows six.
#
# A machine's speed changes from one moment to the next, and one hourly run is too short to even
# that out. So it's repeated beside the daily run until that ends, and its mean time is used.
set -eu
export TZ=UTC LC_ALL=C TIMEFORMAT=%U

# Prints the season's reports, if each collar reports every $1 hours.
season() {
  awk -v period="$1" 'BEGIN {
    print "collar,time,latitude,longitude"
    split("31 30 31 31 30 29", days)
    h = 0
    for (month = 1; month <= 6; month++) for (date = 1; date <= days[month]; date++) {
      for (hour = 0; hour < 24; hour++) {
        for (i = 1; i <= 300; i++) if (int(i / 3) % period == hour % period) {
          g = i % 3
          north = 69 + 0.1 * sin(h / (60 + 10 * g)) + 0.04 * sin(i + h / (200 + i))
          east = 23 + 0.2 * (g - 1) * sin(h / 300) + 0.12 * sin(2 * i + h / (600 - i))
          printf "R%d,2026-%02d-%02d %02d:00,%.6f,%.6f\n", i, month + 4, date, hour, north, east
        }
        h++
      }
    }
  }'
}

# Prints the log of $1.csv, and adds the seconds that it takes to $1.times. That's timed in a
# subshell, or it would count the other run too if that ended meanwhile.
time_log() {
  (time "$PROGRAM" "$1.csv" --log > "$1.log" 2>&3) 3>&2 2>> "$1.times"
  grep -q ,reunion, "$1.log"
}

season 1 > hourly.csv
season 24 > daily.csv

time_log daily &
daily_run=$!
time_log hourly
while kill -0 "$daily_run" 2> /dev/null; do time_log hourly; done
wait "$daily_run"

hourly=$(awk '{ total += $1 } END { print total / NR }' hourly.times)
daily=$(cat daily.times)
echo "hourly: $hourly s, daily: $daily s"
awk "BEGIN { exit !($daily <= 6 * $hourly) }"
