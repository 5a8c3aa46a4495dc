#!/bin/bash
# Three wide herds of 100 keep passing each other for six months. With daily reports, the log takes
# three or four times as long as with hourly ones. This allows six, since timings are noisy.
set -eu
export TZ=UTC LC_ALL=C TIMEFORMAT=%U

# Prints the seconds that it takes if each collar reports every $1 hours.
seconds_for() {
  awk -v period="$1" 'BEGIN {
    print "collar,time,latitude,longitude"
    split("31 30 31 31 30 29", days)
    h = 0
    for (month = 1; month <= 6; month++) for (date = 1; date <= days[month]; date++) {
      for (hour = 0; hour < 24; hour++) {
        for (i = 1; i <= 300; i++) if (int(i / 3) % period == hour % period) {
          g = i % 3
          north = 69 + 0.1 * sin(h / (60 + 10 * g)) + 0.04 * sin(i + h / (200 + i))
          east = 23 + 0.2 * (g - 1) * sin(h / 300) + 0.12 * sin(2 * i + h / (600 - i))
          printf "R%d,2026-%02d-%02d %02d:00,%.6f,%.6f\n", i, month + 4, date, hour, north, east
        }
        h++
      }
    }
  }' > passing.csv

  { time "$PROGRAM" passing.csv --log > passing_log.csv; } 2>&1 && grep -q ,reunion, passing_log.csv
}

hourly=$(seconds_for 1)
daily=$(seconds_for 24)
echo "hourly: $hourly s, daily: $daily s"
awk "BEGIN { exit !($daily <= 6 * $hourly) }"
