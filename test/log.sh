#!/bin/sh
# Prints the log of 200 collars over six months, with no terminal. For three days in every ten, 50
# of them are silent. Each time, they've changed sides meanwhile.
set -eu
export TZ=UTC

awk 'BEGIN {
  print "collar,time,latitude,longitude"
  split("30 31 30 31 31 30", days)
  day = 0
  for (month = 1; month <= 6; month++) for (date = 1; date <= days[month]; date++) {
    for (hour = 0; hour < 24; hour++) for (collar = 0; collar < 200; collar++) {
      if (collar < 50 && day % 10 >= 7) continue
      is_north = (collar < 50 ? int(day / 10) : collar) % 2
      printf "C%d,2026-%02d-%02d %02d:00,69.%d,23\n", collar, month + 3, date, hour, is_north
    }
    day++
  }
}' > season.csv

"$PROGRAM" season.csv --log --at-least 50 < /dev/null > log.csv
test "$(wc -l < log.csv)" -eq 19
test "$(grep -c ',turned up,69\.[01]00,23\.000,50,"C0, C1, C2, .*, C49"$' log.csv)" -eq 18
grep -q '^18,2026-09-28 00:00,' log.csv
