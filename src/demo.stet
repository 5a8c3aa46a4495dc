// A made-up season, for trying the program without a file. A herd walks from its winter land to the
// coast and back. Its collars report on different schedules, and some of them fail.
import math { tau }
import random
import ./geo { Point }
import ./reports { Report, Reports }

const first_of_april = Moment.from_seconds(1_775_001_600)
const days = 214
const collar_count = 48
const names = "Čuoivi Muzet Gabba Jievja Luosttat Girjjat Gálbi Nulpu Ránat Čáhppes Njavvi Biedju"

// Where the herd is on some days, in kilometers east and north of its winter land.
const route: [(F64, F64, F64); 9] = [
  (0.0, 0.0, 0.0),
  (16.0, 6.0, 5.0),
  (30.0, -14.0, 52.0),
  (60.0, -22.0, 60.0),
  (85.0, -48.0, 92.0),
  (125.0, -30.0, 104.0),
  (160.0, -8.0, 78.0),
  (190.0, 16.0, 34.0),
  (215.0, 10.0, 10.0),
]

// The animals from `first` up to `end` walk so many kilometers away, and later come back.
table Outing     | day: F64 | length: F64 | first: Int | end: Int | east: F64 | north: F64 {
  early_starters | 12.0     | 14.0        | 0          | 11       | -5.0      | 7.0
  calving        | 34.0     | 42.0        | 18         | 40       | 11.0      | 4.0
  cow_and_calf   | 40.0     | 13.0        | 3          | 4        | -5.0      | -3.0
  up_the_valley  | 47.0     | 17.0        | 32         | 40       | 3.0       | 8.0
  short_stroll   | 82.0     | 0.3         | 5          | 9        | 3.0       | 0.0
  snow_patches   | 90.0     | 36.0        | 6          | 24       | -10.0     | 6.0
  two_bulls      | 97.0     | 50.0        | 44         | 46       | 9.0       | -8.0
  to_the_shore   | 104.0    | 13.0        | 6          | 12       | -2.0      | 8.0
  mushrooms      | 135.0    | 22.0        | 26         | 38       | -9.0      | -6.0
  one_night      | 166.0    | 1.5         | 10         | 17       | 5.0       | 2.0
  rut            | 174.0    | 24.0        | 0          | 20       | 10.0      | 5.0
  straggler      | 186.0    | 16.0        | 41         | 42       | -4.0      | 7.0
}

fn herd_at(day: F64) -> (F64, F64) {
  next = route.find_where(stop => stop.0 > day) else panic("the route outlasts the season")
  (from, to) = (route[next - 1], route[next])
  share = (day - from.0) / (to.0 - from.0)
  (from.1 + (to.1 - from.1) * share, from.2 + (to.2 - from.2) * share)
}

fn animal_at(animal: Int, day: F64) -> (F64, F64) {
  (herd_east, herd_north) = herd_at(day)
  turn = F64(animal) * 2.4 + day * tau / F64(3 + animal % 5)
  var east = herd_east + 0.4 * turn.cos(), north = herd_north + 0.4 * (turn * 1.3).sin()
  for outing in Outing.all {
    if not (outing.first <= animal < outing.end) { continue }
    share = (min(day - outing.day, outing.day + outing.length - day) * 3.0).clamp(0.0, 1.0)
    east += outing.east * share
    north += outing.north * share
  }

  (east, north)
}

fn is_collar_down(animal: Int, day: F64) -> Bool {
  has_no_coverage = 32 <= animal < 37 and 52.0 < day < 58.0
  has_no_coverage
    or (animal == 1 and 66.0 < day < 96.0)
    or (animal % 20 == 7 and day > 110.0 + F64(animal))
}

fn reports_of(animal: Int, edit rng: random.Rng) -> List<Report> {
  var found = List<Report>()
  for minute in rng.below(25)..days * 24 * 60 by 60 * (1 + animal % 3) {
    day = F64(minute) / (24.0 * 60.0)
    if is_collar_down(animal, day) or (minute > 60 and rng.chance(0.02)) { continue }

    (east, north) = animal_at(animal, day)
    error = if rng.chance(0.001) { 6.0 } else { 0.02 }
    latitude = 68.9 + (north + error * rng.normal()) / 111.2
    longitude = 23.0 + (east + error * rng.normal()) / (111.2 * latitude.to_radians().cos())
    point = Point.of_degrees(latitude, longitude) else panic("Finnmark is on the globe")
    found.push(Report { time: first_of_april + 1m * minute, point })
  }

  found
}

fn name_of(animal: Int) -> Text { names.words().get(animal) else "R{animal + 1}" }

pub fn reports() -> Reports {
  var rng = random.new(1), collars: Reports = Map()
  for animal in 0..collar_count { collars[name_of(animal)] = reports_of(animal, edit rng) }
  collars
}
