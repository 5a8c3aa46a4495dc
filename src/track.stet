// Collars report at different times, so each one's reports are turned into a position for every
// hour, at which they can be compared. This is also where a collar is found to be silent.
import ./geo { Point }
import ./reports { Report }

// A position is `reported` in the hour nearest to a report, and `estimated` in the hours between
// two reports. A silent collar has none, so it's never left behind where it was last heard. An
// estimate comes with how many meters it may well be off by.
pub type Position = silent | estimated(Point, u32) | reported(Point)

pub fn Position.point(self) -> Point? {
  match self {
    :silent => none
    :estimated(point, _) | :reported(point) => point
  }
}

// Whether a report is near anywhere that the other's estimate allows it to be.
pub fn Position.may_be_near(self, other: Position, near: Int) -> Bool {
  (:reported(point), :estimated(guess, doubt)) = (self, other) else return false
  point.squared_distance(guess) < (near + doubt) * (near + doubt)
}

// A gap between reports is silence if it's this many times as long as the gaps around it.
const usual_gaps_before_silence = 3
const gaps_on_each_side = 5
const longest_usual_gap = 48

// A gap of this many hours between two reports is no silence on any schedule.
const longest_short_gap = 24

// A report looks wild from its neighbor if it's this many times as far off as the one beyond it.
const wild_ratio = 4.0

// Hours are counted from the start of 1970.
pub fn nearest_hour(time: Moment) -> Int {
  claim -1800 <= time.seconds() - result * 3600 < 1800

  (time.seconds() + 1800).floor_div(3600)
}

pub fn time_of_hour(hour: Int) -> Moment { Moment.from_seconds(hour * 3600) }

fn hours_between(from: Moment, to: Moment) -> F64 { (to - from).float_seconds() / 3600.0 }

spec fn has_report(reports: [Report], hour: Int) -> Bool {
  any report in reports { nearest_hour(report.time) == hour }
}

// `hours` has each hour with a report once, in order.
spec fn are_report_hours(hours: [Int], reports: [Report]) -> Bool {
  (every a in 0..hours.size {
    every b in a + 1..hours.size { hours[a] < hours[b] }
  })
    and (every hour in hours { has_report(reports, hour) })
    and every report in reports { hours.has(nearest_hour(report.time)) }
}

spec fn gaps_between(hours: [Int], from: Int, to: Int) -> [Int] {
  range_list(from, to).map(at => hours[at + 1] - hours[at])
}

// It's no silence if the next report comes `wait` hours after the one at `index`. Unless the herder
// has set a limit, that's at most 48 hours, and at most three times as long as most gaps nearby. A
// day is never too long, if the report does come.
spec fn is_in_time(hours: [Int], index: Int, wait: Int, silent_after: Int?) -> Bool {
  if silent_after is some(limit) { return wait <= limit }
  if index + 1 < hours.size and wait <= 24 { return true }
  nearby = gaps_between(hours, max(index - 5, 0), min(index + 6, hours.size - 1))
  if nearby.size == 0 { return wait <= 1 }
  wait <= 48 and nearby.count(gap => wait <= gap * 3) * 2 > nearby.size
}

// A collar is silent before its first report, and for the whole of each gap that's too long. For
// its last gap, the hour after the season stands in for a report.
spec fn shows_silences(
  positions: [Position],
  hours: [Int],
  first: Int,
  silent_after: Int?,
) -> Bool {
  end = first + positions.size
  every at in 0..positions.size {
    hour = first + at
    (positions[at] is :reported(_)) == hours.has(hour)
      and (if hour < (hours.first() else end) { positions[at] is :silent })
      and every index in 0..hours.size {
        next = hours.get(index + 1) else end
        if hours[index] < hour < next {
          (positions[at] is :silent)
            == not is_in_time(hours, index, next - hours[index], silent_after)
        }
      }
  }
}

// One collar's positions, from the hour `first`, are reported and silent just when they should be.
pub spec fn fits_reports(
  positions: [Position],
  reports: [Report],
  first: Int,
  silent_after: Int?,
) -> Bool {
  any hours: List<Int> {
    are_report_hours(hours, reports) and shows_silences(positions, hours, first, silent_after)
  }
}

// Whatever its schedule, a collar that stops is never left standing where it was last heard.
pub proof fn old_reports_give_no_position(
  positions: [Position],
  reports: [Report],
  first: Int,
  silent_after: Int?,
  at: Size,
) {
  require fits_reports(positions, reports, first, silent_after), at < positions.size
  claim if positions[at] is :estimated(_, _) {
    any report in reports {
      0 < first + at - nearest_hour(report.time) < (silent_after else 48)
    }
  }
}

// Keeps the report that's nearest to each hour, in order.
fn one_per_hour(reports: [Report]) -> List<Report> {
  claim are_report_hours(result.map(report => nearest_hour(report.time)), reports)

  var kept = reports.sorted_by(report => {
    hour = nearest_hour(report.time)
    (hour, (report.time - time_of_hour(hour)).ms().abs())
  })

  kept.dedup_by(report => nearest_hour(report.time))
  kept
}

proof fn median_speaks_for_most(gaps: [Int], wait: Int) {
  require gaps.size > 0,
    every a in 0..gaps.size {
      every b in a..gaps.size { gaps[a] <= gaps[b] }
    }

  claim (wait <= gaps[(gaps.size - 1) / 2] * 3)
    == (gaps.count(gap => wait <= gap * 3) * 2 > gaps.size)

  middle = (gaps.size - 1) / 2
  if wait > gaps[middle] * 3 { prove gaps[..middle + 1].count(gap => wait <= gap * 3) == 0 }
}

// Returns the most hours that may pass after the report at `index` without the collar being silent.
// It goes by the gaps nearby, since herders change a collar's schedule with the season.
fn longest_gap(hours: [Int], index: Size) -> Int {
  claim every wait: Int { (wait <= result) == is_in_time(hours, index, wait, none) }

  var gaps = List<Int>()
  for at in max(index - gaps_on_each_side, 0)..min(index + gaps_on_each_side + 1, hours.size - 1) {
    invariant gaps == gaps_between(hours, max(index - gaps_on_each_side, 0), at)

    gaps.push(hours[at + 1] - hours[at])
  }

  if gaps.is_empty() { return 1 }
  spec nearby = gaps
  gaps.sort()
  prove every wait: Int {
    (wait <= gaps[(gaps.size - 1) / 2] * 3)
      == (nearby.count(gap => wait <= gap * 3) * 2 > nearby.size)
  } by {
    median_speaks_for_most(gaps, wait)
  }

  by_schedule = min(gaps[(gaps.size - 1) / 2] * usual_gaps_before_silence, longest_usual_gap)
  if index + 1 < hours.size { max(by_schedule, longest_short_gap) } else { by_schedule }
}

// The way from one report to the next, with no silence between them.
type Leg { from: Report, to: Report }

// Two reports can be seconds apart, and their noise mustn't be taken for a great speed.
fn Leg.hours(self) -> F64 { max(hours_between(@from.time, @to.time), 1.0) }

fn Leg.meters(self) -> F64 { F64(@from.point.squared_distance(@to.point)).sqrt() }

fn Leg.speed(self) -> F64 { @meters() / @hours() }

// Animals don't walk straight. This allows for any way within the circle that the leg cuts in half.
fn Leg.doubt_at(self, hour: Int) -> u32 {
  share = hours_between(@from.time, time_of_hour(hour)) / @hours()
  meters = @meters() * (share * (1.0 - share)).sqrt()
  u32(meters.round().to_int() else panic("the hour is between the two reports"))
}

// Returns where an animal is at `hour`, if it travels as on this leg and was seen at `report`.
fn Leg.point_at(self, hour: Int, report: Report) -> Point {
  share = hours_between(report.time, time_of_hour(hour)) / @hours()
  report.point.moved(@from.point, @to.point, share)
}

// Returns the way between two reports, unless either doesn't exist, or there's silence between
// them. `is_followed` says of each report whether the next comes with no silence.
fn leg_between(reports: [Report], is_followed: [Bool], a: Int, b: Int) -> Leg? {
  (from, to) = (min(a, b), max(a, b))
  if from < 0 or to >= reports.size or is_followed[from..to].has(false) { return none }
  Leg { from: reports[from], to: reports[to] }
}

// Moves a report to its hour, or a herd on the move would be strung out by when each collar
// reports. It goes by the slowest of two legs or more, so that one wild report doesn't drag its
// neighbors with it. A leg may pass over a neighbor that's the only one, or looks wild.
fn point_on_the_hour(reports: [Report], is_followed: [Bool], index: Size) -> Point {
  report = reports[index]
  has_both_neighbors = index > 0 and is_followed[index - 1] and is_followed[index]
  var legs = List<Leg>()
  for step in [-1, 1] {
    leg = leg_between(reports, is_followed, index, index + step) else continue
    legs.push(leg)
    if leg_between(reports, is_followed, index, index + step * 2) is some(longer)
        and (not has_both_neighbors or longer.meters() * wild_ratio < leg.meters()) {
      legs.push(longer)
    }
  }

  if legs.size < 2 { return report.point }
  slowest = legs.min_by(leg => leg.speed()) else panic("there are two")
  slowest.point_at(nearest_hour(report.time), report)
}

// Returns one collar's position at each hour from `first` to `last`, which cover all its reports.
// `silent_after` is the longest gap in hours that isn't silence, or none to go by its schedule.
pub fn hourly(all: [Report], first: Int, last: Int, silent_after: Int?) -> List<Position> {
  claim result.size == last - first + 1 and fits_reports(result, all, first, silent_after)

  reports = one_per_hour(all)
  hours = reports.map(report => nearest_hour(report.time))
  due = List.filled_by(hours.size, at => hours[at] + (silent_after else longest_gap(hours, at)))
  is_followed =
    List.filled_by(hours.size, at => hours.get(at + 1) is some(next) and next <= due[at])
  var positions = List.filled(last - first + 1, Position.silent)

  for index, report in reports {
    invariant every at in 0..positions.size {
      if positions[at] is :reported(_) { hours.has(first + at) }
    }

    invariant every done in 0..index {
      first <= hours[done] <= last and positions[hours[done] - first] is :reported(_)
    }

    invariant every at in 0..positions.size {
      if not ((hours.first() else (last + 1)) <= first + at < (hours.get(index) else (last + 1))) {
        positions[at] is :silent
      }
    }

    invariant every done in 0..index {
      next = hours.get(done + 1) else (last + 1)
      every at in 0..positions.size {
        if hours[done] < first + at < next {
          (positions[at] is :silent)
            == not is_in_time(hours, done, next - hours[done], silent_after)
        }
      }
    }

    hour = hours[index]
    if is_followed[index] {
      leg = Leg { from: report, to: reports[index + 1] }
      for between in hour + 1..hours[index + 1] {
        positions[between - first] =
          :estimated(leg.point_at(between, report), leg.doubt_at(between))
      }
    } else if index + 1 == reports.size and last < due[index] {
      // The season ends before this collar is overdue.
      for later in hour + 1..=last { positions[later - first] = :estimated(report.point, 0) }
    }

    positions[hour - first] = :reported(point_on_the_hour(reports, is_followed, index))
  }

  positions
}
