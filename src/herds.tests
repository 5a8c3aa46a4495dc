// Ten days of small herds. "The three" are at home, and "the two" make the trips. It has only
// helpers for other tests.
import zone { Zone }
import ./app { App, EntrySize }
import ./collars { collar, far, goes_over, may, on_trip }
import ./reports { Report, Reports }
import ./season { Season }

pub const three: [Str; 3] = ["Home1", "Home2", "Home3"]
pub const two: [Str; 2] = ["Away1", "Away2"]

pub fn herd_of(names: [Str], own: [Report]) -> Reports {
  Map.of(names, name => (Text(name), copy own))
}

pub fn joined(herds: [Reports]) -> Reports {
  var all: Reports = Map()
  for herd in herds {
    for name, own in herd { all[name] = own }
  }

  all
}

pub fn at_home(period: Int = 1, first: Int = 0) -> Reports {
  herd_of(three, collar(period, _ => 0, first))
}

pub fn three_and_two(of_three: [Report], of_two: [Report]) -> Reports {
  joined([herd_of(three, of_three), herd_of(two, of_two)])
}

// The three rest at home, and the two rest so many meters away.
pub fn two_groups(apart: Int = far, period: Int = 1) -> Reports {
  joined([at_home(period), herd_of(two, collar(period, _ => apart))])
}

// The three stay at home, and the two are far from the hour `from` through the hour `to`.
pub fn with_trip(from: Int, to: Int, period: Int = 1) -> Reports {
  joined([at_home(period), herd_of(two, on_trip(from, to, period: period))])
}

// It has no reports between 3 May and 6 May, or `delay` hours after each. Places are in meters.
pub fn with_gap(before: Int, after: Int, delay: Int = 0) -> List<Report> {
  collar(1, hour => {
    if hour - delay <= may(3, 0) {
      before
    } else if hour - delay >= may(6, 0) {
      after
    } else {
      none
    }
  })
}

// The two fall silent before their trip has lasted, and are next heard from `place`, if ever.
pub fn interrupted_trip(place: Int? = far, first_place: Int = far) -> Reports {
  own = collar(1, hour => {
    if hour < may(3, 2) { return 0 }
    if hour <= may(3, 9) { return first_place }
    if hour < may(4, 10) or place is none { return none }
    if hour <= may(9, 7) { place } else { 0 }
  })

  joined([at_home(), herd_of(two, own)])
}

// All five have the gap, and are then heard from two places.
pub fn scattered() -> Reports { three_and_two(with_gap(0, 0), with_gap(0, far)) }

// The two leave on 4 May, while Late is silent.
pub fn late_follower(place: Int) -> Reports {
  joined([at_home(), herd_of(two, goes_over(may(4, 0))), herd_of(["Late"], with_gap(0, place))])
}

// The two are away from 5 through 7 May, and Stray for the days that are given.
pub fn with_stray(first_day: Int = 2, last_day: Int = 2) -> Reports {
  stray = on_trip(may(first_day, 0), may(last_day, 23), -far)
  joined([with_trip(may(5, 0), may(7, 23)), herd_of(["Stray"], stray)])
}

// Stray leaves the three for all of 2 May.
pub fn day_of_straying() -> Reports {
  joined([at_home(), herd_of(["Stray"], on_trip(may(2, 0), may(2, 23), -far))])
}

pub fn app_of(herd: Reports, at_least: EntrySize = 1) -> App {
  season = Season.new(herd) catch _ { panic("there are ten days of reports") }
  var app = App.new(season, Zone.new_utc(), 1000, 12)
  app.at_least = at_least
  app
}
