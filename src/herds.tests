// Ten days of small herds with turn-ups and strays, for the tests of the log and the screen.
import zone { Zone }
import extra/term_ui as ui
import extra/tui { Frame }
import ./app { App, EventSize }
import ./reports { Report, Reports }
import ./season { Season }
import ./collars { collar, far, may }
import ./view

pub const three: [Str; 3] = ["Home1", "Home2", "Home3"]
pub const two: [Str; 2] = ["Away1", "Away2"]

pub fn herd_of(names: [Str], own: [Report]) -> Reports {
  Map.of(names, name => (Text(name), copy own))
}

pub fn joined(herds: [Reports]) -> Reports {
  var all: Reports = Map()
  for herd in herds {
    for name, own in herd { all[name] = own }
  }

  all
}

pub fn at_home() -> Reports { herd_of(three, collar(1, _ => 0)) }

// It has no reports between 3 May and 6 May, or `delay` hours after each. Places are in meters.
pub fn with_gap(before: Int, after: Int, delay: Int = 0) -> List<Report> {
  collar(1, hour => {
    if hour - delay <= may(3, 0) {
      before
    } else if hour - delay >= may(6, 0) {
      after
    } else {
      none
    }
  })
}

// The two fall silent before their trip has lasted, and are next heard from `place`, if ever.
pub fn interrupted_trip(place: Int? = far, first_place: Int = far) -> Reports {
  own = collar(1, hour => {
    if hour < may(3, 2) { return 0 }
    if hour <= may(3, 9) { return first_place }
    if hour < may(4, 10) or place is none { return none }
    if hour <= may(9, 7) { place } else { 0 }
  })

  joined([at_home(), herd_of(two, own)])
}

// All five have the gap, and are then heard from two places.
pub fn scattered() -> Reports {
  joined([herd_of(three, with_gap(0, 0)), herd_of(two, with_gap(0, far))])
}

// The two leave on 4 May, while Late is silent.
pub fn late_follower(place: Int) -> Reports {
  joined([
    at_home(),
    herd_of(two, collar(1, hour => if hour < may(4, 0) { 0 } else { far })),
    herd_of(["Late"], with_gap(0, place)),
  ])
}

// The two are away from 5 through 7 May, and Stray for the days that are given.
pub fn with_stray(first_day: Int = 2, last_day: Int = 2) -> Reports {
  stray = collar(1, hour => if may(first_day, 0) <= hour <= may(last_day, 23) { -far } else { 0 })
  joined([
    at_home(),
    herd_of(two, collar(1, hour => if may(5, 0) <= hour <= may(7, 23) { far } else { 0 })),
    herd_of(["Stray"], stray),
  ])
}

pub fn app_of(herd: Reports, at_least: EventSize = 1) -> App {
  season = Season.new(herd) catch _ { panic("there are ten days of reports") }
  var app = App.new(season, Zone.new_utc(), 1000, 12)
  app.at_least = at_least
  app
}

pub fn frame_after(take app: App, keys: Str) -> Frame {
  var state = view.State { app }, session = ui.Session.new((80, 24))
  _ = session.render((edit provider) => with ui.View = edit provider {
    view.show(edit state, _ => {})
  })

  session.send_keys(keys, uses_alt: false)
  session.render((edit provider) => with ui.View = edit provider {
    view.show(edit state, _ => {})
  })
}

pub fn screen_after(app: App, keys: Str) -> Text { frame_after(app, keys).text() }

// Returns the marks on the axis, without the line and the cursor.
pub fn marks_after(app: App, keys: Str) -> Text {
  screen_after(app, keys).lines()[2].replace("─", "").replace("▼", "")
}
