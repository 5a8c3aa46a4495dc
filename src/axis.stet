// The rows above and below the braid: dates, a mark for each entry, and the silent.
import zone { LocalTime }
import extra/tui { Frame, Style }
import ./app { App }
import ./entries { Kind }
import ./labels

// `hours` is about how far apart these ticks are.
table Ticks       | hours: Int {
  hourly          | 1
  three_hourly    | 3
  six_hourly      | 6
  twice_daily     | 12
  daily           | 24
  every_other_day | 48
  weekly          | 168
  monthly         | 720
}

const columns_per_tick = 8

// `is_new_day` isn't the same as hour 0, which some zones skip when the clocks change.
fn Ticks.falls_on(self, local: LocalTime, is_new_day: Bool) -> Bool {
  match self {
    :hourly | :three_hourly | :six_hourly | :twice_daily =>
      is_new_day or local.time.hour % @hours == 0
    :daily => is_new_day
    :every_other_day => is_new_day and local.date.day % 2 == 1 and local.date.day != 31
    :weekly => is_new_day and local.date.weekday() == 1
    :monthly => is_new_day and local.date.day == 1
  }
}

pub fn draw_dates(edit frame: Frame, app: App) {
  timeline = app.timeline
  ticks = Ticks.all.first_where(
    ticks => ticks.hours * frame.columns >= columns_per_tick * timeline.width
  ) else :monthly
  var free_from = 0, last_date = app.local.to_local(app.season.time(timeline.start - 1)).date
  for hour in timeline.start..timeline.start + timeline.width {
    local = app.local.to_local(app.season.time(hour))
    is_new_day = replace(edit last_date, local.date) != local.date
    column = timeline.column_of(hour, frame.columns)
    if column < free_from or not ticks.falls_on(local, is_new_day) { continue }

    text = app.format(
      if ticks is :monthly { "%b" } else if is_new_day { "%-d %b" } else { "%H:%M" },
      hour,
    )
    if column + text.size >= frame.columns { break }
    frame.put(column, 0, "▏{text}", labels.muted)
    free_from = column + text.size + 2
  }
}

// A parting's mark and a reunion's have the shape of what they stand for.
table mark(has_parting: Bool, has_reunion: Bool, has_turn_up: Bool) -> Str {
  true  | true  | _     => "×"
  true  | false | _     => "<"
  false | true  | _     => ">"
  false | false | true  => "*"
  false | false | false => "─"
}

pub fn draw_marks(edit frame: Frame, app: App) {
  marked = Set.of(app.kept().map(index => {
    entry = app.braid.entries[index]
    (app.timeline.column_of(entry.hour(), frame.columns), entry.kind())
  }))

  cursor = app.timeline.column_of(app.hour(), frame.columns)
  for column in 0..frame.columns {
    glyph = mark(
      marked.has((column, Kind.parting)),
      marked.has((column, Kind.reunion)),
      marked.has((column, Kind.turn_up)),
    )
    if column == cursor {
      frame.put(column, 0, if glyph == "─" { "▼" } else { glyph }, Style {
        bold: true,
        reverse: glyph != "─",
      })
    } else {
      frame.put(column, 0, glyph, if glyph == "─" { labels.muted } else { Style { bold: true } })
    }
  }
}

// Nothing is drawn between this row and the braid, since a line would look like an animal leaving.
pub fn draw_silent(edit frame: Frame, app: App) {
  counts = List.filled_by(frame.columns, column => {
    app.braid.groups[app.timeline.middle_hour(column, frame.columns)].count(group => group is none)
  })

  var column = 0
  for run in counts.chunks_by(count => count) {
    if run[0] > 0 {
      frame.put(column, 0, "░".repeat(run.size), labels.muted)
      fitting = [" {run[0]} silent ", "{run[0]}"].filter(text => text.size + 2 <= run.size)
      if fitting.first() is some(text) {
        frame.put(column + (run.size - text.size) / 2, 0, text, labels.muted)
      }
    }

    column += run.size
  }

  collar = app.followed else return
  for at in 0..frame.columns {
    if app.braid.groups[app.timeline.middle_hour(at, frame.columns)][collar] is none {
      frame.put(at, 0, "╍", labels.thread)
    }
  }
}
