// The hour that the herder is looking at, and the stretch of the season that's on the screen.

// `step` is how many hours an arrow key moves, at most.
pub table Zoom | title: Str | hours: Int? | step: Int {
  season       | "Season"   | none        | 24
  month        | "Month"    | 720         | 6
  week         | "Week"     | 168         | 2
  three_days   | "3 days"   | 72          | 1
  day          | "Day"      | 24          | 1
}

pub type Timeline {
  pub readonly hour_count: Size,
  pub readonly zoom: Zoom = :season,
  pub readonly hour: Size = 0,
  pub readonly start: Size = 0,
  pub readonly width: Size,  // In hours.
}
  // The cursor is always on the screen, and the screen is always within the season.
  claim @start <= @hour < @start + @width <= @hour_count

pub fn Timeline.new(hour_count: Size) -> Timeline {
  require hour_count > 0

  Timeline { hour_count, width: hour_count }
}

fn Timeline.width_at(self, zoom: Zoom) -> Size { min(zoom.hours else @hour_count, @hour_count) }

// Moves the cursor, which stops at the ends of the season. The picture moves as little as it can
// while still showing a little of each side of the cursor.
pub fn Timeline.move_by(edit self, hours: Int) {
  hour = (@hour + hours).clamp(0, @hour_count - 1)
  margin = @width / 8
  start = @start.clamp(hour + margin + 1 - @width, hour - margin).clamp(0, @hour_count - @width)
  (@hour, @start) = (hour, start)
}

// A season that's only a few days long has shorter steps.
pub fn Timeline.step(self) -> Int { (@width / 60).clamp(1, @zoom.step) }

// Moves the cursor, and puts it in the middle of the screen.
pub fn Timeline.center_on(edit self, hour: Size) {
  require hour < @hour_count

  (@hour, @start) = (hour, (hour - @width / 2).clamp(0, @hour_count - @width))
}

fn Timeline.set_zoom(edit self, zoom: Zoom) {
  width = @width_at(zoom)
  (@zoom, @width, @start) = (zoom, width, (@hour - width / 2).clamp(0, @hour_count - width))
}

// Both of these pass over a zoom that would show the whole season again.
pub fn Timeline.zoom_in(edit self) {
  if Zoom.all.first_where(zoom => @width_at(zoom) < @width) is some(closer) { @set_zoom(closer) }
}

pub fn Timeline.zoom_out(edit self) {
  @set_zoom(Zoom.all.last_where(zoom => @width < @width_at(zoom) < @hour_count) else :season)
}

// Returns the column in which an hour begins, which may be off the screen.
pub fn Timeline.column_of(self, hour: Int, columns: Int) -> Int {
  ((hour - @start) * columns).floor_div(@width)
}

// Returns the first and the last column that show an hour.
pub fn Timeline.columns_of(self, hour: Int, columns: Int) -> (Int, Int) {
  first = @column_of(hour, columns)
  (first, max(first, @column_of(hour + 1, columns) - 1))
}

// Returns the first and the last hour that a column shows.
pub fn Timeline.hours_in(self, column: Int, columns: Int) -> (Int, Int) {
  last = @start + ((column + 1) * @width).ceil_div(columns) - 1
  (min(@start + (column * @width).ceil_div(columns), last), last)
}

// Returns the hour that stands for a column.
pub fn Timeline.middle_hour(self, column: Int, columns: Int) -> Int {
  (first, last) = @hours_in(column, columns)
  (first + last) / 2
}
