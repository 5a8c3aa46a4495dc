// Every collar's position at every hour. From here on, a collar is known by its place in `names`,
// and an hour by how long it is after the season's first.
import text_search
import ./geo { Point }
import ./reports { Reports }
import ./track { Position }

// One report with a wrong year would otherwise fill the memory with empty hours.
const max_years = 3

pub type Season {
  pub readonly names: List<Text>,
  pub readonly positions: List<List<Position>>,  // By hour, and then by collar.
  first_hour: Int,
}

pub type Unusable = no_positions | too_long(Moment, Moment)

pub Unusable is Shown {
  fn text(self) -> LogLine {
    match self {
      :no_positions => "there are no positions to show"
      :too_long(first, last) => {
        "the positions run from {first} to {last}, which is over {max_years} years. Choose a season with --from and --to"
      }
    }
  }
}

// Puts "collar 9" before "collar 10".
fn name_order(name: Str) -> (Text, Int, Text) {
  digits = name.size - (name.bytes.find_last_where(byte => not byte.is_digit()) else -1) - 1
  (text_search.fold(name[..name.size - digits]), digits, name)
}

pub fn Season.new(reports: Reports, silent_after: Int? = none) -> Season {
  times = reports.values().flat_map(collar => collar.map(report => report.time))
  earliest = times.min() else fail Unusable.no_positions
  latest = times.max() else fail Unusable.no_positions
  if latest - earliest > 24h * 366 * max_years { fail Unusable.too_long(earliest, latest) }

  (first, last) = (track.nearest_hour(earliest), track.nearest_hour(latest))
  names = reports.keys().sorted_by(name => name_order(name))
  var positions = List.filled(last - first + 1, List<Position>())
  for name in names {
    collar = reports.get(name) else panic("the names are the keys")
    for hour, position in track.hourly(collar, first, last, silent_after) {
      positions[hour].push(position)
    }
  }

  Season { names, positions, first_hour: first }
}

pub fn Season.hour_count(self) -> Size { @positions.size }

pub fn Season.time(self, hour: Int) -> Moment { track.time_of_hour(@first_hour + hour) }

// Returns the middle of some collars, which are all heard at this hour.
pub fn Season.center_of(self, collars: [Size], hour: Size) -> Point {
  geo.center(collars.map(collar => @positions[hour][collar].point() else panic("it's heard")))
}
