// Every collar's position at every hour. From here on, a collar is known by its place in `names`,
// and an hour by how long it is after the season's first.
import text_search
import ./geo { Point }
import ./reports { Reports }
import ./track { Position }

// One report with a wrong year would otherwise fill the memory with empty hours.
const max_years = 3

pub type Season {
  pub readonly names: List<Text>,
  pub readonly positions: List<List<Position>>,  // By hour, and then by collar.
  first_hour: Int,
}

pub type Unusable = no_positions | too_long(Moment, Moment)

pub Unusable is Shown {
  fn text(self) -> LogLine {
    match self {
      :no_positions => "there are no positions to show"
      :too_long(first, last) => {
        "the positions run from {first} to {last}, which is over {max_years} years. Choose a season with --from and --to"
      }
    }
  }
}

// Puts "collar 9" before "collar 10".
fn name_order(name: Str) -> (Text, Int, Text) {
  digits = name.size - (name.bytes.find_last_where(byte => not byte.is_digit()) else -1) - 1
  (text_search.fold(name[..name.size - digits]), digits, name)
}

spec fn track_of(positions: [List<Position>], collar: Int) -> [Position] {
  positions.map(hour => hour.get(collar) else :silent)
}

fn add_track(edit positions: List<List<Position>>, added: [Position]) {
  require added.size == positions.size
  claim positions.size == added.size
    and every hour, position in added { positions[hour] == (old positions)[hour] + [position] }

  for hour, position in added { positions[hour].push(position) }
}

pub fn Season.new(reports: Reports, silent_after: Int? = none) -> Season {
  // Every collar is there once, and its own reports decide when it's silent.
  claim if succeeds { is_permutation(result.names, reports.keys()) }
  claim if succeeds {
    every collar, name in result.names {
      reports.get(name) is some(own)
        and track.fits_reports(
          track_of(result.positions, collar),
          own,
          result.first_hour,
          silent_after,
        )
    }
  }

  times = reports.values().flat_map(collar => collar.map(report => report.time))
  earliest = times.min() else fail Unusable.no_positions
  latest = times.max() else fail Unusable.no_positions
  if latest - earliest > 24h * 366 * max_years { fail Unusable.too_long(earliest, latest) }

  (first, last) = (track.nearest_hour(earliest), track.nearest_hour(latest))
  names = reports.keys().sorted_by(name => name_order(name))
  var positions = List.filled(last - first + 1, List<Position>())
  for collar, name in names {
    invariant positions.size == last - first + 1 and every hour in positions { hour.size == collar }
    invariant every done in 0..collar {
      reports.get(names[done]) is some(own)
        and track.fits_reports(track_of(positions, done), own, first, silent_after)
    }

    own = reports.get(name) else panic("the names are the keys")
    added = track.hourly(own, first, last, silent_after)
    spec before = positions
    add_track(edit positions, added)
    prove track_of(positions, collar) == added
    prove every done in 0..collar { track_of(positions, done) == track_of(before, done) }
  }

  Season { names, positions, first_hour: first }
}

pub fn Season.hour_count(self) -> Size { @positions.size }

pub fn Season.time(self, hour: Int) -> Moment { track.time_of_hour(@first_hour + hour) }

// Returns where some collars are, which are all heard at this hour.
pub fn Season.points_of(self, collars: [Size], hour: Size) -> List<Point> {
  claim result.size == collars.size
    and every at, collar in collars { @positions[hour][collar].point() == result[at] }

  collars.map(collar => @positions[hour][collar].point() else panic("it's heard"))
}

pub fn Season.center_of(self, collars: [Size], hour: Size) -> Point {
  geo.center(@points_of(collars, hour))
}
