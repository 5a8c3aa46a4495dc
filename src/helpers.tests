// Made-up places on a straight line, and short stories of who is where. It has only helpers for
// other tests.
import zone { Zone }
import ./app { App }
import ./geo { Point }
import ./outlook { Hours }
import ./reports { Report, Reports }
import ./season { Season }
import ./sightings { Meters, Sightings }
import ./track { Position }

// 1 May 2026, at midnight in UTC.
pub const may_day = Moment.from_seconds(1_777_593_600)

const meters_per_degree = 111_195.0

pub fn north(meters: Int) -> Point {
  Point.of_degrees(69.0 + F64(meters) / meters_per_degree, 23.0) else panic("that's on the globe")
}

// Undoes `north`, to the nearest 10 meters.
pub fn meters_north(point: Point) -> Int {
  tens = ((point.degrees().0 - 69.0) * meters_per_degree / 10.0).round()
  (tens.to_int() else panic("a latitude is a number")) * 10
}

pub fn report(after: Duration, meters: Int) -> Report {
  Report { time: may_day + after, point: north(meters) }
}

// A story has a line for each collar, and a character for each hour. A letter is a report from one
// of 26 places that are far apart, its capital is an estimate there, and a dot is silence.
pub fn positions_in(story: [Text]) -> List<List<Position>> {
  List.filled_by(story[0].size, hour => story.map(line => match line[hour] {
    'a'..='z' => Position.reported(north(Int(line[hour] - 'a') * 5000))
    'A'..='Z' => :estimated(north(Int(line[hour] - 'A') * 5000), 0)
    else => :silent
  }))
}

pub fn sightings_in(story: [Text], span: Hours = 3) -> Sightings {
  Sightings.new(positions_in(story), story.size, 1000, span)
}

// Has only the story's reports, from collars named R1, R2 and so on. Stories are short, so a gap of
// over three hours is silence.
pub fn season_in(story: [Text]) -> Season {
  var reports: Reports = Map()
  for hour, positions in positions_in(story) {
    for collar, position in positions {
      edit own = reports.get_or_insert("R{collar + 1}", [])
      if position is :reported(point) { own.push(Report { time: may_day + 1h * hour, point }) }
    }
  }

  Season.new(reports, silent_after: 3) catch _ { panic("a story needs a report") }
}

pub fn app_in(story: [Text], near: Meters = 1000, span: Hours = 3) -> App {
  App.new(season_in(story), Zone.new_utc(), near, span)
}

// What a collar does for a few hours of a generated story.
pub table Turn | mark: Str {
  herd         | "a"
  hill         | "b"
  lake         | "c"
  near_herd    | "A"
  near_hill    | "B"
  quiet        | "."
}

pub type Script = [List<(Turn, u8)>; 5]

// Returns a story of 24 hours. A collar that runs out of turns stays with the herd.
pub fn story_of(script: Script) -> List<Text> {
  script.map(turns => {
    line = turns.map(((turn, hours)) => turn.mark.repeat(1 + hours % 7)).join("")
    copy line.pad_end(24, 'a')[..24]
  })
}

// Adds a sixth collar that's always with the herd, so that the season has all 24 hours.
pub fn whole_story_of(script: Script) -> List<Text> { story_of(script) + ["a".repeat(24)] }
