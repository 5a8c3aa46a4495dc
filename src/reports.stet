// Reads collar positions from CSV.
import csv
import time
import unicode
import zone { Zone }
import ./geo { Point }

pub data Report { time: Moment, point: Point }

// Each collar's reports, by its name, in the order they were read.
pub type Reports = Map<Text, List<Report>>

// `headings` are the names that the column can have, in lower case and with only their letters.
// If a file has several of them, the earlier one here is used.
pub table Column | headings: Str {
  collar         | "collar collarid deviceid individuallocalidentifier animalid animal name"
  time           | "time timestamp datetime date"
  latitude       | "latitude lat locationlat"
  longitude      | "longitude lon long lng locationlong"
}

pub type Problem = no_column(Column) | no_collar | bad_time | bad_position | bad_csv(csv.ErrorKind)
pub data BadFile { line: Int, problem: Problem }

pub BadFile is Shown {
  fn text(self) -> LogLine {
    reason: LogLine = match @problem {
      :no_column(column) => "there's no column named {column}"
      :no_collar => "the collar has no name"
      :bad_time => "expected a date and a time, such as 2026-05-14 06:00"
      :bad_position => "expected a latitude and a longitude in degrees, such as 69.01 and 23.04"
      :bad_csv(kind) => "{kind.message()}"
    }

    "line {@line}: {reason}"
  }
}

fn letters(heading: Str) -> Text {
  heading.lower_ascii().bytes.filter(byte => byte.is_letter()).utf8_lossy()
}

fn find_column(headings: [Text], column: Column) -> Size {
  for name in column.headings.words() {
    if headings.find_where(heading => letters(heading) == name) is some(at) { return at }
  }

  fail BadFile { line: 1, problem: :no_column(column) }
}

// A time with no offset is a local one. In the hour when the clocks change, it's the first of its
// two readings.
fn parse_time(cell: Str, local: Zone) -> Moment? {
  // A date by itself would put all of a day's reports at midnight.
  if not cell.has(':') { return none }
  match (try zone.parse_iso8601(cell)).moment_in(local) {
    :unique(moment) | :ambiguous(moment, _) | :skipped(moment, _) => moment
  }
}

// Spreadsheets in the Nordic countries write a decimal comma.
fn parse_degrees(cell: Str) -> F64? { cell.replace(",", ".").to_float() }

// Collars write blanks or zeros when they wake up and can't find their position.
fn is_failed_fix(latitude: Str, longitude: Str) -> Bool {
  [latitude, longitude].all(cell => cell.is_empty() or parse_degrees(cell) == 0.0)
}

fn parse_point(latitude: Str, longitude: Str) -> Point? {
  Point.of_degrees(try parse_degrees(latitude), try parse_degrees(longitude))
}

fn read_rows(edit reports: Reports, text: Str, local: Zone) {
  var reader = csv.named_reader(text, csv.guess_separator(text))
  collar_at = find_column(reader.names, :collar)
  time_at = find_column(reader.names, :time)
  latitude_at = find_column(reader.names, :latitude)
  longitude_at = find_column(reader.names, :longitude)

  while reader.next() {
    (row, line) = (reader.row[..], reader.line)
    if row.all(cell => cell.is_blank()) { continue }

    name = unicode.nfc(unicode.trim(row[collar_at]))
    if name.is_empty() { fail BadFile { line, problem: :no_collar } }

    // A collar that never finds its position is still listed, as silent.
    edit collar = reports.get_or_insert(name, [])
    (latitude, longitude) = (row[latitude_at].trim(), row[longitude_at].trim())
    if is_failed_fix(latitude, longitude) { continue }

    moment = parse_time(row[time_at].trim(), local) else fail BadFile { line, problem: :bad_time }
    point = parse_point(latitude, longitude) else fail BadFile { line, problem: :bad_position }
    collar.push(Report { time: moment, point })
  }
}

// Adds one file's rows to `reports`.
pub fn read_csv(edit reports: Reports, text: Str, local: Zone) {
  read_rows(edit reports, text, local) catch csv.ParseError(e) {
    fail BadFile { line: e.line, problem: :bad_csv(e.kind) }
  }
}

// Keeps the reports of these local days, including both ends. A collar whose reports were all on
// other days belongs to another season, and is dropped.
pub fn keep_days(edit reports: Reports, from: time.Date?, to: time.Date?, local: Zone) {
  if from is none and to is none { return }
  for _, edit collar in reports {
    collar.retain(report => {
      date = local.to_local(report.time).date
      (from else date) <= date <= (to else date)
    })
  }

  reports.retain((_, collar) => not collar.is_empty())
}
