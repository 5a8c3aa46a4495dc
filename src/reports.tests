const header = "collar,time,latitude,longitude\n"

// Returns a line for each report, with its time in UTC. The local zone is Norway's.
fn read(text: Str) -> List<Text> {
  var reports: Reports = Map(), lines = List<Text>()
  read_csv(edit reports, text, zone.parse_posix("CET-1CEST,M3.5.0,M10.5.0/3") else panic("no zone"))
  for name, collar in reports {
    if collar.is_empty() { lines.push("{name} never") }
    for report in collar {
      (latitude, longitude) = report.point.degrees()
      when = zone.format("%F %R", report.time)
      lines.push("{name} {when} {latitude.to_fixed(2)} {longitude.to_fixed(2)}")
    }
  }

  lines
}

test "a time is local unless it has an offset" {
  expect read("{header}Čuoivi,2026-05-14 06:00,69.01,23.04\n7,2026-05-14T06:00:00Z,69,23\n")
    == ["Čuoivi 2026-05-14 04:00 69.01 23.04", "7 2026-05-14 06:00 69.00 23.00"]
}

test "a time in the hour when the clocks change is read" {
  expect read("{header}a,2026-10-25 02:30,69,23") == ["a 2026-10-25 00:30 69.00 23.00"]
  expect read("{header}a,2026-03-29 02:30,69,23").size == 1
}

test "a Nordic spreadsheet is read, with its columns in any order" {
  expect read(
    "Lon;Battery;Lat;Date time;Collar ID\r\n23,04;3,6; 69,01 ;2026-01-14 06:00;a\r\n;;;;\r\n"
  ) == ["a 2026-01-14 05:00 69.01 23.04"]
}

test "a collar's own number is used before a name, which may be its owner's" {
  expect read("id,name,collar_id,time,lat,lon\n1,Sara,77,2026-01-14 06:00,,") == ["77 never"]
}

test "a name is one collar whether its accent is a character of its own or not" {
  expect read("{header}Čuoivi,2026-05-14 06:00,,\nC\u{30c}uoivi,2026-05-14 07:00,,")
    == ["Čuoivi never"]
}

test "a row with no position isn't a report, but its collar is known" {
  expect read("{header}a,2026-05-14 06:00,,\nb,2026-05-14 06:00,0.0,0\n") == ["a never", "b never"]
}

test "a mistake is refused with its line" {
  expect read("collar,time,latitude\n") fails BadFile { line: 1, problem: :no_column(:longitude) }
  expect read("") fails BadFile { line: 1, problem: :no_column(:collar) }
  expect read("{header} ,2026-05-14 06:00,69,23") fails BadFile { line: 2, problem: :no_collar }
  expect read("{header}a,2026-05-14,69,23") fails BadFile { line: 2, problem: :bad_time }
  expect read("{header}a,2026-05-14 06:00,69") fails BadFile { line: 2, problem: :bad_csv(_) }

  position = each("91,23", "69,181", "69,", "nan,23", "north,23")
  expect read("{header}\na,2026-05-14 06:00,{position}") fails BadFile {
    line: 3,
    problem: :bad_position,
  }
}

test "no text makes the reader panic" (rows: Text) {
  _ = read("{header}{rows}") catch _ { [] }
}
