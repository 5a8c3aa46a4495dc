// Types into the built program, PROGRAM, on a terminal of its own, and checks what it draws.
//
// The files are larger than a family is likely to have: 200 collars, for up to six months.
import exec
import io
import net
import settings
import tasks
import time
import extra/tui

// Plays the program's output on `screen`, which is a terminal emulator, until that shows `text`.
fn wait_for(terminal: net.Conn, edit screen: tui.Pane, text: Str) {
  while not screen.frame(0).text().contains(text) {
    output = tasks.limit_waits(60s, () => terminal.next()) catch _ { none }
    _ = screen.push(output else panic("it didn't show {text}, but {screen.frame(0).text()}"))
  }
}

// The herd walks north. From day 60 to day 100, 50 collars are off to the east, and on day 80
// another falls silent.
fn hourly_positions() -> Text {
  var text = "collar,time,latitude,longitude\n"
  for hour in 0..183 * 24 {
    (day, when) = (hour / 24, time.format(Moment.from_seconds(1_775_001_600 + hour * 3600)))
    for collar in 0..200 {
      if collar == 199 and day >= 80 { continue }
      latitude = 69.0 + F64(hour) * 0.0002 + F64(collar % 20) * 0.0005
      longitude = if collar < 50 and 60 <= day < 100 { 23.5 } else { 23.0 }
      text.add("C{collar},{when},{latitude.to_fixed(5)},{longitude}\n")
    }
  }

  text
}

// Two groups are apart for 20 days. Then they keep meeting for 13 days, which is just short of the
// longest time that the keys can choose. Each collar reports every `period` hours.
fn meeting_positions(period: Int) -> Text {
  var text = "collar,time,latitude,longitude\n"
  for collar in 0..200 {
    for hour in collar % period..56 * 24 by period {
      (day, when) = (hour / 24, time.format(Moment.from_seconds(1_775_001_600 + hour * 3600)))
      longitude = if collar < 100 and (day < 20 or day % 14 == 0) { 23.5 } else { 23.0 }
      text.add("C{collar},{when},69.0,{longitude}\n")
    }
  }

  text
}

// Two collars fall silent in the first week. One is the link between two halves of a resting herd,
// and a stranger later settles beside where the other was.
fn silent_link_positions() -> Text {
  var text = "collar,time,latitude,longitude\n"
  for hour in 0..183 * 24 {
    when = time.format(Moment.from_seconds(1_775_001_600 + hour * 3600))
    for collar in 0..197 {
      text.add("C{collar},{when},{if collar < 100 { 69.0 } else { 69.016 }},23\n")
    }

    if hour < 100 { text.add("Link,{when},69.008,23\nOuter,{when},69.024,23\n") }
    text.add("Stranger,{when},{if hour < 200 { 69.1 } else { 69.032 }},23\n")
  }

  text
}

// Two groups rest 1.1 km apart. Every fourth day, a daily collar reports from between them.
fn close_positions() -> Text {
  var text = "collar,time,latitude,longitude\n"
  for hour in 0..183 * 24 {
    when = time.format(Moment.from_seconds(1_775_001_600 + hour * 3600))
    for collar in 0..199 {
      text.add("C{collar},{when},{if collar % 2 == 0 { 69.0 } else { 69.01 }},23\n")
    }

    if hour % 24 == 0 {
      text.add("Daily,{when},{if hour % 96 == 72 { 69.005 } else { 69.0 }},23\n")
    }
  }

  text
}

// For three days in every ten, 50 collars are silent. Each time, they've changed sides meanwhile.
fn turn_up_positions() -> Text {
  var text = "collar,time,latitude,longitude\n"
  for hour in 0..183 * 24 {
    (day, when) = (hour / 24, time.format(Moment.from_seconds(1_775_001_600 + hour * 3600)))
    for collar in 0..200 {
      if collar < 50 and day % 10 >= 7 { continue }
      is_north = if collar < 50 { day / 10 % 2 == 1 } else { collar % 2 == 0 }
      text.add("C{collar},{when},{if is_north { 69.1 } else { 69.0 }},23\n")
    }
  }

  text
}

// Opens the positions, and types each step's keys, which have to bring up its text.
fn play(positions: Str, steps: [(Str, Str)]) {
  program = settings.program("PROGRAM") else panic("PROGRAM isn't set")
  options = exec.Start {
    input: :terminal,
    output: :terminal,
    rows: 24,
    columns: 80,
    input_permit: exec.any_input(),
  }

  io.save("herd.csv", positions)
  :started(child) = exec.start("{program} herd.csv", options) else panic("it didn't start")
  terminal = Exec.stream(child, :input) else panic("it has no terminal")
  var screen = tui.Pane.new(80, 24, 0)
  wait_for(terminal, edit screen, "200 collars")
  for (keys, text) in steps {
    terminal.add(keys.bytes)
    wait_for(terminal, edit screen, text)
  }

  terminal.add("q".bytes)

  // Read to the end, since it can't end while the terminal's buffer is full.
  while tasks.limit_waits(10s, () => terminal.next()) is not none {}
  if not exec.wait_for_end(child) is :exited(0) { panic("it didn't end cleanly") }
}

fn main() {
  play(hourly_positions(), [
    ("n", "Parting 1 of 1"),
    ("++++", "Day"),
    ("fC7\r", "C7: Group B"),
    ("n", "Group A 149"),
    ("T", "1 parting and 1 reunion"),
    ("\x1b[Hb", "Bookmark set at"),
    ("nc", "Left     50  C0, C1,"),
    ("c\x1b[Fc", "Stayed  199  C0, C1,"),
    ("\x1b[F", "not heard at the later"),
    ("cp", "Reunion 1 of 1"),
  ])

  play(turn_up_positions(), [
    ("e", "18 of 18 entries"),
    ("\x1b[F\r", "Turned up 18 of 18"),
    ("", "Old companions: 75 in Group"),
    ("SSSSSSp", "Turned up 17 of 18"),
  ])

  play(silent_link_positions(), [("n", "no later parting or reunion")])
  play(close_positions(), [("n", "no later parting or reunion")])
  for period in [1, 4, 24] {
    play(meeting_positions(period), [
      ("TTTTTT", "lasting 14 days"),
      ("", "0 partings and 0 reunions"),
    ])
  }
}
