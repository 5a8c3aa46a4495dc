// These tests run the real main on a fake terminal. Time is simulated, so waiting takes no time.
import sockets { FakeSignals }
import system { FakeDisk, FakeEnv, FakeLog, FakeStdin, FakeStdout }
import unix { FakeTerminal }
import extra/tui
import ./collars { collar, last_hour, may }
import ./helpers { may_day }
import ./herds { interrupted_trip, three, two, with_stray, with_trip }

fn disk_with_positions() -> FakeDisk {
  var disk = FakeDisk.new()
  header = "collar,time,latitude,longitude\n"
  disk.files["may.csv"] = concat([header, "a,2026-05-31 23:00,69,23\nb,2026-05-31 23:00,69,23\n"])
  disk.files["june.csv"] = concat([header, "b,2026-06-01 00:00,69,23\nc,2026-06-01 00:00,69,23\n"])
  disk
}

with Env = FakeEnv { vars: Map.of_pairs([("TZ", "UTC")]), arguments: ["may.csv", "june.csv"] },
  Fs, Disk = disk_with_positions(),
  Log = FakeLog.new(),
  Signals = FakeSignals.new(),
  Stdin = FakeStdin { input: [], stays_open: true },
  Stdout, Console = FakeStdout.new(),
  Terminal = FakeTerminal.new()

// Plays the output on a terminal emulator, up to where the program gives the screen back.
fn last_screen() -> Text {
  var pane = tui.Pane.new(80, 24, 0)
  _ = pane.push(Stdout.out.cut_bytes("\x1b[?1049l").0)
  pane.frame(0).text()
}

test "q quits, and the terminal is put back" {
  // If the q were lost, the program would rightly keep running.
  run_as_written()
  Stdin.after(2s, "q")
  expect main() == 0 and Terminal.mode is :normal
  expect last_screen().contains("3 collars")
}

test "Ctrl-C isn't a success" {
  run_as_written()
  Stdin.after(1s, "\x03")
  expect main() == 130
}

test "the terminal is put back after SIGTERM" {
  run_as_written()  // If the signal were lost, the program would rightly keep running.
  Signals.after(1s, :term)
  _ = main()
  expect Terminal.mode is :normal and Signals.exit_signal == :term
}

test "it says so if there's no terminal" {
  Terminal.attached = false
  expect main() == 1 and Log.lines.any(line => line.contains("can't use the terminal"))
}

test "a mistake in a file is reported with the file's name and the line" {
  run_as_written()
  Fs.files["june.csv"] = copy "collar,time,lat,lon\nb,yesterday,69,23\n".bytes
  expect main() == 1
    and Log.lines.any(line => line.contains("june.csv") and line.contains("line 2"))
}

test "a file that's missing is reported" {
  run_as_written()
  Env.arguments = ["july.csv"]
  expect main() == 1 and Log.lines.any(line => line.contains("july.csv"))
}

test "--from and --to choose the days" {
  run_as_written()
  Env.arguments.extend([each("--from=2026-06-01", "--to=2026-05-31")])
  Stdin.after(1s, "q")
  expect main() == 0 and last_screen().contains("2 collars")
}

test "a report from the wrong year is refused, with a way around it" {
  run_as_written()
  Fs.files["june.csv"] = copy "collar,time,lat,lon\nb,1970-01-01 00:00,69,23\n".bytes
  expect main() == 1 and Log.lines.any(line => line.contains("1970") and line.contains("--from"))
}

// Collar b is 1.5 km from a, from 02:00 through 06:00, and misses its report of 08:00.
fn screen_of_short_trip(option: Str, keys: Str) -> Text {
  var text = "collar,time,latitude,longitude\n"
  for hour in 0..12 {
    when = "2026-05-01 {hour.zero_pad(2)}:00"
    text.add("a,{when},69,23\n")
    if hour != 8 {
      text.add("b,{when},{if 2 <= hour <= 6 { "69.0135" } else { "69" }},23\n")
    }
  }

  Fs.files["trip.csv"] = text.into_bytes()
  Env.arguments = ["trip.csv", "--lasting=4", option]
  Stdin.after(1s, keys)
  Stdin.after(2s, "q")
  if main() != 0 { panic("it didn't end cleanly") }
  last_screen()
}

test "--lasting and --near decide whether there's a parting" {
  run_as_written()
  (option, text) = each(("--near=1400", "Parting 1 of 1"), ("--near=1600", "no later parting"))
  expect screen_of_short_trip(option, "n").contains(text)
}

test "--silent-after decides whether a missed report is silence" {
  run_as_written()
  (option, text) = each(("--silent-after=1", "Silent    1  b"), ("--silent-after=2", "2  a, b"))
  expect screen_of_short_trip(option, "llllllll").contains(text)
}

// Returns each screen that the program drew, as its top row and its bottom row.
fn screens() -> List<(Text, Text)> {
  var pane = tui.Pane.new(80, 24, 0), found = List<(Text, Text)>()
  for byte in Stdout.out.cut_bytes("\x1b[?1049l").0 {
    // Any text is followed by an escape sequence, if only to end the frame.
    if byte == 0x1b {
      rows = pane.frame(0).text().lines().map(row => copy row)
      if rows.size == 24 { found.push((rows[0], rows[23])) }
    }

    _ = pane.push([byte])
  }

  found.dedup()
  found
}

test "after T, it says that it's working until the new braid is shown" {
  run_as_written()
  Stdin.after(1s, "T")
  Stdin.after(2s, "q")
  expect main() == 0
  expect screens().any(((top, bottom)) => top.contains("12 h") and bottom.contains("Working"))
  expect last_screen().contains("lasting 24 h") and not last_screen().contains("Working")
}

// Returns the distance and the time that a top row gives.
fn choices_in(top: Str) -> Text? { copy try top.cut_text("near ").1 }

test "it says so before every change of time or distance, however fast the keys come" (
  presses: [(u8, Bool); 6],
) {
  run_as_written()
  var at = 1s
  for (key, is_after_pause) in presses {
    if is_after_pause { at += 1s }
    Stdin.after(at, ["T", "t", "D", "d", "n", "l"][key % 6])
  }

  Stdin.after(at + 1s, "q")
  expect main() == 0 and not last_screen().contains("Working")

  // A row is drawn in parts, and the choices come last.
  shown = screens().filter(((top, _)) => choices_in(top) is not none)
  for next in 1..shown.size {
    if choices_in(shown[next].0) != choices_in(shown[next - 1].0) {
      expect shown[next - 1].1.contains("Working")
    }
  }
}

test "--at-least chooses the size" {
  run_as_written()
  screen = screen_of_short_trip("--at-least=2", "n")
  expect screen.contains("size 2+") and screen.contains("nothing later of size 2 or more")
}

test "--at-least 0 is refused as --near 0 is" {
  option = each("--at-least", "--near")
  Env.arguments.extend([option, "0"])
  expect main() == 2 and Log.lines.any(line => line.contains("braid: {option} must be"))
}

test "s and S never wait" {
  run_as_written()
  Stdin.after(1s, "SSs")
  Stdin.after(2s, "q")
  expect main() == 0 and last_screen().contains("size 2+") and not Stdout.out.contains("Working")
}

// Runs `--log` on a file with this text, and no terminal.
fn printed_for(text: Str, options: [Text] = []) -> Text {
  Fs.files["herd.csv"] = copy text.bytes
  Env.arguments = ["herd.csv", "--log"]
  Env.arguments.extend(options)
  Terminal.attached = false
  expect main() == 0 and Log.lines.is_empty()
  Stdout.out.utf8_lossy()
}

fn printed(herd: Reports, options: [Text] = []) -> Text {
  var text = "collar,time,latitude,longitude\n"
  for name, own in herd {
    for one in own {
      text.add("{name},{one.time},{one.point.degrees().0.to_fixed(3)},23\n")
    }
  }

  printed_for(text, options)
}

const heading = "entry,time,kind,latitude,longitude,count,collars\n"

test "--log prints the log, with no terminal" {
  run_as_written()
  expect printed(interrupted_trip()) == """
    entry,time,kind,latitude,longitude,count,collars
    1,2026-05-04 10:00,turned up,69.081,23.000,2,"Away1, Away2"
    2,2026-05-09 08:00,reunion,69.000,23.000,3,"Home1, Home2, Home3"
    2,2026-05-09 08:00,reunion,69.000,23.000,2,"Away1, Away2"

    """
}

const readme: [u8] = embed "../README.md"

// Returns README.md's first indented block that starts with these words, without its indentation.
fn block_in_readme(start: Str) -> Text {
  text = readme.utf8() else panic("it's text")
  block = text.split_text("\n\n").first_where(each => each.starts_with("    {start}"))
    else panic("there's no block with {start}")
  block.lines().map(line => "{line.trim_start()}\n").join("")
}

test "README.md's first example runs as shown" {
  run_as_written()
  expect block_in_readme("tmp/main") == "tmp/main herd.csv --log\n"
  expect printed_for(block_in_readme("collar,")) == block_in_readme("entry,")
}

test "an empty log has only the heading" {
  run_as_written()
  expect printed(each(interrupted_trip(none), interrupted_trip(0, first_place: 0))) == heading
}

test "--log has a row for each side" {
  run_as_written()
  expect printed(with_stray(5, 7), ["--at-least", "3"]) == heading + """
    1,2026-05-05 00:00,parting,69.081,23.000,3,"Home1, Home2, Home3"
    1,2026-05-05 00:00,parting,69.081,23.000,2,"Away1, Away2"
    1,2026-05-05 00:00,parting,69.081,23.000,1,Stray
    2,2026-05-08 00:00,reunion,69.000,23.000,3,"Home1, Home2, Home3"
    2,2026-05-08 00:00,reunion,69.000,23.000,2,"Away1, Away2"
    2,2026-05-08 00:00,reunion,69.000,23.000,1,Stray

    """
}

test "--log leaves out what's too small" {
  run_as_written()
  expect printed(with_stray(5, 7), ["--at-least", "4"]) == heading
}

test "--log obeys the other options, and numbers the entries as they're printed" {
  run_as_written()
  option = each("--at-least=2", "--lasting=24", "--from=2026-05-04")
  expect printed(with_stray(), [option]) == heading + """
    1,2026-05-05 00:00,parting,69.081,23.000,4,"Home1, Home2, Home3, Stray"
    1,2026-05-05 00:00,parting,69.081,23.000,2,"Away1, Away2"
    2,2026-05-08 00:00,reunion,69.000,23.000,4,"Home1, Home2, Home3, Stray"
    2,2026-05-08 00:00,reunion,69.000,23.000,2,"Away1, Away2"

    """
}

test "--log gives local times" {
  run_as_written()
  Env.vars["TZ"] = "CET-1CEST,M3.5.0,M10.5.0/3"
  expect printed(interrupted_trip()).contains("1,2026-05-04 12:00,turned up")
}

test "--from and --to go by local days, though the file's times are in UTC" {
  run_as_written()
  Env.vars["TZ"] = "CET-1CEST,M3.5.0,M10.5.0/3"
  (option, entry) = each(
    ("--to=2026-05-05", "1,2026-05-05 02:00,parting,69.081,23.000"),
    ("--from=2026-05-06", "1,2026-05-08 02:00,reunion,69.000,23.000"),
  )
  expect printed(with_trip(may(5, 0), may(7, 23)), [option]) == heading + """
    {entry},3,"Home1, Home2, Home3"
    {entry},2,"Away1, Away2"

    """
}

test "collars that report every three days are only a herd if --silent-after allows for that" {
  run_as_written()
  var herd: Reports = Map()
  for at in 0..4 {
    herd["R{at + 1}"] =
      collar(72, hour => if at == 3 and hour > 72 { 10_008 } else { 0 }, first: at * 6)
  }

  (limit, sides): (Int, List<Text>) = each((72, [`3,"R1, R2, R3"`, "1,R4"]), (71, []))
  expect printed(herd, ["--silent-after={limit}"])
    == heading + sides.map(side => "1,2026-05-02 02:00,parting,69.010,23.000,{side}\n").join("")
}

test "a herd can stand across the date line" {
  run_as_written()
  var text = "collar,time,latitude,longitude\n"
  for hour in 0..=last_hour {
    when = may_day + 1h * hour
    longitude = if may(5, 0) <= hour <= may(7, 23) { "-179.900" } else { "-179.995" }
    for name in three { text.add("{name},{when},69,179.995\n") }
    for name in two { text.add("{name},{when},69,{longitude}\n") }
  }

  expect printed_for(text) == heading + """
    1,2026-05-05 00:00,parting,69.000,-179.900,3,"Home1, Home2, Home3"
    1,2026-05-05 00:00,parting,69.000,-179.900,2,"Away1, Away2"
    2,2026-05-08 00:00,reunion,69.000,-179.995,3,"Home1, Home2, Home3"
    2,2026-05-08 00:00,reunion,69.000,-179.995,2,"Away1, Away2"

    """
}

test "--log quotes names as CSV requires, orders them as the screen does, and signs its degrees" {
  run_as_written()
  Fs.files["south.csv"] = copy """
    collar,time,latitude,longitude
    "a,b",2026-05-01 00:00,-54,-37
    "a,b",2026-05-04 00:00,-54.1,-37
    "R""10",2026-05-01 00:00,-54,-37
    "R""10",2026-05-04 00:00,-54.25,-36.5
    "R""9",2026-05-01 00:00,-54,-37
    "R""9",2026-05-04 00:00,-54.251,-36.5
    """.bytes
  Env.arguments = ["south.csv", "--log"]
  expect main() == 0 and Stdout.out.utf8_lossy() == heading + """
    1,2026-05-04 00:00,turned up,-54.100,-37.000,1,"a,b"
    2,2026-05-04 00:00,turned up,-54.251,-36.500,2,"R""9, R""10"

    """
}

test "--log prints no heading if a file has a mistake" {
  run_as_written()
  Fs.files["june.csv"] = copy "collar,time,lat,lon\nb,yesterday,69,23\n".bytes
  Env.arguments.extend(["--log"])
  expect main() == 1 and Stdout.out.is_empty()
  expect Log.lines.any(line => line.contains("june.csv") and line.contains("line 2"))
}

test "a log that can't be written isn't a success" {
  run_as_written()
  Env.arguments.extend(["--log"])
  Stdout.write_unbuffered.answer_next(:failed(:full))
  expect main() == 1 and Log.lines.any(line => line.contains("can't print the log"))
}
