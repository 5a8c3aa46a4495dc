// The log on the screen.
import extra/term_ui as ui
import ./app { App }
import ./collars { far, may }
import ./helpers { Script, app_in, whole_story_of }
import ./herds {
  app_of, at_home, day_of_straying, herd_of, interrupted_trip, joined, scattered, with_gap,
  with_stray, with_trip,
}
import ./screens { down, end, escape, frame_after, home, page_down, page_up, screen_after, up }

fn squeezed(line: Str) -> Text { line.words().list().join(" ") }

// Returns the log's rows, with single spaces.
fn rows_after(app: App, keys: Str) -> List<Text> {
  screen_after(app, keys)
    .lines()[1..]
    .filter(line => line.contains(" 2026 "))
    .map(
      line => squeezed(line.split_text("│").first_where(part => part.contains(" 2026 ")) else "")
    )
}

fn chosen_after(app: App, keys: Str) -> Text {
  lines = ui.highlighted_text(frame_after(app, keys)).lines().map(line => squeezed(line))
  lines.first_where(line => line.contains(" 2026 ")) else "nothing"
}

fn stray_at(day: Int) -> App {
  var app = app_of(with_stray())
  app.timeline.center_on(may(day, 0))
  app
}

test "a row has the time, the kind, each side's count and the names that make its size" {
  expect rows_after(app_of(interrupted_trip()), "e")
    == ["4 May 2026 10:00 Turned up 2 Away1, Away2", "9 May 2026 08:00 Reunion 3+2 Away1, Away2"]
  expect rows_after(app_of(with_stray(5, 7)), "e") == [
    "5 May 2026 00:00 Parting 3+2+1 Away1, Away2, Stray",
    "8 May 2026 00:00 Reunion 3+2+1 Away1, Away2, Stray",
  ]
}

test "a row has as many whole names as fit" {
  names = ["Čuoivi", "Gabba", "Jievja", "Luosttat", "Muzet", "Nulpu"]
  app = app_of(joined([at_home(), herd_of(names, with_gap(0, far))]))
  expect rows_after(app, "e") == ["6 May 2026 00:00 Turned up 6 Čuoivi, Gabba, Jievja, …"]
}

test "it says how many entries are listed, even if none" {
  app = app_of(with_stray())
  expect screen_after(app, "e").contains("4 of 4 entries")
  expect screen_after(app, each("Se", "eS")).contains("2 of 4 entries: those of size 2 or more")
  expect screen_after(app, "eSS").contains("0 of 4 entries") and rows_after(app, "eSS") == []
  expect screen_after(app, "SSfStray\re")
    .contains("2 of 4 entries: those for Stray, less 2 hidden by size")
  expect screen_after(app, "Te").contains("2 of 2 entries")
  expect screen_after(app_of(at_home()), "e").contains("0 of 0 entries")
}

fn heading_after(app: App, keys: Str) -> Text {
  line = screen_after(app, keys).lines().first_where(line => line.contains(" entr"))
    else panic("the log is open")
  squeezed(
    line.split_text("│").first_where(part => part.contains(" entr")) else panic("it's in that line")
  )
}

test "a followed animal's own small entries aren't said to be of the chosen size" {
  app = app_of(day_of_straying(), at_least: 3)
  expect rows_after(app, "fStray\re")
    == ["2 May 2026 00:00 Parting 3+1 Stray", "3 May 2026 00:00 Reunion 3+1 Stray"]
  expect heading_after(app, "fStray\re") == "2 of 2 entries: those for Stray"
}

test "a jump that finds nothing, and the heading, name the followed animal and the size" {
  app = app_of(with_trip(may(5, 0), may(7, 23)))
  expect screen_after(app, "fHome1\rp").lines()[23]
    == "There's no earlier parting or reunion for Home1."
  expect screen_after(app, "fHome1\rSSn").lines()[23]
    == "There's nothing later of size 3 or more for Home1."
  expect heading_after(app, "fHome1\rSSe")
    == "0 of 2 entries: those for Home1, less 2 hidden by size"
}

test "it opens on the entry at the cursor, or else the next, or else the last" {
  expect chosen_after(stray_at(3), "e").starts_with("3 May")
  expect chosen_after(stray_at(4), "e").starts_with("5 May")
  expect chosen_after(stray_at(10), "e").starts_with("8 May")
  expect chosen_after(stray_at(2), "Se").starts_with("5 May")
  expect chosen_after(app_of(scattered()), "nne").contains("Home1")
}

test "Enter closes it and jumps, and Esc or e leaves the cursor alone" {
  screen = screen_after(stray_at(4), "e{up}\r")
  expect screen.contains("3 May 2026 00:00") and screen.contains("Reunion 1 of 2")
  expect not screen.contains("Log of") and not screen.contains("Everyone")
  expect screen_after(stray_at(4), "e{up}{each(escape, "e", "q")}") == screen_after(stray_at(4), "")
  expect screen_after(stray_at(4), "fStray\re{escape}") == screen_after(stray_at(4), "fStray\r")
}

test "Enter in an empty log doesn't move the cursor" {
  expect screen_after(stray_at(4), "SSe{down}{end}\r") == screen_after(stray_at(4), "SS")
}

test "Enter goes to that very entry, when several share an hour" {
  app = app_of(scattered())
  expect screen_after(app, "e{down}\r").contains("Turned up 2 of 2")
  expect screen_after(app, "e{down}\rp").contains("Turned up 1 of 2")
}

test "s and S keep the chosen entry, or else take the next" {
  expect chosen_after(stray_at(8), "eS").starts_with("8 May")
  expect chosen_after(stray_at(1), "e{down}S").starts_with("5 May")
  expect chosen_after(stray_at(1), "e{down}SSss").starts_with("3 May")
  expect screen_after(stray_at(1), "eS\r").contains("Parting 2 of 2")
}

test "a long log scrolls to the chosen entry" {
  herd = "a".repeat(400)
  app = app_in([herd, herd, "aaaaabbbbb".repeat(40)])
  (first, last) = ("1 May 2026 05:00 Parting 2+1 R3", "17 May 2026 11:00 Parting 2+1 R3")
  expect chosen_after(app, each("e{end}", "{end}e")) == last
  expect chosen_after(app, each("e{end}{home}", "e{page_down}{page_up}")) == first
  expect chosen_after(app, "e{page_down}").starts_with("4 May")
}

test "the log has the same entries as the jumps, and Enter goes to each" (
  script: Script,
  size: u8,
  collar: u8?,
) {
  var app = app_in(whole_story_of(script))
  (app.at_least, app.followed) = (1 + size % 3, collar.map(number => Size(number % 6)))
  app.timeline.center_on(0)
  kept = app.kept()
  expect screen_after(app, "e").contains("{kept.size} of {app.braid.entries.size} entr")
  for row in 0..kept.size {
    expect screen_after(app, "e{down.repeat(row)}\r") == screen_after(app, "n".repeat(row + 1))
  }

  expect chosen_after(app, "e{down.repeat(kept.size)}") == chosen_after(app, "e{end}")
}

test "the heading is true of what's listed" (script: Script, size: u8, collar: u8?) {
  var app = app_in(whole_story_of(script))
  (app.at_least, app.followed) = (1 + size % 3, collar.map(number => Size(number % 6)))
  (heading, listed) = (heading_after(app, "e"), app.kept().map(at => app.braid.entries[at]))
  if heading.contains("or more") { expect listed.all(entry => entry.size() >= app.at_least) }

  followed = app.followed else return
  hidden = app.braid.entries.count(entry => entry.involves(followed)) - listed.size
  expect heading.contains(app.season.names[followed])
  expect heading.contains("less {hidden} ") == (hidden > 0)
}
