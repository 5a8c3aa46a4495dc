// A Session runs the view with no terminal.
import ./helpers { Script, app_in, whole_story_of }
import ./screens { down, end, escape, render, right }

// Collar 3 leaves for a while, 4 and 5 leave for good, and 2 falls silent.
const story: [Text; 5] = [
  "aaaaaaaaaaaaaaaaaaaaaaaaaaaaaaaaaaaaaaaa",
  "aaaaaaaaaaaaaaaaaaaaaaaaaaaaaaaaaa......",
  "aaaaaaaabbbbbbbbbbaaaaaaaaaaaaaaaaaaaaaa",
  "aaaaaaaaaaaaaaaaaaaaaaaaaacccccccccccccc",
  "aaaaaaaaaaaaaaaaaaaaaaaaaacccccccccccccc",
]

fn screen_after(keys: Str, lines: [Text] = story) -> Text {
  screens.screen_after(app_in(lines), keys)
}

test "the arrows move through time, and each collar is listed where it is" {
  expect screen_after("").contains("Fri  1 May 2026 00:00")
  expect screen_after("").contains("Group A   5  R1, R2, R3, R4, R5")
  expect screen_after(right.repeat(10)).contains("Alone     1  R3")

  last = screen_after(end)
  expect last.contains("Sat  2 May 2026 15:00")
  expect last.contains("Group A   2  R1, R3") and last.contains("Group B   2  R4, R5")
  expect last.contains("Silent    1  R2") and not last.contains("Alone")
}

test "it opens once the collars have all reported" {
  late: List<Text> = ["aaaaaaaa", "...aaaaa"]
  expect screen_after("", late).contains("1 May 2026 03:00")
}

test "the axis has the times, a mark for each parting and reunion, and the silent" {
  lines = screen_after("").lines()
  expect lines[1].starts_with("▏1 May      ▏06:00      ▏12:00      ▏18:00      ▏2 May")
  expect lines[2] == "▼{"─".repeat(15)}<{"─".repeat(19)}>{"─".repeat(15)}<{"─".repeat(27)}"
  expect lines.any(line => line == "░ 1 silent ░".pad_start(80))
}

test "n and p jump between partings and reunions, and show who was on each side" {
  parting = screen_after("n")
  expect parting.contains("1 May 2026 08:00") and parting.contains("Parting 1 of 2")
  expect parting.contains("Group A   4  R1, R2, R4, R5") and parting.contains("Alone     1  R3")
  expect parting.contains("X 69.045°N 23.000°E")

  reunion = screen_after("{end}pp")
  expect reunion.contains("1 May 2026 18:00") and reunion.contains("Reunion 1 of 1")
  expect reunion.contains("Group A   4  R1, R2, R4, R5") and reunion.contains("Alone     1  R3")
  expect reunion.contains("X 69.000°N 23.000°E")
}

test "a parting three ways lists every side, and the hour after it every group" {
  three_ways: List<Text> = ["aaaaaaaa", "aabbbbbb", "aacccccc"]
  screen = screen_after(each("n", "nl"), three_ways + three_ways)
  expect ["2  R1, R4", "2  R2, R5", "2  R3, R6"].all(names => screen.contains(names))
}

test "the list of everyone has each collar once at every hour, under the right title" (
  script: Script,
) {
  var app = app_in(whole_story_of(script))
  for hour, groups in copy app.braid.groups {
    app.timeline.center_on(hour)
    sections = listing.roll_sections(app)
    for collar, group in groups {
      titles =
        sections.filter(each => each.collars.has(collar)).map(each => copy each.title.cut(' ').0)
      is_alone = groups.count(other => other == group) == 1
      expect titles == [if group is none { "Silent" } else if is_alone { "Alone" } else { "Group" }]
    }
  }
}

test "a jump past the last one says so, until the next key" {
  expect screen_after("nnnn").contains("There's no later parting or reunion.")
  expect screen_after("p").contains("no earlier") and not screen_after("p+").contains("no earlier")
}

test "jumping reaches every entry in each direction, even within an hour" (script: Script) {
  var app = app_in(whole_story_of(script)), visited = List<Size?>()
  app.timeline.center_on(0)
  while app.jump(:later) { visited.push(app.entry_index()) }
  expect visited.size == app.braid.entries.size
  for at, index in visited { expect index == at }

  _ = visited.pop()
  while app.jump(:earlier) {
    expect visited.pop() is some(index) and app.entry_index() == index
  }

  expect visited.is_empty()
}

test "f follows an animal by its name, and Esc lets it go" {
  expect screen_after("fr4\r{end}").contains("R4: Group B")
  expect screen_after("f{down}\r{end}").contains("R2: Silent")
  expect screen_after("nf\r").contains("R3: Alone")
  expect screen_after("fquiet\r").contains("Follow an animal")
  expect not screen_after("fr4\r{escape}").contains("═")
}

test "jumps go only to what the followed animal was part of" {
  // R1 and R2 part first. Then R3 and R4 do, far away.
  two_herds: List<Text> = ["aaaaaaaaaaaa", "aabbbbbbbbbb", "cccccccccccc", "ccccccdddddd"]
  expect screen_after("fR4\rn", two_herds).contains("Parting 2 of 2")
  expect screen_after("fR4\rnp", two_herds).contains("no earlier parting or reunion for R4")
}

test "a longer time hides a short split, and a shorter one brings it back" {
  expect screen_after("nnnTT").contains("lasting 12 h")
  expect screen_after("nnnTT").contains("1 parting and 0 reunions")
  expect screen_after("nTT").contains("Group A   5") and not screen_after("nTT").contains("─R3─")
  expect screen_after("nTTt").contains("Parting 1 of 2") and screen_after("nTTt").contains("─R3─")
  expect screen_after("tttt").contains("lasting 1 h")
}

test "after a change of time or distance, the braid is drawn as if it had opened that way" {
  (keys, near, span) = each(("TT", 1000, 12), ("t", 1000, 2), ("DDDDD", 10_000, 3))

  // The last key clears the notice.
  expect screen_after("{keys}h") == screens.screen_after(app_in(story, near, span), "")
}

test "a wider distance keeps the herd in one group" {
  expect screen_after("DDDDD").contains("near 10 km")
    and screen_after("DDDDD").contains("0 partings")
}

test "the help fits a small screen" {
  expect screen_after("?").contains("End go further.") and screen_after("?").contains("a lone one.")
  expect ["e       Open the log", "s S     Step", "*       A turn-up"].all(
    text => screen_after("?").contains(text)
  )
  expect dialogs.help.contains("b c     Set a bookmark")
  expect dialogs.help.lines().all(line => screen_after("?").contains(line))
  expect screen_after("??") == screen_after("")
}

test "+ and - zoom" {
  expect screen_after("+").contains("00:00  Day") and screen_after("+-").contains("00:00  Season")
}

test "Enter lists the names that don't fit, and Esc closes the list" {
  herd = List.filled(500, Text("aa"))
  expect not screen_after("", herd).contains("R500") and screen_after("", herd).contains(" …")
  expect screen_after("\r{end}", herd).contains("R500")
  expect not screen_after("\r{escape}").contains("Everyone")
}

test "each dialog closes on its own keys, and on no other" {
  (opener, title, closers) = each(
    ("\r", "Everyone on", "{escape}\rq"),
    ("?", "Keys and signs", "{escape}\rq?"),
    ("e", "Log of the season", "{escape}\rqe"),
    ("bc", "The herd from", "{escape}qc"),
    ("f", "Follow an animal", "{escape}\r"),
  )
  for key in [escape, "\r", "q", "?", "e", "c", "f"] {
    expect screen_after("{opener}{key}").contains(title) == not closers.contains(key)
  }
}

test "the search for an animal starts afresh each time" {
  expect screen_after("f{each("r4", down)}{escape}f") == screen_after("f")
  expect screen_after("f{down}{escape}f\r").contains("R1: Group A")
}

test "any keys work on any season, at any size" (
  script: Script,
  choices: List<u8>,
  columns: u8,
  rows: u8,
) {
  var state = State { app: app_in(whole_story_of(script)) }
  var session = ui.Session.new((Int(columns), Int(rows % 64)))
  _ = render(edit session, edit state)
  for choice in choices.first_items(25) {
    events = session.active_events()
    session.send_event(events[choice % events.size])
    _ = render(edit session, edit state)
  }
}
