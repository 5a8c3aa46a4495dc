// The bookmark and the comparison on the screen.
import ./app { App }
import ./collars { collar, far, goes_over, may }
import ./helpers { Script, app_in, whole_story_of }
import ./herds {
  app_of, at_home, day_of_straying, herd_of, joined, late_follower, two, with_gap, with_trip,
}
import ./reports { Report, Reports }
import ./screens { down, escape, home, screen_after }

const all_five = "5 Away1, Away2, Home1, Home2, Home3"
const the_three = "3 Home1, Home2, Home3"
const the_two = "2 Away1, Away2"

// Returns keys that go to an hour. They zoom in first, so that each step is one hour.
fn go(day: Int, hour: Int = 0) -> Text { "+++{home}{"l".repeat(may(day, hour))}" }

fn compare(first_day: Int, second_day: Int) -> Text { "{go(first_day)}b{go(second_day)}c" }

fn bottom_row(app: App, keys: Str) -> Text { copy screen_after(app, keys).lines()[23] }

fn above_bottom_row(app: App, keys: Str) -> Text {
  screen_after(app, keys).lines()[..23].join("\n")
}

// Returns the rows of the open comparison that aren't blank, with single spaces and no scroll bar.
fn list_after(app: App, keys: Str) -> List<Text> {
  lines = screen_after(app, keys).lines().map(line => line.char_list())
  top = lines.find_where(line => text_of(line).contains("The herd from")) else return []
  lines[top + 1..top + 17]
    .map(line => text_of(line[5..73]).words().list().join(" "))
    .filter(row => not row.is_empty())
}

fn text_of(chars: [Char]) -> Text { chars.map(char => "{char}").join("") }

fn away(first_day: Int) -> List<Report> { goes_over(may(first_day, 0)) }

fn short_trip() -> App { app_of(with_trip(may(5, 0), may(7, 23))) }

test "the two have left while they're away, and have stayed before and after" {
  expect list_after(short_trip(), compare(2, each(5, 6)))
    == ["Left {the_two}", "Stayed {the_three}"]
  expect list_after(short_trip(), "{go(2)}b{go(4, 23)}c") == ["Stayed {all_five}"]
  expect list_after(short_trip(), compare(2, 9)) == ["Stayed {all_five}"]
}

test "b takes the place of the last bookmark, and the list runs from the earlier hour" {
  (day, hours, list): (Int, Str, List<Text>) = each(
    (9, "6 May 2026 00:00 to 9 May 2026 00:00", ["Joined {the_two}", "Stayed {the_three}"]),
    (2, "2 May 2026 00:00 to 6 May 2026 00:00", ["Left {the_two}", "Stayed {the_three}"]),
    (6, "6 May 2026 00:00 to 6 May 2026 00:00", ["Stayed {the_three}"]),
  )
  keys = "{go(2)}b{compare(6, day)}"
  expect list_after(short_trip(), keys) == list
  expect screen_after(short_trip(), keys).contains("The herd from {hours}")
}

test "the bottom row gives the bookmark's date and hour, even while an animal is followed" {
  keys = "{each("", "fHome1\r")}{go(2, 13)}b"
  expect bottom_row(short_trip(), keys).starts_with("Bookmark set at 2 May 2026 13:00.")
  expect not bottom_row(short_trip(), "{keys}l").contains("Bookmark")
}

test "the herd is the group with the most of its animals, even if another is larger" {
  others = herd_of(["Other1", "Other2", "Other3", "Other4"], collar(1, _ => far))
  herd = joined([at_home(), herd_of(two, away(5)), others])
  expect list_after(app_of(herd), compare(2, 6)) == ["Left {the_two}", "Stayed {the_three}"]
  expect list_after(app_of(joined([herd, herd_of(["Home3"], away(5))])), compare(2, 6)) == [
    "Left 2 Home1, Home2",
    "Joined 4 Other1, Other2, Other3, Other4",
    "Stayed 3 Away1, Away2, Home3",
  ]
}

test "a tie goes to the first name" {
  app = app_of(joined([herd_of(["Home1", "Home2"], collar(1, _ => 0)), herd_of(two, away(5))]))
  expect list_after(app, compare(2, 6)) == ["Left 2 Home1, Home2", "Stayed {the_two}"]
  expect list_after(app, compare(6, 7)) == ["Stayed {the_two}"]
}

test "the size and the followed animal make no difference" {
  keys = "{each("", "SS", "fStray\r", "fHome3\r")}{go(1, 12)}b{go(2, 12)}c"
  expect list_after(app_of(day_of_straying()), keys) == ["Left 1 Stray", "Stayed {the_three}"]
}

test "after a change of time or distance, the same hours are compared by the new groups" {
  keys = "{go(1, 12)}b{go(2, 12)}cc{each("T", "DDDDD")}c"
  expect list_after(app_of(day_of_straying()), keys) == ["Stayed 4 Home1, Home2, Home3, Stray"]
  expect screen_after(app_of(day_of_straying()), keys)
    .contains("1 May 2026 12:00 to 2 May 2026 12:00")
}

test "with no bookmark, or no herd, c only says so" {
  app = app_of(joined([herd_of(["Home1"], collar(1, _ => 0)), herd_of(["Away1"], away(5))]))
  expect bottom_row(app, "c") == "Set a bookmark with b first."
  expect above_bottom_row(app, "c") == above_bottom_row(app, "")
  expect list_after(app, compare(2, 6)) == ["Left 1 Home1", "Stayed 1 Away1"]
  expect bottom_row(app, compare(6, 7)) == "There's no herd at 6 May 2026 00:00."
  expect above_bottom_row(app, compare(6, 7)) == above_bottom_row(app, go(7))
}

test "scrolling reaches every name of 300" {
  names = List.filled_by(300, at => "R{at + 1}")
  (stays, leaves) = (collar(1, _ => 0), away(5))
  var app = app_of(
    Map.of(
      names,
      name => (copy name, if names[200..].has(name) { copy leaves } else { copy stays }),
    )
  )

  // Each step down brings one more row into view.
  keys = "b{"l".repeat(30)}c"
  var rows = list_after(app, keys)
  for steps in 1..20 {
    rows.push(list_after(app, "{keys}{down.repeat(steps)}").last() else panic("the list is open"))
  }

  rows.dedup()
  expect rows.join(" ") == "Left 100 {names[200..].join(", ")} Stayed 200 {names[..200].join(", ")}"
}

test "a collar that stops reporting is listed as silent, and has only left once it's heard away" {
  app = app_of(late_follower(far))
  expect list_after(app, compare(2, 5)) == [
    "Left {the_two}",
    "Stayed {the_three}",
    "Silent 1 Late",
    "In the herd at the earlier hour, and not heard at the later.",
  ]
  expect list_after(app_of(joined([at_home(), herd_of(["Late"], with_gap(0, far))])), compare(2, 6))
    == ["Left 1 Late", "Stayed {the_three}"]
}

const present_note = "Not heard at the earlier hour, and in the herd at the later."

test "collars that were silent at the earlier hour are present or elsewhere, and haven't joined" {
  var herd = at_home()
  for at, name in two {
    herd[name] = collar(1, hour => {
      if may(1, 10) <= hour <= may(3, 11) { return none }
      if hour < may(5, 0) { 0 } else { at * far }
    })
  }

  herd["Stops"] = collar(1, hour => if hour <= may(3, 0) { 0 } else { none })
  herd["Never"] = collar(1, hour => if hour <= may(1, 9) { 0 } else { none })
  expect list_after(app_of(herd), compare(2, 6)) == [
    "Stayed {the_three}",
    "Silent 1 Stops",
    "In the herd at the earlier hour, and not heard at the later.",
    "Present 1 Away1",
    present_note,
    "Elsewhere 1 Away2",
    "Not heard at the earlier hour, and outside the herd at the later.",
  ]
}

test "nor have those that weren't yet heard" {
  var herd: Reports = Map()
  for at in 0..12 { herd["R{at + 1}"] = collar(4, _ => 0, first: at % 4) }
  expect list_after(app_of(herd), compare(1, 11))
    == ["Stayed 3 R1, R5, R9", "Present 9 R2, R3, R4, R6, R7, R8, R10, R11, R12", present_note]
}

test "all six parts come in one order" {
  herd = joined([
    at_home(),
    herd_of(["Away"], away(5)),
    herd_of(["Back"], collar(1, hour => if hour < may(4, 0) { -far } else { 0 })),
    herd_of(["Stops"], collar(1, hour => if hour <= may(3, 0) { 0 } else { none })),
    herd_of(["New"], collar(1, _ => 0, first: may(4, 0))),
    herd_of(["Far"], collar(1, _ => -far, first: may(5, 0))),
  ])

  expect list_after(app_of(herd), compare(2, 6)) == [
    "Left 1 Away",
    "Joined 1 Back",
    "Stayed {the_three}",
    "Silent 1 Stops",
    "In the herd at the earlier hour, and not heard at the later.",
    "Present 1 New",
    present_note,
    "Elsewhere 1 Far",
    "Not heard at the earlier hour, and outside the herd at the later.",
  ]
}

test "Esc, c or q closes the list, and other keys do nothing there" {
  keys = "fHome1\r{compare(2, 6)}"
  expect screen_after(short_trip(), "{keys}{each(escape, "c", "q")}")
    == screen_after(short_trip(), "fHome1\r{go(6)}")
  expect screen_after(short_trip(), "{keys}\rbnlTSe") == screen_after(short_trip(), keys)
}

test "neither key moves the cursor, or changes a band, a mark, a jump or the log" (
  script: Script,
  jumps: u8,
) {
  app = app_in(whole_story_of(script))
  moves = "n".repeat(jumps % 4)
  for next in ["m", "n", "p", "e"] {
    expect screen_after(app, "nb{moves}cc{next}") == screen_after(app, "n{moves}{next}")
  }
}
