import ./collars { collar, far, may }
import ./helpers
import ./herds {
  app_of, at_home, herd_of, interrupted_trip, joined, late_follower, scattered, three_and_two,
  with_gap,
}
import ./reports { Reports }
import ./screens { marks_after, screen_after }

fn log_of(herd: Reports) -> List<Text> {
  app = app_of(herd)
  app.braid.entries.map(entry => {
    names = entry.movers().map(mover => app.season.names[mover]).join(" ")
    "{entry.kind().title} {app.format("%-d %b %H:%M", entry.hour())}: {names}"
  })
}

test "two that fall silent as they leave turn up, and later have their reunion" {
  expect log_of(interrupted_trip())
    == ["Turned up 4 May 10:00: Away1 Away2", "Reunion 9 May 08:00: Away1 Away2"]
  expect log_of(interrupted_trip(0, first_place: 0)) == []
  expect log_of(interrupted_trip(none)) == []
}

test "a collar turns up unless most of its old companions are with it" {
  parting = Text("Parting 4 May 00:00: Away1 Away2")
  expect log_of(late_follower(far)) == [parting, "Turned up 6 May 00:00: Late"]
  expect log_of(late_follower(0)) == [parting]
}

test "it turns up at either place if its old companions are evenly divided" {
  var herd = late_follower(each(0, far))
  _ = herd.swap_remove("Home3")
  expect log_of(herd).size == 2 and log_of(herd)[1] == "Turned up 6 May 00:00: Late"
}

fn log_with_late(own: [reports.Report]) -> List<Text> {
  log_of(joined([at_home(), herd_of(["Late"], own)]))
}

test "a lone animal turns up if it's heard again with a group, and that's no reunion" {
  expect log_with_late(with_gap(far, 0)) == ["Turned up 6 May 00:00: Late"]
  expect log_with_late(with_gap(far, far * 2)) == []
  expect log_with_late(collar(1, _ => 0, first: may(6, 0))) == []
}

test "one report is enough to turn up alone, and that's no parting" {
  expect log_with_late(with_gap(0, far)[..may(3, 0) + 2]) == ["Turned up 6 May 00:00: Late"]
}

test "a herd that moves while it's all silent hasn't turned up" {
  step = each(0, 1)
  names = ["Away1", "Away2", "Home1", "Home2", "Home3"]
  herds = List.filled_by(5, at => herd_of([names[at]], with_gap(0, far * 2, at * step)))
  expect log_of(joined(herds)) == []
}

test "a herd that divides or gathers while it's all silent has a turn-up for each group" {
  expect log_of(scattered())
    == ["Turned up 6 May 00:00: Away1 Away2", "Turned up 6 May 00:00: Home1 Home2 Home3"]
  expect log_of(three_and_two(with_gap(0, 0), with_gap(far, 0)))
    == ["Turned up 6 May 00:00: Away1 Away2 Home1 Home2 Home3"]
}

// On 6 May, Zed leaves the three, Back joins them, and Absent is heard from elsewhere.
fn busy_hour() -> Reports {
  joined([
    at_home(),
    herd_of(["Absent"], with_gap(0, -far)),
    herd_of(["Back"], collar(1, hour => if hour < may(6, 0) { far * 2 } else { 0 })),
    herd_of(["Zed"], collar(1, hour => if hour < may(6, 0) { 0 } else { far })),
  ])
}

test "an hour's turn-ups follow its partings and reunions" {
  expect log_of(busy_hour())
    == ["Parting 6 May 00:00: Zed", "Reunion 6 May 00:00: Back", "Turned up 6 May 00:00: Absent"]
}

test "n stops at a turn-up, which says when they were last heard and where the others are" {
  app = app_of(interrupted_trip())
  screen = screen_after(app, each("n", "nnp", "n\r"))
  expect screen.contains("4 May 2026 10:00") and screen.contains("Turned up 1 of 1")
  expect screen.contains("Group B   2  Away1, Away2")
  expect screen.contains("Last heard on 3 May at 09:00 ")
  expect screen.contains("Old companions: 3 in Group A ")
  expect screen_after(app, "n").contains("X 69.081°N 23.000°E")
  expect screen_after(app, "nn").contains("Reunion 1 of 1")
}

test "the panel says whose each note is, and X is at the first by name" {
  app = app_of(joined([
    at_home(),
    herd_of(["Ash"], with_gap(0, far + 500)),
    herd_of(["Elm"], with_gap(-far, far).filter(one => one.time != helpers.may_day + 48h)),
    herd_of(["Oak"], collar(1, _ => -far)),
  ]))

  screen = screen_after(app, "n")
  expect screen.contains("Turned up 1 of 1") and screen.contains("X 69.085°N")
  expect screen.contains("Old companions: 3 in Group A (for Ash)")
  expect screen.contains("Old companions: Oak alone (for Elm)")
  expect screen.contains("Last heard on 3 May at 00:00 (for Ash)")
  expect screen.contains("Last heard on 2 May at 23:00 (for Elm)")
}

test "the panel lists every group that has old companions, or says that there are none" {
  expect screen_after(app_of(late_follower(far)), "nn")
    .contains("Old companions: 3 in Group A, 2 in Group B")
  expect screen_after(app_of(joined([at_home(), herd_of(["Late"], with_gap(far, 0))])), "n")
    .contains("No old companions")
}

test "a turn-up has its own mark, unless a parting or reunion has that column" {
  expect marks_after(app_of(interrupted_trip()), "") == "*>"
  expect marks_after(app_of(busy_hour()), "") == "×"
  expect marks_after(app_of(busy_hour()), "fAbsent\r") == "*"
}

test "a turn-up isn't counted as a parting or a reunion" {
  expect screen_after(app_of(interrupted_trip()), "T").contains("0 partings and 1 reunion.")
}

test "a followed animal's jumps stop where it turned up, and not where its companions did" {
  app = app_of(late_follower(far))
  expect screen_after(app, "fLate\rn").contains("Turned up 1 of 1")
  expect screen_after(app, "fAway1\rnn").contains("no later")
}
