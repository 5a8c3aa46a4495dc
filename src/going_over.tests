// Ten days of two groups, with animals that go over from one to the other. Near is 1 km, and a
// separation or a meeting has to last for 12 hours.
import ./reports { Report, Reports }
import ./trips { Shown, collar, far, last_hour, may, show }

const home_names: [Str; 3] = ["Home1", "Home2", "Home3"]

fn two_groups(period: Int = 1, away: Int = far) -> Reports {
  var reports: Reports = Map()
  for name in home_names { reports[name] = collar(period, _ => 0) }
  for name in ["Away1", "Away2"] { reports[name] = collar(period, _ => away) }
  reports
}

fn goes_over(at: Int, period: Int = 1) -> List<Report> {
  collar(period, hour => if hour < at { 0 } else { far })
}

fn comes_home(at: Int) -> List<Report> {
  collar(1, hour => if hour < at { far } else { 0 })
}

// First goes over on 5 May at 04:00, and Second at another hour of that day.
fn two_go_over(second: Int, period: Int = 1) -> Reports {
  var reports = two_groups(period)
  reports["First"] = goes_over(may(5, 4), period)
  reports["Second"] = goes_over(may(5, second), period)
  reports
}

fn moves(names: Str, when: Str) -> List<Text> {
  ["Parting {when}: {names} | Home1 Home2 Home3", "Reunion {when}: Away1 Away2 | {names}"]
}

// Returns the hours at which the two are in one group.
fn hours_together(shown: Shown, a: Str, b: Str) -> List<Int> {
  List
    .filled_by(shown.braid.groups.size, hour => hour)
    .filter(
      hour => shown.group(a, hour) is not none and shown.group(a, hour) == shown.group(b, hour)
    )
}

test "two animals that go over a few hours apart change groups together, when the second leaves" {
  expect show(two_go_over(9)).changes() == moves("First Second", "5 May 9h")
  expect show(two_go_over(16)).changes() == moves("First Second", "5 May 16h")
  expect show(two_go_over(12, period: 4)).changes() == moves("First Second", "5 May 9h")
}

test "they change groups one at a time if they're over the chosen time apart" {
  expect show(two_go_over(17)).changes() == [
    "Parting 5 May 4h: First | Home1 Home2 Home3 Second",
    "Reunion 5 May 4h: Away1 Away2 | First",
    "Parting 5 May 17h: Home1 Home2 Home3 | Second",
    "Reunion 5 May 17h: Away1 Away2 First | Second",
  ]
}

test "three that follow each other change groups together, though the last is long after the first" {
  var reports = two_go_over(14)
  reports["Third"] = goes_over(may(6, 0))
  expect show(reports).changes() == moves("First Second Third", "6 May 0h")
}

test "animals that go over both ways at once don't unite the groups" {
  var reports = two_go_over(9)
  reports["Back1"] = comes_home(may(5, 6))
  reports["Back2"] = comes_home(may(5, 11))
  shown = show(reports)
  expect hours_together(shown, "Home1", "Away1") == []
  for hour in may(5, 11)..=last_hour {
    for name in ["First", "Second"] { expect shown.group(name, hour) == shown.group("Away1", hour) }
    for name in ["Back1", "Back2"] { expect shown.group(name, hour) == shown.group("Home1", hour) }
  }
}

test "a whole group that goes over within the chosen time has one reunion, when the first arrives" {
  var reports = two_go_over(9)
  for name in home_names { reports[name] = goes_over(may(5, 14)) }
  expect show(reports).changes()
    == ["Reunion 5 May 4h: Away1 Away2 | First Home1 Home2 Home3 Second"]
}

test "an animal that's near both groups joins them" {
  var reports = two_groups(away: 1779)
  reports["Link"] = collar(1, hour => if may(5, 4) <= hour <= may(6, 3) { 890 } else { 0 })
  expect show(reports).changes() == [
    "Reunion 5 May 4h: Away1 Away2 | Home1 Home2 Home3 Link",
    "Parting 6 May 4h: Away1 Away2 | Home1 Home2 Home3 Link",
  ]
}
