// Ten days of two groups, with animals that go over from one to the other. Near is 1 km, and a
// separation or a meeting has to last for 12 hours.
import ./collars { collar, far, goes_over, last_hour, may }
import ./herds { three, two, two_groups }
import ./reports { Report, Reports }
import ./shown { Shown, show }

fn comes_home(at: Int) -> List<Report> {
  collar(1, hour => if hour < at { far } else { 0 })
}

// First goes over on 5 May at 04:00, and Second at another hour of that day.
fn two_go_over(second: Int, period: Int = 1) -> Reports {
  var reports = two_groups(period: period)
  reports["First"] = goes_over(may(5, 4), period)
  reports["Second"] = goes_over(may(5, second), period)
  reports
}

fn moves(names: Str, when: Str) -> List<Text> {
  ["Parting {when}: {names} | Home1 Home2 Home3", "Reunion {when}: Away1 Away2 | {names}"]
}

test "two animals that go over a few hours apart change groups together, when the second leaves" {
  expect show(two_go_over(9)).changes() == moves("First Second", "5 May 9h")
  expect show(two_go_over(16)).changes() == moves("First Second", "5 May 16h")
  expect show(two_go_over(12, period: 4)).changes() == moves("First Second", "5 May 9h")
}

test "they change groups one at a time if they're over the chosen time apart" {
  expect show(two_go_over(17)).changes() == [
    "Parting 5 May 4h: First | Home1 Home2 Home3 Second",
    "Reunion 5 May 4h: Away1 Away2 | First",
    "Parting 5 May 17h: Home1 Home2 Home3 | Second",
    "Reunion 5 May 17h: Away1 Away2 First | Second",
  ]
}

test "three that follow each other change groups together, though the last is long after the first" {
  var reports = two_go_over(14)
  reports["Third"] = goes_over(may(6, 0))
  expect show(reports).changes() == moves("First Second Third", "6 May 0h")
}

test "animals that go over both ways at once don't unite the groups" {
  var reports = two_go_over(9)
  reports["Back1"] = comes_home(may(5, 6))
  reports["Back2"] = comes_home(may(5, 11))
  shown = show(reports)
  expect shown.hours_together("Home1", "Away1") == []
  for hour in may(5, 11)..=last_hour {
    for name in ["First", "Second"] { expect shown.group(name, hour) == shown.group("Away1", hour) }
    for name in ["Back1", "Back2"] { expect shown.group(name, hour) == shown.group("Home1", hour) }
  }
}

test "a whole group that goes over within the chosen time has one reunion, when the first arrives" {
  var reports = two_go_over(9)
  for name in three { reports[name] = goes_over(may(5, 14)) }
  expect show(reports).changes()
    == ["Reunion 5 May 4h: Away1 Away2 | First Home1 Home2 Home3 Second"]
}

test "an animal that's near both groups joins them" {
  var reports = two_groups(apart: 1779)
  reports["Link"] = collar(1, hour => if may(5, 4) <= hour <= may(6, 3) { 890 } else { 0 })
  expect show(reports).changes() == [
    "Reunion 5 May 4h: Away1 Away2 | Home1 Home2 Home3 Link",
    "Parting 6 May 4h: Away1 Away2 | Home1 Home2 Home3 Link",
  ]
}

// An animal that's with the other group from up to 35 hours after `start`, for good or for a while.
data Goer { is_from_away: Bool, schedule: u8, first: u8, delay: u8, is_visit: Bool, length: u8 }

fn Goer.is_far(self, start: Int, hour: Int) -> Bool {
  since = hour - start - @delay % 36
  has_gone = since >= 0 and not (@is_visit and since > @length % 30)
  has_gone != @is_from_away
}

fn Goer.period(self) -> Int { [1, 4, 2, 6, 12, 24][@schedule % 6] }

// Home and Away are far apart throughout. They rest, or both walk the same way.
data Traffic { schedules: [u8; 2], firsts: [u8; 2], pace: u8, goers: [Goer; 6] }

fn Traffic.period(self, side: Size) -> Int { [1, 4, 2, 6, 12][@schedules[side] % 5] }

fn Traffic.reports(self, start: Int) -> Reports {
  pace = [0, 100, -300][@pace % 3]
  var reports: Reports = Map()
  for side, name in ["Home", "Away"] {
    period = @period(side)
    reports[name] = collar(period, hour => hour * pace + side * far, Int(@firsts[side]) % period)
  }

  for at, goer in @goers {
    period = goer.period()
    reports["{at}"] = collar(
      period,
      hour => hour * pace + if goer.is_far(start, hour) { far } else { 0 },
      Int(goer.first) % period,
    )
  }

  reports
}

// A group that's heard every 12 hours may have no report between its visitor's first and last from
// the other side. It's then taken to have come too, which is README.md's limit on visitors.
fn Traffic.may_come_along(self, start: Int, hour: Int) -> Bool {
  @goers.any(goer => {
    side = if goer.is_from_away { 1 } else { 0 }
    visit = List
      .filled_by(last_hour + 1, at => at)
      .filter(
        at => (at - goer.first) % goer.period() == 0 and goer.is_far(start, at) != goer.is_from_away
      )
    (some(first), some(last)) = (visit.first(), visit.last()) else return false
    @period(side) == 12
      and first + (Int(@firsts[side]) - first).floor_mod(12) > last
      and first - 24 < hour < last + 24
  })
}

// Returns the hours at which Home and Away are one group, and that limit is no excuse.
fn Traffic.false_hours(self, shown: Shown, start: Int) -> List<Int> {
  shown.hours_together("Home", "Away").filter(hour => not @may_come_along(start, hour))
}

test "two groups that stay apart are never one, however many animals go over and come back" (
  traffic: Traffic,
) {
  shown = show(traffic.reports(may(4, 0)))
  expect traffic.false_hours(shown, may(4, 0)) == []
  for at, goer in traffic.goers {
    side = if goer.is_far(may(4, 0), last_hour) { "Away" } else { "Home" }
    expect shown.group("{at}", may(9, 0)) == shown.group(side, may(9, 0))
  }
}

// Returns the hours at which some animals go over, from 3 May, each up to 15 hours after the last.
fn departures(waits: [u8]) -> List<Int> {
  List.filled_by(waits.size, at => may(3, 0) + waits[..at + 1].sum(wait => Int(wait % 16)))
}

// The model has each animal wait for the next, if that leaves within the chosen time.
test "animals are listed with their old group until the last that follows them leaves, and no longer" (
  waits: [u8; 6],
) {
  hours = departures(waits)
  var reports = two_groups()
  for at, hour in hours { reports["{at}"] = goes_over(hour) }

  shown = show(reports)
  var change = last_hour
  for at, leaves in reverse hours {
    if change == last_hour or hours[at + 1] - leaves > 12 { change = leaves }
    expect shown.hours_together("{at}", "Home1") == List.filled_by(change, hour => hour)
    expect shown.hours_together("{at}", "Away1")
      == List.filled_by(last_hour + 1 - change, since => change + since)
  }
}

test "a whole group that trickles over has its reunion by the time its last animal arrives" (
  waits: [u8; 6],
  schedule: u8,
) {
  (hours, period) = (departures(waits), [1, 2, 4, 6][schedule % 4])
  var reports: Reports = Map()
  reports["Away"] = collar(period, _ => far)
  for at, hour in hours { reports["{at}"] = goes_over(hour, period) }

  shown = show(reports)
  for hour in hours[5].round_up(period)..=last_hour {
    for name in shown.names { expect shown.group(name, hour) == shown.group("Away", hour) }
  }
}

// Two animals walk off south from home, on 5 May at 02:00 and at 11:00.
fn add_leavers(edit reports: Reports) {
  for (name, at) in [("Early", may(5, 2)), ("Late", may(5, 11))] {
    reports[name] = collar(1, hour => if hour < at { 0 } else { -far })
  }
}

test "animals that are leaving a group don't hold up its reunion with one that comes to it" {
  var reports = two_groups()
  add_leavers(edit reports)
  for name in two { reports[name] = comes_home(may(5, 4)) }
  expect show(reports).changes() == [
    "Reunion 5 May 4h: Away1 Away2 | Early Home1 Home2 Home3 Late",
    "Parting 5 May 11h: Away1 Away2 Home1 Home2 Home3 | Early Late",
  ]
}

test "a collar that's heard again is with its old group, though some of that are on their way out" {
  pace = each(0, 600)
  var reports: Reports = Map()
  for (name, leaves) in [("Early", may(5, 2)), ("Late", may(5, 11)), ("Home", last_hour + 1)] {
    reports[name] = collar(1, hour => hour * pace - if hour < leaves { 0 } else { far })
  }

  reports["Quiet"] =
    collar(1, hour => if may(4, 0) <= hour < may(5, 6) { none } else { hour * pace })
  expect show(reports).changes() == ["Parting 5 May 11h: Early Late | Home Quiet"]
}

test "daily collars that are never near each other don't hold up the reunion of their herds" {
  wander = List.filled_by(last_hour + 1, hour => if 6 <= hour % 24 <= 17 { -3000 } else { 0 })
  var reports: Reports = Map()
  reports["Home"] = collar(1, hour => wander[hour])
  reports["Midnight"] = collar(24, hour => wander[hour])
  for (name, period, first) in [("Away", 1, 0), ("Noon", 24, 12)] {
    reports[name] = collar(period, hour => if hour < may(5, 4) { far } else { wander[hour] }, first)
  }

  expect show(reports).changes() == ["Reunion 5 May 4h: Away Noon | Home Midnight"]
}

test "companions that don't report during a visit are taken to have come too" {
  var reports = two_groups()
  for name in three { reports[name] = collar(24, _ => 0) }
  reports["Visitor"] = collar(1, hour => if may(5, 2) <= hour <= may(5, 18) { far } else { 0 })
  expect show(reports).changes() == [
    "Reunion 5 May 2h: Away1 Away2 | Home1 Home2 Home3 Visitor",
    "Parting 5 May 19h: Away1 Away2 | Home1 Home2 Home3 Visitor",
  ]
}

test "an animal that comes over in the first hours doesn't make two groups start the season as one" {
  var reports = two_groups()
  reports["Back1"] = comes_home(may(1, 6))
  shown = show(reports)
  expect shown.hours_together("Home1", "Away1") == []
  expect shown.changes()
    == ["Parting 1 May 6h: Away1 Away2 | Back1", "Reunion 1 May 6h: Back1 | Home1 Home2 Home3"]
}

test "two groups that stay apart never start the season as one, whoever goes over and however soon" (
  traffic: Traffic,
) {
  expect traffic.false_hours(show(traffic.reports(0)), 0) == []
}

test "animals that are about to go over start the season where they are, whatever their names" (
  waits: [u8; 3],
) {
  (prefix, from) = (each("Aft", "Calf", "Last"), each(0, far))
  var reports = two_groups()
  for at, wait in waits {
    reports["{prefix}{at}"] = collar(1, hour => if hour <= wait % 16 { from } else { far - from })
  }

  shown = show(reports)
  expect shown.hours_together("Home1", "Away1") == []
  for at in 0..waits.size {
    expect shown.group("{prefix}{at}", 0)
      == shown.group(if from == 0 { "Home1" } else { "Away1" }, 0)
  }
}

test "most of a group can go over, and one turn back, without the rest being shown going too" {
  var reports = two_groups()
  for name in ["1", "2", "3", "4"] { reports[name] = goes_over(may(5, 4)) }
  reports["Turns"] = collar(1, hour => if may(5, 4) <= hour < may(5, 9) { far } else { 0 })
  expect show(reports).changes() == [
    "Parting 5 May 9h: 1 2 3 4 | Home1 Home2 Home3 Turns",
    "Reunion 5 May 9h: 1 2 3 4 | Away1 Away2",
  ]
}

test "nor does it matter if they only have a short way to go" {
  var reports = two_groups(apart: 2300)
  for (name, until) in [
    ("1", last_hour),
    ("2", last_hour),
    ("3", last_hour),
    ("Turns", may(5, 8)),
  ] {
    reports[name] =
      collar(1, hour => if hour < may(5, 4) { 700 } else if hour <= until { 1500 } else { 0 })
  }

  expect show(reports).hours_together("Home1", "Away1") == []
}

// Home walks off south on 5 May at 02:00, and at 04:00 Away comes to the animals that it has left.
// Late follows Home at 09:00, or else it goes with Home and comes back then.
fn home_moves_on(left: Int, does_late_follow: Bool) -> Shown {
  var reports: Reports = Map()
  for name in three {
    reports[name] = collar(1, hour => if hour < may(5, 2) { 0 } else { -far })
  }

  for at in 0..left { reports["{at}"] = collar(1, _ => 0) }
  reports["Away"] = comes_home(may(5, 4))
  reports["Late"] = collar(1, hour => {
    if hour >= may(5, 2) and (hour >= may(5, 9)) == does_late_follow { -far } else { 0 }
  })

  show(reports)
}

test "animals that drop behind a group don't unite it with the one that picks them up" {
  (left, does_late_follow) = each((1, true), (2, true), (1, false), (6, false))
  shown = home_moves_on(left, does_late_follow)
  expect shown.hours_together("Home1", "Away") == []
  expect shown.hours_together("0", "Away")[0] == may(5, 9)
}

test "a few that walk off from most of their group, with another to follow, have gone ahead of it" {
  expect home_moves_on(3, does_late_follow: true).hours_together("0", "Away")[0] == may(5, 4)
}

test "a whole group that goes over isn't held up by animals that are leaving the other" {
  var reports = two_go_over(9)
  for name in three { reports[name] = goes_over(may(5, 10)) }
  for (name, at) in [("Early", may(5, 2)), ("Late", may(5, 11))] {
    reports[name] = collar(1, hour => if hour < at { far } else { 2 * far })
  }

  expect show(reports).hours_together("Home1", "Away1")[0] == may(5, 4)
}

test "animals that go over for good don't bring along companions that only report much later" {
  var reports = two_go_over(9)
  for name in three { reports[name] = collar(24, _ => 0) }
  expect show(reports).changes() == moves("First Second", "5 May 9h")
}

test "a visitor that goes home with one of its hosts doesn't unite the groups" {
  var reports = two_groups()
  reports["Visitor"] = collar(1, hour => if may(5, 4) <= hour < may(5, 10) { far } else { 0 })
  reports["Back"] = comes_home(may(5, 10))
  expect show(reports).changes() == [
    "Parting 5 May 10h: Away1 Away2 | Back",
    "Reunion 5 May 10h: Back | Home1 Home2 Home3 Visitor",
  ]
}

test "a collar that's heard again beside the first to come over is with its own group" {
  var reports = two_go_over(9)
  reports["Quiet"] = collar(1, hour => if may(4, 0) <= hour < may(5, 6) { none } else { far })
  reports["Aft"] = goes_over(may(5, 4))
  expect show(reports).changes() == [
    "Parting 5 May 9h: Aft First Second | Home1 Home2 Home3",
    "Reunion 5 May 9h: Aft First Second | Away1 Away2 Quiet",
  ]
}

test "a report from during a stay still counts against it when the host is about to go home" {
  // Slow's reports at 02:00 and 14:00 are both beside Caller, first at home and then far.
  var reports: Reports = Map()
  reports["Home"] = collar(4, _ => 0)
  reports["Away"] = collar(12, _ => far)
  reports["Caller"] = collar(1, hour => if may(4, 10) <= hour <= may(4, 14) { far } else { 0 })
  reports["Slow"] = collar(12, hour => if hour == may(4, 2) { 0 } else { far }, first: 2)
  expect show(reports).hours_together("Home", "Away") == []
}

test "so does one from before a seldom-heard group's latest report from beside its visitor" {
  var reports: Reports = Map()
  reports["Home"] = collar(12, _ => 0, first: 1)
  reports["Away"] = collar(12, _ => far, first: 6)
  reports["First"] = collar(6, hour => if 76 <= hour <= 104 { 0 } else { far }, first: 3)
  reports["Second"] = collar(1, hour => if 92 <= hour <= 106 { 0 } else { far })
  expect show(reports).hours_together("Home", "Away") == []
}

test "a migrating group isn't taken to have gone ahead of straight lines that happen to stand still" {
  var reports: Reports = Map()
  for (name, period, first, from, until) in [
    ("Home", 12, 11, 0, -1),
    ("Away", 12, 7, 0, last_hour),
    ("Slow1", 24, 23, 76, last_hour),
    ("Slow2", 24, 0, 89, last_hour),
    ("Slow3", 24, 17, 90, last_hour),
    ("Turns", 12, 0, 88, 102),
    ("Back1", 1, 0, 0, 99),
  ] {
    reports[name] =
      collar(period, hour => hour * -300 + if from <= hour <= until { far } else { 0 }, first)
  }

  expect show(reports).hours_together("Home", "Away") == []
}

test "a companion's report from early in a visit counts, though the visitor only meets a host later" {
  var reports: Reports = Map()
  reports["Home"] = collar(12, _ => 0, first: 2)
  reports["Away"] = collar(12, _ => far, first: 4)
  reports["Visitor"] = collar(4, hour => if 55 <= hour <= 73 { far } else { 0 }, first: 3)
  reports["Back"] = collar(12, hour => if hour < 71 { far } else { 0 }, first: 6)
  expect show(reports).hours_together("Home", "Away") == []
}

test "the limit on visitors covers two that keep together, and visit each group between its reports" {
  var reports: Reports = Map()
  reports["Home"] = collar(12, _ => 0, first: 4)
  reports["Away"] = collar(12, _ => far, first: 9)
  reports["Guest"] = collar(2, hour => if 84 <= hour <= 93 { 0 } else { far })
  reports["Host"] = collar(6, hour => if 95 <= hour <= 100 { far } else { 0 }, first: 1)
  expect show(reports).hours_together("Home", "Away") == List.filled_by(14, since => 84 + since)
}

// Two groups migrate at this pace. Caller1 is with Away for the `hours` up to 5 May at 05:00, and
// Caller2 for the last of them. Back then goes home with them.
fn callers_on_the_move(pace: Int, apart: Int, hours: Int) -> Shown {
  end = may(5, 5)
  var reports: Reports = Map()
  for (name, from, until) in [
    ("Home", 0, -1),
    ("Away", 0, last_hour),
    ("Caller1", end + 1 - hours, end),
    ("Caller2", end, end),
    ("Back", 0, end),
  ] {
    reports[name] = collar(1, hour => hour * pace + if from <= hour <= until { apart } else { 0 })
  }

  show(reports)
}

test "a migrating group hasn't gone ahead of animals that left it backward, and so seem to stand still" {
  expect callers_on_the_move(-300, 1100, 4).hours_together("Home", "Away") == []
}

test "nor has it at other paces, however close the other group is and however long they're with that" {
  (pace, apart, hours) = (each(-450, -300, -170, -100, 0, 300), each(1100, 1900), each(2..12))
  expect callers_on_the_move(pace, apart, hours).hours_together("Home", "Away") == []
}
