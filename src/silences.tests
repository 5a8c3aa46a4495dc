// Ten days of a herd in which one collar falls silent for a while. Near is 1 km, and a separation
// or a meeting has to last for 12 hours.
import ./collars { collar, far, goes_over, last_hour, may }
import ./herds { at_home, two, two_groups }
import ./reports { Report, Reports }
import ./shown { Shown, show }

// Three animals stay at home. Lead leaves on 3 May, and isn't heard from `from` through `to`.
fn herd_with_lead(from: Int, to: Int) -> Reports {
  var reports = at_home()
  reports["Lead"] = collar(1, hour => {
    if from <= hour <= to { none } else if hour >= may(3, 1) { far } else { 0 }
  })

  reports
}

// These collars are silent in all of their gaps, however short, and each has to have one.
fn show_silenced(reports: Reports, names: [Str]) -> Shown {
  shown = show(reports, silenced: names)
  for name in names { expect shown.silent_hours(name) != [] }
  shown
}

fn reunions(reports: Reports, silenced: [Str]) -> List<Text> {
  show_silenced(reports, silenced).changes().filter(change => change.starts_with("Reunion"))
}

test "a daily collar isn't brought home by the silence of the animal that it left with" {
  var reports = herd_with_lead(may(3, 14), may(3, 21))
  reports["Late"] = goes_over(may(3, 21), period: 3)
  reports["Daily"] = goes_over(may(4, 0), period: 24)
  expect show_silenced(reports, ["Lead"]).changes() == [
    "Parting 3 May 1h: Daily Lead | Home1 Home2 Home3 Late",
    "Parting 3 May 19h: Home1 Home2 Home3 | Late",
    "Reunion 3 May 22h: Daily | Late",
  ]
}

test "a companion's silence doesn't move a daily collar to a group that's only there at night" {
  // The two hourly collars meet for three hours around each of Daily's reports.
  var reports: Reports = Map()
  reports["Caller"] = collar(1, hour => if hour > 24 and (hour + 1) % 24 < 3 { 0 } else { far })
  reports["Daily"] = collar(24, _ => 0)
  reports["Home"] = collar(1, hour => if may(5, 8) <= hour <= may(5, 15) { none } else { 0 })
  expect show_silenced(reports, ["Home"]).changes() == []
}

test "a report from before two animals parted doesn't reunite them while they're still apart" {
  // Daily is first put with Quiet, at home. Its reports are both beside Early, which has gone.
  var reports: Reports = Map()
  reports["Daily"] = goes_over(may(4, 0), period: 24)
  reports["Early"] = goes_over(may(3, 1), period: 3)
  reports["Home"] = collar(1, _ => 0)
  reports["Quiet"] = collar(1, hour => {
    if may(3, 5) <= hour <= may(3, 9) { none } else if hour >= may(3, 11) { far } else { 0 }
  })

  expect reunions(reports, ["Quiet"])
    == ["Reunion 3 May 11h: Early | Quiet", "Reunion 3 May 22h: Daily | Early Quiet"]
}

test "a collar that's heard again far away isn't put at home by an animal that's about to come" {
  var reports = herd_with_lead(may(3, 14), may(3, 17))
  reports["Late"] = goes_over(may(3, 21))
  expect show_silenced(reports, ["Lead"]).changes() == [
    "Parting 3 May 1h: Home1 Home2 Home3 Late | Lead",
    "Parting 3 May 21h: Home1 Home2 Home3 | Late",
    "Reunion 3 May 21h: Late | Lead",
  ]
}

test "nor does it then bring its own companion home" {
  var reports = herd_with_lead(may(3, 14), may(3, 17))
  reports["Daily"] = goes_over(may(4, 0), period: 24)
  reports["Late"] = goes_over(may(4, 0), period: 3)
  reports["Later"] = goes_over(may(4, 0), period: 3, first: 1)
  expect reunions(reports, ["Lead"]) == ["Reunion 4 May 0h: Daily Lead | Late Later"]
}

test "the silence doesn't bring a daily collar home through another's reports from beside it" {
  var reports = herd_with_lead(may(3, 14), may(3, 17))
  reports["Daily"] = goes_over(may(4, 0), period: 24)
  reports["Guest"] = goes_over(may(4, 0), period: 24, first: 1)
  reports["Late"] = goes_over(may(4, 0), period: 3)
  expect reunions(reports, ["Lead"]) == ["Reunion 4 May 0h: Daily Lead | Guest Late"]
}

fn is_at_home(shown: Shown, name: Str, hour: Int) -> Bool {
  shown.group(name, hour) == shown.group("Home1", hour)
}

// An animal that follows Lead half a day to a day later, and how often it reports.
data Follower { schedule: u8, first: u8, haste: u8 }

fn Follower.leaves(self) -> Int { may(4, 0) - @haste % 11 }

fn Follower.period(self) -> Int { [3, 1, 2, 6, 12, 24][@schedule % 6] }

fn Follower.reports(self) -> List<Report> {
  goes_over(@leaves(), @period(), Int(@first) % @period())
}

test "no silence brings an animal that has left back to the home group, whoever follows it" (
  followers: [Follower; 2],
  start: u8,
  length: u8,
  is_silenced: Bool,
) {
  from = may(3, 14) + start % 10
  var reports = herd_with_lead(from, from + 3 + length % 30)
  reports["Daily"] = goes_over(may(4, 0), period: 24)
  for at, follower in followers { reports["{at}"] = follower.reports() }

  shown = if is_silenced { show_silenced(reports, ["Lead"]) } else { show(reports) }
  for hour in may(3, 2)..=last_hour {
    expect not is_at_home(shown, "Lead", hour)
    for name in shown.names {
      expect is_at_home(shown, name, hour - 1) or not is_at_home(shown, name, hour)
    }
  }
}

test "nor does it when that other collar has only been taken to be elsewhere until now" {
  var reports = herd_with_lead(may(3, 19), may(3, 22))
  reports["Daily"] = goes_over(may(4, 0), period: 24)
  reports["Guest"] = goes_over(may(4, 0), period: 24, first: 1)
  reports["Late"] = goes_over(may(4, 0), period: 3, first: 2)
  expect reunions(reports, ["Lead"]) == ["Reunion 4 May 2h: Daily Lead | Guest Late"]
}

test "a silence in the herd doesn't delay the reunion of a daily collar that's on its way" {
  var reports: Reports = Map()
  reports["Daily"] = collar(24, hour => if hour < may(5, 0) { far } else { 0 })
  reports["Home"] = collar(1, _ => 0)
  reports["Quiet"] = collar(1, hour => if hour < may(4, 10) { 0 } else { none })
  expect show(reports).changes() == ["Reunion 4 May 22h: Daily | Home"]
}

// Groups that are this many meters apart aren't near each other, but an animal between them is near
// both.
const close = 1800

// An animal that's at one place until an hour, at another then, and is never heard again.
fn last_heard(at: Int, meters: Int, before: Int) -> List<Report> {
  collar(1, hour => if hour < at { before } else if hour == at { meters } else { none })
}

test "a collar that's last heard on its way between two groups doesn't reunite them" {
  var reports = two_groups(apart: close)
  reports["Walker"] = last_heard(may(3, 2), 900, before: 0)
  expect show(reports).changes() == []
}

test "an animal that comes to where a silent collar used to be hasn't joined its group" {
  var reports = two_groups(apart: close)
  reports["Link"] = last_heard(may(3, 2), 900, before: 900)
  reports["Outer"] = last_heard(may(3, 2), 2700, before: 2700)
  reports["Stranger"] = collar(1, hour => if hour < may(7, 0) { far } else { 3600 })
  expect show(reports).changes() == []
}

// An animal that steps between two groups for less than the chosen time. It then goes on to the
// other, or its collar falls silent, and may be heard again with either.
data Walker {
  is_from_away: Bool,
  first: u8,
  last: u8,
  goes_on: Bool,
  silence: u8,
  turns_back: Bool,
}

// It's between them at some time in the 11 hours from `start`.
fn Walker.meters(self, since_start: Int, apart: Int) -> Int? {
  (from, to) = if @is_from_away { (apart, 0) } else { (0, apart) }
  if since_start < min(@first % 11, @last % 11) { return from }
  since_last = since_start - max(@first % 11, @last % 11)
  if since_last <= 0 { return apart / 2 }
  if @goes_on { return to }
  if since_last < 4 + Int(@silence) { none } else if @turns_back { from } else { to }
}

test "no silence keeps two groups together after a brief link, whoever goes between them" (
  walkers: [Walker; 3],
  schedules: [u8; 2],
  spacing: u8,
  pace: u8,
  start: u8,
  is_silenced: Bool,
) {
  (apart, speed, from) = (1100 + Int(spacing) * 3, [0, 100, -300][pace % 3], 1 + Int(start % 100))
  var reports: Reports = Map()
  periods = schedules.map(schedule => [1, 2, 4, 6, 12, 24][schedule % 6])
  for side, name in ["Home", "Away"] {
    reports[name] = collar(periods[side], hour => hour * speed + side * apart)
  }

  for at, walker in walkers {
    reports["{at}"] =
      collar(1, hour => walker.meters(hour - from, apart).map(at_rest => hour * speed + at_rest))
  }

  // A seldom-heard collar's side is only a guess until it next reports. A gap that isn't silence
  // has a straight line, which for a day can hold groups that the season's start has put together.
  end = from + 11 + if is_silenced { 0 } else { 24 }
  both_heard = max(end.round_up(periods[0]), end.round_up(periods[1]))
  shown = if is_silenced { show(reports, silenced: ["0", "1", "2"]) } else { show(reports) }
  for hour in both_heard..=last_hour {
    expect shown.group("Home", hour) != shown.group("Away", hour)
  }
}

test "a silent link keeps its group together, and brings in nobody who isn't near a heard animal" (
  silence: u8,
  arrivals: [u8; 2],
) {
  last = Int(silence % 100)
  var reports = two_groups(apart: close)
  reports["Link"] = last_heard(last, 900, before: 900)
  reports["Outer"] = last_heard(last, 2700, before: 2700)
  reports["Newcomer"] =
    collar(1, hour => if hour <= last + arrivals[0] % 100 + 1 { -far } else { 0 })
  reports["Stranger"] = collar(1, hour => if hour <= last + arrivals[1] % 100 { far } else { 3600 })

  shown = show(reports)
  expect shown.group("Newcomer", last_hour) == shown.group("Home1", last_hour)
  for hour in 0..=last_hour {
    expect shown.group("Away1", hour) == shown.group("Home1", hour)
    expect shown.group("Stranger", hour) != shown.group("Home1", hour)
  }
}

test "an animal that comes to a group just before its link falls silent doesn't part it" {
  var reports = two_groups(apart: close)
  reports["Link"] = last_heard(may(3, 2), 900, before: 900)
  reports["Newcomer"] = collar(1, hour => if hour < may(3, 0) { -far } else { 0 })
  expect show(reports).changes()
    == ["Reunion 3 May 0h: Away1 Away2 Home1 Home2 Home3 Link | Newcomer"]
}

test "a silent link doesn't bring in a group that one of its own animals goes over to" {
  var reports = two_groups(apart: close)
  reports["Link"] = last_heard(may(3, 2), 900, before: 900)
  reports["Outer"] = last_heard(may(3, 2), 2700, before: 2700)
  reports["Stranger"] = collar(1, hour => if hour < may(5, 0) { far } else { 3600 })
  reports["Walker"] = collar(1, hour => if hour < may(7, 0) { 1800 } else { 3600 })
  expect reunions(reports, ["Link", "Outer"]) == ["Reunion 7 May 0h: Stranger | Walker"]
}

test "a collar that's heard again during a brief link isn't taken for a companion of both sides" {
  var reports = two_groups(apart: close)
  reports["Back"] = collar(1, hour => if may(2, 0) <= hour <= may(3, 0) { none } else { 0 })
  reports["Walker"] =
    collar(1, hour => if hour < may(3, 0) { 0 } else if hour <= may(3, 2) { 900 } else { none })
  expect reunions(reports, ["Back", "Walker"]) == []
}

test "nor is it held to the far side while nobody on its own side reports" {
  // Home's straight line is taken to be with Walker, so it isn't in Back's cluster.
  var reports: Reports = Map()
  reports["Away"] = collar(1, _ => 1100)
  reports["Back"] = collar(1, hour => if hour < 2 { 1100 } else if hour < 5 { none } else { 0 })
  reports["Home"] = collar(24, _ => 0)
  reports["Walker"] =
    collar(1, hour => if 1 <= hour < 10 { 550 } else if 10 <= hour < 13 { none } else { 0 })
  shown = show_silenced(reports, ["Back", "Walker"])
  expect shown.group("Home", 12) != shown.group("Away", 12)
}

test "an animal that left just before the link fell silent doesn't bring home those it meets" {
  var reports: Reports = Map()
  reports["Away"] = collar(1, hour => if hour < may(5, 0) { far } else { 1800 })
  reports["First"] = collar(1, hour => if hour < may(3, 0) { 0 } else { 1800 })
  reports["Home"] = collar(1, _ => 0)
  reports["Walker"] = last_heard(may(3, 0), 900, before: 0)
  expect reunions(reports, ["Walker"]) == ["Reunion 5 May 0h: Away | First"]
}

test "a herd on the move doesn't part because the season ends before its link reports again" {
  // The link is last heard on 10 May at 01:00 or at 09:00, and isn't yet overdue.
  (period, last) = each((24, may(10, 1)), (6, may(10, 9)))
  var reports: Reports = Map()
  reports["Back"] = collar(1, hour => hour * 200)
  reports["Front"] = collar(1, hour => hour * 200 + 1600)
  reports["Link"] =
    collar(period, hour => if hour <= last { hour * 200 + 800 } else { none }, last % period)
  expect show(reports).changes() == []
}

// One animal in a line, whose collar may stop in the last two days and a half.
data Marcher { schedule: u8, first: u8, stop: u8 }

test "animals that keep their places in a moving herd never part, whenever their reports end" (
  line: [Marcher; 5],
  pace: u8,
) {
  var reports: Reports = Map()
  for at, marcher in line {
    period = [1, 24, 2, 4, 6, 12][marcher.schedule % 6]
    reports["{at}"] = collar(period, hour => {
      if hour > last_hour - marcher.stop % 60 {
        none
      } else {
        hour * (Int(pace) * 4 - 400) + at * 800
      }
    }, Int(marcher.first) % period)
  }

  // A collar links nobody before its first report, which comes within a day.
  expect show(reports).braid.changes.filter(change => change.kind is :parting and change.hour >= 24)
    == []
}

test "a link that falls silent doesn't reunite groups before both have reported through it" {
  var reports = two_groups(apart: close)
  for name in two { reports[name] = collar(24, _ => 1779) }
  reports["Link"] = collar(1, hour => {
    if hour < may(5, 4) { 0 } else if hour <= may(5, 17) { 890 } else { none }
  })

  shown = show(reports)
  expect shown.changes() == []
  for hour in 0..=last_hour {
    expect shown.group("Away1", hour) != shown.group("Home1", hour)
  }
}

test "nor does it on any schedule, whichever group is the seldom heard one" (
  schedule: u8,
  first: u8,
  length: u8,
) {
  // The link is there between two of that group's reports.
  period = [24, 48, 18][schedule % 3]
  from = may(7, 0) + 1 + first % (period - 1)
  to = from + length % (may(7, 0) + period - from)
  for (seldom, often) in [("Away", "Home"), ("Home", "Away")] {
    var reports: Reports = Map()
    reports[often] = collar(1, _ => 0)
    reports[seldom] = collar(period, _ => 1779)
    reports["Link"] =
      collar(1, hour => if hour < from { 0 } else if hour <= to { 890 } else { none })
    shown = show(reports)
    for hour in 0..=last_hour {
      expect shown.group("Away", hour) != shown.group("Home", hour)
    }
  }
}

// The two are first heard on 5 May at 00:00, or heard again then, and their link soon falls silent.
test "a silent link holds animals that have been with the rest ever since they were heard" {
  (is_first, hours) = (each(true, false), each(3, 0, 11))
  var reports = two_groups(apart: close)
  for name in two {
    reports[name] = collar(1, hour => {
      if hour >= may(5, 0) or (not is_first and hour < may(3, 0)) { 1779 } else { none }
    })
  }

  reports["Link"] = last_heard(may(5, hours), 890, before: 890)
  shown = show(reports)
  expect shown.changes() == []
  for hour in may(5, 0)..=last_hour {
    expect shown.group("Away1", hour) == shown.group("Home1", hour)
  }
}
