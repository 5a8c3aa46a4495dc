// What's shown for a made-up herd, when near is 1 km and the chosen time is 12 hours. It has only
// helpers for other tests.
import ./braid { Braid }
import ./entries { Entry }
import ./helpers { may_day }
import ./reports { Reports }
import ./season { Season }
import ./sightings { Sightings }

// `first_hour` is that of the earliest report.
pub data Shown { names: List<Text>, braid: Braid, first_hour: Int }

// The collars in `silenced` are silent whenever they miss a report, as with `--silent-after 1`.
// That lets a test have a silence between two reports of a daily collar.
pub fn show(reports: Reports, silenced: [Str] = []) -> Shown {
  season = Season.new(reports) catch _ { panic("there are ten days of reports") }
  var positions = copy season.positions
  for collar, name in season.names {
    if not silenced.has(name) { continue }
    for edit hour in positions {
      if hour[collar] is :estimated(_, _) { hour[collar] = :silent }
    }
  }

  braid = Braid.new(Sightings.new(positions, reports.size, 1000, 12), 12)
  Shown { names: season.names, braid, first_hour: (season.time(0) - may_day).seconds() / 3600 }
}

pub fn Shown.changes(self) -> List<Text> {
  @braid.changes.map(change => {
    sides = change.sides.map(side => side.map(at => @names[at]).join(" "))
    hour = @first_hour + change.hour
    "{Entry.change(change).kind().title} {hour / 24 + 1} May {hour % 24}h: {sides.sorted().join(" | ")}"
  })
}

// Returns the same without their kinds and times.
pub fn Shown.sides(self) -> List<Text> {
  @changes().map(change => Text(change.cut_text(": ").1 else panic("it has sides")))
}

pub fn Shown.group(self, name: Str, hour: Int) -> Size? {
  @braid.groups[hour][@names.find_where(known => known == name) else panic("{name} has no collar")]
}

pub fn Shown.silent_hours(self, name: Str) -> List<Int> {
  List.filled_by(@braid.groups.size, hour => hour).filter(hour => @group(name, hour) is none)
}

// Returns the hours at which the two are in one group.
pub fn Shown.hours_together(self, a: Str, b: Str) -> List<Int> {
  List
    .filled_by(@braid.groups.size, hour => hour)
    .filter(hour => @group(a, hour) is not none and @group(a, hour) == @group(b, hour))
}
