// Whatever two animals do is measured between reports. It has lasted once each collar has reported
// it twice, the chosen time apart.
import ./sightings { Sightings }

// The hours of a collar's first and latest reports that count.
pub data Heard { first: Size, latest: Size }

fn heard_after(heard: Heard?, has_reported: Bool, hour: Size) -> Heard? {
  if has_reported { Heard { first: heard?.first else hour, latest: hour } } else { heard }
}

pub fn covers(heard: Heard?, span: Int) -> Bool {
  heard is some(found) and found.latest - found.first >= span
}

// The reports that have counted so far, for the two collars of a pair.
pub data Tally { a: Heard? = none, b: Heard? = none }

pub inline fn Tally.note(edit self, hour: Size, does_a_count: Bool, does_b_count: Bool) {
  @a = heard_after(@a, does_a_count, hour)
  @b = heard_after(@b, does_b_count, hour)
}

// Notes the reports at this hour that settle whether the two are together. Grouping is up to a
// fifth slower if this is a call.
pub inline fn Tally.note_telling(edit self, seen: Sightings, a: Size, b: Size, hour: Size) {
  @note(hour, seen.is_telling(a, b, hour), seen.is_telling(b, a, hour))
}

pub fn Tally.has_lasted(self, span: Int) -> Bool { covers(@a, span) and covers(@b, span) }
