// Whatever two animals do is measured between reports. It has lasted once each collar has reported
// it twice, the chosen time apart.
import ./sightings { Sightings }

// The hours of a collar's first and latest reports that count.
pub data Heard { first: Size, latest: Size }

fn heard_at(heard: Heard?, hour: Size) -> Heard {
  Heard { first: heard?.first else hour, latest: hour }
}

pub fn covers(heard: Heard?, span: Int) -> Bool {
  heard is some(found) and found.latest - found.first >= span
}

// The reports that have counted so far, for the two collars of a pair.
pub data Tally { a: Heard? = none, b: Heard? = none }

pub inline fn Tally.note_a(edit self, hour: Size) { @a = heard_at(@a, hour) }

pub inline fn Tally.note_b(edit self, hour: Size) { @b = heard_at(@b, hour) }

// Notes the reports at this hour that settle whether the two are together. Grouping is up to a
// fifth slower if this is a call.
pub inline fn Tally.note_telling(edit self, seen: Sightings, a: Size, b: Size, hour: Size) {
  if seen.is_telling(a, b, hour) { @note_a(hour) }
  if seen.is_telling(b, a, hour) { @note_b(hour) }
}

pub fn Tally.has_lasted(self, span: Int) -> Bool { covers(@a, span) and covers(@b, span) }
