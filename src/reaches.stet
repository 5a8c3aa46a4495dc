// Whom a chain of near animals leads to, if collars between reports are put somewhere else.
import ./geo { Point }
import ./sightings { Sightings }

// Where a collar that's between reports is put: on its straight line, or as in one of those
// reports.
pub type Basis = line | latest_report | next_report

// A report's place is moved as the anchor has moved since, because both groups may be migrating.
fn place(seen: Sightings, collar: Size, anchor: Size, hour: Size, basis: Basis) -> Point? {
  gap = seen.gaps[hour][collar]
  at = match basis {
    :line => hour
    :latest_report => Size(gap.from)
    :next_report => gap.next_report(hour)
  }

  (then, now) = (try seen.positions.get(at), seen.positions[hour])
  (try then[collar].point()).moved(try then[anchor].point(), try now[anchor].point())
}

// Returns whether a chain leads from the anchor to each collar.
fn search(seen: Sightings, anchor: Size, hour: Size, basis: Basis) -> List<Bool> {
  cluster = seen.hours[hour][anchor].cluster()
  var unreached = List<(Size, Point)>()
  unreached.reserve(seen.collar_count)
  for collar, sighting in seen.hours[hour] {
    if sighting.cluster() == cluster {
      unreached.push((collar, place(seen, collar, anchor, hour, basis) else continue))
    }
  }

  var is_reached = List.filled(seen.collar_count, false), ends = List<Point>()
  ends.reserve(unreached.size + 1)
  ends.push(seen.positions[hour][anchor].point() else panic("the anchor is heard"))
  squared_near = seen.near * seen.near
  while ends.pop() is some(end) {
    for at in reverse 0..unreached.size {
      if end.squared_distance(unreached[at].1) <= squared_near {
        (collar, point) = unreached.swap_remove(at)
        is_reached[collar] = true
        ends.push(point)
      }
    }
  }

  is_reached
}

// The searches that have been made, by hour, anchor and basis. Each of the others is empty. This
// only saves time, since a meeting that waits asks for the same searches at every hour.
pub type Reaches { searches: List<List<[List<Bool>; 3]>> }

pub fn Reaches.new(hour_count: Size) -> Reaches {
  Reaches { searches: List.filled(hour_count, []) }
}

// Frees the searches of an hour that won't be asked about again.
pub fn Reaches.forget(edit self, hour: Size) { @searches[hour] = [] }

// Whether a chain leads from the anchor to the other collar.
pub fn Reaches.lead(
  edit self,
  seen: Sightings,
  anchor: Size,
  other: Size,
  hour: Size,
  basis: Basis,
) -> Bool {
  if @searches[hour].is_empty() { @searches[hour].grow_to(seen.collar_count, [[], [], []]) }
  edit is_reached = @searches[hour][anchor][Int(basis)]
  if is_reached.is_empty() { is_reached = search(seen, anchor, hour, basis) }
  is_reached[other]
}
