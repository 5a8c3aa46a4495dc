// Who is near whom at each hour, before asking whether it lasts. A cluster is a chain of animals,
// each within the chosen distance of the next, since a grazing herd is much wider than that.
import ./escorts { Escorts, stands_in }
import ./gaps { Gap }
import ./geo { Point, are_near }
import ./guesses { Past, Verdicts, carried_along }
import ./outlook { Hours, Relation }
import ./partition { Partition }
import ./track { Position }

pub type Meters = Int where 1 <= it <= 1_000_000

// Holds the label of the collar's cluster.
pub type Sighting = silent | estimated(Size) | reported(Size)

pub fn Sighting.cluster(self) -> Size? {
  match self {
    :silent => none
    :estimated(cluster) | :reported(cluster) => cluster
  }
}

// Takes one hour's sightings. Returns none if either collar is silent.
pub inline fn relation_in(sightings: [Sighting], a: Size, b: Size) -> Relation? {
  here = try sightings[a].cluster()
  there = try sightings[b].cluster()
  if here == there { :together } else { :apart }
}

pub type Sightings {
  pub readonly collar_count: Size,
  pub readonly hours: List<List<Sighting>>,
  pub readonly gaps: List<List<Gap>>,
  pub readonly newly_silent: List<List<Size>>,  // Those who were heard the hour before.
  pub readonly has_silent: List<Bool>,          // By hour.
  pub readonly positions: List<List<Position>>,
  pub readonly near: Meters,
}
  where positions.size == hours.size,
    newly_silent.size == hours.size,
    gaps.size == hours.size,
    every hour in hours { hour.size == collar_count },
    every hour in gaps { hour.size == collar_count },
    every hour in positions { hour.size == collar_count }
  claim gaps.are_right(@gaps, @positions, @collar_count)
  claim every hour in 0..@hours.size {
    is_faithful(@hours[hour], @positions, hour, @gaps[hour], @near)
  }
  claim every hour in 0..@hours.size { are_chained(@hours[hour], @positions[hour], @near) }
  claim every hour in 0..@hours.size { lists_newly_silent(@newly_silent[hour], @hours, hour) }

pub spec fn falls_silent(hours: [List<Sighting>], collar: Size, hour: Int) -> Bool {
  0 < hour < hours.size
    and collar < min(hours[hour - 1].size, hours[hour].size)
    and hours[hour - 1][collar] is not :silent
    and hours[hour][collar] is :silent
}

spec fn lists_newly_silent(collars: [Size], hours: [List<Sighting>], hour: Int) -> Bool {
  every collar: Size { collars.has(collar) == falls_silent(hours, collar, hour) }
}

fn newly_silent_at(hours: [List<Sighting>], hour: Size) -> List<Size> {
  claim lists_newly_silent(result, hours, hour)

  var found = List<Size>()
  for collar, sighting in hours[hour] {
    if sighting is :silent and hour > 0 and hours[hour - 1][collar] is not :silent {
      found.push(collar)
    }
  }

  found
}

// Returns each collar that falls silent after this hour, with the hour of its last report before it
// next does. The earliest comes first.
pub fn Sightings.last_reports_from(self, hour: Size) -> List<(Size, Size)> {
  var found = Map<Size, Size>()
  for later in hour + 1..@hours.size {
    for collar in @newly_silent[later] { _ = found.get_or_insert(collar, later - 1) }
  }

  found.map((collar, last) => (collar, last))
}

// A pair is as seldom heard as the more seldom of its collars.
pub fn Sightings.longer_gap(self, a: Size, b: Size, hour: Size) -> Int {
  max(@gaps[hour][a].hours(), @gaps[hour][b].hours())
}

// Returns the two with the more seldom heard first, or as they are in a tie.
pub fn Sightings.seldom_first(self, a: Size, b: Size, hour: Size) -> (Size, Size) {
  if @gaps[hour][a].hours() >= @gaps[hour][b].hours() { (a, b) } else { (b, a) }
}

// The two are in one cluster, and an hour ago they weren't, even with no escort to keep them apart.
pub fn Sightings.have_just_met(self, a: Size, b: Size, hour: Size) -> Bool {
  @hours[hour][a].cluster() == @hours[hour][b].cluster()
    and @hours[hour - 1][a].cluster() != @hours[hour - 1][b].cluster()
    and not are_near(@positions[hour - 1][a].point(), @positions[hour - 1][b].point(), @near)
}

// Returns how many times the chosen distance is between two collars, or none if either is silent.
pub fn Sightings.links_between(self, a: Size, b: Size, hour: Size) -> F64? {
  here = try @positions[hour][a].point()
  there = try @positions[hour][b].point()
  F64(here.squared_distance(there)).sqrt() / F64(@near)
}

// Returns the same for the more seldom heard one's report at this hour. If it has none, that's the
// lesser for its two around this hour, since one may be wild.
pub fn Sightings.reported_links(self, a: Size, b: Size, hour: Size) -> F64? {
  gap = @gaps[hour][@seldom_first(a, b, hour).0]
  next = min(gap.next_report(hour), @hours.size - 1)
  min(try @links_between(a, b, gap.from), try @links_between(a, b, next))
}

// The collar reports at this hour, and that settles whether it's with `other`. It doesn't if it's
// in another cluster than an estimate of `other`, but still where that animal may have been.
// Collars that report seldom, at different times of day, look apart like that on any winding route.
pub spec fn Sightings.tells(self, collar: Size, other: Size, hour: Int) -> Bool {
  0 <= hour < @hours.size
    and max(collar, other) < @collar_count
    and @hours[hour][collar] is :reported(cluster)
    and (@hours[hour][other].cluster() == cluster
      or not (@positions[hour][collar] is :reported(point)
        and @positions[hour][other] is :estimated(guess, doubt)
        and point.squared_distance(guess) < (@near + doubt) * (@near + doubt)))
}

pub fn Sightings.is_telling(self, collar: Size, other: Size, hour: Size) -> Bool {
  claim result == @tells(collar, other, hour)

  is_telling_in(@hours, @positions, @near, collar, other, hour)
}

// `hours` only has to reach this hour, so this can be asked before the later ones are sighted.
pub inline fn is_telling_in(
  hours: [List<Sighting>],
  positions: [List<Position>],
  near: Meters,
  collar: Size,
  other: Size,
  hour: Size,
) -> Bool {
  :reported(cluster) = hours[hour][collar] else return false
  if hours[hour][other].cluster() == cluster { return true }
  not positions[hour][collar].may_be_near(positions[hour][other], near)
}

// The collar reports at this hour, and is near wherever the other's estimate allows it to be.
pub fn Sightings.is_surely_near(self, collar: Size, other: Size, hour: Size) -> Bool {
  (@positions[hour][collar], @positions[hour][other])
      is (:reported(point), :estimated(guess, doubt))
    and doubt <= @near
    and are_near(point, guess, @near - doubt)
}

// The collar reports at this hour, and isn't near where the other was last heard, or is next heard.
pub fn Sightings.is_off_route(self, collar: Size, other: Size, hour: Size) -> Bool {
  :reported(point) = @positions[hour][collar] else return false
  gap = @gaps[hour][other]
  not [gap.from, gap.to].any(end => {
    end < @positions.size and are_near(point, @positions[end][other].point(), @near)
  })
}

// No collar on this side is near any that isn't.
spec fn is_isolated(side: Set<Size>, points: [Point?], near: Meters) -> Bool {
  every a in 0..points.size {
    every b in 0..a {
      if are_near(points[a], points[b], near) { side.has(a) == side.has(b) }
    }
  }
}

spec fn divides_none(side: Set<Size>, pairs: [(Size, Size)]) -> Bool {
  every pair in pairs { side.has(pair.0) == side.has(pair.1) }
}

// `held` has pairs that are in one cluster however far apart they are.
fn clusters_of(
  points: [Point?],
  near: Meters,
  escorts: Escorts,
  held: [(Size, Size)] = [],
) -> Partition {
  require points.size == escorts.by_collar.size
  claim result.labels.size == points.size
  claim every a in 0..points.size {
    every b in 0..a {
      if are_near(points[a], points[b], near) { is_settled(result, escorts, a, b) }
    }
  }

  claim every side: Set<Size> {
    if is_isolated(side, points, near) and divides_none(side, held) { result.respects(side) }
  }

  var clusters = Partition.new(points.size), refused = List<(Size, Size)>()
  for (a, b) in held {
    invariant clusters.labels.size == points.size
      and has_only_near_links(clusters, refused, held, points, near)

    clusters.join(a, b)
  }

  for a in 0..points.size {
    for b in 0..a {
      invariant clusters.labels.size == points.size
        and has_tried(clusters, refused, points, near, a)
      invariant every pair in refused {
        escorts.by_collar[pair.0] is not none or escorts.by_collar[pair.1] is not none
      }

      invariant has_only_near_links(clusters, refused, held, points, near)

      if not clusters.are_joined(a, b) and are_near(points[a], points[b], near) {
        if escorts.can_link(a, b) { clusters.join(b, a) } else { refused.push((a, b)) }
      }
    }
  }

  // A link that was refused counts after all, if both animals are taken to be in the same cluster.
  var has_grown = true
  while has_grown {
    invariant clusters.labels.size == points.size
      and has_tried(clusters, refused, points, near, points.size)
    invariant has_only_near_links(clusters, refused, held, points, near)

    has_grown = false
    for at, (a, b) in refused {
      invariant has_grown
        or every pair in refused[..at] { is_settled(clusters, escorts, pair.0, pair.1) }

      if not clusters.are_joined(a, b) and escorts.lead_together(clusters, a, b) {
        clusters.join(b, a)
        has_grown = true
      }
    }
  }

  clusters
}

// Among the first `count` collars, any two that are near have been linked or refused.
spec fn has_tried(
  clusters: Partition,
  refused: [(Size, Size)],
  points: [Point?],
  near: Meters,
  count: Int,
) -> Bool {
  every a in 0..count {
    every b in 0..a {
      if are_near(points[a], points[b], near) { clusters.are_joined(a, b) or refused.has((a, b)) }
    }
  }
}

spec fn has_only_near_links(
  clusters: Partition,
  refused: [(Size, Size)],
  held: [(Size, Size)],
  points: [Point?],
  near: Meters,
) -> Bool {
  (every side: Set<Size> {
    if is_isolated(side, points, near) and divides_none(side, held) { clusters.respects(side) }
  })
    and every pair in refused {
      pair.1 < pair.0 < points.size and are_near(points[pair.0], points[pair.1], near)
    }
}

// Two animals that are near are only in different clusters if an escort takes one of them
// elsewhere.
spec fn is_settled(clusters: Partition, escorts: Escorts, a: Size, b: Size) -> Bool {
  (x, y) = (escorts.stand_in(a), escorts.stand_in(b))
  clusters.are_joined(a, b) or ((x, y) != (a, b) and not clusters.are_joined(x, y))
}

// Nobody's silence or report is made up or lost, and animals that are near are in one cluster. If
// one has an escort, or both do, that holds whenever those who stand in for them are in one
// cluster.
spec fn is_faithful(
  sightings: [Sighting],
  season: [List<Position>],
  hour: Size,
  gaps: [Gap],
  near: Meters,
) -> Bool {
  positions = season[hour]
  sightings.size == positions.size
    and gaps.size == positions.size
    and every a in 0..positions.size {
      (sightings[a] is :silent) == (positions[a] is :silent)
        and (sightings[a] is :reported(_)) == (positions[a] is :reported(_))
        and every b in 0..a {
          if are_near(positions[a].point(), positions[b].point(), near) {
            sightings[a].cluster() == sightings[b].cluster() or any x in 0..positions.size {
              any y in 0..positions.size {
                stands_in(season, hour, gaps, near, x, a)
                  and stands_in(season, hour, gaps, near, y, b)
                  and (x != a or y != b)
                  and x != y
                  and (sightings[x] is :silent or sightings[x].cluster() != sightings[y].cluster())
              }
            }
          }
        }
    }
}

// Animals are only in one cluster if a chain of near ones links them, so no cluster reaches out of
// a side that's isolated. Each silent collar may be one link, at a guessed place.
spec fn are_chained(sightings: [Sighting], positions: [Position], near: Meters) -> Bool {
  any points: List<Point?> { are_chained_at(sightings, positions, points, near) }
}

spec fn are_chained_at(
  sightings: [Sighting],
  positions: [Position],
  points: [Point?],
  near: Meters,
) -> Bool {
  points.size == positions.size
    and sightings.size == positions.size
    and (every collar, position in positions {
      position is :silent or points[collar] == position.point()
    })
    and every side: Set<Size> {
      if is_isolated(side, points, near) {
        every a in 0..points.size {
          every b in 0..points.size {
            if sightings[a] is not :silent and sightings[a].cluster() == sightings[b].cluster() {
              side.has(a) == side.has(b)
            }
          }
        }
      }
    }
}

// Returns the sightings of the hour that follows `earlier`. `places` has each collar's from the
// hour before, with the guesses that are still needed, and is brought up to this hour.
fn sight_hour(
  season: [List<Position>],
  earlier: [List<Sighting>],
  gaps: [Gap],
  edit places: List<Point?>,
  edit verdicts: Verdicts,
  near: Meters,
  span: Hours,
) -> List<Sighting> {
  require earlier.size < season.size, gaps.size == season[earlier.size].size
  claim is_faithful(result, season, earlier.size, gaps, near)
  claim are_chained(result, season[earlier.size], near)

  positions = season[earlier.size]
  heard = positions.map(position => position.point())
  points = List.filled_by(heard.size, collar => {
    heard[collar] else places[collar].map(point => carried_along(point, places, heard))
  })

  escorts = Escorts.new(season, earlier.size, gaps, near)
  unaided = clusters_of(heard, near, escorts)
  linked = if points == heard { unaided } else { clusters_of(points, near, escorts) }
  past = Past { hours: earlier, positions: season, gaps, near, span }
  held = past.held_pairs(heard, unaided, linked, edit verdicts)
  clusters = if held.is_empty() { unaided } else { clusters_of(heard, near, escorts, held) }

  places = List.filled_by(heard.size, collar => {
    if held.any(((member, _)) => linked.are_joined(collar, member)) {
      points[collar]
    } else {
      heard[collar]
    }
  })

  sightings = List.filled_by(positions.size, collar => match positions[collar] {
    :silent => Sighting.silent
    :estimated(_, _) => :estimated(clusters.labels[collar])
    :reported(_) => :reported(clusters.labels[collar])
  })

  prove are_chained_at(sightings, positions, points, near)
  sightings
}

// `known` is by hour, and then by collar.
pub fn Sightings.new(
  known: [List<Position>],
  collar_count: Size,
  near: Meters,
  span: Hours,
) -> Sightings {
  claim result.collar_count == collar_count and result.hours.size == known.size
  claim guesses.keeps_known(result.positions, known) and result.near == near

  positions = guesses.after_last_reports(known, collar_count, near)
  var places = List<Point?>(), verdicts: Verdicts = Map()
  var hours = List<List<Sighting>>()
  places.grow_to(collar_count, none)
  all_gaps = gaps.by_hour(positions, collar_count)
  for hour in 0..positions.size {
    hours.push(sight_hour(positions, hours, all_gaps[hour], edit places, edit verdicts, near, span))
  }

  newly_silent = List.filled_by(hours.size, hour => newly_silent_at(hours, hour))
  has_silent = hours.map(sightings => sightings.has(:silent))
  Sightings { collar_count, hours, gaps: all_gaps, newly_silent, has_silent, positions, near }
}
