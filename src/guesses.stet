// When a link in a chain falls silent, the animals beyond it haven't left. So a silent collar keeps
// a guessed place for as long as its group depends on one. A guess never brings animals together.
import ./gaps { Gap }
import ./geo { Point, are_near }
import ./outlook { Hours, Relation }
import ./partition { Partition }
import ./sightings { Meters, Sighting, is_telling_in, relation_in }
import ./tally { Tally }
import ./track { Position }

// Guesses where a collar is now, by moving it as the nearest animal has moved.
pub fn carried_along(point: Point, before: [Point?], now: [Point?]) -> Point {
  var moves = List<(Point, Point)>()
  for collar, was in before {
    if was is some(from) and now[collar] is some(to) { moves.push((from, to)) }
  }

  (from, to) = moves.min_by(((from, _)) => from.squared_distance(point)) else return point
  point.moved(from, to)
}

// A collar stays where it is if no chain could link it to an animal whose place is known, even with
// all the rest in it.
fn carried_unless_alone(point: Point, before: [Point?], now: [Point?], near: Meters) -> Point {
  reach = near * now.count(place => place is none)
  for collar, was in before {
    if now[collar] is not none and are_near(point, was, reach) {
      return carried_along(point, before, now)
    }
  }

  point
}

// `guessed` has the same positions, except for where collars are estimated after their last
// reports.
pub spec fn keeps_known(guessed: [List<Position>], positions: [List<Position>]) -> Bool {
  guessed.size == positions.size and every hour, known in positions {
    guessed[hour].size == known.size and every collar, position in known {
      guessed[hour][collar] == position
        or (guessed[hour][collar] is :estimated(_, _)
          and position is :estimated(_, _)
          and every later in hour..positions.size {
            positions[later].get(collar) is not some(:reported(_))
          })
    }
  }
}

// At the end of a season, a collar that isn't yet overdue has no next report to walk toward. It's
// carried along too, or its herd would leave it standing.
pub fn after_last_reports(
  positions: [List<Position>],
  collar_count: Size,
  near: Meters,
) -> List<List<Position>> {
  claim keeps_known(result, positions)

  all_gaps = gaps.by_hour(positions, collar_count)
  var guessed = List<List<Position>>()
  for hour, known in positions {
    invariant keeps_known(guessed + positions[hour..], positions)

    is_awaited = List.filled_by(
      known.size,
      collar => known[collar] is :estimated(_, _) and all_gaps[hour][collar].to == positions.size,
    )
    before = (guessed.last() else known).map(position => position.point())
    now = List.filled_by(known.size, collar => if is_awaited[collar] {
      none
    } else {
      known[collar].point()
    })

    guessed.push(
      List.filled_by(known.size, collar => if is_awaited[collar] and before[collar] is some(point) {
        Position.estimated(carried_unless_alone(point, before, now, near), 0)
      } else {
        known[collar]
      })
    )
  }

  guessed
}

// `hours` has the clusters of each hour so far, `positions` has the whole season, and `gaps` is for
// the hour that's being worked out.
pub data Past {
  hours: [List<Sighting>],
  positions: [List<Position>],
  gaps: [Gap],
  near: Meters,
  span: Hours,
}

// Two animals are `just_heard` if they've been together since a silence, but not for the chosen
// time.
type Bond = companions | just_heard | strangers

// This goes by whichever they last were for the chosen time, together or apart, or else by what
// they were when they were first heard.
fn Past.bond(self, a: Size, b: Size) -> Bond? {
  var relation: Relation? = none, reports = Tally {}
  for ago in 0..@hours.size {
    hour = @hours.size - 1 - ago
    found = relation_in(@hours[hour], a, b)
      else return if try relation is :together { :just_heard } else { :strangers }
    if found != relation { (relation, reports) = (found, Tally {}) }
    if is_telling_in(@hours, @positions, @near, a, b, hour) { reports.note_a(ago) }
    if is_telling_in(@hours, @positions, @near, b, a, hour) { reports.note_b(ago) }
    if reports.has_lasted(@span) { break }
  }

  if try relation is :together { :companions } else { :strangers }
}

// Two clusters that only guesses link, and the label that they'd share with those.
data Link { first: List<Size>, second: List<Size>, label: Size }

// Whether each link holds, by its two clusters.
pub type Verdicts = Map<(List<Size>, List<Size>), Bool>

fn Link.has_pair(self, fits: fn(Size, Size) -> Bool) -> Bool {
  @first.any(a => @second.any(b => fits(a, b)))
}

fn Past.has_bond(self, link: Link, bond: Bond) -> Bool {
  link.has_pair((a, b) => @bond(a, b) == bond)
}

// Whether an animal may have gone from one cluster to the other, since the chosen time before the
// latest reports of the collars that link them.
fn Past.may_have_crossed(self, link: Link, linked: Partition) -> Bool {
  var since = @hours.size
  for collar, position in @positions[@hours.size] {
    if position is :silent and linked.labels[collar] == link.label {
      since = min(since, @gaps[collar].from)
    }
  }

  @positions[max(since - @span, 0)..@hours.size].any(hour => {
    link.has_pair((a, b) => are_near(hour[a].point(), hour[b].point(), @near))
  })
}

// Among strangers, only companions are held. Even that could join two groups if an animal has gone
// over, since it still has companions on the side that it left.
fn Past.holds(self, link: Link, links: [Link], linked: Partition) -> Bool {
  around = links.filter(other => other.label == link.label)
  if around.any(other => @has_bond(other, :strangers)) {
    @has_bond(link, :companions) and not around.any(other => @may_have_crossed(other, linked))
  } else {
    link.has_pair((a, b) => @bond(a, b) is not none)
  }
}

// Returns a collar from each of two clusters, wherever guesses hold those together. `clusters` has
// only the collars that are `heard`, and `linked` has the guesses too. A link can last for months,
// so it keeps its verdict from the hour before until its clusters change.
pub fn Past.held_pairs(
  self,
  heard: [Point?],
  clusters: Partition,
  linked: Partition,
  edit verdicts: Verdicts,
) -> List<(Size, Size)> {
  require linked.labels.size == heard.size
  claim every pair in result {
    max(pair.0, pair.1) < heard.size and linked.are_joined(pair.0, pair.1)
  }

  var by_label = Map<Size, List<Size>>(), links = List<Link>(), held = List<(Size, Size)>()
  for collar, point in heard {
    if point is not none {
      by_label.get_or_insert(clusters.labels[collar], []).push(collar)
    }
  }

  members = by_label.values()
  for at, first in members {
    for second in members[..at] {
      if linked.are_joined(first[0], second[0]) {
        links.push(Link { first, second, label: linked.labels[first[0]] })
      }
    }
  }

  last = replace(edit verdicts, Map())
  for link in links {
    key = (link.first, link.second)
    is_held = last.get(key) else @holds(link, links, linked)
    verdicts[key] = is_held
    if is_held { held.push((link.first[0], link.second[0])) }
  }

  held
}
