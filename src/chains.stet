// An animal between two groups puts them in one cluster. That only reunites them if the chain lasts
// for the chosen time, by the reports of the collars that link them.
import ./crossings
import ./geo { are_near }
import ./outlook { Hours, is_seen, relation_at }
import ./reaches { Basis, Reaches }
import ./sightings { Sightings }
import ./tally { Tally }

// Two animals have kept their distance if it changes by less than this share of the chosen one.
const least_move = 0.25

// Judging every pair in two large sets is slow, so this many collars from each are judged first.
const sample_size = 10

// The hour at which a meeting would begin. `before` has the groups of the hour before.
pub data Outset { seen: read Sightings, before: [Size?], hour: Size, span: Hours }
  where before.size == seen.collar_count

fn Outset.is_near(self, a: Size, b: Size, hour: Size) -> Bool {
  are_near(@seen.positions[hour][a].point(), @seen.positions[hour][b].point(), @seen.near)
}

spec fn has_no_estimate(seen: Sightings, hour: Int) -> Bool {
  every sighting in seen.hours[hour] { sighting is not :estimated(_) }
}

// Whether reports bear out the chain between two collars that are in one cluster. If even straight
// lines don't link them, a silent link is holding a group together, and that needs no reports.
fn Outset.is_reported(
  self,
  x: Size,
  y: Size,
  hour: Size,
  basis: Basis,
  edit reaches: Reaches,
) -> Bool {
  claim if has_no_estimate(@seen, hour) { result }

  @seen.hours[hour].all(sighting => sighting is not :estimated(_))
    or reaches.lead(@seen, x, y, hour, basis)
    or (@seen.has_silent[hour] and not reaches.lead(@seen, x, y, hour, :line))
}

// The two seem apart, but the more seldom heard doesn't next report from away from the other.
fn Outset.only_seem_apart(self, x: Size, y: Size, hour: Size) -> Bool {
  (seldom, other) = @seen.seldom_first(x, y, hour)
  next = @seen.gaps[hour][seldom].next_report(hour)
  next < @seen.hours.size and not outlook.is_reported_away(@seen, seldom, other, next, next)
}

// Whether the two were in one cluster before `end`, since the chosen time before this hour.
fn Outset.were_lately_linked(self, x: Size, y: Size, end: Size) -> Bool {
  for hour in max(@hour - @span, 0)..end {
    if relation_at(@seen, x, y, hour) == :together { return true }
  }

  false
}

// The two are linked for the chosen time, with no collar between reports at its start or its end.
spec fn is_plain(seen: Sightings, from: Size, span: Hours, x: Size, y: Size) -> Bool {
  from + span < seen.hours.size
    and has_no_estimate(seen, from)
    and has_no_estimate(seen, from + span)
    and every hour in from..from + span + 1 { is_seen(seen, x, y, :together, hour) }
}

// At some hour from this one on, the two are only linked through others.
spec fn are_chained_later(seen: Sightings, from: Size, x: Size, y: Size) -> Bool {
  any hour in from..seen.hours.size {
    is_seen(seen, x, y, :together, hour)
      and not are_near(seen.positions[hour][x].point(), seen.positions[hour][y].point(), seen.near)
  }
}

// Only such a pair can hold up a meeting.
pub spec fn may_be_brief(seen: Sightings, hour: Size, span: Hours, x: Size, y: Size) -> Bool {
  opaque
  max(x, y) < seen.collar_count
    and are_chained_later(seen, hour, x, y)
    and not is_plain(seen, hour, span, x, y)
}

// Whether a chain that doesn't last links two animals, within the chosen time or just before one
// that does. It doesn't count if they come near each other themselves, or if one falls silent
// before it breaks, or if it may only seem to break because one's straight line is left behind.
fn Outset.is_brief(self, x: Size, y: Size, edit reaches: Reaches) -> Bool {
  require max(x, y) < @seen.collar_count, @hour < @seen.hours.size
  claim if result { may_be_brief(@seen, @hour, @span, x, y) }

  var reports = Tally {}, has_broken = false

  // These are for the latest chain.
  var length: F64? = none, began = @hour, first_report: Size? = none
  for hour in @hour..@seen.hours.size {
    invariant if length is not none or has_broken { are_chained_later(@seen, @hour, x, y) }
    invariant if is_plain(@seen, @hour, @span, x, y) {
      hour <= @hour + @span
        and began == @hour
        and if hour == @hour { first_report is none } else { first_report == @hour }
    }

    relation = relation_at(@seen, x, y, hour) else return has_broken
    links = @seen.links_between(x, y, hour) else panic("both are heard")
    reports.note_telling(@seen, x, y, hour)
    if relation is :apart {
      has_drifted = length is some(then) and links >= then + least_move
      if has_drifted and @only_seem_apart(x, y, hour) { return false }
      (has_broken, began, first_report) = (length is not none, hour + 1, none)
      if reports.has_lasted(@span) { return has_broken }
      continue
    }

    if @is_near(x, y, hour) { return false }
    length = links
    if first_report is some(first) {
      if hour - first >= @span and @is_reported(x, y, hour, :next_report, edit reaches) {
        return began > @hour and @were_lately_linked(x, y, began)
      }
    } else if @is_reported(x, y, hour, :latest_report, edit reaches) {
      first_report = hour
    }
  }

  length is not none
}

// The collars of two sets that are meeting.
pub data Sides { guests: List<Size>, hosts: List<Size> }

// Returns up to `sample_size` of the collars, evenly spaced.
fn sample_of(side: [Size]) -> List<Size> {
  claim every collar in result { side.has(collar) }

  count = min(side.size, sample_size)
  List.filled_by(count, at => side[at * side.size / count])
}

// Each guest and host that only a brief chain links.
pub type Pairs = Set<(Size, Size)>

pub spec fn Outset.is_doubtful(self, x: Size, y: Size) -> Bool {
  max(x, y) < @before.size
    and @before[x] is some(here)
    and @before[y] is some(there)
    and here != there
    and (may_be_brief(@seen, @hour, @span, x, y) or may_be_brief(@seen, @hour, @span, y, x))
}

// What's been worked out about chains already. It lasts for the whole season, and never changes an
// answer. `is_brief` is for one hour's meetings, whose pairs come up again whenever a set grows.
pub type Cache { is_brief: Map<(Size, Size), Bool>, reaches: Reaches }

pub fn Cache.new(hour_count: Size) -> Cache {
  Cache { is_brief: Map(), reaches: Reaches.new(hour_count) }
}

pub spec fn Outset.agrees_with(self, cache: Cache) -> Bool {
  every pair, is_brief in cache.is_brief {
    if is_brief { may_be_brief(@seen, @hour, @span, pair.0, pair.1) }
  }
}

// Drops what was only of use an hour ago.
pub fn Outset.begin_hour(self, edit cache: Cache) {
  claim @agrees_with(cache)

  cache.is_brief = Map()
  if @hour > 0 { cache.reaches.forget(@hour - 1) }
}

// Only animals from different groups count.
fn Outset.is_brief_pair(self, sides: Sides, x: Size, y: Size, edit cache: Cache) -> Bool {
  proved require @agrees_with(cache)
  claim @agrees_with(cache)
  claim if result { @is_doubtful(x, y) }

  if @before[x] is none or @before[y] is none or @before[x] == @before[y] { return false }

  // Each anchor takes a search, so they come from the smaller side.
  (anchor, other) = if sides.guests.size <= sides.hosts.size { (x, y) } else { (y, x) }
  if cache.is_brief.get((anchor, other)) is some(found) { return found }
  is_brief = @is_brief(anchor, other, edit cache.reaches)
  cache.is_brief[(anchor, other)] = is_brief
  is_brief
}

spec fn Outset.are_doubtful(self, sides: Sides, pairs: Pairs) -> Bool {
  every pair in pairs {
    sides.guests.has(pair.0) and sides.hosts.has(pair.1) and @is_doubtful(pair.0, pair.1)
  }
}

fn Outset.brief_pairs(self, sides: Sides, edit cache: Cache) -> Pairs {
  proved require @agrees_with(cache)
  claim @agrees_with(cache)
  claim @are_doubtful(sides, result)

  var found: Pairs = Set()
  for x in sides.guests {
    for y in sides.hosts {
      if @is_brief_pair(sides, x, y, edit cache) { found.add((x, y)) }
    }
  }

  found
}

// Whether two animals keep their distance, from when they were last apart for the chosen time until
// that long after this hour.
fn Outset.keep_distance(self, a: Size, b: Size) -> Bool {
  var least = F64.infinity(), most = 0.0, last_linked = @hour
  for hour in reverse 0..min(@hour + @span + 1, @seen.hours.size) {
    if last_linked - hour > @span { break }
    if relation_at(@seen, a, b, hour) == :together { last_linked = min(last_linked, hour) }
    links = @seen.links_between(a, b, hour) else continue
    (least, most) = (min(least, links), max(most, links))
    if most - least >= least_move { return false }
  }

  true
}

fn Outset.are_often_heard(self, x: Size, y: Size) -> Bool { @seen.longer_gap(x, y, @hour) <= @span }

// The collar next reports while the guest and the host are in one cluster.
fn Outset.reports_during(self, collar: Size, guest: Size, host: Size) -> Bool {
  next = @seen.gaps[@hour][collar].next_report(@hour)
  next < @seen.hours.size and relation_at(@seen, guest, host, next) == :together
}

fn Outset.left_behind(self, side: [Size], guest: Size, host: Size) -> List<Size> {
  side.filter(collar => crossings.is_left_behind(@seen, collar, guest, host, @hour, @hour, @span))
}

// Returns one of the pairs, if it keeps its distance throughout, or they're half of all across the
// two sets. Just any pair wouldn't do, since an animal may be leaving, and at the edge of a large
// herd one is always in and out of it.
fn Outset.bystanders_among(
  self,
  pairs: Pairs,
  sides: Sides,
  guest: Size,
  host: Size,
) -> (Size, Size)? {
  claim if result is some(pair) { pairs.has(pair) }

  if pairs.is_empty() { return none }
  left = Set.of(@left_behind(sides.guests, guest, host) + @left_behind(sides.hosts, host, guest))
  var count = 0
  for (x, y) in pairs {
    // A seldom-heard pair may only have missed a real meeting, unless one is shown left behind.
    if @are_often_heard(x, y) or left.has(x) or left.has(y) {
      count += 1
    } else if not [x, y].all(collar => @reports_during(collar, guest, host)) {
      continue
    }

    if count * 2 >= sides.guests.size * sides.hosts.size or @keep_distance(x, y) { return (x, y) }
  }

  none
}

// What one pass over an hour's meetings has found. Unlike the cache, this decides things: the
// bystanders of one meeting hold up every later one of their two sets in that pass. `pairs` has the
// brief pairs of the sides that have been judged.
pub data Findings { bystanders: List<(Size, Size)> = [], pairs: Map<Sides, Pairs> = Map() }

fn Findings.has_pair(self, sides: Sides, x: Size, y: Size) -> Bool {
  @pairs.get(sides) is some(pairs) and pairs.has((x, y))
}

pub spec fn Outset.has_found(self, findings: Findings) -> Bool {
  (every pair in findings.bystanders { @is_doubtful(pair.0, pair.1) })
    and every sides, pairs in findings.pairs { @are_doubtful(sides, pairs) }
}

// Returns whether there are any, and notes them.
fn Outset.find_bystanders(
  self,
  sides: Sides,
  guest: Size,
  host: Size,
  edit findings: Findings,
  edit cache: Cache,
) -> Bool {
  proved require @has_found(findings), @agrees_with(cache)
  claim @has_found(findings) and @agrees_with(cache)
  claim if result {
    any x in sides.guests {
      any y in sides.hosts { @is_doubtful(x, y) }
    }
  }

  pairs = findings.pairs.get_or_insert_by(sides, () => @brief_pairs(sides, edit cache))
  (x, y) = @bystanders_among(pairs, sides, guest, host) else return false
  findings.bystanders.extend([(x, y), (y, x)])
  true
}

// A meeting waits if only brief chains link the two that meet, or its two sets have bystanders.
pub fn Outset.must_wait(
  self,
  sides: Sides,
  guest: Size,
  host: Size,
  edit findings: Findings,
  edit cache: Cache,
) -> Bool {
  proved require @has_found(findings), @agrees_with(cache)
  claim @has_found(findings) and @agrees_with(cache)
  claim if result {
    any x in sides.guests {
      any y in sides.hosts { @is_doubtful(x, y) }
    }
  }

  if findings.has_pair(sides, guest, host) { return true }

  sample = Sides { guests: sample_of(sides.guests), hosts: sample_of(sides.hosts) }
  @find_bystanders(sample, guest, host, edit findings, edit cache)
    or @find_bystanders(sides, guest, host, edit findings, edit cache)
    or findings.has_pair(sides, guest, host)
}
