// What the groups have to be, given who is near whom. grouping.stet is proved to follow all this.
import ./grouping { Groups, are_together }
import ./outlook { Hours, has_lasted, is_seen, lasts, meet_within, reports_away, reports_beside }
import ./sightings { Sightings }
import ./stays { keeps_beside, reports_twice_beside }

// Each collar has one group, unless it's silent, and then it has none.
pub spec fn is_silence_listed(seen: Sightings, hour: Size, groups: Groups) -> Bool {
  groups.size == seen.collar_count and every collar in 0..groups.size {
    (groups[collar] is none) == (seen.hours[hour][collar] is :silent)
  }
}

// Each of the two reports from beside the other within the chosen time.
pub spec fn report_together(seen: Sightings, a: Size, b: Size, hour: Size, span: Hours) -> Bool {
  reports_beside(seen, a, b, hour, span) and reports_beside(seen, b, a, hour, span)
}

// The visitor stays with a third collar for the chosen time, and the other stays apart from that.
pub spec fn is_visiting(
  seen: Sightings,
  visitor: Size,
  other: Size,
  hour: Size,
  span: Hours,
) -> Bool {
  any host in 0..seen.collar_count {
    (keeps_beside(seen, visitor, host, hour, span) or keeps_beside(seen, host, visitor, hour, span))
      and lasts(seen, other, host, :apart, hour, span)
  }
}

pub spec fn stay_apart(seen: Sightings, x: Size, y: Size, hour: Size, span: Hours) -> Bool {
  lasts(seen, x, y, :apart, hour, span)
    or is_visiting(seen, x, y, hour, span)
    or is_visiting(seen, y, x, hour, span)
}

// The reports of x and y show them apart for the chosen time. That can only part a and b, if those
// two seem to meet within it, when x and y are heard more often.
pub spec fn shows_split(
  seen: Sightings,
  x: Size,
  y: Size,
  a: Size,
  b: Size,
  hour: Size,
  span: Hours,
) -> Bool {
  stay_apart(seen, x, y, hour, span)
    and if meet_within(seen, a, b, hour, span) {
      seen.longer_gap(x, y, hour) < seen.longer_gap(a, b, hour)
    }
}

// If two collars are parted, they don't report together again within the chosen time, and their two
// groups hold a pair of former companions who show the split.
pub spec fn are_splits_lasting(
  seen: Sightings,
  hour: Size,
  span: Hours,
  before: [Size?],
  now: Groups,
) -> Bool {
  every a in 0..now.size {
    every b in 0..a {
      if are_together(before, a, b)
          and now[a] is not none
          and now[b] is not none
          and now[a] != now[b] {
        not report_together(seen, a, b, hour, span) and any x in 0..now.size {
          any y in 0..now.size {
            now[x] == now[a]
              and now[y] == now[b]
              and are_together(before, x, y)
              and shows_split(seen, x, y, a, b, hour, span)
          }
        }
      }
    }
  }
}

// Whatever a and b seem to do from `from` through `to`, x and y are heard more often. They're apart
// at this hour, or one of their reports shows them apart in that time.
pub spec fn overrules(
  seen: Sightings,
  x: Size,
  y: Size,
  a: Size,
  b: Size,
  hour: Size,
  from: Int,
  to: Int,
) -> Bool {
  seen.longer_gap(x, y, hour) < seen.longer_gap(a, b, hour)
    and (is_seen(seen, x, y, :apart, hour)
      or (is_seen(seen, x, y, :together, hour)
        and (reports_away(seen, x, y, from, to) or reports_away(seen, y, x, from, to))))
}

// Collars that stay near each other for the chosen time are in one group, unless their two groups
// hold a pair that overrules them before that time is up.
pub spec fn are_meetings_shown(seen: Sightings, hour: Size, span: Hours, now: Groups) -> Bool {
  every a in 0..now.size {
    every b in 0..a {
      every to in hour..seen.hours.size {
        if has_lasted(seen, a, b, :together, hour, to, span) {
          are_together(now, a, b) or any x in 0..now.size {
            any y in 0..now.size {
              now[x] == now[a] and now[y] == now[b] and overrules(seen, x, y, a, b, hour, hour, to)
            }
          }
        }
      }
    }
  }
}

// Between two reports from beside a host, a collar is in the host's group, wherever that goes. The
// only exception is that it's with a companion who's shown apart from that group in the same time.
pub spec fn are_stays_shown(seen: Sightings, hour: Size, span: Hours, now: Groups) -> Bool {
  every collar in 0..now.size {
    every host in 0..now.size {
      gap = seen.gaps[hour][collar]
      if gap.from <= hour < gap.to and reports_twice_beside(seen, collar, host, gap, span) {
        are_together(now, collar, host) or any x in 0..now.size {
          x != collar
            and now[x] == now[collar]
            and (reports_away(seen, x, host, gap.from, gap.to) or any y in 0..now.size {
              now[y] == now[host] and overrules(seen, x, y, collar, host, hour, gap.from, gap.to)
            })
        }
      }
    }
  }
}

pub spec fn follows_rules(seen: Sightings, span: Hours, hours: [Groups]) -> Bool {
  every hour in 0..hours.size {
    is_silence_listed(seen, hour, hours[hour])
      and are_meetings_shown(seen, hour, span, hours[hour])
      and are_stays_shown(seen, hour, span, hours[hour])
      and if hour > 0 {
        are_splits_lasting(seen, hour, span, hours[hour - 1], hours[hour])
      }
  }
}
