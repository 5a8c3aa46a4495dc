// What the groups have to be, given who is near whom. grouping.stet is proved to follow all this.
import ./chains
import ./crossings { is_back_with, misses_meeting }
import ./followers { may_wait }
import ./grouping { Groups, are_together }
import ./moving_apart
import ./outlook { Hours, has_lasted, is_seen, lasts, meet_within, reports_away, reports_beside }
import ./sightings { Sightings, falls_silent }
import ./stays { keeps_beside, reports_twice_beside }

// Each collar has one group, unless it's silent, and then it has none.
pub spec fn is_silence_listed(seen: Sightings, hour: Size, groups: Groups) -> Bool {
  groups.size == seen.collar_count and every collar in 0..groups.size {
    (groups[collar] is none) == (seen.hours[hour][collar] is :silent)
  }
}

// Each of the two reports from beside the other within the chosen time.
pub spec fn report_together(seen: Sightings, a: Size, b: Size, hour: Size, span: Hours) -> Bool {
  reports_beside(seen, a, b, hour, span) and reports_beside(seen, b, a, hour, span)
}

// The visitor stays with a third collar for the chosen time, and the other stays apart from that.
pub spec fn is_visiting(
  seen: Sightings,
  visitor: Size,
  other: Size,
  hour: Size,
  span: Hours,
) -> Bool {
  any host in 0..seen.collar_count {
    (keeps_beside(seen, visitor, host, hour, span) or keeps_beside(seen, host, visitor, hour, span))
      and lasts(seen, other, host, :apart, hour, span)
  }
}

pub spec fn stay_apart(seen: Sightings, x: Size, y: Size, hour: Size, span: Hours) -> Bool {
  lasts(seen, x, y, :apart, hour, span)
    or is_visiting(seen, x, y, hour, span)
    or is_visiting(seen, y, x, hour, span)
}

// The reports of x and y show them apart for the chosen time. That can only part a and b, if those
// two seem to meet within it, when x and y are heard more often.
pub spec fn shows_split(
  seen: Sightings,
  x: Size,
  y: Size,
  a: Size,
  b: Size,
  hour: Size,
  span: Hours,
) -> Bool {
  stay_apart(seen, x, y, hour, span)
    and if meet_within(seen, a, b, hour, span) {
      seen.longer_gap(x, y, hour) < seen.longer_gap(a, b, hour)
    }
}

// If two collars are parted, they don't report together again within the chosen time, and their two
// groups hold a pair of former companions who show the split.
pub spec fn are_splits_lasting(
  seen: Sightings,
  hour: Size,
  span: Hours,
  before: [Size?],
  now: Groups,
) -> Bool {
  every a in 0..now.size {
    every b in 0..a {
      if are_together(before, a, b)
          and now[a] is not none
          and now[b] is not none
          and now[a] != now[b] {
        not report_together(seen, a, b, hour, span) and any x in 0..now.size {
          any y in 0..now.size {
            now[x] == now[a]
              and now[y] == now[b]
              and are_together(before, x, y)
              and shows_split(seen, x, y, a, b, hour, span)
          }
        }
      }
    }
  }
}

// Whatever a and b seem to do from `from` through `to`, x and y are heard more often. They're apart
// at this hour, or one of their reports shows them apart in that time.
pub spec fn overrules(
  seen: Sightings,
  x: Size,
  y: Size,
  a: Size,
  b: Size,
  hour: Size,
  from: Int,
  to: Int,
) -> Bool {
  seen.longer_gap(x, y, hour) < seen.longer_gap(a, b, hour)
    and (is_seen(seen, x, y, :apart, hour)
      or (is_seen(seen, x, y, :together, hour)
        and (reports_away(seen, x, y, from, to) or reports_away(seen, y, x, from, to))))
}

// The two were in different groups an hour ago, and haven't just come near each other. A companion
// of either has fallen silent since the collar's latest report, and may have been all that showed
// their groups apart. `earlier` has the groups of every hour before this one.
pub spec fn has_lost_witness(
  seen: Sightings,
  earlier: [Groups],
  collar: Size,
  other: Size,
) -> Bool {
  hour = earlier.size
  hour > 0
    and not are_together(earlier[hour - 1], collar, other)
    and not seen.have_just_met(collar, other, hour)
    and any past in seen.gaps[hour][collar].from..hour {
      any lost in 0..seen.collar_count {
        falls_silent(seen.hours, lost, past + 1)
          and (are_together(earlier[past], lost, collar)
            or are_together(earlier[past], lost, other))
      }
    }
}

pub spec fn is_ahead(seen: Sightings, span: Hours, earlier: [Groups], collar: Size) -> Bool {
  opaque
  if crossings.gone_ahead(seen, earlier, span) returns found { found.has(collar) }
}

// The guest is meeting the host, but has left x behind, and that stays apart from y for the chosen
// time. x and y are from different groups, and neither has gone ahead of its own. A collar that's
// heard again doesn't object to its old companions.
pub spec fn hold_out(
  seen: Sightings,
  span: Hours,
  earlier: [Groups],
  x: Size,
  y: Size,
  guest: Size,
  host: Size,
  from: Size,
) -> Bool {
  opaque
  hour = earlier.size
  misses_meeting(seen, x, guest, host, from, hour, span)
    and lasts(seen, x, y, :apart, hour, span)
    and not (hour > 0 and are_together(earlier[hour - 1], x, y))
    and not is_ahead(seen, span, earlier, x)
    and not is_ahead(seen, span, earlier, y)
    and not is_back_with(earlier, y, guest)
}

// The groups of a and b hold two animals that stay apart, though those two meet from `from` on.
pub spec fn is_held_up(
  seen: Sightings,
  span: Hours,
  earlier: [Groups],
  now: Groups,
  a: Size,
  b: Size,
  from: Size,
) -> Bool {
  any x in 0..now.size {
    any y in 0..now.size {
      now[x] == now[a]
        and now[y] == now[b]
        and (hold_out(seen, span, earlier, x, y, a, b, from)
          or hold_out(seen, span, earlier, y, x, b, a, from))
    }
  }
}

// The groups of a and b hold two animals, from different groups an hour ago, whose chain may not
// last.
pub spec fn may_be_briefly_linked(
  seen: Sightings,
  span: Hours,
  earlier: [Groups],
  now: Groups,
  a: Size,
  b: Size,
) -> Bool {
  any x in 0..now.size {
    any y in 0..now.size {
      now[x] == now[a] and now[y] == now[b] and is_doubtful_pair(seen, span, earlier, x, y)
    }
  }
}

pub spec fn is_doubtful_pair(
  seen: Sightings,
  span: Hours,
  earlier: [Groups],
  x: Size,
  y: Size,
) -> Bool {
  opaque
  hour = earlier.size
  earlier.last() is some(last)
    and last.get(x) is some(some(here))
    and last.get(y) is some(some(there))
    and here != there
    and (chains.may_be_brief(seen, hour, span, x, y) or chains.may_be_brief(seen, hour, span, y, x))
}

// Collars that stay near each other for the chosen time are in one group, unless their two groups
// stay apart, or may only be briefly linked, or hold a pair that overrules them before that time is
// up, or may have until a silence.
pub spec fn are_meetings_shown(
  seen: Sightings,
  span: Hours,
  earlier: [Groups],
  now: Groups,
) -> Bool {
  hour = earlier.size
  every a in 0..now.size {
    every b in 0..a {
      every to in hour..seen.hours.size {
        if has_lasted(seen, a, b, :together, hour, to, span) {
          are_together(now, a, b)
            or has_lost_witness(seen, earlier, a, b)
            or has_lost_witness(seen, earlier, b, a)
            or is_held_up(seen, span, earlier, now, a, b, hour)
            or may_be_briefly_linked(seen, span, earlier, now, a, b)
            or any x in 0..now.size {
              any y in 0..now.size {
                now[x] == now[a]
                  and now[y] == now[b]
                  and overrules(seen, x, y, a, b, hour, hour, to)
              }
            }
        }
      }
    }
  }
}

// The two have been shown parting since the collar's latest report, and aren't near each other now.
pub spec fn have_parted(seen: Sightings, earlier: [Groups], collar: Size, other: Size) -> Bool {
  hour = earlier.size
  not is_seen(seen, collar, other, :together, hour)
    and any past in seen.gaps[hour][collar].from..hour {
      are_together(earlier[past], collar, other)
        and not are_together(earlier[hour - 1], collar, other)
    }
}

// Between two reports from beside a host, a collar is in the host's group, wherever that goes. The
// exceptions are that it's with a companion who's shown apart from that group in the same time, or
// that it was until a silence, or at a parting from the host, or that their groups stay apart or
// may only be briefly linked.
pub spec fn are_stays_shown(seen: Sightings, span: Hours, earlier: [Groups], now: Groups) -> Bool {
  hour = earlier.size
  every collar in 0..now.size {
    every host in 0..now.size {
      gap = seen.gaps[hour][collar]
      if gap.from <= hour < gap.to and reports_twice_beside(seen, collar, host, gap, span) {
        are_together(now, collar, host)
          or has_lost_witness(seen, earlier, collar, host)
          or have_parted(seen, earlier, collar, host)
          or is_held_up(seen, span, earlier, now, collar, host, gap.from)
          or may_be_briefly_linked(seen, span, earlier, now, collar, host)
          or any x in 0..now.size {
            x != collar
              and now[x] == now[collar]
              and (reports_away(seen, x, host, gap.from, gap.to) or any y in 0..now.size {
                now[y] == now[host] and overrules(seen, x, y, collar, host, hour, gap.from, gap.to)
              })
          }
      }
    }
  }
}

// The two have come together for the chosen time. Either they're near each other from this hour on,
// or the collar's reports keep coming from beside the other, starting now or at its latest. That
// report doesn't count if they've parted since, and nobody's silence may be what lets them meet.
pub spec fn have_met(
  seen: Sightings,
  span: Hours,
  earlier: [Groups],
  collar: Size,
  other: Size,
) -> Bool {
  opaque
  hour = earlier.size
  (lasts(seen, collar, other, :together, hour, span)
      or keeps_beside(seen, collar, other, hour, span))
    and not have_parted(seen, earlier, collar, other)
    and not has_lost_witness(seen, earlier, collar, other)
}

// The two were in one group an hour ago, or have met.
pub spec fn are_linked(seen: Sightings, span: Hours, earlier: [Groups], x: Size, y: Size) -> Bool {
  (earlier.last() is some(last) and are_together(last, x, y)) or have_met(seen, span, earlier, x, y)
}

// Two collars that were heard an hour ago are only in one group if a chain of its members links
// them. That is, however the group is cut between the two, some link crosses the cut.
pub spec fn are_reunions_real(
  seen: Sightings,
  span: Hours,
  earlier: [Groups],
  now: Groups,
) -> Bool {
  last = earlier.last() else return true
  every side: Set<Size> {
    every a in 0..now.size {
      every b in 0..now.size {
        if last[a] is not none
            and last[b] is not none
            and are_together(now, a, b)
            and side.has(a) != side.has(b) {
          any x in 0..now.size {
            any y in 0..now.size {
              now[x] == now[a]
                and now[y] == now[a]
                and side.has(x) != side.has(y)
                and are_linked(seen, span, earlier, x, y)
            }
          }
        }
      }
    }
  }
}

// For all that their reports show, x was with a when that met b, and y was with b. That's asked of
// neither if the other is being heard again among its old companions.
pub spec fn may_have_come(
  seen: Sightings,
  span: Hours,
  earlier: [Groups],
  x: Size,
  y: Size,
  a: Size,
  b: Size,
) -> Bool {
  hour = earlier.size
  (have_met(seen, span, earlier, a, b) or have_met(seen, span, earlier, b, a))
    and (not misses_meeting(seen, x, a, b, hour, hour, span) or is_back_with(earlier, y, a))
    and (not misses_meeting(seen, y, b, a, hour, hour, span) or is_back_with(earlier, x, b))
}

// The two weren't in one group an hour ago, and stay apart for the chosen time. Neither has gone
// ahead of its own group, and there's no meeting to which they may both have come.
pub spec fn must_stay_apart(
  seen: Sightings,
  span: Hours,
  earlier: [Groups],
  x: Size,
  y: Size,
) -> Bool {
  opaque
  hour = earlier.size
  lasts(seen, x, y, :apart, hour, span)
    and not (hour > 0 and are_together(earlier[hour - 1], x, y))
    and not is_ahead(seen, span, earlier, x)
    and not is_ahead(seen, span, earlier, y)
    and every a in 0..seen.collar_count {
      every b in 0..seen.collar_count { not may_have_come(seen, span, earlier, x, y, a, b) }
    }
}

// Animals that stay apart aren't put in one group, whoever goes between them. This covers the
// season's first hour, and a collar's first after silence.
pub spec fn are_kept_apart(seen: Sightings, span: Hours, earlier: [Groups], now: Groups) -> Bool {
  every x in 0..now.size {
    every y in 0..now.size {
      if must_stay_apart(seen, span, earlier, x, y) { not are_together(now, x, y) }
    }
  }
}

// The collar isn't silent, and its reports around this hour are at most `limit` hours apart.
pub spec fn is_well_heard(seen: Sightings, hour: Size, limit: Int, collar: Size) -> Bool {
  seen.hours[hour][collar] is not :silent and seen.gaps[hour][collar].hours() <= limit
}

pub spec fn draw_apart(seen: Sightings, x: Size, y: Size, hour: Size, span: Hours) -> Bool {
  opaque
  if moving_apart.for_chosen_time(seen, x, y, hour, span) returns found { found }
}

// The two have really moved apart, and their parting needn't wait for a follower's report.
pub spec fn clearly_part(seen: Sightings, x: Size, y: Size, hour: Size, span: Hours) -> Bool {
  draw_apart(seen, x, y, hour, span)
    and not may_wait(seen, x, y, hour, span)
    and not may_wait(seen, y, x, hour, span)
}

// The two are apart now, and when x next reports. If they were in one group, they stay apart for
// the chosen time. If that group has a collar that's heard less well, which might still be linking
// them or about to follow one, they also have to part clearly.
pub spec fn are_separated(
  seen: Sightings,
  hour: Size,
  span: Hours,
  before: [Size?],
  limit: Int,
  x: Size,
  y: Size,
) -> Bool {
  is_seen(seen, x, y, :apart, hour)
    and not stays.has_report_beside(seen, x, y, seen.gaps[hour][x].next_report(hour))
    and if are_together(before, x, y) {
      lasts(seen, x, y, :apart, hour, span)
        and (clearly_part(seen, x, y, hour, span) or every other in 0..seen.collar_count {
          if are_together(before, x, other) {
            seen.hours[hour][other] is :silent or is_well_heard(seen, hour, limit, other)
          }
        })
    }
}

// This side is separated from the rest, going by the collars that are well heard. Of the others it
// only asks what every split needs: no former companions on the two sides soon report together.
pub spec fn is_separate(
  seen: Sightings,
  hour: Size,
  span: Hours,
  before: [Size?],
  limit: Int,
  side: Set<Size>,
) -> Bool {
  opaque
  every x in 0..seen.collar_count {
    every y in 0..seen.collar_count {
      if side.has(x) != side.has(y) {
        not (are_together(before, x, y) and report_together(seen, x, y, hour, span))
          and if is_well_heard(seen, hour, limit, x) and is_well_heard(seen, hour, limit, y) {
            are_separated(seen, hour, span, before, limit, x, y)
          }
      }
    }
  }
}

// Well heard collars on the two sides of a separation are in different groups, from its first hour,
// whatever the collars that report less often do.
pub spec fn are_separations_shown(
  seen: Sightings,
  hour: Size,
  span: Hours,
  before: [Size?],
  now: Groups,
) -> Bool {
  every side: Set<Size> {
    every limit: Int {
      if is_separate(seen, hour, span, before, limit, side) {
        every x in 0..now.size {
          every y in 0..now.size {
            if is_well_heard(seen, hour, limit, x)
                and is_well_heard(seen, hour, limit, y)
                and side.has(x) != side.has(y)
                and before[x] is not none
                and before[y] is not none {
              now[x] != now[y]
            }
          }
        }
      }
    }
  }
}

// `now` keeps every rule, as the groups of the hour after `earlier`.
pub spec fn can_follow(seen: Sightings, span: Hours, earlier: [Groups], now: Groups) -> Bool {
  hour = earlier.size
  is_silence_listed(seen, hour, now)
    and are_meetings_shown(seen, span, earlier, now)
    and are_stays_shown(seen, span, earlier, now)
    and are_reunions_real(seen, span, earlier, now)
    and are_kept_apart(seen, span, earlier, now)
    and if hour > 0 {
      are_splits_lasting(seen, hour, span, earlier[hour - 1], now)
        and are_separations_shown(seen, hour, span, earlier[hour - 1], now)
    }
}

pub spec fn follows_rules(seen: Sightings, span: Hours, hours: [Groups]) -> Bool {
  (every groups in hours { groups.size == seen.collar_count })
    and every hour in 0..hours.size { can_follow(seen, span, hours[..hour], hours[hour]) }
}

// The plainest case, which shows that `is_separate` doesn't ask too much. If every collar on one
// side stays apart from every other for the chosen time, no group has collars from both.
pub proof fn lasting_separation_is_shown(
  seen: Sightings,
  span: Hours,
  hours: [Groups],
  hour: Size,
  side: Set<Size>,
  a: Size,
  b: Size,
) {
  require hours.size == seen.hours.size, follows_rules(seen, span, hours), 0 < hour < hours.size
  require max(a, b) < seen.collar_count, side.has(a) != side.has(b)
  require hours[hour - 1][a] is not none, hours[hour - 1][b] is not none
  require every x in 0..seen.collar_count {
    every y in 0..seen.collar_count {
      if side.has(x) != side.has(y)
          and seen.hours[hour][x] is not :silent
          and seen.hours[hour][y] is not :silent {
        lasts(seen, x, y, :apart, hour, span)
      }
    }
  }

  claim not are_together(hours[hour], a, b)

  prove is_silence_listed(seen, hour, hours[hour])
    and are_separations_shown(seen, hour, span, hours[hour - 1], hours[hour])
  prove every x in 0..seen.collar_count { seen.gaps[hour][x].hours() <= hours.size }
  prove every x in 0..seen.collar_count {
    every y in 0..seen.collar_count {
      if lasts(seen, x, y, :apart, hour, span) {
        not reports_beside(seen, x, y, hour, span)
          and not stays.has_report_beside(seen, x, y, seen.gaps[hour][x].next_report(hour))
      }
    }
  }

  prove is_separate(seen, hour, span, hours[hour - 1], hours.size, side)
}

// The plainest case, which shows that `must_stay_apart` doesn't ask too much. At an hour when every
// collar reports, two from different groups that stay apart are still in different groups, unless
// one has gone ahead of its own.
pub proof fn groups_that_stay_apart_never_reunite(
  seen: Sightings,
  span: Hours,
  hours: [Groups],
  hour: Size,
  x: Size,
  y: Size,
) {
  require hours.size == seen.hours.size, follows_rules(seen, span, hours), hour < hours.size
  require max(x, y) < seen.collar_count, lasts(seen, x, y, :apart, hour, span)
  require every sighting in seen.hours[hour] { sighting is :reported(_) }
  require hour == 0
    or (hours[hour - 1][x] is some(here) and hours[hour - 1][y] is some(there) and here != there)
  require not is_ahead(seen, span, hours[..hour], x), not is_ahead(seen, span, hours[..hour], y)
  claim not are_together(hours[hour], x, y)

  prove is_silence_listed(seen, hour, hours[hour])
    and are_kept_apart(seen, span, hours[..hour], hours[hour])
  prove every a in 0..seen.collar_count { seen.gaps[hour][a].from == hour }

  prove every a in 0..seen.collar_count {
    not is_back_with(hours[..hour], x, a) and not is_back_with(hours[..hour], y, a)
  }

  prove every c in 0..seen.collar_count {
    every a in 0..seen.collar_count {
      every b in 0..seen.collar_count {
        if is_seen(seen, c, a, :apart, hour) { misses_meeting(seen, c, a, b, hour, hour, span) }
      }
    }
  }

  prove is_seen(seen, x, y, :apart, hour)
  prove must_stay_apart(seen, span, hours[..hour], x, y)
}
