// When two animals leave side by side, one's straight line can set out before the other's last
// report from home. Their parting waits for that report, or they'd be shown leaving one at a time.
import ./outlook { Hours, lasts }
import ./sightings { Sightings }
import ./stays { has_report_beside }

// A collar that may be about to leave with another, after it reports at the hour `report`.
pub data Follower { collar: Size, report: Size }

// The collar reports from this hour on, but before the leader next does. It may be following if its
// report after that is from where the leader may be.
pub fn find(seen: Sightings, collar: Size, leader: Size, hour: Size) -> Follower? {
  next = seen.gaps[hour][leader].next_report(hour)
  if next == hour { return none }
  gap = seen.gaps[next - 1][collar]
  if gap.from < hour or gap.to == seen.hours.size or seen.hours[gap.to - 1][collar] is :silent {
    return none
  }

  is_elsewhere = outlook.is_reported_away(seen, collar, leader, gap.to, gap.to)
    and seen.is_off_route(collar, leader, gap.to)
  if is_elsewhere { none } else { Follower { collar, report: gap.from } }
}

// Before x next reports, a collar reports from beside y, and its next report isn't from there. x
// and y stay apart from the hour after that too.
pub spec fn may_wait(seen: Sightings, x: Size, y: Size, hour: Size, span: Hours) -> Bool {
  opaque
  hour < seen.hours.size and max(x, y) < seen.collar_count and any collar in 0..seen.collar_count {
    any report in hour..seen.gaps[hour][x].next_report(hour) {
      has_report_beside(seen, collar, y, report)
        and not has_report_beside(seen, collar, y, seen.gaps[report][collar].to)
        and lasts(seen, x, y, :apart, report + 1, span)
    }
  }
}

// Whether x's parting from y waits for the follower. It doesn't if that would lose the parting.
pub fn Follower.holds_up(self, seen: Sightings, x: Size, y: Size, hour: Size, span: Hours) -> Bool {
  claim if result { may_wait(seen, x, y, hour, span) and y != @collar }

  next = seen.gaps[@report][@collar].to
  y != @collar
    and hour <= @report < seen.gaps[hour][x].next_report(hour)
    and has_report_beside(seen, @collar, y, @report)
    and not has_report_beside(seen, @collar, y, next)
    and outlook.of(seen, x, y, :apart, @report + 1, span) is :lasts(_)
}
