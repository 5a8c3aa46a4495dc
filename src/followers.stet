// When two animals leave side by side, one's straight line can set out before the other's last
// report from home. Their parting waits for that report, or they'd be shown leaving one at a time.
import ./outlook { Hours, lasts }
import ./sightings { Sightings }
import ./stays { has_report_beside }

// Before x next reports, a collar reports from beside y, and its next report isn't from there. x
// and y stay apart from the hour after that too.
pub spec fn may_wait(seen: Sightings, x: Size, y: Size, hour: Size, span: Hours) -> Bool {
  opaque
  hour < seen.hours.size and max(x, y) < seen.collar_count and any collar in 0..seen.collar_count {
    any report in hour..seen.gaps[hour][x].next_report(hour) {
      has_report_beside(seen, collar, y, report)
        and not has_report_beside(seen, collar, y, seen.gaps[report][collar].to)
        and lasts(seen, x, y, :apart, report + 1, span)
    }
  }
}

// Whether x's parting from y waits for this collar, whose report after the one from beside y is
// from where x may be. It doesn't if that would lose the parting.
pub fn is_awaited(
  seen: Sightings,
  collar: Size,
  x: Size,
  y: Size,
  hour: Size,
  span: Hours,
) -> Bool {
  require max(collar, max(x, y)) < seen.collar_count, hour < seen.hours.size
  claim if result {
    may_wait(seen, x, y, hour, span) and collar != x and collar != y
  }

  due = seen.gaps[hour][x].next_report(hour)
  if due == hour or collar == x or collar == y { return false }
  report = Size(seen.gaps[due - 1][collar].from)
  next = seen.gaps[report][collar].to
  report >= hour
    and next < seen.hours.size
    and seen.hours[next - 1][collar] is not :silent
    and has_report_beside(seen, collar, y, report)
    and not has_report_beside(seen, collar, y, next)
    and not (outlook.is_reported_away(seen, collar, x, next, next)
      and seen.is_off_route(collar, x, next))
    and outlook.of(seen, x, y, :apart, report + 1, span) is :lasts(_)
}
