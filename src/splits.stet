// Whether a split between two collars, a and b, counts. It takes two witnesses: former companions
// x, in a's set, and y, in b's, whose reports show them staying apart. They may be a and b
// themselves.
part proofs/splits

import ./followers
import ./grouping { Groups, all_collars, are_together }
import ./moving_apart
import ./outlook { lasts, meet_within }
import ./partition { Partition }
import ./rules
import ./sightings { Sightings }
import ./stays { Stay }
import ./step { Step }

// How long two animals are apart, as far as their own collars say. It's `brief` if they seem to
// meet within the chosen time, and `unreported` if they seem to later, but before each has reported
// from elsewhere. Both that and `until` hold the hour of the meeting.
type Separation = brief | unreported(Size) | until(Size) | unending

fn separation_of(step: Step, a: Size, b: Size) -> Separation {
  require a < step.before.size, b < step.before.size
  claim if meet_within(step.seen, a, b, step.hour, step.span) { result is :brief }
  claim if lasts(step.seen, a, b, :apart, step.hour, step.span) { result is :unending }

  :ends(meeting) = step.outlook(a, b, :apart) else return :unending
  if meeting - step.hour <= step.span { return :brief }
  is_reported = outlook.of(step.seen, a, b, :apart, step.hour, 0) is :lasts(_)
  if is_reported { :until(meeting) } else { :unreported(meeting) }
}

data Split { a: Size, b: Size, separation: Separation }

// One pair of witnesses is enough, since in a large herd some collar is always about to fall
// silent.
pub fn is_seen(step: Step, hosts: Hosts, sets: Partition, a: Size, b: Size) -> Bool {
  require sets.labels.size == step.before.size, a < step.before.size, b < step.before.size
  claim if result { has_witnesses(step, sets, a, b) } else { has_no_clear_split(step, sets, a, b) }

  split = Split { a, b, separation: separation_of(step, a, b) }
  for x in 0..step.before.size {
    if not sets.are_joined(x, a) { continue }

    // This only saves time, since such an x is in no pair that shows the split.
    if split.separation is :brief and not step.is_better_heard(x, x, a, b) { continue }
    for y in 0..step.before.size {
      if sets.are_joined(y, b)
          and are_together(step.before, x, y)
          and is_shown_by(step, hosts, split, x, y)
          and not is_follower(step, a, x, y)
          and not is_follower(step, b, x, y) {
        return true
      }
    }
  }

  false
}

// Collars that report seldom can look apart when they aren't. So witnesses that are better heard
// than a and b are believed, whatever those two seem to do. Any others have to show the split while
// a and b are apart as well, by their own reports or by keeping with the witnesses.
inline fn is_shown_by(step: Step, hosts: Hosts, split: Split, x: Size, y: Size) -> Bool {
  if step.is_better_heard(x, y, split.a, split.b) {
    (seldom, _) = step.seen.seldom_first(split.a, split.b, step.hour)
    must_move = split.separation is not :unending and may_link(step, seldom, x, y)
    return known_apart_by(step, hosts, x, y, must_move) is not none
  }

  match split.separation {
    :brief => false
    :unreported(meeting) => is_vouched_for(step, split, x, y, meeting)
    :until(meeting) => {
      is_vouched_for(step, split, x, y, meeting)
        or (known_apart_by(step, hosts, x, y, must_move: true) is some(known) and known < meeting)
    }

    :unending => known_apart_by(step, hosts, x, y, must_move: false) is not none
  }
}

// The collar may be about to leave one of the two with the other, so their parting waits for it.
fn is_follower(step: Step, collar: Size, x: Size, y: Size) -> Bool {
  followers.is_awaited(step.seen, collar, x, y, step.hour, step.span)
    or followers.is_awaited(step.seen, collar, y, x, step.hour, step.span)
}

// The collar may be the link between x and y, unless they both report when it next does, and it's
// with just one of them.
fn may_link(step: Step, collar: Size, x: Size, y: Size) -> Bool {
  next = step.seen.hours.get(step.seen.gaps[step.hour][collar].to) else return true
  if next[x] is not :reported(_) or next[y] is not :reported(_) { return true }
  (next[collar].cluster() == next[x].cluster()) == (next[collar].cluster() == next[y].cluster())
}

// x and y stay apart, and that's known before a and b seem to meet. Until then, a keeps with x, and
// b with y.
fn is_vouched_for(step: Step, split: Split, x: Size, y: Size, meeting: Size) -> Bool {
  require x < step.before.size, y < step.before.size
  claim if result { rules.stay_apart(step.seen, x, y, step.hour, step.span) }

  can_tell_more(step, x, y, split.a, split.b)
    and step.known_by(x, y, :apart) is some(known)
    and known < meeting
    and moving_apart.between_reports(step.seen, x, y, step.hour, known)
    and keeps_with(step, split.a, x, known)
    and keeps_with(step, split.b, y, known)
}

// On migration, two seldom-heard collars may each have been wherever the other reports from. x and
// y can tell more if either is heard more often than its companion, or they report at the same
// hours.
fn can_tell_more(step: Step, x: Size, y: Size, a: Size, b: Size) -> Bool {
  step.gap(x) < step.gap(a)
    or step.gap(y) < step.gap(b)
    or step.seen.gaps[step.hour][x] == step.seen.gaps[step.hour][y]
}

// None of the collar's reports begins a lasting separation from the other, from now through its
// next one at the hour `to`.
fn keeps_with(step: Step, collar: Size, other: Size, to: Size) -> Bool {
  for hour in step.hour..min(step.seen.gaps[to][collar].next_report(to) + 1, step.seen.hours.size) {
    if step.seen.hours[hour][collar] is :reported(_)
        and outlook.of(step.seen, collar, other, :apart, hour, step.span) is :lasts(_) {
      return false
    }
  }

  true
}

// Returns the hour by which two animals are known to stay apart. With `must_move`, it isn't enough
// that their chain is broken, as it can be for days by one wild report from a seldom-heard link.
fn known_apart_by(step: Step, hosts: Hosts, x: Size, y: Size, must_move: Bool) -> Size? {
  require x < step.before.size, y < step.before.size
  claim if result is not none { rules.stay_apart(step.seen, x, y, step.hour, step.span) }
  claim if lasts(step.seen, x, y, :apart, step.hour, step.span)
      and (not must_move or rules.draw_apart(step.seen, x, y, step.hour, step.span)) {
    result is not none
  }

  if step.is_near_now(x, y) { return none }
  if step.known_by(x, y, :apart) is some(known)
      and (not must_move or moving_apart.for_chosen_time(step.seen, x, y, step.hour, step.span)) {
    return known
  }

  visit_known_by(step, hosts, x, y) else visit_known_by(step, hosts, y, x)
}

// For each collar, those outside its group that it may be staying with.
pub type Hosts = List<List<Size>>

pub fn possible_hosts(seen: Sightings, hour: Size, groups: Groups) -> Hosts {
  var hosts = List.filled(groups.size, List<Size>())
  var found = Map<(Size, Size, Size), List<Size>>()  // Most collars in a group have the same ones.
  for collar, group in groups {
    next = seen.gaps[hour][collar].next_report(hour)
    sightings = seen.hours.get(next) else continue
    cluster = sightings[collar].cluster() else continue
    beside = found.get_or_insert_by((group else continue, next, cluster), () => {
      all_collars(groups.size)
        .filter(host => groups[host] != group and sightings[host].cluster() == cluster)
    })

    for host in beside {
      hosts[collar].push(host)
      hosts[host].push(collar)
    }
  }

  hosts
}

// An animal can stay with another group though the reports are too few to show it apart from its
// companion. It has still left, if the companion stays apart from that group, and otherwise it
// would drag the two together, or be kept from its hosts. Returns the hour by which the better
// heard of the two pairs shows that.
fn visit_known_by(step: Step, hosts: Hosts, visitor: Size, other: Size) -> Size? {
  require visitor < step.before.size, other < step.before.size
  claim if result is not none {
    rules.is_visiting(step.seen, visitor, other, step.hour, step.span)
  }

  if stays.has_report_beside(step.seen, visitor, other, step.seen.gaps[step.hour][visitor].to) {
    return none
  }

  for host in hosts[visitor] {
    if not step.is_near_now(other, host)
        and step.known_by(other, host, :apart) is some(known)
        and (step.stay(visitor, host) else visit_seen_by(step, host, visitor, other))
          is some(stay) {
      return if step.is_better_heard(other, host, visitor, host) { known } else { stay.to }
    }
  }

  none
}

// The host's reports can show a visit too, if the visitor reports away from the other in that time,
// and none of the host's companions reports away from the visitor.
fn visit_seen_by(step: Step, host: Size, visitor: Size, other: Size) -> Stay? {
  stay = try step.stay(host, visitor)
  if not outlook.is_reported_away(step.seen, visitor, other, step.hour, stay.to) { return none }
  for x in 0..step.before.size {
    if are_together(step.before, x, host)
        and outlook.is_reported_away(step.seen, x, visitor, stay.from, stay.to) {
      return none
    }
  }

  stay
}
