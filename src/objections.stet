// Finds two collars whose reports stand in the way of a meeting between their sets. They either
// overrule it, or hold out against it.
part proofs/objections

import ./crossings
import ./grouping { are_together }
import ./outlook { is_seen }
import ./partition { Partition }
import ./rules
import ./step { Step }

// Two collars from different sets, which are seen to meet from the hour `from` through `to`.
pub data Meeting { guest: Size, host: Size, from: Size, to: Size }

fn Meeting.reversed(self) -> Meeting { Meeting { ..self, guest: @host, host: @guest } }

pub data Objectors { x: Size, y: Size }

// A collar that's seldom heard may be on the wrong side, or ahead of its own, or only report while
// two groups brush past each other. So its meeting waits if x and y, from the two sets, are heard
// more often, and are apart now or report apart during it.
inline fn overrule(step: Step, sets: Partition, meeting: Meeting, x: Size, y: Size) -> Bool {
  sets.are_joined(x, meeting.guest)
    and sets.are_joined(y, meeting.host)
    and step.is_better_heard(x, y, meeting.guest, meeting.host)
    and are_shown_apart(step, x, y, meeting.from, meeting.to)
}

// x and y are apart now, or report apart from `from` through `to`.
fn are_shown_apart(step: Step, x: Size, y: Size, from: Size, to: Size) -> Bool {
  now = outlook.relation_at(step.seen, x, y, step.hour) else return false
  now is :apart
    or outlook.is_reported_away(step.seen, x, y, from, to)
    or outlook.is_reported_away(step.seen, y, x, from, to)
}

fn find_overruling(step: Step, sets: Partition, meeting: Meeting) -> Objectors? {
  require sets.labels.size == step.before.size, max(meeting.guest, meeting.host) < step.before.size
  require meeting.to < step.seen.hours.size
  claim if result is not none {
    has_objectors(step, sets, meeting.guest, meeting.host, meeting.from, meeting.to)
  } else {
    has_no_clear_objection(step, sets, meeting.guest, meeting.host)
  }

  for x in 0..step.before.size {
    // This only saves time, since such an x is in no pair that overrules.
    if not sets.are_joined(x, meeting.guest)
        or not step.is_better_heard(x, x, meeting.guest, meeting.host) {
      continue
    }

    for y in 0..step.before.size {
      if overrule(step, sets, meeting, x, y) { return Objectors { x, y } }
    }
  }

  none
}

// The guest has left x behind in its set. `ahead` has those who are only in their group until
// others follow them, and so never hold out.
inline fn is_left_behind(
  step: Step,
  ahead: Set<Size>,
  sets: Partition,
  meeting: Meeting,
  x: Size,
) -> Bool {
  Meeting { guest, host, from, .. } = meeting
  sets.are_joined(x, guest)
    and not ahead.has(x)
    and crossings.is_left_behind(step.seen, x, guest, host, from, step.hour, step.span)
}

// y is in the host's set, and x stays apart from it.
inline fn stays_away(
  step: Step,
  ahead: Set<Size>,
  sets: Partition,
  meeting: Meeting,
  x: Size,
  y: Size,
) -> Bool {
  sets.are_joined(y, meeting.host)
    and not are_together(step.before, x, y)
    and not ahead.has(y)
    and step.known_by(x, y, :apart) is not none
    and not crossings.is_heard_again_with(step.earlier, y, meeting.guest)
}

// Returns an animal that the guest has left behind, and one that it stays away from. Staying apart
// isn't enough, since seldom-heard collars can seem to in one herd.
fn find_holdouts(step: Step, ahead: Set<Size>, sets: Partition, meeting: Meeting) -> Objectors? {
  require sets.labels.size == step.before.size, max(meeting.guest, meeting.host) < step.before.size
  proved require lists_ahead(step, ahead)
  claim (result is not none) == has_holdouts(step, sets, meeting.guest, meeting.host, meeting.from)

  for x in 0..step.before.size {
    if not is_left_behind(step, ahead, sets, meeting, x) { continue }
    for y in 0..step.before.size {
      if stays_away(step, ahead, sets, meeting, x, y) { return Objectors { x, y } }
    }
  }

  none
}

pub fn find(step: Step, ahead: Set<Size>, sets: Partition, meeting: Meeting) -> Objectors? {
  require sets.labels.size == step.before.size, max(meeting.guest, meeting.host) < step.before.size
  require meeting.to < step.seen.hours.size
  proved require lists_ahead(step, ahead)
  claim if result is not none {
    is_opposed(step, sets, meeting)
  } else {
    is_unopposed(step, sets, meeting.guest, meeting.host)
  }

  proof earlier_start_holds_up_more(step, sets, meeting.guest, meeting.host, meeting.from)
  find_overruling(step, sets, meeting)
    else find_holdouts(step, ahead, sets, meeting)
    else find_holdouts(step, ahead, sets, meeting.reversed())
}

// Whether any of these pairs objects. That's much quicker than to search both sets.
pub fn has_one_among(
  step: Step,
  ahead: Set<Size>,
  sets: Partition,
  meeting: Meeting,
  pairs: [Objectors],
) -> Bool {
  require sets.labels.size == step.before.size, max(meeting.guest, meeting.host) < step.before.size
  require meeting.to < step.seen.hours.size
  proved require lists_ahead(step, ahead)
  claim if result { is_opposed(step, sets, meeting) }

  back = meeting.reversed()
  for Objectors { x, y } in pairs {
    if overrule(step, sets, meeting, x, y)
        or (is_left_behind(step, ahead, sets, meeting, x)
          and stays_away(step, ahead, sets, meeting, x, y))
        or (is_left_behind(step, ahead, sets, back, x)
          and stays_away(step, ahead, sets, back, x, y)) {
      return true
    }
  }

  false
}
