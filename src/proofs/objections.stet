// What it means for two sets to hold a pair that objects to their meeting.
part of objections

pub spec fn lists_ahead(step: Step, ahead: Set<Size>) -> Bool {
  every collar: Size {
    ahead.has(collar) == rules.is_ahead(step.seen, step.span, step.earlier, collar)
  }
}

// Some pair overrules the meeting, or holds out against it.
pub spec fn is_opposed(step: Step, sets: Partition, meeting: Meeting) -> Bool {
  has_objectors(step, sets, meeting.guest, meeting.host, meeting.from, meeting.to)
    or is_held_up(step, sets, meeting.guest, meeting.host, meeting.from)
}

pub spec fn is_unopposed(step: Step, sets: Partition, guest: Size, host: Size) -> Bool {
  has_no_clear_objection(step, sets, guest, host)
    and not is_held_up(step, sets, guest, host, step.hour)
}

pub spec fn has_objectors(
  step: Step,
  sets: Partition,
  a: Size,
  b: Size,
  from: Int,
  to: Int,
) -> Bool {
  any x in 0..step.before.size {
    any y in 0..step.before.size {
      sets.are_joined(x, a)
        and sets.are_joined(y, b)
        and rules.overrules(step.seen, x, y, a, b, step.hour, from, to)
    }
  }
}

pub spec fn has_holdouts(step: Step, sets: Partition, guest: Size, host: Size, from: Size) -> Bool {
  any x in 0..step.before.size {
    any y in 0..step.before.size {
      sets.are_joined(x, guest)
        and sets.are_joined(y, host)
        and rules.hold_out(step.seen, step.span, step.earlier, x, y, guest, host, from)
    }
  }
}

pub spec fn is_held_up(step: Step, sets: Partition, a: Size, b: Size, from: Size) -> Bool {
  has_holdouts(step, sets, a, b, from) or has_holdouts(step, sets, b, a, from)
}

// No better heard pair in the sets of a and b is apart at this hour.
pub spec fn has_no_clear_objection(step: Step, sets: Partition, a: Size, b: Size) -> Bool {
  every x in 0..step.before.size {
    every y in 0..step.before.size {
      if sets.are_joined(x, a) and sets.are_joined(y, b) and step.is_better_heard(x, y, a, b) {
        not is_seen(step.seen, x, y, :apart, step.hour)
      }
    }
  }
}

// Looking further back can only find more reports from elsewhere.
proof fn earlier_start_holds_up_more(step: Step, sets: Partition, a: Size, b: Size, from: Size) {
  require sets.labels.size == step.before.size, max(a, b) < step.before.size
  claim if is_held_up(step, sets, a, b, step.hour) { is_held_up(step, sets, a, b, from) }
}
