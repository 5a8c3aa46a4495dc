// What joining those that meet makes true of the sets, on the way to rules.stet.
part of meetings

spec fn is_side(step: Step, sets: Partition, collar: Size, side: [Size]) -> Bool {
  every other in side {
    other < step.before.size and sets.are_joined(other, collar) and step.before[other] is not none
  }
}

spec fn may_be_briefly_linked(step: Step, sets: Partition, a: Size, b: Size) -> Bool {
  any x in 0..step.before.size {
    any y in 0..step.before.size {
      sets.are_joined(x, a)
        and sets.are_joined(y, b)
        and step.is_heard(x)
        and step.is_heard(y)
        and rules.is_doubtful_pair(step.seen, step.span, step.earlier, x, y)
    }
  }
}

pub spec fn unites(step: Step, sets: Partition, a: Size, b: Size) -> Bool {
  every to in step.hour..step.seen.hours.size {
    if has_lasted(step.seen, a, b, :together, step.hour, to, step.span) {
      sets.are_joined(a, b)
        or rules.has_lost_witness(step.seen, step.earlier, a, b)
        or rules.has_lost_witness(step.seen, step.earlier, b, a)
        or has_objectors(step, sets, a, b, step.hour, to)
        or is_held_up(step, sets, a, b, step.hour)
        or may_be_briefly_linked(step, sets, a, b)
    }
  }
}

spec fn has_absentee(
  step: Step,
  sets: Partition,
  collar: Size,
  host: Size,
  from: Int,
  to: Int,
) -> Bool {
  any x in 0..step.before.size {
    x != collar
      and sets.are_joined(x, collar)
      and step.is_heard(x)
      and reports_away(step.seen, x, host, from, to)
  }
}

pub spec fn shows_stay(step: Step, sets: Partition, collar: Size, host: Size) -> Bool {
  gap = step.seen.gaps[step.hour][collar]
  if reports_twice_beside(step.seen, collar, host, gap, step.span) {
    sets.are_joined(collar, host)
      or rules.has_lost_witness(step.seen, step.earlier, collar, host)
      or rules.have_parted(step.seen, step.earlier, collar, host)
      or has_absentee(step, sets, collar, host, gap.from, gap.to)
      or has_objectors(step, sets, collar, host, gap.from, gap.to)
      or is_held_up(step, sets, collar, host, gap.from)
      or may_be_briefly_linked(step, sets, collar, host)
  }
}

spec fn is_link(step: Step, x: Size, y: Size) -> Bool {
  step.is_heard(x)
    and step.is_heard(y)
    and rules.are_linked(step.seen, step.span, step.earlier, x, y)
}

// A link in a's set has just one end on this side.
spec fn has_crossing(step: Step, sets: Partition, a: Size, side: Set<Size>) -> Bool {
  any x in 0..step.before.size {
    any y in 0..step.before.size {
      sets.are_joined(x, a)
        and sets.are_joined(y, a)
        and side.has(x) != side.has(y)
        and is_link(step, x, y)
    }
  }
}

// Each set is held together by links.
pub spec fn is_linked(step: Step, sets: Partition) -> Bool {
  opaque
  sets.labels.size == step.before.size and every side: Set<Size> {
    every a in 0..step.before.size {
      every b in 0..step.before.size {
        if sets.are_joined(a, b) and side.has(a) != side.has(b) {
          has_crossing(step, sets, a, side)
        }
      }
    }
  }
}

// `later` has the sets of `earlier`, with a's and b's made into one.
spec fn is_merger(earlier: Partition, later: Partition, a: Size, b: Size) -> Bool {
  max(a, b) < earlier.labels.size
    and later.labels.size == earlier.labels.size
    and every collar in 0..earlier.labels.size {
      later.labels[collar]
        == if earlier.are_joined(collar, b) { earlier.labels[a] } else { earlier.labels[collar] }
    }
}

proof fn merger_stays_linked(step: Step, earlier: Partition, later: Partition, a: Size, b: Size) {
  require is_linked(step, earlier), is_merger(earlier, later, a, b), is_link(step, b, a)
  claim is_linked(step, later)
}

pub proof fn links_make_real_reunions(step: Step, met: Partition, sets: Partition, groups: Groups) {
  require is_linked(step, met),
    grew(met, sets),
    step.shows(sets, groups),
    step.has_no_new_reunion(met, sets)
  claim rules.are_reunions_real(step.seen, step.span, step.earlier, groups)
}

proof fn holdouts_are_in_groups(step: Step, sets: Partition, groups: Groups) {
  require step.shows(sets, groups)
  claim every a in 0..groups.size {
    every b in 0..groups.size {
      if step.is_heard(a) and step.is_heard(b) and may_be_briefly_linked(step, sets, a, b) {
        rules.may_be_briefly_linked(step.seen, step.span, step.earlier, groups, a, b)
      }
    }
  }

  claim every a in 0..groups.size {
    every b in 0..groups.size {
      every from: Size {
        if step.is_heard(a) and step.is_heard(b) and is_held_up(step, sets, a, b, from) {
          rules.is_held_up(step.seen, step.span, step.earlier, groups, a, b, from)
        }
      }
    }
  }
}

pub proof fn growth_keeps_meetings(step: Step, earlier: Partition, later: Partition) {
  require earlier.labels.size == step.before.size, grew(earlier, later)
  require every a in 0..step.before.size {
    every b in 0..a { unites(step, earlier, a, b) }
  }

  claim every a in 0..step.before.size {
    every b in 0..a { unites(step, later, a, b) }
  }
}

pub proof fn meetings_are_shown(step: Step, sets: Partition, groups: Groups) {
  require step.shows(sets, groups),
    every a in 0..groups.size {
      every b in 0..a { unites(step, sets, a, b) }
    }

  claim rules.are_meetings_shown(step.seen, step.span, step.earlier, groups)

  holdouts_are_in_groups(step, sets, groups)
  prove every a in 0..groups.size {
    every b in 0..a {
      every to in step.hour..step.seen.hours.size {
        if has_lasted(step.seen, a, b, :together, step.hour, to, step.span) {
          is_seen(step.seen, a, b, :together, step.hour)
        }
      }
    }
  }

  prove every a in 0..groups.size {
    every b in 0..a {
      every to in step.hour..step.seen.hours.size {
        if is_seen(step.seen, a, b, :together, step.hour)
            and has_objectors(step, sets, a, b, step.hour, to) {
          any x in 0..groups.size {
            any y in 0..groups.size {
              groups[x] == groups[a]
                and groups[y] == groups[b]
                and rules.overrules(step.seen, x, y, a, b, step.hour, step.hour, to)
            }
          }
        }
      }
    }
  }
}

pub proof fn stays_are_shown(step: Step, sets: Partition, groups: Groups) {
  require step.shows(sets, groups),
    every collar in 0..groups.size {
      every host in 0..groups.size { shows_stay(step, sets, collar, host) }
    }

  claim rules.are_stays_shown(step.seen, step.span, step.earlier, groups)

  holdouts_are_in_groups(step, sets, groups)
}

// Both are heard, and they're in one cluster now or when the collar next reports.
spec fn seem_to_meet(step: Step, collar: Size, other: Size) -> Bool {
  step.is_heard(collar)
    and step.is_heard(other)
    and (is_seen(step.seen, collar, other, :together, step.hour)
      or stays.has_report_beside(
        step.seen,
        collar,
        other,
        step.seen.gaps[step.hour][collar].next_report(step.hour),
      ))
}

proof fn meeting_is_no_separation(step: Step, sets: Partition, a: Size, b: Size) {
  require sets.labels.size == step.before.size,
    step.keeps_separations(sets),
    max(a, b) < step.before.size
  require seem_to_meet(step, a, b), has_no_clear_objection(step, sets, a, b)
  claim step.can_merge(sets, a, b)
}

proof fn companions_need_not_part(step: Step, sets: Partition) {
  require step.has_only_companions(sets)
  claim step.joins_none_apart(sets)
}

proof fn meeting_joins_none_apart(step: Step, sets: Partition, a: Size, b: Size) {
  require sets.labels.size == step.before.size, max(a, b) < step.before.size
  require rules.have_met(step.seen, step.span, step.earlier, a, b),
    not is_held_up(step, sets, a, b, step.hour)
  claim step.can_be_one(sets, a, b)

  prove every x in 0..step.before.size {
    every y in 0..step.before.size {
      if sets.are_joined(x, a) and sets.are_joined(y, b) {
        not step.must_stay_apart(x, y) and not step.must_stay_apart(y, x)
      }
    }
  } by {
    apartness_is_mutual(step, x, y)
    prove not rules.hold_out(step.seen, step.span, step.earlier, x, y, a, b, step.hour)
    prove not rules.hold_out(step.seen, step.span, step.earlier, y, x, b, a, step.hour)
    prove rules.may_have_come(step.seen, step.span, step.earlier, x, y, a, b)
      == rules.may_have_come(step.seen, step.span, step.earlier, y, x, b, a)
  }
}
