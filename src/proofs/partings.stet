// What keeping companions together makes true of the sets, on the way to rules.stet.
part of partings

pub spec fn keeps(step: Step, sets: Partition, a: Size, b: Size) -> Bool {
  if are_together(step.before, a, b)
      and rules.report_together(step.seen, a, b, step.hour, step.span) {
    sets.are_joined(a, b)
  }
}

pub spec fn accounts_for(step: Step, sets: Partition, a: Size, b: Size) -> Bool {
  if are_together(step.before, a, b) {
    sets.are_joined(a, b) or splits.has_witnesses(step, sets, a, b)
  }
}

// While only companions that report together are joined, no collar at all is on the wrong side.
spec fn respects_separations(step: Step, sets: Partition) -> Bool {
  every side: Set<Size> {
    every limit: Int {
      if step.is_separate(limit, side) { sets.respects(side) }
    }
  }
}

// If a and b are well heard they're on the two sides themselves. If not, x and y are better heard.
proof fn unseen_split_is_no_separation(step: Step, sets: Partition, a: Size, b: Size) {
  require step.has_only_companions(sets), step.keeps_separations(sets), max(a, b) < step.before.size
  require are_together(step.before, a, b), splits.has_no_clear_split(step, sets, a, b)
  claim step.can_merge(sets, a, b)
}

pub proof fn splits_are_lasting(step: Step, parted: Partition, sets: Partition, groups: Groups) {
  require step.shows(sets, groups),
    grew(parted, sets),
    every a in 0..groups.size {
      every b in 0..a {
        keeps(step, parted, a, b) and accounts_for(step, parted, a, b)
      }
    }

  claim if step.earlier.last() is some(last) {
    rules.are_splits_lasting(step.seen, step.hour, step.span, last, groups)
  }
}
