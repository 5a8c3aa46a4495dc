// What the stages of an hour's grouping keep true of the sets, on the way to rules.stet.
part of step

// Until the meetings are added, only animals of one former group are joined.
pub spec fn Step.has_only_companions(self, sets: Partition) -> Bool {
  sets.labels.size == @before.size and every a in 0..@before.size {
    every b in 0..@before.size {
      if a != b and sets.are_joined(a, b) { are_together(@before, a, b) }
    }
  }
}

pub spec fn Step.has_no_new_reunion(self, earlier: Partition, later: Partition) -> Bool {
  every a in 0..@before.size {
    every b in 0..@before.size {
      if @before[a] is not none and @before[b] is not none and later.are_joined(a, b) {
        earlier.are_joined(a, b)
      }
    }
  }
}

// The groups are the sets, less the silent.
pub spec fn Step.shows(self, sets: Partition, groups: Groups) -> Bool {
  sets.labels.size == @before.size
    and rules.is_silence_listed(@seen, @hour, groups)
    and every collar in 0..groups.size {
      if @is_heard(collar) { groups[collar] == sets.labels[collar] }
    }
}

pub spec fn Step.is_separate(self, limit: Int, side: Set<Size>) -> Bool {
  @hour > 0 and rules.is_separate(@seen, @hour, @span, @earlier[@hour - 1], limit, side)
}

spec fn Step.is_well_heard(self, limit: Int, collar: Size) -> Bool {
  rules.is_well_heard(@seen, @hour, limit, collar)
}

// Both are well heard, and just one is on this side.
spec fn Step.are_opposed(self, limit: Int, side: Set<Size>, x: Size, y: Size) -> Bool {
  @is_well_heard(limit, x) and @is_well_heard(limit, y) and side.has(x) != side.has(y)
}

spec fn Step.keeps_apart(self, sets: Partition, limit: Int, side: Set<Size>) -> Bool {
  sets.labels.size == @before.size and every x in 0..@before.size {
    every y in 0..@before.size {
      if @are_opposed(limit, side, x, y) { not sets.are_joined(x, y) }
    }
  }
}

pub spec fn Step.keeps_separations(self, sets: Partition) -> Bool {
  opaque
  every side: Set<Size> {
    every limit: Int {
      if @is_separate(limit, side) { @keeps_apart(sets, limit, side) }
    }
  }
}

// No separation has well heard collars of a's set and of b's on its two sides.
pub spec fn Step.can_merge(self, sets: Partition, a: Size, b: Size) -> Bool {
  every side: Set<Size> {
    every limit: Int {
      every x in 0..@before.size {
        every y in 0..@before.size {
          if @is_separate(limit, side) and sets.are_joined(x, a) and sets.are_joined(y, b) {
            not @are_opposed(limit, side, x, y)
          }
        }
      }
    }
  }
}

pub proof fn separations_are_shown(step: Step, met: Partition, sets: Partition, groups: Groups) {
  require step.keeps_separations(met),
    met.labels.size == groups.size,
    step.shows(sets, groups),
    step.has_no_new_reunion(met, sets)
  claim if step.earlier.last() is some(last) {
    rules.are_separations_shown(step.seen, step.hour, step.span, last, groups)
  }
}

pub spec fn Step.must_stay_apart(self, x: Size, y: Size) -> Bool {
  rules.must_stay_apart(@seen, @span, @earlier, x, y)
}

pub spec fn Step.joins_none_apart(self, sets: Partition) -> Bool {
  opaque
  sets.labels.size == @before.size and every x in 0..@before.size {
    every y in 0..@before.size {
      if @must_stay_apart(x, y) { not sets.are_joined(x, y) }
    }
  }
}

// No collar in a's set has to stay apart from one in b's.
pub spec fn Step.can_be_one(self, sets: Partition, a: Size, b: Size) -> Bool {
  every x in 0..@before.size {
    every y in 0..@before.size {
      if sets.are_joined(x, a) and sets.are_joined(y, b) {
        not @must_stay_apart(x, y) and not @must_stay_apart(y, x)
      }
    }
  }
}

pub proof fn apartness_is_mutual(step: Step, x: Size, y: Size) {
  require max(x, y) < step.before.size
  claim lasts(step.seen, x, y, :apart, step.hour, step.span)
    == lasts(step.seen, y, x, :apart, step.hour, step.span)
}
