// What each pass of an hour's grouping makes true of the sets, on the way to rules.stet.
part of grouping

spec fn Step.keeps(self, sets: Partition, a: Size, b: Size) -> Bool {
  if are_together(@before, a, b) and rules.report_together(@seen, a, b, @hour, @span) {
    sets.are_joined(a, b)
  }
}

spec fn Step.has_witnesses(self, sets: Partition, a: Size, b: Size) -> Bool {
  any x in 0..@before.size {
    any y in 0..@before.size {
      sets.are_joined(x, a)
        and sets.are_joined(y, b)
        and are_together(@before, x, y)
        and rules.shows_split(@seen, x, y, a, b, @hour, @span)
    }
  }
}

spec fn Step.accounts_for(self, sets: Partition, a: Size, b: Size) -> Bool {
  if are_together(@before, a, b) { sets.are_joined(a, b) or @has_witnesses(sets, a, b) }
}

spec fn Step.has_objectors(self, sets: Partition, a: Size, b: Size, from: Int, to: Int) -> Bool {
  any x in 0..@before.size {
    any y in 0..@before.size {
      sets.are_joined(x, a)
        and sets.are_joined(y, b)
        and rules.overrules(@seen, x, y, a, b, @hour, from, to)
    }
  }
}

spec fn Step.has_holdouts(self, sets: Partition, guest: Size, host: Size, from: Size) -> Bool {
  any x in 0..@before.size {
    any y in 0..@before.size {
      sets.are_joined(x, guest)
        and sets.are_joined(y, host)
        and rules.hold_out(@seen, @span, @earlier, x, y, guest, host, from)
    }
  }
}

spec fn Step.is_held_up(self, sets: Partition, a: Size, b: Size, from: Size) -> Bool {
  @has_holdouts(sets, a, b, from) or @has_holdouts(sets, b, a, from)
}

spec fn Step.is_side(self, sets: Partition, collar: Size, side: [Size]) -> Bool {
  every other in side {
    other < @before.size and sets.are_joined(other, collar) and @before[other] is not none
  }
}

spec fn Step.may_be_briefly_linked(self, sets: Partition, a: Size, b: Size) -> Bool {
  any x in 0..@before.size {
    any y in 0..@before.size {
      sets.are_joined(x, a)
        and sets.are_joined(y, b)
        and @is_heard(x)
        and @is_heard(y)
        and rules.is_doubtful_pair(@seen, @span, @earlier, x, y)
    }
  }
}

spec fn Step.unites(self, sets: Partition, a: Size, b: Size) -> Bool {
  every to in @hour..@seen.hours.size {
    if has_lasted(@seen, a, b, :together, @hour, to, @span) {
      sets.are_joined(a, b)
        or rules.has_lost_witness(@seen, @earlier, a, b)
        or rules.has_lost_witness(@seen, @earlier, b, a)
        or @has_objectors(sets, a, b, @hour, to)
        or @is_held_up(sets, a, b, @hour)
        or @may_be_briefly_linked(sets, a, b)
    }
  }
}

spec fn Step.has_absentee(
  self,
  sets: Partition,
  collar: Size,
  host: Size,
  from: Int,
  to: Int,
) -> Bool {
  any x in 0..@before.size {
    x != collar
      and sets.are_joined(x, collar)
      and @is_heard(x)
      and reports_away(@seen, x, host, from, to)
  }
}

spec fn Step.shows_stay(self, sets: Partition, collar: Size, host: Size) -> Bool {
  gap = @seen.gaps[@hour][collar]
  if reports_twice_beside(@seen, collar, host, gap, @span) {
    sets.are_joined(collar, host)
      or rules.has_lost_witness(@seen, @earlier, collar, host)
      or rules.have_parted(@seen, @earlier, collar, host)
      or @has_absentee(sets, collar, host, gap.from, gap.to)
      or @has_objectors(sets, collar, host, gap.from, gap.to)
      or @is_held_up(sets, collar, host, gap.from)
      or @may_be_briefly_linked(sets, collar, host)
  }
}

// Until the meetings are added, only animals of one former group are joined.
spec fn Step.has_only_companions(self, sets: Partition) -> Bool {
  sets.labels.size == @before.size and every a in 0..@before.size {
    every b in 0..@before.size {
      if a != b and sets.are_joined(a, b) { are_together(@before, a, b) }
    }
  }
}

spec fn Step.is_link(self, x: Size, y: Size) -> Bool {
  @is_heard(x) and @is_heard(y) and rules.are_linked(@seen, @span, @earlier, x, y)
}

// A link in a's set has just one end on this side.
spec fn Step.has_crossing(self, sets: Partition, a: Size, side: Set<Size>) -> Bool {
  any x in 0..@before.size {
    any y in 0..@before.size {
      sets.are_joined(x, a)
        and sets.are_joined(y, a)
        and side.has(x) != side.has(y)
        and @is_link(x, y)
    }
  }
}

// Each set is held together by links.
spec fn Step.is_linked(self, sets: Partition) -> Bool {
  opaque
  sets.labels.size == @before.size and every side: Set<Size> {
    every a in 0..@before.size {
      every b in 0..@before.size {
        if sets.are_joined(a, b) and side.has(a) != side.has(b) { @has_crossing(sets, a, side) }
      }
    }
  }
}

// `later` has the sets of `earlier`, with a's and b's made into one.
spec fn is_merger(earlier: Partition, later: Partition, a: Size, b: Size) -> Bool {
  max(a, b) < earlier.labels.size
    and later.labels.size == earlier.labels.size
    and every collar in 0..earlier.labels.size {
      later.labels[collar]
        == if earlier.are_joined(collar, b) { earlier.labels[a] } else { earlier.labels[collar] }
    }
}

proof fn merger_stays_linked(step: Step, earlier: Partition, later: Partition, a: Size, b: Size) {
  require step.is_linked(earlier), is_merger(earlier, later, a, b), step.is_link(b, a)
  claim step.is_linked(later)
}

pub spec fn Step.has_no_new_reunion(self, earlier: Partition, later: Partition) -> Bool {
  every a in 0..@before.size {
    every b in 0..@before.size {
      if @before[a] is not none and @before[b] is not none and later.are_joined(a, b) {
        earlier.are_joined(a, b)
      }
    }
  }
}

// The groups are the sets, less the silent.
spec fn Step.shows(self, sets: Partition, groups: Groups) -> Bool {
  sets.labels.size == @before.size
    and rules.is_silence_listed(@seen, @hour, groups)
    and every collar in 0..groups.size {
      if @is_heard(collar) { groups[collar] == sets.labels[collar] }
    }
}

proof fn links_make_real_reunions(step: Step, met: Partition, sets: Partition, groups: Groups) {
  require step.is_linked(met),
    grew(met, sets),
    step.shows(sets, groups),
    step.has_no_new_reunion(met, sets)
  claim rules.are_reunions_real(step.seen, step.span, step.earlier, groups)
}

proof fn splits_are_lasting(step: Step, parted: Partition, sets: Partition, groups: Groups) {
  require step.shows(sets, groups),
    grew(parted, sets),
    every a in 0..groups.size {
      every b in 0..a { step.keeps(parted, a, b) and step.accounts_for(parted, a, b) }
    }

  claim if step.earlier.last() is some(last) {
    rules.are_splits_lasting(step.seen, step.hour, step.span, last, groups)
  }
}

proof fn holdouts_are_in_groups(step: Step, sets: Partition, groups: Groups) {
  require step.shows(sets, groups)
  claim every a in 0..groups.size {
    every b in 0..groups.size {
      if step.is_heard(a) and step.is_heard(b) and step.may_be_briefly_linked(sets, a, b) {
        rules.may_be_briefly_linked(step.seen, step.span, step.earlier, groups, a, b)
      }
    }
  }

  claim every a in 0..groups.size {
    every b in 0..groups.size {
      every from: Size {
        if step.is_heard(a) and step.is_heard(b) and step.is_held_up(sets, a, b, from) {
          rules.is_held_up(step.seen, step.span, step.earlier, groups, a, b, from)
        }
      }
    }
  }
}

proof fn growth_keeps_meetings(step: Step, earlier: Partition, later: Partition) {
  require earlier.labels.size == step.before.size, grew(earlier, later)
  require every a in 0..step.before.size {
    every b in 0..a { step.unites(earlier, a, b) }
  }

  claim every a in 0..step.before.size {
    every b in 0..a { step.unites(later, a, b) }
  }
}

proof fn meetings_are_shown(step: Step, sets: Partition, groups: Groups) {
  require step.shows(sets, groups),
    every a in 0..groups.size {
      every b in 0..a { step.unites(sets, a, b) }
    }

  claim rules.are_meetings_shown(step.seen, step.span, step.earlier, groups)

  holdouts_are_in_groups(step, sets, groups)
  prove every a in 0..groups.size {
    every b in 0..a {
      every to in step.hour..step.seen.hours.size {
        if has_lasted(step.seen, a, b, :together, step.hour, to, step.span) {
          is_seen(step.seen, a, b, :together, step.hour)
        }
      }
    }
  }

  prove every a in 0..groups.size {
    every b in 0..a {
      every to in step.hour..step.seen.hours.size {
        if is_seen(step.seen, a, b, :together, step.hour)
            and step.has_objectors(sets, a, b, step.hour, to) {
          any x in 0..groups.size {
            any y in 0..groups.size {
              groups[x] == groups[a]
                and groups[y] == groups[b]
                and rules.overrules(step.seen, x, y, a, b, step.hour, step.hour, to)
            }
          }
        }
      }
    }
  }
}

proof fn stays_are_shown(step: Step, sets: Partition, groups: Groups) {
  require step.shows(sets, groups),
    every collar in 0..groups.size {
      every host in 0..groups.size { step.shows_stay(sets, collar, host) }
    }

  claim rules.are_stays_shown(step.seen, step.span, step.earlier, groups)

  holdouts_are_in_groups(step, sets, groups)
}

spec fn Step.is_separate(self, limit: Int, side: Set<Size>) -> Bool {
  @hour > 0 and rules.is_separate(@seen, @hour, @span, @earlier[@hour - 1], limit, side)
}

spec fn Step.is_well_heard(self, limit: Int, collar: Size) -> Bool {
  rules.is_well_heard(@seen, @hour, limit, collar)
}

// Both are well heard, and just one is on this side.
spec fn Step.are_opposed(self, limit: Int, side: Set<Size>, x: Size, y: Size) -> Bool {
  @is_well_heard(limit, x) and @is_well_heard(limit, y) and side.has(x) != side.has(y)
}

spec fn Step.keeps_apart(self, sets: Partition, limit: Int, side: Set<Size>) -> Bool {
  sets.labels.size == @before.size and every x in 0..@before.size {
    every y in 0..@before.size {
      if @are_opposed(limit, side, x, y) { not sets.are_joined(x, y) }
    }
  }
}

spec fn Step.keeps_separations(self, sets: Partition) -> Bool {
  opaque
  every side: Set<Size> {
    every limit: Int {
      if @is_separate(limit, side) { @keeps_apart(sets, limit, side) }
    }
  }
}

// While only companions that report together are joined, no collar at all is on the wrong side.
spec fn Step.respects_separations(self, sets: Partition) -> Bool {
  every side: Set<Size> {
    every limit: Int {
      if @is_separate(limit, side) { sets.respects(side) }
    }
  }
}

// Neither a and b, nor any better heard pair in their sets, clearly shows them parting.
spec fn Step.has_no_clear_split(self, sets: Partition, a: Size, b: Size) -> Bool {
  every x in 0..@before.size {
    every y in 0..@before.size { not @is_clear_witness(sets, x, y, a, b) }
  }
}

spec fn Step.is_clear_witness(self, sets: Partition, x: Size, y: Size, a: Size, b: Size) -> Bool {
  sets.are_joined(x, a)
    and sets.are_joined(y, b)
    and are_together(@before, x, y)
    and lasts(@seen, x, y, :apart, @hour, @span)
    and ((x == a and y == b)
      or (@is_better_heard(x, y, a, b) and rules.clearly_part(@seen, x, y, @hour, @span)))
}

// No better heard pair in the sets of a and b is apart at this hour.
spec fn Step.has_no_clear_objection(self, sets: Partition, a: Size, b: Size) -> Bool {
  every x in 0..@before.size {
    every y in 0..@before.size {
      if sets.are_joined(x, a) and sets.are_joined(y, b) and @is_better_heard(x, y, a, b) {
        not is_seen(@seen, x, y, :apart, @hour)
      }
    }
  }
}

// Both are heard, and they're in one cluster now or when the collar next reports.
spec fn Step.seem_to_meet(self, collar: Size, other: Size) -> Bool {
  @is_heard(collar)
    and @is_heard(other)
    and (is_seen(@seen, collar, other, :together, @hour)
      or stays.has_report_beside(
        @seen,
        collar,
        other,
        @seen.gaps[@hour][collar].next_report(@hour),
      ))
}

// No separation has well heard collars of a's set and of b's on its two sides.
spec fn Step.can_merge(self, sets: Partition, a: Size, b: Size) -> Bool {
  every side: Set<Size> {
    every limit: Int {
      every x in 0..@before.size {
        every y in 0..@before.size {
          if @is_separate(limit, side) and sets.are_joined(x, a) and sets.are_joined(y, b) {
            not @are_opposed(limit, side, x, y)
          }
        }
      }
    }
  }
}

// If a and b are well heard they're on the two sides themselves. If not, x and y are better heard.
proof fn unseen_split_is_no_separation(step: Step, sets: Partition, a: Size, b: Size) {
  require step.has_only_companions(sets), step.keeps_separations(sets), max(a, b) < step.before.size
  require are_together(step.before, a, b), step.has_no_clear_split(sets, a, b)
  claim step.can_merge(sets, a, b)
}

proof fn meeting_is_no_separation(step: Step, sets: Partition, a: Size, b: Size) {
  require sets.labels.size == step.before.size,
    step.keeps_separations(sets),
    max(a, b) < step.before.size
  require step.seem_to_meet(a, b), step.has_no_clear_objection(sets, a, b)
  claim step.can_merge(sets, a, b)
}

proof fn separations_are_shown(step: Step, met: Partition, sets: Partition, groups: Groups) {
  require step.keeps_separations(met),
    met.labels.size == groups.size,
    step.shows(sets, groups),
    step.has_no_new_reunion(met, sets)
  claim if step.earlier.last() is some(last) {
    rules.are_separations_shown(step.seen, step.hour, step.span, last, groups)
  }
}

pub spec fn Step.must_stay_apart(self, x: Size, y: Size) -> Bool {
  rules.must_stay_apart(@seen, @span, @earlier, x, y)
}

pub spec fn Step.joins_none_apart(self, sets: Partition) -> Bool {
  opaque
  sets.labels.size == @before.size and every x in 0..@before.size {
    every y in 0..@before.size {
      if @must_stay_apart(x, y) { not sets.are_joined(x, y) }
    }
  }
}

// No collar in a's set has to stay apart from one in b's.
pub spec fn Step.can_be_one(self, sets: Partition, a: Size, b: Size) -> Bool {
  every x in 0..@before.size {
    every y in 0..@before.size {
      if sets.are_joined(x, a) and sets.are_joined(y, b) {
        not @must_stay_apart(x, y) and not @must_stay_apart(y, x)
      }
    }
  }
}

pub proof fn apartness_is_mutual(step: Step, x: Size, y: Size) {
  require max(x, y) < step.before.size
  claim lasts(step.seen, x, y, :apart, step.hour, step.span)
    == lasts(step.seen, y, x, :apart, step.hour, step.span)
}

proof fn companions_need_not_part(step: Step, sets: Partition) {
  require step.has_only_companions(sets)
  claim step.joins_none_apart(sets)
}

// Looking further back can only find more reports from elsewhere.
proof fn earlier_start_holds_up_more(step: Step, sets: Partition, a: Size, b: Size, from: Size) {
  require sets.labels.size == step.before.size, max(a, b) < step.before.size
  claim if step.is_held_up(sets, a, b, step.hour) { step.is_held_up(sets, a, b, from) }
}

proof fn meeting_joins_none_apart(step: Step, sets: Partition, a: Size, b: Size) {
  require sets.labels.size == step.before.size, max(a, b) < step.before.size
  require rules.have_met(step.seen, step.span, step.earlier, a, b),
    not step.is_held_up(sets, a, b, step.hour)
  claim step.can_be_one(sets, a, b)

  prove every x in 0..step.before.size {
    every y in 0..step.before.size {
      if sets.are_joined(x, a) and sets.are_joined(y, b) {
        not step.must_stay_apart(x, y) and not step.must_stay_apart(y, x)
      }
    }
  } by {
    apartness_is_mutual(step, x, y)
    prove not rules.hold_out(step.seen, step.span, step.earlier, x, y, a, b, step.hour)
    prove not rules.hold_out(step.seen, step.span, step.earlier, y, x, b, a, step.hour)
    prove rules.may_have_come(step.seen, step.span, step.earlier, x, y, a, b)
      == rules.may_have_come(step.seen, step.span, step.earlier, y, x, b, a)
  }
}
