// What each pass of an hour's grouping makes true of the sets, on the way to rules.stet.
part of grouping

// Each pass only joins sets, so it keeps what the earlier ones have made true of a pair.
spec fn grew(earlier: Partition, later: Partition) -> Bool {
  later.labels.size == earlier.labels.size and every a in 0..earlier.labels.size {
    every b in 0..earlier.labels.size {
      if earlier.are_joined(a, b) { later.are_joined(a, b) }
    }
  }
}

spec fn Step.keeps(self, sets: Partition, a: Size, b: Size) -> Bool {
  if are_together(@before, a, b) and rules.report_together(@seen, a, b, @hour, @span) {
    sets.are_joined(a, b)
  }
}

spec fn Step.has_witnesses(self, sets: Partition, a: Size, b: Size) -> Bool {
  any x in 0..@before.size {
    any y in 0..@before.size {
      sets.are_joined(x, a)
        and sets.are_joined(y, b)
        and are_together(@before, x, y)
        and rules.shows_split(@seen, x, y, a, b, @hour, @span)
    }
  }
}

spec fn Step.accounts_for(self, sets: Partition, a: Size, b: Size) -> Bool {
  if are_together(@before, a, b) { sets.are_joined(a, b) or @has_witnesses(sets, a, b) }
}

spec fn Step.has_objectors(self, sets: Partition, a: Size, b: Size, from: Int, to: Int) -> Bool {
  any x in 0..@before.size {
    any y in 0..@before.size {
      sets.are_joined(x, a)
        and sets.are_joined(y, b)
        and rules.overrules(@seen, x, y, a, b, @hour, from, to)
    }
  }
}

spec fn Step.unites(self, sets: Partition, a: Size, b: Size) -> Bool {
  every to in @hour..@seen.hours.size {
    if has_lasted(@seen, a, b, :together, @hour, to, @span) {
      sets.are_joined(a, b)
        or rules.has_lost_witness(@seen, @earlier, a, b)
        or rules.has_lost_witness(@seen, @earlier, b, a)
        or @has_objectors(sets, a, b, @hour, to)
    }
  }
}

spec fn Step.has_absentee(
  self,
  sets: Partition,
  collar: Size,
  host: Size,
  from: Int,
  to: Int,
) -> Bool {
  any x in 0..@before.size {
    x != collar
      and sets.are_joined(x, collar)
      and @is_heard(x)
      and reports_away(@seen, x, host, from, to)
  }
}

spec fn Step.shows_stay(self, sets: Partition, collar: Size, host: Size) -> Bool {
  gap = @seen.gaps[@hour][collar]
  if reports_twice_beside(@seen, collar, host, gap, @span) {
    sets.are_joined(collar, host)
      or rules.has_lost_witness(@seen, @earlier, collar, host)
      or rules.have_parted(@seen, @earlier, collar, host)
      or @has_absentee(sets, collar, host, gap.from, gap.to)
      or @has_objectors(sets, collar, host, gap.from, gap.to)
  }
}
