// Decides the groups, an hour at a time. They stay as they were, unless a separation or a meeting
// that begins in this hour lasts for the chosen time.
import ./outlook { Hours, lasts, meet_within }
import ./partition { Partition }
import ./sightings { Sightings }

// For each collar, a label that it shares with the rest of its group, or none if it's silent.
pub type Groups = List<Size?>

pub fn are_together(groups: [Size?], a: Size, b: Size) -> Bool {
  groups[a] is not none and groups[a] == groups[b]
}

// Each collar has one group, unless it's silent, and then it has none.
spec fn is_silence_listed(seen: Sightings, hour: Size, groups: Groups) -> Bool {
  groups.size == seen.collar_count and every collar in 0..groups.size {
    (groups[collar] is none) == (seen.hours[hour][collar] is :silent)
  }
}

// If two collars are parted, they aren't seen together again within the chosen time, and their two
// groups hold a pair of former companions whose own reports show them apart for all of it.
spec fn are_splits_lasting(
  seen: Sightings,
  hour: Size,
  span: Hours,
  before: [Size?],
  now: Groups,
) -> Bool {
  every a in 0..now.size {
    every b in 0..a {
      if are_together(before, a, b)
          and now[a] is not none
          and now[b] is not none
          and now[a] != now[b] {
        not meet_within(seen, a, b, hour, span) and any x in 0..now.size {
          any y in 0..now.size {
            now[x] == now[a]
              and now[y] == now[b]
              and are_together(before, x, y)
              and lasts(seen, x, y, :apart, hour, span)
          }
        }
      }
    }
  }
}

// Collars that stay near each other for the chosen time are in one group.
spec fn are_meetings_shown(seen: Sightings, hour: Size, span: Hours, now: Groups) -> Bool {
  every a in 0..now.size {
    every b in 0..a {
      if lasts(seen, a, b, :together, hour, span) { are_together(now, a, b) }
    }
  }
}

pub spec fn follows_rules(seen: Sightings, span: Hours, hours: [Groups]) -> Bool {
  every hour in 0..hours.size {
    is_silence_listed(seen, hour, hours[hour])
      and are_meetings_shown(seen, hour, span, hours[hour])
      and if hour > 0 {
        are_splits_lasting(seen, hour, span, hours[hour - 1], hours[hour])
      }
  }
}

// One hour to be decided. `before` has the groups of the hour before, less those now silent.
type Step { seen: read Sightings, hour: Size, span: Hours, before: Groups }
  where hour < seen.hours.size and before.size == seen.collar_count

fn Step.is_heard(self, collar: Size) -> Bool { @seen.hours[@hour][collar] is not :silent }

fn Step.outlook(self, a: Size, b: Size, relation: outlook.Relation) -> outlook.Outlook {
  outlook.of(@seen, a, b, relation, @hour, @span)
}

// Each pass below only joins sets, so it keeps what the earlier ones have made true of a pair.
spec fn grew(earlier: Partition, later: Partition) -> Bool {
  later.labels.size == earlier.labels.size and every a in 0..earlier.labels.size {
    every b in 0..earlier.labels.size {
      if earlier.are_joined(a, b) { later.are_joined(a, b) }
    }
  }
}

spec fn Step.keeps(self, sets: Partition, a: Size, b: Size) -> Bool {
  if are_together(@before, a, b) and meet_within(@seen, a, b, @hour, @span) {
    sets.are_joined(a, b)
  }
}

spec fn Step.has_witnesses(self, sets: Partition, a: Size, b: Size) -> Bool {
  any x in 0..@before.size {
    any y in 0..@before.size {
      sets.are_joined(x, a)
        and sets.are_joined(y, b)
        and are_together(@before, x, y)
        and lasts(@seen, x, y, :apart, @hour, @span)
    }
  }
}

spec fn Step.accounts_for(self, sets: Partition, a: Size, b: Size) -> Bool {
  if are_together(@before, a, b) { sets.are_joined(a, b) or @has_witnesses(sets, a, b) }
}

spec fn Step.unites(self, sets: Partition, a: Size, b: Size) -> Bool {
  if lasts(@seen, a, b, :together, @hour, @span) { sets.are_joined(a, b) }
}

// Animals of one group stay in it if they're near each other now, or will be again in time.
fn Step.keep_companions(self, edit sets: Partition) {
  require sets.labels.size == @before.size
  claim grew(old sets, sets)
  claim every a in 0..@before.size {
    every b in 0..a { @keeps(sets, a, b) }
  }

  for a in 0..@before.size {
    for b in 0..a {
      invariant grew(old sets, sets) and every x in 0..a {
        every y in 0..x { @keeps(sets, x, y) }
      }

      invariant every y in 0..b { @keeps(sets, a, y) }

      if not sets.are_joined(a, b)
          and are_together(@before, a, b)
          and @outlook(a, b, :apart) is :ends {
        sets.join(b, a)
      }
    }
  }
}

// Whether a collar in a's set and one in b's were together, and now stay apart. One pair is enough,
// since in a large herd some collar is always about to fall silent.
fn Step.is_split_seen(self, sets: Partition, a: Size, b: Size) -> Bool {
  require sets.labels.size == @before.size, a < @before.size, b < @before.size
  claim if result { @has_witnesses(sets, a, b) }

  for x in 0..@before.size {
    if not sets.are_joined(x, a) { continue }
    for y in 0..@before.size {
      if sets.are_joined(y, b)
          and are_together(@before, x, y)
          and @outlook(x, y, :apart) is :lasts {
        return true
      }
    }
  }

  false
}

fn Step.undo_split_unless_seen(self, edit sets: Partition, a: Size, b: Size) {
  require sets.labels.size == @before.size, a < @before.size, b < @before.size
  claim grew(old sets, sets) and @accounts_for(sets, a, b)

  if not sets.are_joined(a, b) and are_together(@before, a, b) and not @is_split_seen(sets, a, b) {
    sets.join(b, a)
  }
}

// An animal whose collar is about to fall silent hasn't been seen to leave anyone. If its group is
// splitting, it has to be put somewhere, and it mustn't be with the few who leave.
fn Step.keep_doubtful_with_most(self, edit sets: Partition) {
  require sets.labels.size == @before.size
  claim grew(old sets, sets)

  sizes = sets.sizes()
  var in_largest_part = Map<Size, Size>()
  for collar, group in @before {
    edit best = in_largest_part.get_or_insert(group else continue, collar)
    if sizes[collar] > sizes[best] { best = collar }
  }

  for collar, group in @before {
    best = in_largest_part.get(group else continue) else panic("each group has a largest part")
    @undo_split_unless_seen(edit sets, collar, best)
  }
}

fn Step.undo_unseen_splits(self, edit sets: Partition) {
  require sets.labels.size == @before.size
  claim grew(old sets, sets)
  claim every a in 0..@before.size {
    every b in 0..a { @accounts_for(sets, a, b) }
  }

  for a in 0..@before.size {
    for b in 0..a {
      invariant grew(old sets, sets) and every x in 0..a {
        every y in 0..x { @accounts_for(sets, x, y) }
      }

      invariant every y in 0..b { @accounts_for(sets, a, y) }

      @undo_split_unless_seen(edit sets, a, b)
    }
  }
}

fn Step.join_lasting_meetings(self, edit sets: Partition) {
  require sets.labels.size == @before.size
  claim grew(old sets, sets)
  claim every a in 0..@before.size {
    every b in 0..a { @unites(sets, a, b) }
  }

  for a in 0..@before.size {
    for b in 0..a {
      invariant grew(old sets, sets) and every x in 0..a {
        every y in 0..x { @unites(sets, x, y) }
      }

      invariant every y in 0..b { @unites(sets, a, y) }

      if not sets.are_joined(a, b) and @outlook(a, b, :together) is :lasts { sets.join(b, a) }
    }
  }
}

// A collar that's heard after silence goes with the animals that it's near, or soon will be, since
// its first report is often a wild one. It joins one group only, so it can't make two into one.
fn Step.place_newly_heard(self, edit sets: Partition) {
  require sets.labels.size == @before.size
  claim grew(old sets, sets)

  count = @before.size
  for collar in 0..count {
    if not @is_heard(collar) or @before[collar] is not none { continue }
    others = List.filled_by(count, other => other)
    if others.any(other => sets.are_joined(collar, other) and @before[other] is not none) {
      continue
    }

    sizes = sets.sizes()
    met = others.filter(
      other => not sets.are_joined(collar, other) and @outlook(collar, other, :apart) is :ends
    )
    best = met.max_by(
      other => (outlook.relation_at(@seen, collar, other, @hour) == :together, sizes[other])
    )
    if best is some(other) { sets.join(other, collar) }
  }
}

fn regroup(seen: Sightings, hour: Size, span: Hours, last: [Size?]) -> Groups {
  require hour < seen.hours.size, last.size == seen.collar_count
  claim is_silence_listed(seen, hour, result)
  claim are_splits_lasting(seen, hour, span, last, result)
  claim are_meetings_shown(seen, hour, span, result)

  count = seen.collar_count
  before = List.filled_by(count, collar => if seen.hours[hour][collar] is :silent {
    none
  } else {
    last[collar]
  })

  step = Step { seen, hour, span, before }

  var sets = Partition.new(count)
  step.keep_companions(edit sets)
  step.keep_doubtful_with_most(edit sets)
  step.undo_unseen_splits(edit sets)
  step.join_lasting_meetings(edit sets)
  step.place_newly_heard(edit sets)
  List.filled_by(count, collar => if step.is_heard(collar) { sets.labels[collar] } else { none })
}

// Returns the groups at each hour.
pub fn by_hour(seen: Sightings, span: Hours) -> List<Groups> {
  claim result.size == seen.hours.size
  claim follows_rules(seen, span, result)

  var hours = List<Groups>(), last: Groups = []
  last.grow_to(seen.collar_count, none)
  for hour in 0..seen.hours.size {
    invariant hours.size == hour
      and last.size == seen.collar_count
      and if hour > 0 { last == hours[hour - 1] }
    invariant follows_rules(seen, span, hours)

    last = regroup(seen, hour, span, last)
    hours.push(last)
  }

  hours
}
