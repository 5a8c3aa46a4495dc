// Decides the groups, an hour at a time. They stay as they were, unless a separation or a meeting
// that begins in this hour lasts for the chosen time.
import ./outlook { Hours, lasts, meet_within }
import ./partition { Partition }
import ./sightings { Sightings }

// For each collar, a label that it shares with the rest of its group, or none if it's silent.
pub type Groups = List<Size?>

pub fn are_together(groups: [Size?], a: Size, b: Size) -> Bool {
  groups[a] is not none and groups[a] == groups[b]
}

// One hour to be decided. `before` has the groups of the hour before, less those now silent.
type Step { seen: read Sightings, hour: Size, span: Hours, before: Groups }
  where hour < seen.hours.size and before.size == seen.collar_count

fn Step.is_heard(self, collar: Size) -> Bool { @seen.hours[@hour][collar] is not :silent }

fn Step.outlook(self, a: Size, b: Size, relation: outlook.Relation) -> outlook.Outlook {
  outlook.of(@seen, a, b, relation, @hour, @span)
}

// Animals of one group stay in it if they're near each other now, or will be again in time.
fn Step.keep_companions(self, edit sets: Partition) {
  for a in 0..@before.size {
    for b in 0..a {
      if not sets.are_joined(a, b)
          and are_together(@before, a, b)
          and @outlook(a, b, :apart) is :ends {
        sets.join(b, a)
      }
    }
  }
}

// Whether a collar in a's set and one in b's were together, and now stay apart. One pair is enough,
// since in a large herd some collar is always about to fall silent.
fn Step.is_split_seen(self, sets: Partition, a: Size, b: Size) -> Bool {
  for x in 0..@before.size {
    if not sets.are_joined(x, a) { continue }
    for y in 0..@before.size {
      if sets.are_joined(y, b)
          and are_together(@before, x, y)
          and @outlook(x, y, :apart) is :lasts {
        return true
      }
    }
  }

  false
}

fn Step.undo_split_unless_seen(self, edit sets: Partition, a: Size, b: Size) {
  if not sets.are_joined(a, b) and are_together(@before, a, b) and not @is_split_seen(sets, a, b) {
    sets.join(b, a)
  }
}

// An animal whose collar is about to fall silent hasn't been seen to leave anyone. If its group is
// splitting, it has to be put somewhere, and it mustn't be with the few who leave.
fn Step.keep_doubtful_with_most(self, edit sets: Partition) {
  sizes = sets.sizes()
  var in_largest_part = Map<Size, Size>()
  for collar, group in @before {
    edit best = in_largest_part.get_or_insert(group else continue, collar)
    if sizes[collar] > sizes[best] { best = collar }
  }

  for collar, group in @before {
    best = in_largest_part.get(group else continue) else panic("each group has a largest part")
    @undo_split_unless_seen(edit sets, collar, best)
  }
}

fn Step.undo_unseen_splits(self, edit sets: Partition) {
  for a in 0..@before.size {
    for b in 0..a { @undo_split_unless_seen(edit sets, a, b) }
  }
}

fn Step.join_lasting_meetings(self, edit sets: Partition) {
  for a in 0..@before.size {
    for b in 0..a {
      if not sets.are_joined(a, b) and @outlook(a, b, :together) is :lasts { sets.join(b, a) }
    }
  }
}

// A collar that's heard after silence goes with the animals that it's near, or soon will be, since
// its first report is often a wild one. It joins one group only, so it can't make two into one.
fn Step.place_newly_heard(self, edit sets: Partition) {
  count = @before.size
  for collar in 0..count {
    if not @is_heard(collar) or @before[collar] is not none { continue }
    others = List.filled_by(count, other => other)
    if others.any(other => sets.are_joined(collar, other) and @before[other] is not none) {
      continue
    }

    sizes = sets.sizes()
    met = others.filter(
      other => not sets.are_joined(collar, other) and @outlook(collar, other, :apart) is :ends
    )
    best = met.max_by(
      other => (outlook.relation_at(@seen, collar, other, @hour) == :together, sizes[other])
    )
    if best is some(other) { sets.join(other, collar) }
  }
}

fn regroup(seen: Sightings, hour: Size, span: Hours, last: [Size?]) -> Groups {
  count = seen.collar_count
  before = List.filled_by(count, collar => if seen.hours[hour][collar] is :silent {
    none
  } else {
    last[collar]
  })

  step = Step { seen, hour, span, before }

  var sets = Partition.new(count)
  step.keep_companions(edit sets)
  step.keep_doubtful_with_most(edit sets)
  step.undo_unseen_splits(edit sets)
  step.join_lasting_meetings(edit sets)
  step.place_newly_heard(edit sets)
  List.filled_by(count, collar => if step.is_heard(collar) { sets.labels[collar] } else { none })
}

// Returns the groups at each hour.
pub fn by_hour(seen: Sightings, span: Hours) -> List<Groups> {
  var hours = List<Groups>(), last: Groups = []
  last.grow_to(seen.collar_count, none)
  for hour in 0..seen.hours.size {
    last = regroup(seen, hour, span, last)
    hours.push(last)
  }

  hours
}
