// Decides one hour's partings. Every collar starts alone, and is put back with its companions
// unless their split is seen. The order of the passes decides which side a doubtful collar goes
// with.
part proofs/partings

import ./grouping { Groups, all_collars, are_together }
import ./outlook
import ./partition { Partition, grew }
import ./rules
import ./splits { Hosts }
import ./stays
import ./step { Step }

// Returns what's left of the groups. A collar that was silent an hour ago is in a set of its own.
pub fn decide(step: Step) -> Partition {
  claim step.has_only_companions(result) and step.keeps_separations(result)
  claim every a in 0..step.before.size {
    every b in 0..a {
      keeps(step, result, a, b) and accounts_for(step, result, a, b)
    }
  }

  hosts = splits.possible_hosts(step.seen, step.hour, step.before)
  var sets = Partition.new(step.before.size)
  keep_companions(step, edit sets)
  place_seldom_heard(step, hosts, edit sets)
  place_stopping(step, hosts, edit sets)
  keep_doubtful_with_most(step, hosts, edit sets)
  undo_unseen_splits(step, hosts, edit sets)
  sets
}

// Animals of one group stay in it if their own reports have them together now, or again in time.
// An estimate isn't enough, since it could tie a collar to both sides of a parting.
fn keep_companions(step: Step, edit sets: Partition) {
  require sets.labels.size == step.before.size
  proved require step.has_only_companions(sets), respects_separations(step, sets)
  claim grew(old sets, sets)
  claim step.has_only_companions(sets) and step.keeps_separations(sets)
  claim every a in 0..step.before.size {
    every b in 0..a { keeps(step, sets, a, b) }
  }

  // This only saves time, where many collars report less often than the chosen time.
  is_due = List.filled_by(step.before.size, collar => step.is_reported_together(collar, collar))
  for a in 0..step.before.size {
    for b in 0..a {
      invariant grew(old sets, sets) and every x in 0..a {
        every y in 0..x { keeps(step, sets, x, y) }
      }

      invariant every y in 0..b { keeps(step, sets, a, y) }
      invariant respects_separations(step, sets)

      if not sets.are_joined(a, b)
          and are_together(step.before, a, b)
          and is_due[a]
          and is_due[b]
          and step.is_reported_together(a, b) {
        sets.join(b, a)
      }
    }
  }
}

fn undo_split_unless_seen(step: Step, hosts: Hosts, edit sets: Partition, a: Size, b: Size) {
  require sets.labels.size == step.before.size, a < step.before.size, b < step.before.size
  proved require step.has_only_companions(sets), step.keeps_separations(sets)
  claim grew(old sets, sets) and accounts_for(step, sets, a, b)
  claim step.has_only_companions(sets) and step.keeps_separations(sets)

  if not sets.are_joined(a, b)
      and are_together(step.before, a, b)
      and not splits.is_seen(step, hosts, sets, a, b) {
    proof unseen_split_is_no_separation(step, sets, a, b)
    sets.join(b, a)
  }
}

// Only a companion that's heard at least as often can show which side a collar went with.
fn can_guide(step: Step, collar: Size, other: Size) -> Bool {
  other != collar
    and are_together(step.before, collar, other)
    and step.gap(other) <= step.gap(collar)
}

// The other has to have reported by that later hour, or it may not have set out yet.
fn guides_at(step: Step, collar: Size, other: Size, later: Size) -> Bool {
  can_guide(step, collar, other)
    and step.seen.gaps[later][other].from >= step.hour
    and outlook.relation_at(step.seen, collar, other, later) == :together
}

// Returns the first of `ranked` that the collar next reports beside. The sides may have met again
// by then, so it prefers the best heard one that seems to be near it now.
fn next_guide(step: Step, collar: Size, ranked: [Size]) -> Size? {
  if not ranked.any(other => can_guide(step, collar, other)) { return none }
  better = ranked[..ranked.partition_point(other => step.gap(other) < step.gap(collar))]
  near =
    better.first_where(other => can_guide(step, collar, other) and step.is_near_now(collar, other))
  for later in step.hour..step.seen.hours.size {
    if step.seen.hours[later][collar] is :silent { break }
    if step.seen.hours[later][collar] is :estimated(_) { continue }

    if near is some(other) and guides_at(step, collar, other, later) { return other }
    if ranked.first_where(other => guides_at(step, collar, other, later)) is some(found) {
      return found
    }
  }

  none
}

// A collar that isn't heard every hour goes with the side that it's next heard with. Those that are
// heard most often go first, so that the others have sides to choose from.
fn place_seldom_heard(step: Step, hosts: Hosts, edit sets: Partition) {
  require sets.labels.size == step.before.size
  proved require step.has_only_companions(sets), step.keeps_separations(sets)
  claim grew(old sets, sets)
  claim step.has_only_companions(sets) and step.keeps_separations(sets)

  sizes = sets.sizes()
  var ranked = all_collars(step.before.size)
  ranked.sort_by(collar => (step.gap(collar), -sizes[collar]))
  for collar in ranked {
    if step.gap(collar) == 1 { continue }
    guide = next_guide(step, collar, ranked) else continue
    undo_split_unless_seen(step, hosts, edit sets, collar, guide)
  }
}

// Both are heard through the hour `last`, and neither stay together nor stay apart before a
// silence.
fn are_undecided(step: Step, a: Size, b: Size, last: Size) -> Bool {
  var from = step.hour
  loop {
    relation = outlook.relation_at(step.seen, a, b, from) else return false
    match outlook.of(step.seen, a, b, relation, from, step.span) {
      :lasts(_) => return false
      :ends(hour) => from = hour
      :unknown => return step.seen.hours[from..=last].all(then => then[b] is not :silent)
    }
  }
}

// Whether the collar falls silent, after the hour `last`, before it's known whether it stays with
// some other set of its companions. Each set's label is one of its collars, and stands for it here.
fn stops_too_soon(step: Step, sets: Partition, collar: Size, last: Size) -> Bool {
  for other, label in sets.labels {
    if other == label
        and not sets.are_joined(collar, other)
        and are_together(step.before, collar, other)
        and are_undecided(step, collar, other, last) {
      return true
    }
  }

  false
}

// Returns a companion that the collar's last report is beside, and that goes on being heard. A
// rough estimate may only have been left behind there, so it's the last choice.
fn last_heard_with(step: Step, sets: Partition, collar: Size, last: Size) -> Size? {
  sizes = sets.sizes()
  all_collars(step.before.size)
    .filter(other => {
      are_together(step.before, collar, other)
        and stays.has_report_beside(step.seen, collar, other, last)
        and step.seen.hours[last + 1][other] is not :silent
    })
    .max_by(other => {
      is_sure = step.seen.hours[last][other] is :reported(_)
        or step.seen.is_surely_near(collar, other, last)
      (is_sure, -step.seen.gaps[last][other].hours(), sizes[other])
    })
}

// A collar that's about to fall silent goes with the side that it's last heard with. Those that are
// heard for longest go first, since the others may be last heard with them.
fn place_stopping(step: Step, hosts: Hosts, edit sets: Partition) {
  require sets.labels.size == step.before.size
  proved require step.has_only_companions(sets), step.keeps_separations(sets)
  claim grew(old sets, sets)
  claim step.has_only_companions(sets) and step.keeps_separations(sets)

  for (collar, last) in reverse step.seen.last_reports_from(step.hour) {
    if stops_too_soon(step, sets, collar, last)
        and last_heard_with(step, sets, collar, last) is some(other) {
      undo_split_unless_seen(step, hosts, edit sets, collar, other)
    }
  }
}

// An animal whose collar falls silent beside neither side hasn't been seen to leave anyone. If its
// group is splitting, it has to be put somewhere, and it mustn't be with the few who leave.
fn keep_doubtful_with_most(step: Step, hosts: Hosts, edit sets: Partition) {
  require sets.labels.size == step.before.size
  proved require step.has_only_companions(sets), step.keeps_separations(sets)
  claim grew(old sets, sets)
  claim step.has_only_companions(sets) and step.keeps_separations(sets)

  sizes = sets.sizes()
  var in_largest_part = Map<Size, Size>()
  for collar, group in step.before {
    edit best = in_largest_part.get_or_insert(group else continue, collar)
    if sizes[collar] > sizes[best] { best = collar }
  }

  for collar, group in step.before {
    best = in_largest_part.get(group else continue) else panic("each group has a largest part")
    undo_split_unless_seen(step, hosts, edit sets, collar, best)
  }
}

fn undo_unseen_splits(step: Step, hosts: Hosts, edit sets: Partition) {
  require sets.labels.size == step.before.size
  proved require step.has_only_companions(sets), step.keeps_separations(sets)
  claim grew(old sets, sets)
  claim step.has_only_companions(sets) and step.keeps_separations(sets)
  claim every a in 0..step.before.size {
    every b in 0..a { accounts_for(step, sets, a, b) }
  }

  for a in 0..step.before.size {
    for b in 0..a {
      invariant grew(old sets, sets) and every x in 0..a {
        every y in 0..x { accounts_for(step, sets, x, y) }
      }

      invariant every y in 0..b { accounts_for(step, sets, a, y) }

      if not sets.are_joined(a, b) and are_together(step.before, a, b) {
        undo_split_unless_seen(step, hosts, edit sets, a, b)
      }
    }
  }
}
