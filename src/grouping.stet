// Decides the groups, an hour at a time. They stay as they were, unless a separation or a meeting
// that begins in this hour lasts for the chosen time.
part proofs/grouping

import ./chains { Cache }
import ./meetings
import ./newly_heard
import ./outlook { Hours, has_lasted, is_seen, lasts, meet_within, reports_away, reports_beside }
import ./partition { Partition, grew }
import ./rules
import ./sightings { Sightings }
import ./splits
import ./stays { Stay, keeps_beside, reports_twice_beside }

// For each collar, a label that it shares with the rest of its group, or none if it's silent.
pub type Groups = List<Size?>

pub fn are_together(groups: [Size?], a: Size, b: Size) -> Bool {
  groups[a] is not none and groups[a] == groups[b]
}

pub fn all_collars(count: Size) -> List<Size> {
  claim result.size == count and every at, collar in result { collar == at }

  List.filled_by(count, collar => Size(collar))
}

// One hour to be decided. `earlier` has the groups of each hour so far, and `before` has the last
// of those, less the collars that are now silent. `possible_hosts` says where to look for a
// visitor's hosts.
pub type Step {
  pub readonly seen: read Sightings,
  pub readonly hour: Size,
  pub readonly span: Hours,
  pub readonly earlier: [Groups],
  pub readonly before: Groups,
  possible_hosts: List<List<Size>>,
} where hour < seen.hours.size and earlier.size == hour and before.size == seen.collar_count
  claim every groups in @earlier { groups.size == @seen.collar_count }
  claim every collar in 0..@before.size {
    @before[collar]
      == if @hour == 0 or @seen.hours[@hour][collar] is :silent {
        none
      } else {
        @earlier[@hour - 1][collar]
      }
  }

pub fn Step.is_heard(self, collar: Size) -> Bool { @seen.hours[@hour][collar] is not :silent }

pub fn Step.outlook(self, a: Size, b: Size, relation: outlook.Relation) -> outlook.Outlook {
  outlook.of(@seen, a, b, relation, @hour, @span)
}

pub fn Step.known_by(self, a: Size, b: Size, relation: outlook.Relation) -> Size? {
  outlook.known_by(@seen, a, b, relation, @hour, @span)
}

pub fn Step.is_near_now(self, a: Size, b: Size) -> Bool {
  outlook.relation_at(@seen, a, b, @hour) == :together
}

pub fn Step.gap(self, collar: Size) -> Int { @seen.gaps[@hour][collar].hours() }

pub fn Step.is_better_heard(self, x: Size, y: Size, a: Size, b: Size) -> Bool {
  @seen.longer_gap(x, y, @hour) < @seen.longer_gap(a, b, @hour)
}

pub fn Step.is_reported_together(self, a: Size, b: Size) -> Bool {
  outlook.is_reported_beside(@seen, a, b, @hour, @span)
    and outlook.is_reported_beside(@seen, b, a, @hour, @span)
}

// Animals of one group stay in it if their own reports have them together now, or again in time.
// An estimate isn't enough, since it could tie a collar to both sides of a parting.
fn Step.keep_companions(self, edit sets: Partition) {
  require sets.labels.size == @before.size
  proved require @has_only_companions(sets), @respects_separations(sets)
  claim grew(old sets, sets)
  claim @has_only_companions(sets) and @keeps_separations(sets)
  claim every a in 0..@before.size {
    every b in 0..a { @keeps(sets, a, b) }
  }

  // This only saves time, where many collars report less often than the chosen time.
  is_due = List.filled_by(@before.size, collar => @is_reported_together(collar, collar))
  for a in 0..@before.size {
    for b in 0..a {
      invariant grew(old sets, sets) and every x in 0..a {
        every y in 0..x { @keeps(sets, x, y) }
      }

      invariant every y in 0..b { @keeps(sets, a, y) }
      invariant @respects_separations(sets)

      if not sets.are_joined(a, b)
          and are_together(@before, a, b)
          and is_due[a]
          and is_due[b]
          and @is_reported_together(a, b) {
        sets.join(b, a)
      }
    }
  }
}

// A meeting that was refused an hour ago mustn't become a reunion just because the collar that
// showed the groups apart has fallen silent. So it waits for this collar's next report.
pub fn Step.has_lost_witness(self, collar: Size, other: Size) -> Bool {
  require collar < @before.size, other < @before.size
  claim result == rules.has_lost_witness(@seen, @earlier, collar, other)

  last = @earlier.last() else return false
  if are_together(last, collar, other) or @seen.have_just_met(collar, other, @hour) { return false }
  for past in Size(@seen.gaps[@hour][collar].from)..@hour {
    groups = @earlier[past]
    is_lost = @seen.newly_silent[past + 1].any(lost => {
      are_together(groups, lost, collar) or are_together(groups, lost, other)
    })

    if is_lost { return true }
  }

  false
}

fn Step.have_parted(self, collar: Size, other: Size) -> Bool {
  require collar < @before.size, other < @before.size
  claim result == rules.have_parted(@seen, @earlier, collar, other)

  last = @earlier.last() else return false
  if @is_near_now(collar, other) or are_together(last, collar, other) { return false }
  for past in Size(@seen.gaps[@hour][collar].from)..@hour {
    if are_together(@earlier[past], collar, other) { return true }
  }

  false
}

// Returns a stay, unless its first report has been overtaken by a parting or a silence.
pub inline fn Step.stay(self, collar: Size, host: Size) -> Stay? {
  stay = try stays.at(@seen, collar, host, @hour, @span)
  if @have_parted(collar, host) or @has_lost_witness(collar, host) { none } else { stay }
}

fn Step.undo_split_unless_seen(self, edit sets: Partition, a: Size, b: Size) {
  require sets.labels.size == @before.size, a < @before.size, b < @before.size
  proved require @has_only_companions(sets), @keeps_separations(sets)
  claim grew(old sets, sets) and @accounts_for(sets, a, b)
  claim @has_only_companions(sets) and @keeps_separations(sets)

  if not sets.are_joined(a, b)
      and are_together(@before, a, b)
      and not splits.is_seen(self, @possible_hosts, sets, a, b) {
    proof unseen_split_is_no_separation(self, sets, a, b)
    sets.join(b, a)
  }
}

// Only a companion that's heard at least as often can show which side a collar went with.
fn Step.can_guide(self, collar: Size, other: Size) -> Bool {
  other != collar and are_together(@before, collar, other) and @gap(other) <= @gap(collar)
}

// The other has to have reported by that later hour, or it may not have set out yet.
fn Step.guides_at(self, collar: Size, other: Size, later: Size) -> Bool {
  @can_guide(collar, other)
    and @seen.gaps[later][other].from >= @hour
    and outlook.relation_at(@seen, collar, other, later) == :together
}

// Returns the first of `ranked` that the collar next reports beside. The sides may have met again
// by then, so it prefers the best heard one that seems to be near it now.
fn Step.next_guide(self, collar: Size, ranked: [Size]) -> Size? {
  if not ranked.any(other => @can_guide(collar, other)) { return none }
  better = ranked[..ranked.partition_point(other => @gap(other) < @gap(collar))]
  near = better.first_where(other => @can_guide(collar, other) and @is_near_now(collar, other))
  for later in @hour..@seen.hours.size {
    if @seen.hours[later][collar] is :silent { break }
    if @seen.hours[later][collar] is :estimated(_) { continue }

    if near is some(other) and @guides_at(collar, other, later) { return other }
    if ranked.first_where(other => @guides_at(collar, other, later)) is some(found) { return found }
  }

  none
}

// A collar that isn't heard every hour goes with the side that it's next heard with. Those that are
// heard most often go first, so that the others have sides to choose from.
fn Step.place_seldom_heard(self, edit sets: Partition) {
  require sets.labels.size == @before.size
  proved require @has_only_companions(sets), @keeps_separations(sets)
  claim grew(old sets, sets)
  claim @has_only_companions(sets) and @keeps_separations(sets)

  sizes = sets.sizes()
  var ranked = all_collars(@before.size)
  ranked.sort_by(collar => (@gap(collar), -sizes[collar]))
  for collar in ranked {
    if @gap(collar) == 1 { continue }
    guide = @next_guide(collar, ranked) else continue
    @undo_split_unless_seen(edit sets, collar, guide)
  }
}

// Both are heard through the hour `last`, and neither stay together nor stay apart before a
// silence.
fn Step.are_undecided(self, a: Size, b: Size, last: Size) -> Bool {
  var from = @hour
  loop {
    relation = outlook.relation_at(@seen, a, b, from) else return false
    match outlook.of(@seen, a, b, relation, from, @span) {
      :lasts(_) => return false
      :ends(hour) => from = hour
      :unknown => return @seen.hours[from..=last].all(then => then[b] is not :silent)
    }
  }
}

// Whether the collar falls silent, after the hour `last`, before it's known whether it stays with
// some other set of its companions. Each set's label is one of its collars, and stands for it here.
fn Step.stops_too_soon(self, sets: Partition, collar: Size, last: Size) -> Bool {
  for other, label in sets.labels {
    if other == label
        and not sets.are_joined(collar, other)
        and are_together(@before, collar, other)
        and @are_undecided(collar, other, last) {
      return true
    }
  }

  false
}

// Returns a companion that the collar's last report is beside, and that goes on being heard. A
// rough estimate may only have been left behind there, so it's the last choice.
fn Step.last_heard_with(self, sets: Partition, collar: Size, last: Size) -> Size? {
  sizes = sets.sizes()
  all_collars(@before.size)
    .filter(other => {
      are_together(@before, collar, other)
        and stays.has_report_beside(@seen, collar, other, last)
        and @seen.hours[last + 1][other] is not :silent
    })
    .max_by(other => {
      is_sure =
        @seen.hours[last][other] is :reported(_) or @seen.is_surely_near(collar, other, last)
      (is_sure, -@seen.gaps[last][other].hours(), sizes[other])
    })
}

// A collar that's about to fall silent goes with the side that it's last heard with. Those that are
// heard for longest go first, since the others may be last heard with them.
fn Step.place_stopping(self, edit sets: Partition) {
  require sets.labels.size == @before.size
  proved require @has_only_companions(sets), @keeps_separations(sets)
  claim grew(old sets, sets)
  claim @has_only_companions(sets) and @keeps_separations(sets)

  for (collar, last) in reverse @seen.last_reports_from(@hour) {
    if @stops_too_soon(sets, collar, last) and @last_heard_with(sets, collar, last) is some(other) {
      @undo_split_unless_seen(edit sets, collar, other)
    }
  }
}

// An animal whose collar falls silent beside neither side hasn't been seen to leave anyone. If its
// group is splitting, it has to be put somewhere, and it mustn't be with the few who leave.
fn Step.keep_doubtful_with_most(self, edit sets: Partition) {
  require sets.labels.size == @before.size
  proved require @has_only_companions(sets), @keeps_separations(sets)
  claim grew(old sets, sets)
  claim @has_only_companions(sets) and @keeps_separations(sets)

  sizes = sets.sizes()
  var in_largest_part = Map<Size, Size>()
  for collar, group in @before {
    edit best = in_largest_part.get_or_insert(group else continue, collar)
    if sizes[collar] > sizes[best] { best = collar }
  }

  for collar, group in @before {
    best = in_largest_part.get(group else continue) else panic("each group has a largest part")
    @undo_split_unless_seen(edit sets, collar, best)
  }
}

fn Step.undo_unseen_splits(self, edit sets: Partition) {
  require sets.labels.size == @before.size
  proved require @has_only_companions(sets), @keeps_separations(sets)
  claim grew(old sets, sets)
  claim @has_only_companions(sets) and @keeps_separations(sets)
  claim every a in 0..@before.size {
    every b in 0..a { @accounts_for(sets, a, b) }
  }

  for a in 0..@before.size {
    for b in 0..a {
      invariant grew(old sets, sets) and every x in 0..a {
        every y in 0..x { @accounts_for(sets, x, y) }
      }

      invariant every y in 0..b { @accounts_for(sets, a, y) }

      if not sets.are_joined(a, b) and are_together(@before, a, b) {
        @undo_split_unless_seen(edit sets, a, b)
      }
    }
  }
}

// Returns the groups of the hour that follows `earlier`.
fn regroup(seen: Sightings, span: Hours, earlier: [Groups], edit cache: Cache) -> Groups {
  require earlier.size < seen.hours.size
  proved require every groups in earlier { groups.size == seen.collar_count }
  claim rules.is_silence_listed(seen, earlier.size, result)
  claim if earlier.last() is some(last) {
    rules.are_splits_lasting(seen, earlier.size, span, last, result)
  }

  claim if earlier.last() is some(last) {
    rules.are_separations_shown(seen, earlier.size, span, last, result)
  }

  claim rules.are_meetings_shown(seen, span, earlier, result)
  claim rules.are_stays_shown(seen, span, earlier, result)
  claim rules.are_reunions_real(seen, span, earlier, result)
  claim rules.are_kept_apart(seen, span, earlier, result)

  (hour, count) = (earlier.size, seen.collar_count)
  before = List.filled_by(count, collar => if hour == 0 or seen.hours[hour][collar] is :silent {
    none
  } else {
    earlier[hour - 1][collar]
  })

  step = Step {
    seen,
    hour,
    span,
    earlier,
    possible_hosts: splits.possible_hosts(seen, hour, before),
    before,
  }

  var sets = Partition.new(count)
  step.keep_companions(edit sets)
  step.place_seldom_heard(edit sets)
  step.place_stopping(edit sets)
  step.keep_doubtful_with_most(edit sets)
  step.undo_unseen_splits(edit sets)
  spec parted = sets
  meetings.join(step, edit sets, edit cache)
  spec met = sets
  newly_heard.place(step, edit sets)

  groups =
    List.filled_by(count, collar => if step.is_heard(collar) { sets.labels[collar] } else { none })
  proof splits_are_lasting(step, parted, sets, groups)
  proof meetings.growth_keeps_meetings(step, met, sets)
  proof meetings.meetings_are_shown(step, sets, groups)
  proof meetings.stays_are_shown(step, sets, groups)
  proof separations_are_shown(step, met, sets, groups)
  proof meetings.links_make_real_reunions(step, met, sets, groups)
  groups
}

// Returns the groups at each hour.
pub fn by_hour(seen: Sightings, span: Hours) -> List<Groups> {
  claim result.size == seen.hours.size
  claim rules.follows_rules(seen, span, result)

  var hours = List<Groups>(), cache = Cache.new(seen.hours.size)
  for hour in 0..seen.hours.size {
    invariant hours.size == hour and rules.follows_rules(seen, span, hours)

    groups = regroup(seen, span, hours, edit cache)
    hours.push(groups)
  }

  hours
}
