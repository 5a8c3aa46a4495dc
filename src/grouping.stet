// Decides the groups, an hour at a time. They stay as they were, unless a separation or a meeting
// that begins in this hour lasts for the chosen time.
part proofs/grouping

import ./chains { Cache }
import ./meetings
import ./newly_heard
import ./outlook { Hours, has_lasted, is_seen, lasts, meet_within, reports_away, reports_beside }
import ./partings
import ./partition { Partition, grew }
import ./rules
import ./sightings { Sightings }
import ./stays { Stay, keeps_beside, reports_twice_beside }

// For each collar, a label that it shares with the rest of its group, or none if it's silent.
pub type Groups = List<Size?>

pub fn are_together(groups: [Size?], a: Size, b: Size) -> Bool {
  groups[a] is not none and groups[a] == groups[b]
}

pub fn all_collars(count: Size) -> List<Size> {
  claim result.size == count and every at, collar in result { collar == at }

  List.filled_by(count, collar => Size(collar))
}

// One hour to be decided. `earlier` has the groups of each hour so far, and `before` has the last
// of those, less the collars that are now silent.
pub type Step {
  pub readonly seen: read Sightings,
  pub readonly hour: Size,
  pub readonly span: Hours,
  pub readonly earlier: [Groups],
  pub readonly before: Groups,
} where hour < seen.hours.size and earlier.size == hour and before.size == seen.collar_count
  claim every groups in @earlier { groups.size == @seen.collar_count }
  claim every collar in 0..@before.size {
    @before[collar]
      == if @hour == 0 or @seen.hours[@hour][collar] is :silent {
        none
      } else {
        @earlier[@hour - 1][collar]
      }
  }

pub fn Step.is_heard(self, collar: Size) -> Bool { @seen.hours[@hour][collar] is not :silent }

pub fn Step.outlook(self, a: Size, b: Size, relation: outlook.Relation) -> outlook.Outlook {
  outlook.of(@seen, a, b, relation, @hour, @span)
}

pub fn Step.known_by(self, a: Size, b: Size, relation: outlook.Relation) -> Size? {
  outlook.known_by(@seen, a, b, relation, @hour, @span)
}

pub fn Step.is_near_now(self, a: Size, b: Size) -> Bool {
  outlook.relation_at(@seen, a, b, @hour) == :together
}

pub fn Step.gap(self, collar: Size) -> Int { @seen.gaps[@hour][collar].hours() }

pub fn Step.is_better_heard(self, x: Size, y: Size, a: Size, b: Size) -> Bool {
  @seen.longer_gap(x, y, @hour) < @seen.longer_gap(a, b, @hour)
}

pub fn Step.is_reported_together(self, a: Size, b: Size) -> Bool {
  outlook.is_reported_beside(@seen, a, b, @hour, @span)
    and outlook.is_reported_beside(@seen, b, a, @hour, @span)
}

// A meeting that was refused an hour ago mustn't become a reunion just because the collar that
// showed the groups apart has fallen silent. So it waits for this collar's next report.
pub fn Step.has_lost_witness(self, collar: Size, other: Size) -> Bool {
  require collar < @before.size, other < @before.size
  claim result == rules.has_lost_witness(@seen, @earlier, collar, other)

  last = @earlier.last() else return false
  if are_together(last, collar, other) or @seen.have_just_met(collar, other, @hour) { return false }
  for past in Size(@seen.gaps[@hour][collar].from)..@hour {
    groups = @earlier[past]
    is_lost = @seen.newly_silent[past + 1].any(lost => {
      are_together(groups, lost, collar) or are_together(groups, lost, other)
    })

    if is_lost { return true }
  }

  false
}

fn Step.have_parted(self, collar: Size, other: Size) -> Bool {
  require collar < @before.size, other < @before.size
  claim result == rules.have_parted(@seen, @earlier, collar, other)

  last = @earlier.last() else return false
  if @is_near_now(collar, other) or are_together(last, collar, other) { return false }
  for past in Size(@seen.gaps[@hour][collar].from)..@hour {
    if are_together(@earlier[past], collar, other) { return true }
  }

  false
}

// Returns a stay, unless its first report has been overtaken by a parting or a silence.
pub inline fn Step.stay(self, collar: Size, host: Size) -> Stay? {
  stay = try stays.at(@seen, collar, host, @hour, @span)
  if @have_parted(collar, host) or @has_lost_witness(collar, host) { none } else { stay }
}

// Returns the groups of the hour that follows `earlier`.
fn regroup(seen: Sightings, span: Hours, earlier: [Groups], edit cache: Cache) -> Groups {
  require earlier.size < seen.hours.size
  proved require every groups in earlier { groups.size == seen.collar_count }
  claim rules.is_silence_listed(seen, earlier.size, result)
  claim if earlier.last() is some(last) {
    rules.are_splits_lasting(seen, earlier.size, span, last, result)
  }

  claim if earlier.last() is some(last) {
    rules.are_separations_shown(seen, earlier.size, span, last, result)
  }

  claim rules.are_meetings_shown(seen, span, earlier, result)
  claim rules.are_stays_shown(seen, span, earlier, result)
  claim rules.are_reunions_real(seen, span, earlier, result)
  claim rules.are_kept_apart(seen, span, earlier, result)

  (hour, count) = (earlier.size, seen.collar_count)
  before = List.filled_by(count, collar => if hour == 0 or seen.hours[hour][collar] is :silent {
    none
  } else {
    earlier[hour - 1][collar]
  })

  step = Step { seen, hour, span, earlier, before }
  var sets = partings.decide(step)
  spec parted = sets
  meetings.join(step, edit sets, edit cache)
  spec met = sets
  newly_heard.place(step, edit sets)

  groups =
    List.filled_by(count, collar => if step.is_heard(collar) { sets.labels[collar] } else { none })
  proof partings.splits_are_lasting(step, parted, sets, groups)
  proof meetings.growth_keeps_meetings(step, met, sets)
  proof meetings.meetings_are_shown(step, sets, groups)
  proof meetings.stays_are_shown(step, sets, groups)
  proof separations_are_shown(step, met, sets, groups)
  proof meetings.links_make_real_reunions(step, met, sets, groups)
  groups
}

// Returns the groups at each hour.
pub fn by_hour(seen: Sightings, span: Hours) -> List<Groups> {
  claim result.size == seen.hours.size
  claim rules.follows_rules(seen, span, result)

  var hours = List<Groups>(), cache = Cache.new(seen.hours.size)
  for hour in 0..seen.hours.size {
    invariant hours.size == hour and rules.follows_rules(seen, span, hours)

    groups = regroup(seen, span, hours, edit cache)
    hours.push(groups)
  }

  hours
}
