// The hour whose groups are being decided, and the questions that several decisions ask about it.
part proofs/step

import ./grouping { Groups, are_together }
import ./outlook { Hours, lasts }
import ./partition { Partition }
import ./rules
import ./sightings { Sightings }
import ./stays { Stay }

// `earlier` has the groups of each hour so far, and `before` has the last
// of those, less the collars that are now silent.
pub type Step {
  pub readonly seen: read Sightings,
  pub readonly hour: Size,
  pub readonly span: Hours,
  pub readonly earlier: [Groups],
  pub readonly before: Groups,
} where hour < seen.hours.size and earlier.size == hour and before.size == seen.collar_count
  claim every groups in @earlier { groups.size == @seen.collar_count }
  claim every collar in 0..@before.size {
    @before[collar]
      == if @hour == 0 or @seen.hours[@hour][collar] is :silent {
        none
      } else {
        @earlier[@hour - 1][collar]
      }
  }

// Returns the hour that follows `earlier`.
pub fn Step.new(seen: Sightings, span: Hours, earlier: [Groups]) -> Step {
  require earlier.size < seen.hours.size
  proved require every groups in earlier { groups.size == seen.collar_count }

  hour = earlier.size
  before = List.filled_by(seen.collar_count, collar => {
    if hour == 0 or seen.hours[hour][collar] is :silent { none } else { earlier[hour - 1][collar] }
  })

  Step { seen, hour, span, earlier, before }
}

pub fn Step.is_heard(self, collar: Size) -> Bool { @seen.hours[@hour][collar] is not :silent }

pub fn Step.outlook(self, a: Size, b: Size, relation: outlook.Relation) -> outlook.Outlook {
  outlook.of(@seen, a, b, relation, @hour, @span)
}

pub fn Step.known_by(self, a: Size, b: Size, relation: outlook.Relation) -> Size? {
  outlook.known_by(@seen, a, b, relation, @hour, @span)
}

pub fn Step.is_near_now(self, a: Size, b: Size) -> Bool {
  outlook.relation_at(@seen, a, b, @hour) == :together
}

// Returns how many hours lie between the collar's reports around this one.
pub fn Step.gap(self, collar: Size) -> Int { @seen.gaps[@hour][collar].hours() }

// The pair x and y is heard more often than the pair a and b.
pub fn Step.is_better_heard(self, x: Size, y: Size, a: Size, b: Size) -> Bool {
  @seen.longer_gap(x, y, @hour) < @seen.longer_gap(a, b, @hour)
}

pub fn Step.is_reported_together(self, a: Size, b: Size) -> Bool {
  outlook.is_reported_beside(@seen, a, b, @hour, @span)
    and outlook.is_reported_beside(@seen, b, a, @hour, @span)
}

// A meeting that was refused an hour ago mustn't become a reunion just because the collar that
// showed the groups apart has fallen silent. So it waits for this collar's next report.
pub fn Step.has_lost_witness(self, collar: Size, other: Size) -> Bool {
  require collar < @before.size, other < @before.size
  claim result == rules.has_lost_witness(@seen, @earlier, collar, other)

  last = @earlier.last() else return false
  if are_together(last, collar, other) or @seen.have_just_met(collar, other, @hour) { return false }
  for past in Size(@seen.gaps[@hour][collar].from)..@hour {
    groups = @earlier[past]
    is_lost = @seen.newly_silent[past + 1].any(lost => {
      are_together(groups, lost, collar) or are_together(groups, lost, other)
    })

    if is_lost { return true }
  }

  false
}

fn Step.have_parted(self, collar: Size, other: Size) -> Bool {
  require collar < @before.size, other < @before.size
  claim result == rules.have_parted(@seen, @earlier, collar, other)

  last = @earlier.last() else return false
  if @is_near_now(collar, other) or are_together(last, collar, other) { return false }
  for past in Size(@seen.gaps[@hour][collar].from)..@hour {
    if are_together(@earlier[past], collar, other) { return true }
  }

  false
}

// Returns a stay, unless its first report has been overtaken by a parting or a silence.
pub inline fn Step.stay(self, collar: Size, host: Size) -> Stay? {
  stay = try stays.at(@seen, collar, host, @hour, @span)
  if @have_parted(collar, host) or @has_lost_witness(collar, host) { none } else { stay }
}
